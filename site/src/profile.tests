import ./samples { fluid, house_wall, lagged_pipe }

fn heights(profile: Profile) -> Text {
  ([profile.start] + profile.faces + [profile.end]).map(point => point.y.to_fixed(1)).join(" ")
}

test "a wall's faces are at the heights of their temperatures, with straight lines between" {
  profile = Profile(house_wall())
  expect heights(profile) == "25.0 28.4 114.7 123.3 125.0"
  expect profile.through_layers[4].y.to_fixed(1) == "71.6"
}

test "the line climbs when the outside is hotter" {
  profile = Profile(Assembly { ..house_wall(), outer: fluid(49, 20.0) })
  expect heights(profile) == "125.0 121.6 35.3 26.7 25.0"
}

// Halfway through the wool, ln(42.5 / 27.5) / ln(57.5 / 27.5) is 0.59, which gives 137.8 °C.
test "the line curves through a pipe's lagging" {
  expect Profile(lagged_pipe()).through_layers[12].y.to_fixed(1) == "82.8"
}

test "the line stays inside the picture" (assembly: Assembly) {
  profile = Profile(assembly)
  for point in profile.through_layers + [profile.start, profile.end] {
    expect 0.0 < point.x < width and 24.9 < point.y < 125.1
  }
}
