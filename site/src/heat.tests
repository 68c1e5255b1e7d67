import ./samples { fluid, house_wall, lagged_pipe, pane, silicone_tube, tied_tube }

fn rounded(numbers: [F64], places: u8) -> Text {
  numbers.map(number => number.to_fixed(places)).join(" ")
}

test "a wall matches a calculation by hand" {
  expect rounded(series(house_wall()), 3) == "0.100 2.500 0.250 0.050"
  expect flow(house_wall()).is_near(10.0, 1e-9)
  expect rounded(temperatures(house_wall()), 1) == "20.0 19.0 -6.0 -8.5 -9.0"
}

test "a pipe matches a calculation by hand" {
  expect rounded(series(lagged_pipe()), 4) == "0.1061 0.0003 2.9348 0.1384"
  expect rounded(temperatures(lagged_pipe()), 1) == "320.0 309.5 309.5 18.7 5.0"
}

test "a pipe's diameter grows by twice each layer, and its area with its diameter" {
  layers = lagged_pipe().layers
  expect [0, 1, 2].map(count => diameter_mm(50.0, layers[..count])) == [50.0, 55.0, 115.0]
  expect area_ratio(50.0, layers) == 2.3
}

test "heat flows inward when the outside is hotter" {
  wall = Assembly { ..house_wall(), outer: fluid(49, 20.0) }
  expect rounded(temperatures(wall), 1) == "20.0 21.0 46.0 48.5 49.0"
}

test "a very wide pipe behaves like a wall" {
  silo = Assembly { ..house_wall(), shape: :pipe(100000.0) }
  expect rounded(temperatures(silo), 1) == rounded(temperatures(house_wall()), 1)
}

test "parts that are equal by hand tie for the lead, and a lead of one in a thousand is no tie" {
  tube = each(tied_tube(), silicone_tube(1.0, 6000.0, 4.0, 50.0))
  expect resistances_if_flat(tube).leaders() == [:layers, :outer]
  expect resistances(pane(40.0, 1.0, 40.0)).leaders() == [:inner, :outer]
  expect resistances(pane(40.0, 1.0, 40.04)).leaders() == [:inner]
}

test "every resistance is positive, and the drops end at the outer fluid" (assembly: Assembly) {
  expect series(assembly).all(resistance => resistance > 0.0 and resistance.is_finite())
  last = temperatures(assembly).last() else panic("there are no temperatures")
  expect (last - F64(assembly.outer.celsius)).abs() < 1e-6
}
