import ./samples { fluid, house_wall, lagged_pipe }

test "a pipe's working uses the diameter of each face" {
  expect steps(lagged_pipe()).map(it => "{it.sum} = {it.resistance}") == [
    "1 / (60 × π × 0.05) = 0.106",
    "ln(55 / 50) / (2π × 45) = 0.000337",
    "ln(115 / 55) / (2π × 0.04) = 2.93",
    "1 / (20 × π × 0.115) = 0.138",
  ]
  expect describe_flow(lagged_pipe())
    == "315° across a total of 3.18 m·K/W drives 99.1 W out through each meter of pipe."
}

test "heat that flows inward still has positive drops" {
  wall = Assembly { ..house_wall(), outer: fluid(49, 20.0) }
  expect steps(wall).map(it => it.drop) == ["1.0°", "25.0°", "2.5°", "0.5°"]
  expect describe_flow(wall).contains("drives 10.0 W in through")
}
