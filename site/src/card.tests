import ./catalog { every_assembly }
import ./samples { house_wall, lagged_pipe, pane, printed }

fn answer_to(assembly: Assembly) -> Part? { Card.of("Sample", :wall, assembly)?.answer() }

test "the answer is the part with the largest resistance" {
  expect answer_to(pane(8.0, 4.0, 25.0)) == :inner
  expect answer_to(house_wall()) == :layers
  expect answer_to(lagged_pipe()) == :layers
  expect answer_to(pane(500.0, 8.0, 8.0)) == :outer
}

test "a tie between any two parts is discarded" {
  expect answer_to(pane(10.0, 4.0, 10.0)) is none
  expect answer_to(pane(10.0, 100.0, 500.0)) is none
  expect answer_to(pane(500.0, 100.0, 10.0)) is none
}

test "a lead of just under one and a half is a near tie" {
  expect answer_to(pane(10.0, 149.0, 500.0)) is none
  expect answer_to(pane(10.0, 151.0, 500.0)) == :layers
  expect answer_to(pane(10.0, 4.0, 14.9)) is none
  expect answer_to(pane(10.0, 4.0, 15.1)) == :inner
}

test "a tie for second place doesn't matter" {
  expect answer_to(pane(10.0, 200.0, 10.0)) == :layers
}

// A lead of exactly 1.5 may round either way.
test "the pupil's sums agree on every card that could be dealt, and on every near tie" {
  for assembly in every_assembly() {
    parts = printed(assembly).resistances().sorted()
    if answer_to(assembly) is some(answer) {
      expect Int(answer) == printed(assembly).right_pile()
      expect parts[2] / parts[1] > 1.499999
    } else {
      expect parts[2] / parts[1] < 1.500001
    }
  }
}
