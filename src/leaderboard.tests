import ./samples { town }
import ./verifier { Violation }

fn from(solver: Str) -> Origin { Origin { solver, elapsed: 1s } }

fn Leaderboard.standing(self) -> Text {
  if @best is some(best) { "{best.origin.solver} {best.plan.cost}" } else { "nobody" }
}

test "only a cheaper candidate takes the lead" {
  var board = Leaderboard.new(town())
  board.offer([[1, 2], [3]], from("first"))
  expect board.standing() == "first 97"
  board.offer([[1, 3], [2]], from("dearer"))
  expect board.standing() == "first 97"
  board.offer([[2, 3], [1]], from("cheaper"))
  expect board.standing() == "cheaper 92"
  board.offer([[2, 3], [1]], from("tied"))
  expect board.standing() == "cheaper 92"
}

test "a rejected candidate changes nothing, however cheap it is" {
  var board = Leaderboard.new(town())
  expect board.offer([], from("idle")) fails Violation.not_visited(1)
  expect board.standing() == "nobody"
  board.offer([[1, 2], [3]], from("honest"))
  expect board.offer([[1, 2, 3]], from("overloaded")) fails Violation.overloaded(1, 13, 10)
  expect board.standing() == "honest 97"
}
