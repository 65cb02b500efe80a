import ./samples { town }

// Returns the tally and the best cost, after a solver has printed these chunks and exited.
fn read_all(chunks: [[u8]]) -> (Tally, Int?) {
  var board = Leaderboard.new(town()), output = SolverOutput.new(board.instance)
  origin = Origin { solver: "solver", elapsed: 1s }
  for chunk in chunks { output.read(copy chunk, is_last: false, origin, edit board) }
  output.read([], is_last: true, origin, edit board)
  (output.tally, board.best?.plan.cost)
}

const costs_97 = `{"routes": [[1, 2], [3]]}`
const costs_92 = `{"routes": [[2, 3], [1]]}`

test "output may be split anywhere, and needs no last newline" {
  printed = "{costs_97}\r\n\n  \n{costs_92}".bytes
  for at in 0..=printed.size {
    expect read_all([printed[..at], printed[at..]]) == (Tally { verified: 2 }, 92)
  }
}

test "a solver's own cost is ignored" {
  expect read_all([`{"cost": 1, "routes": [[1, 2], [3]]}`]) == (Tally { verified: 1 }, 97)
}

test "a bad line is rejected, and the next one is still read" {
  bad: [u8] = each(
    "searching".bytes,
    [0xff, 0xfe],
    `{"routes": [[1, 2], [3`.bytes,
    `{"routes": [[1, 2], [3.5]]}`.bytes,
    `{"routes": [[1, 2], [99999999999999999999]]}`.bytes,
    `{"routes": [[1, 2, 3]]}`.bytes,
    `{"routes": null}`.bytes,
  )
  (tally, cost) = read_all([bad, "\n{costs_97}\n"])
  expect tally.verified == 1 and tally.rejected == 1 and cost == 97
}

test "the first rejection is kept, with its line" {
  (tally, _) = read_all(["{costs_97}\n\n", `{"routes": [[1, 2]]}`, "\nnonsense\n"])
  expect tally.rejected == 2
  expect tally.first_rejection == Rejection { line_number: 3, reason: "customer 3 isn't visited" }
}

test "an overlong line is rejected once, and skipped" {
  block = "x".repeat(600_000)
  (tally, cost) = read_all([block, block, block, block, "\n{costs_97}\n"])
  expect tally.verified == 1 and tally.rejected == 1 and cost == 97
  expect tally.first_rejection
    == Rejection { line_number: 1, reason: "it's too long to be a candidate" }
  expect read_all([block, block]).0.rejected == 1
}
