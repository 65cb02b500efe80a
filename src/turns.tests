// These tests give turns to fake solvers. Real floods are in test/floods.py.

// How long each of a solver's turns takes, in microseconds.
type Micros = Int where 50 <= it <= 5000
type Costs = List<Micros> where 1 <= it.size <= 6

// A solver that has a backlog of this many turns. One that floods never runs out.
type FakeSolver { cost: Duration, backlog: Int = 0, has_exited: Bool = false, got: Duration = 0s }

const flood = 1_000_000

type FakeSolvers {
  solvers: List<FakeSolver>,
  printed: List<Int> = [],  // These have printed since the last `collect`.
  busy: Duration = 0s,
  waited: Duration = 0s,
  paused: Duration = 0s,
  pause: Duration = 0s,  // Ctrl-Z pauses each check and each wait for this long.
}

FakeSolvers is Solvers {
  fn collect(edit self, patience: Duration) -> List<Int> {
    if @printed.is_empty() and patience > 0s {
      @waited += patience
      @paused += @pause
    }

    replace(edit @printed, [])
  }

  fn check(edit self, solver: Int, _length: Duration) {
    edit checked = @solvers[solver]
    checked.backlog -= 1
    checked.got += checked.cost
    @busy += checked.cost
    @paused += @pause
  }

  fn has_backlog(self, solver: Int) -> Bool { @solvers[solver].backlog > 0 }
  fn is_over(self, solver: Int) -> Bool { @solvers[solver].has_exited and not @has_backlog(solver) }
  fn elapsed(self) -> Duration { @busy + @waited + @paused }
  fn processor_time(self) -> Duration { @busy }
}

fn FakeSolvers.new(costs: [Duration]) -> FakeSolvers {
  FakeSolvers { solvers: costs.map(cost => FakeSolver { cost }) }
}

fn FakeSolvers.print(edit self, solver: Int, backlog: Int) {
  @solvers[solver].backlog += backlog
  @printed.push(solver)
}

// Gives out turns for this long, apart from pauses. Returns how long each solver was checked for.
fn FakeSolvers.play(edit self, edit turns: Turns, duration: Duration) -> List<Duration> {
  for edit solver in @solvers { solver.got = 0s }
  ends = @busy + @waited + duration
  while @busy + @waited < ends { turns.give_one(edit self) }
  @solvers.map(solver => solver.got)
}

test "solvers get even shares, whatever their turns take and whoever began first" (
  costs: Costs,
  first_is_early: Bool,
) {
  var turns = Turns.new(costs.size), fakes = FakeSolvers.new(costs.map(cost => 1us * cost))
  if first_is_early {
    fakes.print(0, flood)
    _ = fakes.play(edit turns, 500ms)
  }

  for solver in 0..costs.size { fakes.print(solver, flood) }

  // The slack is two of the longest turns.
  for time in fakes.play(edit turns, 500ms) { expect time >= 500ms / costs.size - 10ms }
}

test "a solver gets all the time while the others are quiet" (cost: Micros) {
  var turns = Turns.new(3), fakes = FakeSolvers.new([1us * cost; 3])
  expect turns.next() is none
  fakes.print(1, flood)
  expect fakes.play(edit turns, 100ms)[1] >= 100ms
}

test "a solver that a long turn kept waiting gets as long, even if it's quiet, unless it's over" {
  var turns = Turns.new(4), fakes = FakeSolvers.new([20ms, 1ms, 1ms, 1ms])
  fakes.pause = each(0s, 1h)  // A pause is charged to nobody.
  fakes.print(0, flood)
  for solver in 1..3 { fakes.print(solver, 1) }
  fakes.solvers[2].has_exited = true
  expect fakes.play(edit turns, 20ms) == [20ms, 0s, 0s, 0s]

  // The rest of solver 1's 20 ms is spent waiting for it.
  fakes.solvers[0].cost = 100us
  expect fakes.play(edit turns, 100ms) == [79ms, 1ms, 1ms, 0s]
  expect fakes.waited == 19ms
}
