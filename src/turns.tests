// How long each of a solver's turns takes, in microseconds. Real floods are in test/floods.py.
type Micros = Int where 50 <= it <= 5000
type Costs = List<Micros> where 1 <= it.size <= 6

// Gives out turns for this long, as the race does. Returns the time that each solver got.
fn Turns.play(edit self, costs: [Micros], duration: Duration) -> List<Duration> {
  var times = List.filled(costs.size, 0s), now = 0s
  while now < duration and @next() is some(solver) {
    time = 1us * costs[solver]
    now += time
    times[solver] += time
    @charge(solver, time)
    if time > long { @make_up_for(solver) }
  }

  times
}

test "solvers get even shares, whatever their turns take and whoever began first" (
  costs: Costs,
  first_is_early: Bool,
) {
  var turns = Turns.new(costs.size)
  if first_is_early {
    turns.set_waiting(0, true)
    _ = turns.play(costs, 500ms)
  }

  for solver in 0..costs.size { turns.set_waiting(solver, true) }

  // The slack is two of the longest turns.
  for time in turns.play(costs, 500ms) { expect time >= 500ms / costs.size - 10ms }
}

test "a solver gets all the time while the others are quiet" (cost: Micros) {
  var turns = Turns.new(3)
  expect turns.next() is none
  turns.set_waiting(1, true)
  expect turns.play([cost; 3], 100ms)[1] >= 100ms
}

test "a solver that a long turn kept waiting gets as long, even if it's quiet, unless it's over" {
  var turns = Turns.new(4)
  for solver in 0..3 { turns.set_waiting(solver, true) }
  turns.charge(0, 20ms)
  turns.make_up_for(0)
  for solver in 1..3 { turns.set_waiting(solver, false) }
  turns.retire(2)
  expect turns.play([100; 4], 100ms) == [80ms, 20ms, 0s, 0s]
}
