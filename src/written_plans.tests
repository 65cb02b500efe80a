import ./fleet { Time, Truck }
import ./samples { town }
import ./verifier { Misfit, Stop, Trip, verify, verify_written }

// Truck 1 leaves at 5, serves customer 2 at 25 and customer 3 at 45, and is back at 76. Truck 2
// leaves at 0, serves customer 1 at 10, and is back at 21.
fn written_trips() -> List<Trip> { verify(town(), [[2, 3], [1]]).trips }

test "a written plan keeps its times while they work, even if others would be chosen now" {
  var instance = town()
  instance.customers[1].earliest = u32(each(25, 0))
  instance.trucks[0] = Truck { capacity: 9, shift_start: 5, shift_end: 76, max_duration: 71 }
  instance.trucks.push(Truck { capacity: 0 })
  plan = verify_written(instance, 92, written_trips())
  expect plan.cost == 92 and plan.trips == written_trips()
}

test "a written plan needs feasible routes" {
  expect verify_written(town(), 0, []) fails Misfit.infeasible(:not_visited(1))
  var instance = town()
  instance.trucks[0].capacity = 8
  expect verify_written(instance, 92, written_trips()) fails Misfit.infeasible(:overloaded(1, 9, 8))
}

test "a written plan's cost and loads have to be the true ones" {
  cost = each(91, 93)
  expect verify_written(town(), cost, written_trips()) fails Misfit.wrong_cost(cost, 92)
  var instance = town()
  instance.customers[0].demand = 5
  expect verify_written(instance, 92, written_trips()) fails Misfit.wrong_load(2, 4, 5)
}

test "a written plan is rejected if its times no longer work, even though others would" {
  var instance = town()
  match each(0..3) {
    0 => instance.trucks[1].shift_start = 1
    1 => instance.customers[0].earliest = 11
    else => instance.customers[0].unloading = 1
  }

  expect verify(instance, [[2, 3], [1]]).cost == 92
  expect verify_written(instance, 92, written_trips()) fails Misfit.wrong_times(2)
}

test "each written time has to work, however large or small it is" {
  var instance = town(), trips = written_trips()
  instance.trucks[1] = Truck { capacity: 6, shift_end: 45, max_duration: 30 }
  (least, most) = (Int.min_value(), Int.max_value())
  (leaves, arrival, unloaded, back) = each(
    [(1, 10, 10, 21), (0, 10, 9, 21), (0, 10, 10, 20)],     // Each of these is a minute short.
    [(21, 31, 31, 42), (20, 30, 30, 46), (0, 10, 10, 31)],  // Each of these is a minute over.
    [(least, 10, 10, 21), (0, 10, least, 21), (0, 10, 10, least)],
    [(most, 10, 10, 21), (0, 10, most, 21), (0, 10, most, most)],
  )[each(0..3)]
  stops = [Stop { customer: 1, arrival: Time(arrival), leaves: unloaded }]
  trips[1] = Trip { load: 4, leaves, returns: back, stops }
  expect verify_written(instance, 92, trips) fails Misfit.wrong_times(2)
}

test "a written truck has times only if it goes out" {
  var instance = town()
  instance.trucks.push(Truck { capacity: 0 })
  var trips = written_trips() + [Trip { load: 0, leaves: none, returns: none, stops: [] }]
  expect verify_written(instance, 92, trips) succeeds
  (index, time) = each((0, none), (2, some(0)))
  if each(true, false) { trips[index].leaves = time } else { trips[index].returns = time }
  expect verify_written(instance, 92, trips) fails Misfit.wrong_times(index + 1)
}
