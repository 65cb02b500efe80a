import ./fleet { Customer, Truck }
import ./samples { town }

test "a feasible candidate gets its cost, loads and arrivals" {
  plan = verify(town(), [[1, 2], [3]])
  expect plan.cost == (10 + 5 + 21) + (30 + 31)

  // The first truck is exactly full. It reaches customer 2 at 15, and waits until 25.
  expect plan.trips == [
    Trip {
      load: 10,
      leaves: 0,
      returns: 46,
      stops: [
        Stop { customer: 1, arrival: 10, leaves: 10 },
        Stop { customer: 2, arrival: 25, leaves: 25 },
      ],
    },
    Trip {
      load: 3,
      leaves: 0,
      returns: 61,
      stops: [Stop { customer: 3, arrival: 30, leaves: 30 }],
    },
  ]
}

test "every customer has to be visited exactly once" {
  expect verify(town(), [[1, 2]]) fails Violation.not_visited(3)
  expect verify(town(), []) fails Violation.not_visited(1)
  expect verify(town(), [[1, 1], [2, 3]]) fails Violation.visited_twice(1)
  expect verify(town(), [[1, 2], [3, 1]]) fails Violation.visited_twice(1)
}

test "a route can only name customers" {
  number = each(0, -1, 4, Int.min_value(), Int.max_value())
  expect verify(town(), [[1, 2], [3, number]]) fails Violation.unknown_customer(number)
}

test "each route needs a truck that's large enough" {
  expect verify(town(), [[1], [2], [3]]) fails Violation.too_many_routes(3, 2)
  expect verify(town(), [[3], [1, 2]]) fails Violation.overloaded(2, 10, 6)
}

test "a wait delays the later stops, and a window includes its last moment" {
  expect verify(town(), [[2, 3], [1]]).trips[0].stops[1]
    == Stop { customer: 3, arrival: 45, leaves: 45 }

  // Without the wait at customer 2, the truck would be here at 26.
  expect verify(town(), [[2, 1], [3]]) fails Violation.late(1, 31, 30)
}

test "unloading begins after the wait, delays the later stops and costs nothing" {
  var instance = town()
  instance.customers[1].unloading = 1
  expect verify(instance, [[2, 3], [1]]) fails Violation.late(3, 46, 45)
  plan = verify(instance, [[1, 2], [3]])
  expect plan.cost == 97 and plan.trips[0].stops[1] == Stop { customer: 2, arrival: 25, leaves: 26 }
}

test "unloading may end after the window closes" {
  var instance = town()
  instance.customers[2].unloading = u32.max_value()
  expect verify(instance, [[2, 3], [1]]).trips[0].stops[1]
    == Stop { customer: 3, arrival: 45, leaves: 4_294_967_340 }
}

test "a truck leaves late enough not to wait at its first stop, and never before its shift" {
  var instance = town()
  instance.trucks[0].shift_start = u32(each(0, 4, 5))
  instance.trucks[1].shift_start = 20
  trips = verify(instance, [[2, 3], [1]]).trips
  expect trips[0].leaves == 5 and trips[0].returns == 76
  expect trips[1].leaves == 20 and trips[1].returns == 41
}

test "a truck may be back just as its shift ends" {
  var instance = town()
  instance.trucks[0].shift_end = 76
  expect verify(instance, [[2, 3], [1]]) succeeds
  instance.trucks[0].shift_end = 75
  expect verify(instance, [[2, 3], [1]]) fails Violation.back_late(1, 76, 75)
}

test "a truck leaves just late enough to keep to its max_duration, by cutting a later wait" {
  var instance = town()
  (limit, leaves) = each((47, 0), (46, 0), (45, 1), (36, 10))
  instance.trucks[0].max_duration = u32(limit)
  trip = verify(instance, [[1, 2], [3]]).trips[0]
  expect trip.leaves == leaves and trip.returns == 46
  expect trip.stops.map(stop => Int(stop.arrival)) == [leaves + 10, 25]
}

test "a day can't be shorter than its work, or than a closing window lets it be" {
  var instance = town()
  instance.trucks[0].max_duration = 35
  expect verify(instance, [[1, 2], [3]]) fails Violation.out_too_long(1, 36, 35)
  instance.customers[0].latest = 12
  expect verify(instance, [[1, 2], [3]]) fails Violation.out_too_long(1, 44, 35)
}

test "the reason is the first of a truck's load, windows, shift and max_duration" {
  var instance = town()
  instance.trucks = [
    Truck { capacity: 8, shift_start: 21, shift_end: 30, max_duration: 0 },
    Truck { capacity: 0 },
  ]
  routes: List<Route> = [[2, 3], [1]]
  expect verify(instance, routes) fails Violation.overloaded(1, 9, 8)
  instance.trucks[0].capacity = 9
  expect verify(instance, routes) fails Violation.late(2, 41, 40)
  instance.trucks[0].shift_start = none
  expect verify(instance, routes) fails Violation.back_late(1, 76, 30)
  instance.trucks[0].shift_end = none
  expect verify(instance, routes) fails Violation.out_too_long(1, 71, 0)
  instance.trucks[0].max_duration = none
  expect verify(instance, routes) fails Violation.overloaded(2, 4, 0)
}

test "a truck with an empty route stays home, and breaks no limit" {
  truck = Truck { capacity: 0, shift_start: 5, shift_end: 5, max_duration: 0 }
  instance = Instance { trucks: [truck], customers: [], travel: [[7]] }
  expect verify(instance, [[]]).trips == [Trip { load: 0, leaves: none, returns: none, stops: [] }]
}

test "an unused truck costs nothing" {
  instance = Instance { trucks: [Truck { capacity: 0 }], customers: [], travel: [[7]] }
  expect verify(instance, [[]]).cost == 0 and verify(instance, []).cost == 0
}

test "the largest numbers don't overflow" {
  most = u32.max_value()
  customer = Customer { demand: most, earliest: 0, latest: most }
  instance = Instance {
    trucks: List.filled(2, Truck { capacity: most }),
    customers: [customer, customer],
    travel: List.filled(3, List.filled(3, most)),
  }

  expect verify(instance, [[1], [2]]).cost == 4 * Int(most)
  expect verify(instance, [[1], [2]]).trips[1].returns == 2 * Int(most)
  expect verify(instance, [[1, 2]]) fails Violation.overloaded(1, 2 * Int(most), most)
  expect schedule(instance, [1, 2], 0) fails Violation.late(2, 2 * Int(most), most)
}
