import random
import ./fleet { Customer, Truck }
import ./samples { town }

test "a feasible candidate gets its cost, loads and arrivals" {
  plan = verify(town(), [[1, 2], [3]])
  expect plan.cost == (10 + 5 + 21) + (30 + 31)

  // The first truck is exactly full. It reaches customer 2 at 15, and waits until 25.
  expect plan.trips == [
    Trip {
      load: 10,
      stops: [
        Stop { customer: 1, arrival: 10, leaves: 10 },
        Stop { customer: 2, arrival: 25, leaves: 25 },
      ],
    },
    Trip { load: 3, stops: [Stop { customer: 3, arrival: 30, leaves: 30 }] },
  ]
}

test "every customer has to be visited exactly once" {
  expect verify(town(), [[1, 2]]) fails Violation.not_visited(3)
  expect verify(town(), []) fails Violation.not_visited(1)
  expect verify(town(), [[1, 1], [2, 3]]) fails Violation.visited_twice(1)
  expect verify(town(), [[1, 2], [3, 1]]) fails Violation.visited_twice(1)
}

test "a route can only name customers" {
  number = each(0, -1, 4, Int.min_value(), Int.max_value())
  expect verify(town(), [[1, 2], [3, number]]) fails Violation.unknown_customer(number)
}

test "each route needs a truck that's large enough" {
  expect verify(town(), [[1], [2], [3]]) fails Violation.too_many_routes(3, 2)
  expect verify(town(), [[3], [1, 2]]) fails Violation.overloaded(2, 10, 6)
}

test "a wait delays the later stops, and a window includes its last moment" {
  expect verify(town(), [[2, 3], [1]]).trips[0].stops[1]
    == Stop { customer: 3, arrival: 45, leaves: 45 }

  // Without the wait at customer 2, the truck would be here at 26.
  expect verify(town(), [[2, 1], [3]]) fails Violation.late(1, 31, 30)
}

test "unloading begins after the wait, delays the later stops and costs nothing" {
  var instance = town()
  instance.customers[1].unloading = 1
  expect verify(instance, [[2, 3], [1]]) fails Violation.late(3, 46, 45)
  plan = verify(instance, [[1, 2], [3]])
  expect plan.cost == 97 and plan.trips[0].stops[1] == Stop { customer: 2, arrival: 25, leaves: 26 }
}

test "unloading may end after the window closes" {
  var instance = town()
  instance.customers[2].unloading = u32.max_value()
  expect verify(instance, [[2, 3], [1]]).trips[0].stops[1]
    == Stop { customer: 3, arrival: 45, leaves: 4_294_967_340 }
}

test "an unused truck costs nothing" {
  instance = Instance { trucks: [Truck { capacity: 0 }], customers: [], travel: [[7]] }
  expect verify(instance, [[]]).cost == 0 and verify(instance, []).cost == 0
}

test "the largest numbers don't overflow" {
  most = u32.max_value()
  customer = Customer { demand: most, earliest: 0, latest: most }
  instance = Instance {
    trucks: List.filled(2, Truck { capacity: most }),
    customers: [customer, customer],
    travel: List.filled(3, List.filled(3, most)),
  }

  expect verify(instance, [[1], [2]]).cost == 4 * Int(most)
  expect verify(instance, [[1, 2]]) fails Violation.overloaded(1, 2 * Int(most), most)
  expect schedule(instance, [1, 2]) fails Violation.late(2, 2 * Int(most), most)
}

// A model that drives each truck minute by minute, and returns the minutes spent driving, or none
// if a rule is broken.
fn model_cost(instance: Instance, routes: [Route]) -> Int? {
  visits = routes.flat_map(route => copy route).sorted()
  if visits != List.filled_by(instance.customers.size, i => i + 1) { return none }
  var driving = 0
  for index, route in routes {
    var room = Int((try instance.trucks.get(index)).capacity), clock = 0, here = 0
    for number in route {
      customer = instance.customers[number - 1]
      room -= customer.demand
      for _ in 0..instance.travel[here][number] {
        clock += 1
        driving += 1
      }

      while clock < customer.earliest { clock += 1 }
      if clock > customer.latest or room < 0 { return none }
      clock += customer.unloading else 0
      here = number
    }

    if here != 0 { driving += instance.travel[here][0] }
  }

  driving
}

// Leaves the field out half of the time.
fn maybe_below(edit rng: random.Rng, limit: Int) -> Time? {
  if rng.below(2) == 0 { none } else { u32(rng.below(limit)) }
}

test "the verifier agrees with the model on every way to split three visits" (seed: u64) {
  var rng = random.new(seed)
  instance = Instance {
    trucks: List.filled_by(2, _ => Truck { capacity: u32(3 + rng.below(6)) }),
    customers: List.filled_by(3, _ => {
      earliest = u32(rng.below(6))
      Customer {
        demand: u32(rng.below(4)),
        earliest,
        latest: earliest + u32(rng.below(9)),
        unloading: maybe_below(edit rng, 3),
      }
    }),
    travel: List.filled_by(4, _ => List.filled_by(4, _ => u32(rng.below(5)))),
  }

  for code in 0..64 {
    visits: Route = [code % 4, code / 4 % 4, code / 16]
    for split in 0..=3 {
      routes: List<Route> = [copy visits[..split], copy visits[split..]]
      cost: Int? = some(verify(instance, routes).cost) catch _ { none }
      expect cost == model_cost(instance, routes)
    }
  }
}
