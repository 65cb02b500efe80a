// Compares the verifier with a model that tries every departure, and drives it minute by minute.
import random
import ./fleet { Customer, Instance, Time, Truck }
import ./verifier { Route, Stop, Trip, Violation }

// Every window in these tests has closed by then.
const end_of_day = 60

type Drive {
  leaves: Int,
  clock: Int,
  driving: Int = 0,
  stops: List<Stop> = [],
  has_first_wait: Bool = false,
  first_late: Violation? = none,
}

fn Drive.travel(edit self, minutes: Time) {
  for _ in 0..minutes {
    @clock += 1
    @driving += 1
  }
}

fn drive(instance: Instance, route: [Int], leaves: Int) -> Drive {
  var day = Drive { leaves, clock: leaves }, here = 0
  for number in route {
    customer = instance.customers[number - 1]
    day.travel(instance.travel[here][number])
    while day.clock < customer.earliest {
      day.clock += 1
      if here == 0 { day.has_first_wait = true }
    }

    arrival = day.clock
    if arrival > customer.latest and day.first_late is none {
      day.first_late = Violation.late(number, arrival, customer.latest)
    }

    day.clock += customer.unloading else 0
    day.stops.push(Stop { customer: number, arrival: Time(arrival), leaves: day.clock })
    here = number
  }

  day.travel(instance.travel[here][0])
  day
}

// Returns the truck's trip, and the minutes that it spends driving.
fn model_trip(instance: Instance, index: Int, route: [Int]) -> (Trip, Int) {
  if route.is_empty() {
    return (Trip { load: 0, leaves: none, returns: none, stops: [] }, 0)
  }

  truck = instance.trucks[index]
  load = route.sum(number => Int(instance.customers[number - 1].demand))
  if load > truck.capacity { fail Violation.overloaded(index + 1, load, truck.capacity) }

  start = Int(truck.shift_start else 0)
  end = Int(truck.shift_end else Time.max_value())
  days = List.filled_by(end_of_day, delay => drive(instance, route, start + delay))
  on_time = days.filter(day => day.first_late is none and day.clock <= end)
  if on_time.is_empty() {
    fail days[0].first_late else Violation.back_late(index + 1, days[0].clock, end)
  }

  limit = Int(truck.max_duration else Time.max_value())
  shortest = on_time.map(day => day.clock - day.leaves).min() else panic("some day is on time")
  if shortest > limit { fail Violation.out_too_long(index + 1, shortest, limit) }

  chosen = on_time.first_where(day => day.clock - day.leaves <= limit and not day.has_first_wait)
    else panic("it always has to wait")
  (Trip { load, leaves: chosen.leaves, returns: chosen.clock, stops: chosen.stops }, chosen.driving)
}

// Returns the cost and the trips of routes that visit each customer once.
fn model_plan(instance: Instance, routes: [Route]) -> (Int, List<Trip>) {
  var cost = 0, trips = List<Trip>()
  for index, route in routes {
    (trip, driving) = model_trip(instance, index, route)
    trips.push(trip)
    cost += driving
  }

  (cost, trips)
}

type Verdict = accepted(cost: Int, trips: List<Trip>) | rejected(Violation)

fn expect_agreement(instance: Instance, routes: [Route]) {
  verdict: Verdict = {
    plan = verifier.verify(instance, routes)
    Verdict.accepted(plan.cost, plan.trips)
  } catch violation {
    :rejected(violation)
  }

  visits = routes.flat_map(route => copy route).sorted()
  if visits != List.filled_by(instance.customers.size, i => i + 1) {
    expect verdict is :rejected(:unknown_customer(_) | :visited_twice(_) | :not_visited(_))
    return
  }

  expected: Verdict = {
    (cost, trips) = model_plan(instance, routes)
    Verdict.accepted(cost, trips)
  } catch violation {
    :rejected(violation)
  }

  expect verdict == expected
  if expected is :accepted(cost, trips) {
    expect verifier.verify_written(instance, cost, trips).trips == trips
  }
}

// Leaves a field out half of the time.
fn maybe(edit rng: random.Rng, from: Int, choices: Int) -> Time? {
  if rng.below(2) == 0 { none } else { Time(from + rng.below(choices)) }
}

test "the verifier agrees with the model on every way to split three visits" (seed: u64) {
  var rng = random.new(seed)
  instance = Instance {
    trucks: List.filled_by(2, _ => Truck {
      capacity: u32(3 + rng.below(6)),
      shift_start: maybe(edit rng, 0, 4),
      shift_end: maybe(edit rng, 3, 15),
      max_duration: maybe(edit rng, 0, 15),
    }),
    customers: List.filled_by(3, _ => {
      earliest = u32(rng.below(6))
      Customer {
        demand: u32(rng.below(4)),
        earliest,
        latest: earliest + u32(rng.below(9)),
        unloading: maybe(edit rng, 0, 3),
      }
    }),
    travel: List.filled_by(4, _ => List.filled_by(4, _ => u32(rng.below(5)))),
  }

  for code in 0..64 {
    visits: Route = [code % 4, code / 4 % 4, code / 16]
    for split in 0..=3 {
      expect_agreement(instance, [copy visits[..split], copy visits[split..]])
    }
  }
}

// The windows open roughly in the route's order, so that it's often on time and often has to wait.
test "the verifier agrees with the model on one route, under every max_duration" (seed: u64) {
  var rng = random.new(seed)
  size = 1 + rng.below(5)
  var instance = Instance {
    trucks: [
      Truck { capacity: 0, shift_start: maybe(edit rng, 0, 8), shift_end: maybe(edit rng, 7, 40) },
    ],
    customers: List.filled_by(size, index => {
      earliest = u32(6 * index + rng.below(12))
      Customer {
        demand: 0,
        earliest,
        latest: earliest + u32(rng.below(16)),
        unloading: maybe(edit rng, 0, 4),
      }
    }),
    travel: List.filled_by(size + 1, _ => List.filled_by(size + 1, _ => u32(rng.below(5)))),
  }

  for limit in 0..end_of_day {
    instance.trucks[0].max_duration = Time(limit)
    expect_agreement(instance, [List.filled_by(size, index => index + 1)])
  }
}
