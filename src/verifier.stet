// Checks a candidate against the instance. Nothing that a solver says is trusted but the order of
// its visits, so the times, the loads and the cost are all worked out here.
part written_plans, proofs/departures, proofs/plans

import json { Json }
import ./fleet { Instance, Time, Truck, depot }
import ./rules

// The numbers of the customers that one truck visits, in order. A candidate's first route is for
// the first truck, and so on.
pub type Route = List<Int>

// Unloading lasts from `arrival` until `leaves`, which may be too late to fit in a Time.
pub data Stop { customer: Int, arrival: Time, leaves: Int }

// What one truck does. `load` is what it leaves the depot with. If it stays home, it has no times.
pub data Trip { load: Int, leaves: Int?, returns: Int?, stops: List<Stop> }

Trip is Json { writes_null = true }

// A verified candidate. Only `verify` and `verify_written` can make one.
pub type Plan { pub readonly cost: Int, pub readonly trips: List<Trip> }

// Why a candidate was rejected. Trucks are numbered from 1, as customers are.
pub type Violation =
  | too_many_routes(routes: Int, trucks: Int)
  | unknown_customer(Int)
  | visited_twice(Int)
  | not_visited(Int)
  | overloaded(truck: Int, load: Int, capacity: Int)
  | late(customer: Int, arrival: Int, latest: Int)
  | back_late(truck: Int, returns: Int, shift_end: Int)
  | out_too_long(truck: Int, shortest: Int, max_duration: Int)

Violation is Shown {
  fn text(self) -> LogLine {
    match self {
      :too_many_routes(routes, trucks) => "it needs {routes} trucks, and the fleet has {trucks}"
      :unknown_customer(number) => "there's no customer {number}"
      :visited_twice(number) => "customer {number} is visited twice"
      :not_visited(number) => "customer {number} isn't visited"
      :overloaded(truck, load, capacity) => "truck {truck} carries {load}, and holds {capacity}"
      :late(customer, arrival, latest) =>
        "customer {customer} is reached at {arrival}, and closes at {latest}"
      :back_late(truck, returns, shift_end) =>
        "truck {truck} is back at {returns}, and its shift ends at {shift_end}"
      :out_too_long(truck, shortest, max_duration) =>
        "truck {truck} is out for at least {shortest}, and may be out for {max_duration}"
    }
  }
}

pub fn verify(instance: Instance, routes: [Route]) -> Plan {
  claim succeeds == rules.is_feasible(instance, routes)
  claim if succeeds { rules.describes(instance, result, routes) }
  claim if succeeds { rules.can_be_driven(instance, result) }

  if routes.size > instance.trucks.size {
    fail Violation.too_many_routes(routes.size, instance.trucks.size)
  }

  check_visits(instance, routes)
  var cost = 0, trips = List<Trip>()
  for index, route in routes {
    trips.push(plan_trip(instance, instance.trucks[index], index + 1, route))
    cost += travel_time(instance, route)
  }

  Plan { cost, trips }
}

// Fails unless the routes visit every customer once, and nothing else.
fn check_visits(instance: Instance, routes: [Route]) {
  claim succeeds == rules.visits_each_customer_once(instance, routes)

  var is_visited = List.filled(instance.customers.size, false)
  for truck, route in routes {
    invariant every done in routes[..truck] { rules.has_only_customers(instance, done) }
    invariant every index, visited in is_visited {
      rules.visit_count(routes[..truck], index + 1) == if visited { 1 } else { 0 }
    }

    for at, number in route {
      invariant rules.has_only_customers(instance, route[..at])
      invariant every index, visited in is_visited {
        rules.visit_count(routes[..truck], index + 1) + route[..at].count(n => n == index + 1)
          == if visited { 1 } else { 0 }
      }

      if not instance.has_customer(number) { fail Violation.unknown_customer(number) }
      if is_visited[number - 1] { fail Violation.visited_twice(number) }
      is_visited[number - 1] = true
    }
  }

  if is_visited.find(false) is some(index) { fail Violation.not_visited(index + 1) }
}

// Checks one truck's load and times, and chooses when it leaves.
fn plan_trip(instance: Instance, truck: Truck, truck_number: Int, route: [Int]) -> Trip {
  proved require rules.has_only_customers(instance, route)
  claim succeeds
    == (rules.load(instance, route) <= truck.capacity and rules.is_on_time(instance, truck, route))
  claim if succeeds { rules.trip_describes(instance, truck, result, route) }
  claim if succeeds { rules.trip_can_be_driven(instance, truck, result) }
  claim if fails Violation.out_too_long(_, length, _) {
    rules.is_shortest_day(instance, truck, route, length)
  }

  load = route.sum(number => Int(instance.customer(number).demand))
  if load > truck.capacity {
    fail Violation.overloaded(truck_number, load, truck.capacity)
  }

  if route.is_empty() { return Trip { load, leaves: none, returns: none, stops: [] } }

  // No departure reaches a customer or gets back sooner than the earliest one does.
  proof earliest_decides(instance, truck, route)
  var stops = schedule(instance, route, truck.earliest_departure())
  last_stop = stops[stops.size - 1]
  back = last_stop.leaves + instance.travel[last_stop.customer][depot]
  if truck.shift_end is some(end) and back > end {
    fail Violation.back_late(truck_number, back, end)
  }

  // Any wait at the first stop is spent at the depot instead, which changes no other time.
  var leaves = Int(stops[0].arrival) - instance.travel[depot][route[0]]
  if truck.max_duration is some(limit) and back - leaves > limit {
    shortest = shortest_day(instance, route, back)
    if shortest > limit { fail Violation.out_too_long(truck_number, shortest, limit) }

    // This only cuts waits, so the truck is back at the same time.
    leaves = back - limit
    stops = schedule(instance, route, leaves)
  }

  Trip { load, leaves, returns: back, stops }
}

// The shortest time that the truck can be out, if it can't be back before `soonest_return`. Leaving
// later shortens its day until no wait is left, or until a customer would have closed.
fn shortest_day(instance: Instance, route: [Int], soonest_return: Int) -> Int {
  proved require rules.has_only_customers(instance, route) and route.size > 0
  claim result == shortest_time(instance, route, soonest_return)

  var shortest = 0, busy = 0, place = depot
  for at, number in route {
    invariant place == (route.get(at - 1) else depot) and busy == busy_time(instance, route, at)
    invariant if at == 0 { shortest == 0 }
    invariant if at > 0 {
      shortest == max(0, soonest_return - last_departure(instance, route, at - 1))
    }

    customer = instance.customer(number)
    busy += instance.travel[place][number]
    leave_by = customer.latest - busy
    shortest = max(shortest, soonest_return - leave_by)
    busy += customer.unloading_time()
    place = number
  }

  max(shortest, busy + instance.travel[place][depot])
}

// Works out when the truck serves each customer. If it's early, it waits for the window to open.
fn schedule(instance: Instance, route: [Int], departure: Int) -> List<Stop> {
  proved require rules.has_only_customers(instance, route)
  claim succeeds == rules.meets_windows(instance, route, departure)
  claim if succeeds { rules.is_schedule(result, instance, route, departure) }

  var stops = List<Stop>(), place = depot, now = departure
  for at, number in route {
    invariant place == (route.get(at - 1) else depot)
      and now == rules.time_after(instance, route, departure, at)

    customer = instance.customer(number)
    arrival = max(now + instance.travel[place][number], customer.earliest)
    if arrival > customer.latest { fail Violation.late(number, arrival, customer.latest) }
    now = arrival + customer.unloading_time()
    place = number
    stops.push(Stop { customer: number, arrival: Time(arrival), leaves: now })
  }

  stops
}

// A truck with no customers stays at the depot, whatever the matrix says of that journey.
fn travel_time(instance: Instance, route: [Int]) -> Int {
  claim result == rules.route_cost(instance, route)

  if route.is_empty() { return 0 }
  var total = 0, place = depot
  for at, number in route {
    invariant place == (route.get(at - 1) else depot)
      and total == rules.first_legs(instance, route, at)

    total += instance.travel[place][number]
    place = number
  }

  total + instance.travel[place][depot]
}
