// Checks a candidate against the instance. Nothing that a solver says is trusted but the order of
// its visits, so the times, the loads and the cost are all worked out here.
import ./fleet { Instance, Time, depot }
import ./rules

// The numbers of the customers that one truck visits, in order. A candidate's first route is for
// the first truck, and so on.
pub type Route = List<Int>

// Unloading lasts from `arrival` until `leaves`, which may be too late to fit in a Time.
pub data Stop { customer: Int, arrival: Time, leaves: Int }

// What one truck does. `load` is what it leaves the depot with.
pub data Trip { load: Int, stops: List<Stop> }

// A verified candidate. Only `verify` can make one.
pub type Plan { pub readonly cost: Int, pub readonly trips: List<Trip> }

// Why a candidate was rejected. Trucks are numbered from 1, as customers are.
pub type Violation =
  | too_many_routes(routes: Int, trucks: Int)
  | unknown_customer(Int)
  | visited_twice(Int)
  | not_visited(Int)
  | overloaded(truck: Int, load: Int, capacity: Int)
  | late(customer: Int, arrival: Int, latest: Int)

Violation is Shown {
  fn text(self) -> LogLine {
    match self {
      :too_many_routes(routes, trucks) => "it needs {routes} trucks, and the fleet has {trucks}"
      :unknown_customer(number) => "there's no customer {number}"
      :visited_twice(number) => "customer {number} is visited twice"
      :not_visited(number) => "customer {number} isn't visited"
      :overloaded(truck, load, capacity) => "truck {truck} carries {load}, and holds {capacity}"
      :late(customer, arrival, latest) =>
        "customer {customer} is reached at {arrival}, and closes at {latest}"
    }
  }
}

// A plan describes these routes if it has their cost, and each one's load and stops.
pub spec fn Plan.describes(self, instance: Instance, routes: [Route]) -> Bool {
  @cost == rules.cost(instance, routes)
    and @trips.size == routes.size
    and every truck, trip in @trips { trip.describes(instance, routes[truck]) }
}

spec fn Trip.describes(self, instance: Instance, route: [Int]) -> Bool {
  @load == rules.load(instance, route) and is_schedule(@stops, instance, route)
}

spec fn is_schedule(stops: [Stop], instance: Instance, route: [Int]) -> Bool {
  stops.size == route.size and every at, stop in stops {
    stop.customer == route[at]
      and stop.arrival == rules.arrival(instance, route, at)
      and stop.leaves == rules.time_after(instance, route, at + 1)
  }
}

// What the drivers rely on, judged from the plan alone: no truck is sent out overloaded, and a
// driver who keeps to the written times can make each journey, finishes each unloading and never
// finds a customer closed.
pub spec fn Plan.can_be_driven(self, instance: Instance) -> Bool {
  @trips.size <= instance.trucks.size and every truck, trip in @trips {
    trip.stops.sum(stop => rules.demand(instance, stop.customer)) <= instance.trucks[truck].capacity
      and every at in 0..trip.stops.size { can_make_stop(instance, trip.stops, at) }
  }
}

spec fn can_make_stop(instance: Instance, stops: [Stop], at: Int) -> Bool {
  stop = stops.get(at) else return false
  previous = stops.get(at - 1) else Stop { customer: 0, arrival: 0, leaves: 0 }
  customer = instance.customers.get(stop.customer - 1) else return false
  journey = instance.travel.get(previous.customer)?.get(stop.customer) else return false
  stop.arrival - previous.leaves >= journey
    and customer.earliest <= stop.arrival <= customer.latest
    and stop.leaves - stop.arrival >= (customer.unloading else 0)
}

pub fn verify(instance: Instance, routes: [Route]) -> Plan {
  claim succeeds == rules.is_feasible(instance, routes)
  claim if succeeds { result.describes(instance, routes) }
  claim if succeeds { result.can_be_driven(instance) }

  if routes.size > instance.trucks.size {
    fail Violation.too_many_routes(routes.size, instance.trucks.size)
  }

  check_visits(instance, routes)
  var cost = 0, trips = List<Trip>()
  for index, route in routes {
    invariant cost == rules.cost(instance, routes[..index]) and trips.size == index
    invariant every truck in 0..index {
      trips[truck].describes(instance, routes[truck])
        and trips[truck].load <= instance.trucks[truck].capacity
        and rules.is_on_time(instance, routes[truck])
    }

    load = route.sum(number => Int(instance.customer(number).demand))
    capacity = instance.trucks[index].capacity
    if load > capacity { fail Violation.overloaded(index + 1, load, capacity) }
    trips.push(Trip { load, stops: schedule(instance, route) })
    cost += travel_time(instance, route)
  }

  Plan { cost, trips }
}

// Fails unless the routes visit every customer once, and nothing else.
fn check_visits(instance: Instance, routes: [Route]) {
  claim succeeds == rules.visits_each_customer_once(instance, routes)

  var is_visited = List.filled(instance.customers.size, false)
  for truck, route in routes {
    invariant every done in routes[..truck] { rules.has_only_customers(instance, done) }
    invariant every index, visited in is_visited {
      rules.visit_count(routes[..truck], index + 1) == if visited { 1 } else { 0 }
    }

    for at, number in route {
      invariant rules.has_only_customers(instance, route[..at])
      invariant every index, visited in is_visited {
        rules.visit_count(routes[..truck], index + 1) + route[..at].count(n => n == index + 1)
          == if visited { 1 } else { 0 }
      }

      if not instance.has_customer(number) { fail Violation.unknown_customer(number) }
      if is_visited[number - 1] { fail Violation.visited_twice(number) }
      is_visited[number - 1] = true
    }
  }

  if is_visited.find(false) is some(index) { fail Violation.not_visited(index + 1) }
}

// Works out when the truck serves each customer. If it's early, it waits for the window to open.
fn schedule(instance: Instance, route: [Int]) -> List<Stop> {
  proved require rules.has_only_customers(instance, route)
  claim succeeds == rules.is_on_time(instance, route)
  claim if succeeds { is_schedule(result, instance, route) }

  var stops = List<Stop>(), place = depot, now = 0
  for at, number in route {
    invariant place == (route.get(at - 1) else depot)
      and now == rules.time_after(instance, route, at)

    customer = instance.customer(number)
    arrival = max(now + instance.travel[place][number], customer.earliest)
    if arrival > customer.latest { fail Violation.late(number, arrival, customer.latest) }
    now = arrival + customer.unloading_time()
    place = number
    stops.push(Stop { customer: number, arrival: Time(arrival), leaves: now })
  }

  stops
}

// A truck with no customers stays at the depot, whatever the matrix says of that journey.
fn travel_time(instance: Instance, route: [Int]) -> Int {
  claim result == rules.route_cost(instance, route)

  if route.is_empty() { return 0 }
  var total = 0, place = depot
  for at, number in route {
    invariant place == (route.get(at - 1) else depot)
      and total == rules.first_legs(instance, route, at)

    total += instance.travel[place][number]
    place = number
  }

  total + instance.travel[place][depot]
}
