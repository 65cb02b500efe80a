// Checks a candidate against the instance. Nothing that a solver says is trusted but the order of
// its visits, so the times, the loads and the cost are all worked out here.
import ./fleet { Instance, Time, depot }

// The numbers of the customers that one truck visits, in order. A candidate's first route is for
// the first truck, and so on.
pub type Route = List<Int>

pub data Stop { customer: Int, arrival: Time }

// What one truck does. `load` is what it leaves the depot with.
pub data Trip { load: Int, stops: List<Stop> }

// A verified candidate. Only `verify` can make one.
pub type Plan { pub readonly cost: Int, pub readonly trips: List<Trip> }

// Why a candidate was rejected. Trucks are numbered from 1, as customers are.
pub type Violation =
  | too_many_routes(routes: Int, trucks: Int)
  | unknown_customer(Int)
  | visited_twice(Int)
  | not_visited(Int)
  | overloaded(truck: Int, load: Int, capacity: Int)
  | late(customer: Int, arrival: Int, latest: Int)

Violation is Shown {
  fn text(self) -> LogLine {
    match self {
      :too_many_routes(routes, trucks) => "it needs {routes} trucks, and the fleet has {trucks}"
      :unknown_customer(number) => "there's no customer {number}"
      :visited_twice(number) => "customer {number} is visited twice"
      :not_visited(number) => "customer {number} isn't visited"
      :overloaded(truck, load, capacity) => "truck {truck} carries {load}, and holds {capacity}"
      :late(customer, arrival, latest) =>
        "customer {customer} is reached at {arrival}, and closes at {latest}"
    }
  }
}

pub fn verify(instance: Instance, routes: [Route]) -> Plan {
  if routes.size > instance.trucks.size {
    fail Violation.too_many_routes(routes.size, instance.trucks.size)
  }

  check_visits(instance, routes)
  var cost = 0, trips = List<Trip>()
  for index, route in routes {
    load = route.sum(number => Int(instance.customer(number).demand))
    capacity = instance.trucks[index].capacity
    if load > capacity { fail Violation.overloaded(index + 1, load, capacity) }
    trips.push(Trip { load, stops: schedule(instance, route) })
    cost += travel_time(instance, route)
  }

  Plan { cost, trips }
}

// Fails unless the routes visit every customer once, and nothing else.
fn check_visits(instance: Instance, routes: [Route]) {
  var is_visited = List.filled(instance.customers.size, false)
  for route in routes {
    for number in route {
      if not instance.has_customer(number) { fail Violation.unknown_customer(number) }
      if is_visited[number - 1] { fail Violation.visited_twice(number) }
      is_visited[number - 1] = true
    }
  }

  if is_visited.find(false) is some(index) { fail Violation.not_visited(index + 1) }
}

// Works out when the truck serves each customer. If it's early, it waits for the window to open.
fn schedule(instance: Instance, route: [Int]) -> List<Stop> {
  var stops = List<Stop>(), place = depot, now: Time = 0
  for number in route {
    customer = instance.customer(number)
    arrival = max(Int(now) + instance.travel[place][number], customer.earliest)
    if arrival > customer.latest { fail Violation.late(number, arrival, customer.latest) }
    now = Time(arrival)
    place = number
    stops.push(Stop { customer: number, arrival: now })
  }

  stops
}

// A truck with no customers stays at the depot, whatever the matrix says of that journey.
fn travel_time(instance: Instance, route: [Int]) -> Int {
  if route.is_empty() { return 0 }
  var total = 0, place = depot
  for number in route {
    total += instance.travel[place][number]
    place = number
  }

  total + instance.travel[place][depot]
}
