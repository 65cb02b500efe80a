// What it means for routes to be feasible, what they cost, and what makes a plan right, in the
// spec's words. This is only for claims. It uses the verifier's types and calls none of its code,
// so that one slip can't change both.
import ./fleet { Instance, Truck }
import ./verifier { Plan, Stop, Trip }

pub spec fn is_feasible(instance: Instance, routes: [List<Int>]) -> Bool {
  routes.size <= instance.trucks.size
    and visits_each_customer_once(instance, routes)
    and every truck, route in routes {
      load(instance, route) <= instance.trucks[truck].capacity
        and is_on_time(instance, instance.trucks[truck], route)
    }
}

pub spec fn visits_each_customer_once(instance: Instance, routes: [List<Int>]) -> Bool {
  (every route in routes { has_only_customers(instance, route) })
    and every number in 1..=instance.customers.size { visit_count(routes, number) == 1 }
}

pub spec fn has_only_customers(instance: Instance, route: [Int]) -> Bool {
  every number in route { 1 <= number <= instance.customers.size }
}

pub spec fn visit_count(routes: [List<Int>], number: Int) -> Int {
  routes.sum(route => route.count(visited => visited == number))
}

// What a truck has to carry for these customers.
pub spec fn load(instance: Instance, route: [Int]) -> Int {
  route.sum(number => demand(instance, number))
}

// A truck with an empty route stays home, and breaks no limit.
pub spec fn is_on_time(instance: Instance, truck: Truck, route: [Int]) -> Bool {
  route.size == 0 or any departure: Int { can_leave_at(instance, truck, route, departure) }
}

pub spec fn can_leave_at(instance: Instance, truck: Truck, route: [Int], departure: Int) -> Bool {
  meets_windows(instance, route, departure)
    and is_within_shift(instance, truck, route, departure)
    and if truck.max_duration is some(limit) { duration(instance, route, departure) <= limit }
}

pub spec fn meets_windows(instance: Instance, route: [Int], departure: Int) -> Bool {
  every stop, number in route {
    earliest(instance, number)
      <= arrival(instance, route, departure, stop)
      <= latest(instance, number)
  }
}

pub spec fn is_within_shift(
  instance: Instance,
  truck: Truck,
  route: [Int],
  departure: Int,
) -> Bool {
  departure >= (truck.shift_start else 0)
    and if truck.shift_end is some(end) { return_time(instance, route, departure) <= end }
}

// This is the shortest day of any departure that meets the windows and the shift.
pub spec fn is_shortest_day(instance: Instance, truck: Truck, route: [Int], length: Int) -> Bool {
  (any departure: Int {
    meets_windows(instance, route, departure)
      and is_within_shift(instance, truck, route, departure)
      and duration(instance, route, departure) == length
  })
    and every departure: Int {
      if meets_windows(instance, route, departure)
          and is_within_shift(instance, truck, route, departure) {
        duration(instance, route, departure) >= length
      }
    }
}

// The truck leaves at the earliest time that it can without waiting at its first stop.
pub spec fn is_chosen(instance: Instance, truck: Truck, route: [Int], departure: Int) -> Bool {
  can_leave_at(instance, truck, route, departure)
    and not waits_at_first_stop(instance, route, departure)
    and every other: Int {
      if other < departure and can_leave_at(instance, truck, route, other) {
        waits_at_first_stop(instance, route, other)
      }
    }
}

pub spec fn waits_at_first_stop(instance: Instance, route: [Int], departure: Int) -> Bool {
  arrival(instance, route, departure, 0) > departure + leg(instance, route, 0)
}

// When a truck has unloaded at its first `stops` stops, if it never waits longer than it has to.
pub spec fn time_after(instance: Instance, route: [Int], departure: Int, stops: Int) -> Int {
  if not 1 <= stops <= route.size { return departure }
  number = route[stops - 1]
  reached = time_after(instance, route, departure, stops - 1) + leg(instance, route, stops - 1)
  max(reached, earliest(instance, number)) + unloading(instance, number)
}

// When it begins to unload at a stop, which is after any wait.
pub spec fn arrival(instance: Instance, route: [Int], departure: Int, stop: Int) -> Int {
  time_after(instance, route, departure, stop + 1) - unloading(instance, route.get(stop) else 0)
}

pub spec fn return_time(instance: Instance, route: [Int], departure: Int) -> Int {
  time_after(instance, route, departure, route.size) + leg(instance, route, route.size)
}

// How long it's out, with waits and unloading.
pub spec fn duration(instance: Instance, route: [Int], departure: Int) -> Int {
  return_time(instance, route, departure) - departure
}

// The travel time of all the trucks, from the depot and back to it.
pub spec fn cost(instance: Instance, routes: [List<Int>]) -> Int {
  routes.sum(route => route_cost(instance, route))
}

pub spec fn route_cost(instance: Instance, route: [Int]) -> Int {
  if route.size == 0 { 0 } else { first_legs(instance, route, route.size + 1) }
}

pub spec fn first_legs(instance: Instance, route: [Int], legs: Int) -> Int {
  if legs <= 0 {
    0
  } else {
    first_legs(instance, route, legs - 1) + leg(instance, route, legs - 1)
  }
}

// The travel time to a stop from the one before. Before the first stop and after the last, the
// truck is at the depot, which is place 0.
pub spec fn leg(instance: Instance, route: [Int], stop: Int) -> Int {
  row = instance.travel.get(route.get(stop - 1) else 0) else return 0
  row.get(route.get(stop) else 0) else 0
}

// A plan describes these routes if it has their cost, and each one's load and times.
pub spec fn describes(instance: Instance, plan: Plan, routes: [List<Int>]) -> Bool {
  plan.cost == cost(instance, routes)
    and plan.trips.size == routes.size <= instance.trucks.size
    and every index, trip in plan.trips {
      trip_describes(instance, instance.trucks[index], trip, routes[index])
    }
}

pub spec fn trip_describes(instance: Instance, truck: Truck, trip: Trip, route: [Int]) -> Bool {
  trip.load == load(instance, route)
    and if route.size == 0 {
      stays_home(trip)
    } else {
      trip.leaves is some(departure)
        and is_chosen(instance, truck, route, departure)
        and is_schedule(trip.stops, instance, route, departure)
        and trip.returns is some(back)
        and back == return_time(instance, route, departure)
    }
}

spec fn stays_home(trip: Trip) -> Bool {
  trip.stops.size == 0 and trip.leaves is none and trip.returns is none
}

pub spec fn is_schedule(stops: [Stop], instance: Instance, route: [Int], departure: Int) -> Bool {
  stops.size == route.size and every at, stop in stops {
    stop.customer == route[at]
      and stop.arrival == arrival(instance, route, departure, at)
      and stop.leaves == time_after(instance, route, departure, at + 1)
  }
}

// What the drivers rely on, judged from the plan alone: no truck is sent out overloaded, and a
// driver who keeps to the written times can make each journey, finishes each unloading, never finds
// a customer closed and stays within their hours.
pub spec fn can_be_driven(instance: Instance, plan: Plan) -> Bool {
  plan.trips.size <= instance.trucks.size and every index, trip in plan.trips {
    trip_can_be_driven(instance, instance.trucks[index], trip)
  }
}

pub spec fn trip_can_be_driven(instance: Instance, truck: Truck, trip: Trip) -> Bool {
  last_stop = trip.stops.last() else return stays_home(trip)
  leaves = trip.leaves else return false
  back = trip.returns else return false
  journey_home = instance.travel.get(last_stop.customer)?.get(0) else return false
  trip.stops.sum(stop => demand(instance, stop.customer)) <= truck.capacity
    and (every at in 0..trip.stops.size { can_make_stop(instance, leaves, trip.stops, at) })
    and back - last_stop.leaves >= journey_home
    and (truck.shift_start else 0) <= leaves
    and (if truck.shift_end is some(end) { back <= end })
    and (if truck.max_duration is some(limit) { back - leaves <= limit })
}

pub spec fn can_make_stop(instance: Instance, departure: Int, stops: [Stop], at: Int) -> Bool {
  stop = stops.get(at) else return false
  previous = stops.get(at - 1)
  customer = instance.customers.get(stop.customer - 1) else return false
  journey = instance.travel.get(previous?.customer else 0)?.get(stop.customer) else return false
  stop.arrival - (previous?.leaves else departure) >= journey
    and customer.earliest <= stop.arrival <= customer.latest
    and stop.leaves - stop.arrival >= (customer.unloading else 0)
}

// A plan fits an instance if the routes in its stops are feasible, it has their true cost and
// loads, and it can be driven.
pub spec fn fits(instance: Instance, plan: Plan) -> Bool {
  routes = plan.trips.map(trip => route_of(trip))
  is_feasible(instance, routes)
    and plan.cost == cost(instance, routes)
    and (every index, trip in plan.trips { trip.load == load(instance, routes[index]) })
    and can_be_driven(instance, plan)
}

pub spec fn route_of(trip: Trip) -> List<Int> { trip.stops.map(stop => stop.customer) }

// A spec function needs a value for every input. The zeros for a customer who doesn't exist never
// matter, since such a route isn't feasible.
pub spec fn demand(instance: Instance, number: Int) -> Int {
  instance.customers.get(number - 1)?.demand else 0
}

pub spec fn earliest(instance: Instance, number: Int) -> Int {
  instance.customers.get(number - 1)?.earliest else 0
}

pub spec fn latest(instance: Instance, number: Int) -> Int {
  instance.customers.get(number - 1)?.latest else 0
}

pub spec fn unloading(instance: Instance, number: Int) -> Int {
  instance.customers.get(number - 1)?.unloading else 0
}
