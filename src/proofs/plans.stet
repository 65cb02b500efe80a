// What follows from the definitions in rules.stet, for any plan or timetable.
part of verifier

// So whatever `verify` makes is accepted by `verify_written`, for the same instance.
pub proof fn verified_plan_fits(instance: Instance, routes: [Route], plan: Plan) {
  require rules.is_feasible(instance, routes)
  require rules.describes(instance, plan, routes) and rules.can_be_driven(instance, plan)
  claim rules.fits(instance, plan)
}

// No route is rejected for its times if any timetable would do, even one that waits on purpose.
pub proof fn drivable_is_on_time(instance: Instance, truck: Truck, route: [Int], trip: Trip) {
  require rules.trip_can_be_driven(instance, truck, trip)
  require trip.stops.size == route.size
    and every at, stop in trip.stops { stop.customer == route[at] }
  claim rules.is_on_time(instance, truck, route)

  if trip.leaves is some(departure) {
    prove every at in 0..route.size {
      rules.earliest(instance, route[at])
        <= rules.arrival(instance, route, departure, at)
        <= rules.latest(instance, route[at])
    } by {
      no_timetable_is_sooner(instance, route, departure, trip.stops, at)
    }

    no_timetable_is_sooner(instance, route, departure, trip.stops, route.size - 1)
  }
}

// A truck with no limits on its hours gets the verdict and the arrivals of one that leaves at 0.
pub proof fn no_hours_is_leaving_at_0(
  instance: Instance,
  truck: Truck,
  route: [Int],
  departure: Int,
) {
  require truck.shift_start is none and truck.shift_end is none and truck.max_duration is none
  require route.size > 0
  claim rules.is_on_time(instance, truck, route) == rules.meets_windows(instance, route, 0)
  claim if rules.is_chosen(instance, truck, route, departure) {
    every stop in 0..route.size {
      rules.arrival(instance, route, departure, stop) == rules.arrival(instance, route, 0, stop)
    }
  }

  earliest_decides(instance, truck, route)
}
