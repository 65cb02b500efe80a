// Why the verifier can judge every departure from the earliest one. If a truck leaves later, each
// of its times is either as it was, or what it would be with no waits at all.
part of verifier

// The time that a truck spends driving to its first `stops` stops and unloading at them.
spec fn busy_time(instance: Instance, route: [Int], stops: Int) -> Int {
  if not 1 <= stops <= route.size { return 0 }
  busy_time(instance, route, stops - 1)
    + rules.leg(instance, route, stops - 1)
    + rules.unloading(instance, route[stops - 1])
}

// How long it takes to reach a stop with no waits. The stop after the last is the depot.
spec fn time_to_reach(instance: Instance, route: [Int], stop: Int) -> Int {
  busy_time(instance, route, stop) + rules.leg(instance, route, stop)
}

// The last departure that reaches each stop up to this one in time, if it has no waits.
spec fn last_departure(instance: Instance, route: [Int], stop: Int) -> Int {
  number = route.get(stop) else return 0
  for_this_stop = rules.latest(instance, number) - time_to_reach(instance, route, stop)
  if stop == 0 { return for_this_stop }
  min(for_this_stop, last_departure(instance, route, stop - 1))
}

proof fn last_departure_is_last(instance: Instance, route: [Int], departure: Int, up_to: Int) {
  require 0 <= up_to < route.size
  claim (departure <= last_departure(instance, route, up_to)) == every stop in 0..=up_to {
    departure + time_to_reach(instance, route, stop) <= rules.latest(instance, route[stop])
  }

  if up_to > 0 {
    last_departure_is_last(instance, route, departure, up_to - 1)
  }
}

proof fn time_when_later(instance: Instance, route: [Int], start: Int, later: Int, stops: Int) {
  require start <= later, 0 <= stops <= route.size
  claim rules.time_after(instance, route, later, stops) == max(
    rules.time_after(instance, route, start, stops),
    later + busy_time(instance, route, stops),
  )

  if stops > 0 { time_when_later(instance, route, start, later, stops - 1) }
}

proof fn day_when_later(instance: Instance, route: [Int], start: Int, later: Int) {
  require start <= later, route.size > 0
  claim rules.meets_windows(instance, route, later)
    == (rules.meets_windows(instance, route, start)
      and later <= last_departure(instance, route, route.size - 1))
  claim rules.return_time(instance, route, later) == max(
    rules.return_time(instance, route, start),
    later + time_to_reach(instance, route, route.size),
  )

  prove every stop in 0..route.size {
    rules.arrival(instance, route, later, stop) == max(
      rules.arrival(instance, route, start, stop),
      later + time_to_reach(instance, route, stop),
    )
  } by {
    time_when_later(instance, route, start, later, stop + 1)
  }

  prove every stop in 0..route.size {
    rules.arrival(instance, route, start, stop) >= rules.earliest(instance, route[stop])
  }

  last_departure_is_last(instance, route, later, route.size - 1)
  time_when_later(instance, route, start, later, route.size)
}

// Leaving just in time for the first arrival changes none of the times.
proof fn first_wait_is_spare(instance: Instance, route: [Int], start: Int, later: Int) {
  require route.size > 0
  require later == rules.arrival(instance, route, start, 0) - rules.leg(instance, route, 0)
  claim every stops in 1..=route.size {
    rules.time_after(instance, route, later, stops)
      == rules.time_after(instance, route, start, stops)
  }
}

proof fn no_timetable_is_sooner(
  instance: Instance,
  route: [Int],
  departure: Int,
  stops: [Stop],
  up_to: Int,
) {
  require 0 <= up_to < route.size == stops.size
  require every at, stop in stops {
    stop.customer == route[at] and can_make_stop(instance, departure, stops, at)
  }

  claim rules.arrival(instance, route, departure, up_to) <= stops[up_to].arrival
  claim rules.time_after(instance, route, departure, up_to + 1) <= stops[up_to].leaves

  if up_to > 0 {
    no_timetable_is_sooner(instance, route, departure, stops, up_to - 1)
  }
}
