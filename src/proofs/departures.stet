// Why the verifier can judge every departure from the earliest one. If a truck leaves later, each
// of its times is either as it was, or what it would be with no waits at all.
part of verifier

// The time that a truck spends driving to its first `stops` stops and unloading at them.
spec fn busy_time(instance: Instance, route: [Int], stops: Int) -> Int {
  if not 1 <= stops <= route.size { return 0 }
  busy_time(instance, route, stops - 1)
    + rules.leg(instance, route, stops - 1)
    + rules.unloading(instance, route[stops - 1])
}

// How long it takes to reach a stop with no waits. The stop after the last is the depot.
spec fn time_to_reach(instance: Instance, route: [Int], stop: Int) -> Int {
  busy_time(instance, route, stop) + rules.leg(instance, route, stop)
}

// The last departure that reaches each stop up to this one in time, if it has no waits.
spec fn last_departure(instance: Instance, route: [Int], stop: Int) -> Int {
  number = route.get(stop) else return 0
  for_this_stop = rules.latest(instance, number) - time_to_reach(instance, route, stop)
  if stop == 0 { return for_this_stop }
  min(for_this_stop, last_departure(instance, route, stop - 1))
}

// A day lasts at least as long as its work, and from the last departure until the soonest return.
spec fn shortest_time(instance: Instance, route: [Int], soonest_return: Int) -> Int {
  max(
    time_to_reach(instance, route, route.size),
    soonest_return - last_departure(instance, route, route.size - 1),
  )
}

proof fn last_departure_is_last(instance: Instance, route: [Int], departure: Int, up_to: Int) {
  require 0 <= up_to < route.size
  claim (departure <= last_departure(instance, route, up_to)) == every stop in 0..=up_to {
    departure + time_to_reach(instance, route, stop) <= rules.latest(instance, route[stop])
  }

  if up_to > 0 {
    last_departure_is_last(instance, route, departure, up_to - 1)
  }
}

proof fn day_when_later(instance: Instance, route: [Int], start: Int, later: Int) {
  require start <= later, route.size > 0
  claim rules.meets_windows(instance, route, later)
    == (rules.meets_windows(instance, route, start)
      and later <= last_departure(instance, route, route.size - 1))
  claim rules.return_time(instance, route, later) == max(
    rules.return_time(instance, route, start),
    later + time_to_reach(instance, route, route.size),
  )

  prove every stop in 0..route.size {
    rules.arrival(instance, route, later, stop) == max(
      rules.arrival(instance, route, start, stop),
      later + time_to_reach(instance, route, stop),
    )
  }

  last_departure_is_last(instance, route, later, route.size - 1)
}

// Leaving just in time for the first arrival changes none of the times.
proof fn first_wait_is_spare(instance: Instance, route: [Int], start: Int, later: Int) {
  require route.size > 0
  require later == rules.arrival(instance, route, start, 0) - rules.leg(instance, route, 0)
  claim every stops in 1..=route.size {
    rules.time_after(instance, route, later, stops)
      == rules.time_after(instance, route, start, stops)
  }
}

// The verdict and the departure both follow from the day that begins when the shift does.
proof fn earliest_decides(instance: Instance, truck: Truck, route: [Int]) {
  require route.size > 0

  spec start = Int(truck.shift_start else 0)
  spec back = rules.return_time(instance, route, start)
  spec shortest = shortest_time(instance, route, back)
  spec just_in_time = rules.arrival(instance, route, start, 0) - rules.leg(instance, route, 0)
  spec chosen = if truck.max_duration is some(limit) {
    max(just_in_time, back - limit)
  } else {
    just_in_time
  }

  spec is_in_time = rules.meets_windows(instance, route, start)
    and rules.is_within_shift(instance, truck, route, start)
  claim rules.is_on_time(instance, truck, route)
    == (is_in_time and if truck.max_duration is some(limit) { shortest <= limit })
  claim if is_in_time {
    rules.is_shortest_day(instance, truck, route, shortest) and shortest <= back - just_in_time
  }

  claim if rules.is_on_time(instance, truck, route) {
    rules.is_chosen(instance, truck, route, chosen)
      and rules.return_time(instance, route, chosen) == back
  }

  claim every stops in 1..=route.size {
    rules.time_after(instance, route, just_in_time, stops)
      == rules.time_after(instance, route, start, stops)
  }

  prove every later: Int {
    if later >= start {
      rules.meets_windows(instance, route, later)
          == (rules.meets_windows(instance, route, start)
            and later <= last_departure(instance, route, route.size - 1))
        and rules.return_time(instance, route, later)
          == max(back, later + time_to_reach(instance, route, route.size))
    }
  } by {
    day_when_later(instance, route, start, later)
  }

  first_wait_is_spare(instance, route, start, just_in_time)
  if is_in_time {
    best = max(start, back - shortest)
    day_when_later(instance, route, start, best)
  }
}

// A truck that waits only when it must is never behind a timetable with the same departure.
proof fn no_timetable_is_sooner(
  instance: Instance,
  route: [Int],
  departure: Int,
  stops: [Stop],
  up_to: Int,
) {
  require 0 <= up_to < route.size == stops.size
  require every at, stop in stops {
    stop.customer == route[at] and rules.can_make_stop(instance, departure, stops, at)
  }

  claim rules.arrival(instance, route, departure, up_to) <= stops[up_to].arrival
  claim rules.time_after(instance, route, departure, up_to + 1) <= stops[up_to].leaves

  if up_to > 0 {
    no_timetable_is_sooner(instance, route, departure, stops, up_to - 1)
  }
}
