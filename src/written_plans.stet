// Checks the plan in an earlier answer, which has its own cost, loads and times. This is part of
// the verifier so that no other module can make a Plan.
part of verifier

// Why a written plan doesn't fit an instance. Trucks are numbered from 1.
pub type Misfit =
  | infeasible(Violation)
  | wrong_cost(written: Int, cost: Int)
  | wrong_load(truck: Int, written: Int, load: Int)
  | wrong_times(truck: Int)

Misfit is Shown {
  fn text(self) -> LogLine {
    match self {
      :infeasible(violation) => "{violation}"
      :wrong_cost(written, cost) => "its routes cost {cost}, and it says {written}"
      :wrong_load(truck, written, load) => "truck {truck} carries {load}, and it says {written}"
      :wrong_times(truck) => "truck {truck} can't keep to its times"
    }
  }
}

// Checks a plan that was written earlier, perhaps for another instance, and returns it unchanged.
// Its times have to work, but needn't be the ones that `verify` would choose.
pub fn verify_written(instance: Instance, cost: Int, take trips: List<Trip>) -> Plan {
  claim succeeds == rules.fits(instance, Plan { cost, trips })
  claim if succeeds { result == Plan { cost, trips } }

  routes = trips.map(trip => trip.stops.map(stop => stop.customer))
  actual = verify(instance, routes) catch violation { fail Misfit.infeasible(violation) }
  if cost != actual.cost { fail Misfit.wrong_cost(cost, actual.cost) }
  for index, trip in trips {
    load = actual.trips[index].load
    if trip.load != load { fail Misfit.wrong_load(index + 1, trip.load, load) }
    if not trip.has_workable_times(instance, instance.trucks[index]) {
      fail Misfit.wrong_times(index + 1)
    }
  }

  Plan { cost, trips }
}

// The written times can be any Ints, so each is compared before anything is subtracted from it.
fn Trip.has_workable_times(self, instance: Instance, truck: Truck) -> Bool {
  proved require rules.has_only_customers(instance, rules.route_of(self))
  proved require rules.load(instance, rules.route_of(self)) <= truck.capacity
  claim result == rules.trip_can_be_driven(instance, truck, self)

  if @stops.is_empty() { return @leaves is none and @returns is none }
  leaves = @leaves else return false
  back = @returns else return false
  if leaves < truck.earliest_departure() { return false }

  var place = depot, now = leaves
  for at, stop in @stops {
    invariant place == (@stops.get(at - 1)?.customer else depot)
      and now == (@stops.get(at - 1)?.leaves else leaves)
    invariant every done in 0..at { rules.can_make_stop(instance, leaves, @stops, done) }

    customer = instance.customer(stop.customer)
    arrival = Int(stop.arrival)
    is_workable = now <= arrival - instance.travel[place][stop.customer]
      and customer.earliest <= arrival <= customer.latest
      and arrival + customer.unloading_time() <= stop.leaves
    if not is_workable { return false }
    place = stop.customer
    now = stop.leaves
  }

  now <= back
    and back - now >= instance.travel[place][depot]
    and (truck.shift_end is not some(end) or back <= end)
    and (truck.max_duration is not some(limit) or back - leaves <= limit)
}
