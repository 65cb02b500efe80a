// The fleet instance: the trucks, the customers and the travel times between them.
import json { Json }
import ./json_fault { JsonFault }

// Times and loads are in whatever units the planner uses. All trucks and windows share one clock.
pub type Time = u32
pub type Load = u32

// A field that may be left out is optional even if it has a default, since it may also be null.
pub data Truck {
  capacity: Load,
  shift_start: Time? = none,
  shift_end: Time? = none,
  max_duration: Time? = none,
}
  where shift_end is not some(end) or (shift_start else 0) <= end,
    "has a shift that ends before it starts"

pub fn Truck.earliest_departure(self) -> Time { @shift_start else 0 }

pub data Customer { demand: Load, earliest: Time, latest: Time, unloading: Time? = none }
  where earliest <= latest, "has a window that closes before it opens"

pub fn Customer.unloading_time(self) -> Time { @unloading else 0 }

// Places are numbered as the matrix's rows are: the depot, and then the customers from 1.
pub const depot = 0

pub data Instance { trucks: List<Truck>, customers: List<Customer>, travel: List<List<Time>> }
  where travel.size == customers.size + 1 and travel.all(row => row.size == travel.size),
    "travel needs a row and a column for the depot and for each customer"

Instance is Json

// An unknown field is refused, since it may be a constraint that the verifier wouldn't check.
pub fn parse(source: [u8]) -> Instance {
  json.decode_strict<Instance>(source) catch error { fail JsonFault { error } }
}

pub fn Instance.has_customer(self, number: Int) -> Bool { 1 <= number <= @customers.size }

pub fn Instance.customer(self, number: Int) -> Customer {
  require @has_customer(number)

  @customers[number - 1]
}
