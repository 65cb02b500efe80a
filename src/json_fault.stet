// Says what's wrong with some JSON in the planner's terms. The library's own message counts from 0,
// and may have advice that's meant for a programmer.
import json

// Why an instance, a candidate or an earlier answer couldn't be read.
pub data JsonFault { error: json.Error }

JsonFault is Shown {
  fn text(self) -> LogLine {
    // This drops any advice about a null. That error has the same `cause` as a number out of range,
    // so it can only be told by its wording. src/messages.tests would notice if that changed.
    reason: LogLine = if @error.reason.starts_with("is null") { "is null" } else { @error.reason }

    // Unlike `path`, this has a * for a name that only the input has, which may look like a place.
    "{place(@error.logged_path())}{reason}"
  }
}

// Begins a message about this path, as in `truck 1, stop 2: "arrival": `.
pub fn place(path: Str) -> LogLine {
  if item_of("customers", path) is some((customer, rest)) {
    return "customer {customer}: {field(rest)}"
  }

  (truck, rest) = item_of("trucks", path) else item_of("routes", path) else return field(path)

  // An answer's truck has a list of stops, and a candidate's route is one.
  (stop, inner) =
    item_of("stops", rest) else item_of("", rest) else return "truck {truck}: {field(rest)}"

  "truck {truck}, stop {stop}: {field(inner)}"
}

fn field(path: Str) -> LogLine {
  if path.is_empty() { "" } else { "{quoted_line(path)}: " }
}

// If the path leads into this list, returns the item's number, from 1, and the rest of the path.
fn item_of(list: Str, path: Str) -> (Int, Str)? {
  (index, rest) = (try path.strip_prefix("{list}[")).cut(']')
  ((try index.to_int()) + 1, (try rest).trim_prefix("."))
}
