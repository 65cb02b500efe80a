import ./samples { town_json }

fn error_after(part: Str, replacement: Str) -> Text {
  _ = parse(town_json.replace(part, replacement)) catch e { return "{e}" }
  "no error"
}

test "an instance is read" {
  instance = parse(town_json)
  expect instance.trucks == [Truck { capacity: 10 }, Truck { capacity: 6 }]
  expect instance.customer(2) == Customer { demand: 6, earliest: 25, latest: 40 }
  expect instance.travel[3][depot] == 31
}

test "unloading is optional, and null counts as left out" {
  for (written, time) in [("7", 7), ("null", 0)] {
    instance = parse(town_json.replace(`"demand": 4`, `"demand": 4, "unloading": ` + written))
    expect instance.customers.map(customer => Int(customer.unloading_time())) == [time, 0, 0]
  }

  expect error_after(`"demand": 4`, `"demand": 4, "unloading": ` + each("-1", "4294967296"))
    == `customer 1: "unloading": must be 0 to 4294967295`
}

test "a shift may be one moment or open at either end, but not backward" {
  shift = each(
    `"shift_start": 10, "shift_end": 10`,
    `"shift_start": 4294967295, "shift_end": null`,
    `"shift_start": null, "shift_end": 0`,
  )
  expect error_after(`"capacity": 6`, `"capacity": 6, ` + shift) == "no error"
  expect error_after(`"capacity": 6`, `"capacity": 6, "shift_start": 10, "shift_end": 9`)
    == `truck 2: has a shift that ends before it starts`
}

test "a truck's limits have to be in range" {
  field = each("shift_start", "shift_end", "max_duration")
  expect error_after(`"capacity": 6`, "\"capacity\": 6, \"{field}\": {each(-1, 4294967296)}")
    == "truck 2: \"{field}\": must be 0 to 4294967295"
}

test "a day with no customers is an instance" {
  expect parse(`{"trucks": [], "customers": [], "travel": [[0]]}`) succeeds
}

test "a number has to be whole and in range" {
  expect error_after(`"demand": 4`, each(`"demand": -4`, `"demand": 4294967296`))
    == `customer 1: "demand": must be 0 to 4294967295`
  expect error_after(`"demand": 4`, `"demand": 4.5`)
    == `customer 1: "demand": must be a whole number`
}

test "a missing or unknown field is refused" {
  expect error_after(`"demand": 4,`, "") == `customer 1: "demand": is needed`
  expect error_after(`"demand": 4`, `"demand": 4, "service": 5`).ends_with("isn't allowed here")
}

test "a window may be one moment, but not backward" {
  expect error_after(`"latest": 40`, `"latest": 25`) == "no error"
  expect error_after(`"latest": 40`, `"latest": 24`)
    == `customer 2: has a window that closes before it opens`
}

test "the matrix has to cover every place" {
  expect error_after("[11, 0, 5, 25], ", each("[11, 0, 5], ", ""))
    == "travel needs a row and a column for the depot and for each customer"
}
