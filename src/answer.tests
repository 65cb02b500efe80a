import ./samples { answer_92, costs_92, town, town_json }

fn refusal(source: Str) -> Text {
  _ = parse(source, town()) catch e { return "{e}" }
  "no refusal"
}

test "an answer is written again as it was, however it has been laid out since" {
  source = each(
    answer_92,
    json.pretty(answer_92.trim()),
    "\u{feff}" + json.pretty(answer_92.trim(), "\t").replace("\n", "\r\n"),
    json.normalize(answer_92),
    answer_92.replace("./anneal", `.\/\u0061nneal`),
  )
  expect text(parse(source, town())) == answer_92
}

test "any solver's name and time are read back" (solver: Text, elapsed: Duration) {
  plan = verifier.verify(town(), [[1, 2], [3]])
  written = text(Winner { plan, origin: Origin { solver, elapsed: max(elapsed, -elapsed) } })
  expect text(parse(written, town())) == written
}

test "anything but one whole answer is refused" {
  source: Text = each(
    "",
    "\n",
    "null",
    town_json,
    costs_92,
    answer_92[..answer_92.size - 2],
    answer_92 + answer_92,
    answer_92.replace(`"solver":"./anneal",`, ""),
    answer_92.replace(`"cost":92`, `"cost":92,"note":"mine"`),
    answer_92.replace(`"cost":92`, `"cost":92,"cost":92`),
  )
  expect parse(source, town()) fails Refusal.malformed(_)
}

test "a time that no race can have is refused" {
  ms = each(-1, Int.min_value(), Int.max_value())
  expect refusal(answer_92.replace("8340", "{ms}"))
    == "doesn't hold an answer: nothing is found after {ms} ms"
}

test "an answer that doesn't fit the instance is refused, with the reason" {
  (part, replacement, reason) = each(
    (`"customer":1`, `"customer":4`, "there's no customer 4"),
    (`"cost":92`, `"cost":1`, "its routes cost 92, and it says 1"),
    (`"load":4`, `"load":3`, "truck 2 carries 4, and it says 3"),
    (`"returns":76`, `"returns":75`, "truck 1 can't keep to its times"),
  )
  expect refusal(answer_92.replace(part, replacement))
    == "doesn't hold an answer for this instance: {reason}"
}
