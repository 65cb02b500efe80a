import ./fleet { Customer, Truck }
import ./samples { costs_92, costs_97, overloaded, town }

// Returns the tally and the best cost, after a solver has printed these chunks and exited.
fn read_all(chunks: [[u8]], instance: Instance = town()) -> (Tally, Int?) {
  var board = Leaderboard.new(instance), output = SolverOutput.new(board.instance)
  origin = Origin { solver: "solver", elapsed: 1s }
  for chunk in chunks { output.read(copy chunk, is_last: false, origin, edit board) }
  output.read([], is_last: true, origin, edit board)
  (output.tally, board.best?.plan.cost)
}

test "output may be split anywhere, and needs no last newline" {
  printed = "{costs_97}\r\n\n  \n{costs_92}".bytes
  for at in 0..=printed.size {
    expect read_all([printed[..at], printed[at..]]) == (Tally { verified: 2 }, 92)
  }
}

table Line   | printed: Str             | cost: Int? | is_blank: Bool {
  dear       | costs_97                 | 97         | false
  cheap      | costs_92                 | 92         | false
  infeasible | overloaded               | none       | false
  unfinished | `{"routes": [[2, 3], [1` | none       | false
  doubled    | "{costs_92}{costs_92}"   | none       | false
  empty      | ""                       | none       | true
  spaces     | " \t"                    | none       | true
}

type ChunkSize = Int where 1 <= it <= 100

test "every line counts once, however the output is cut up" (
  lines: List<Line>,
  chunk_size: ChunkSize,
  uses_crlf: Bool,
) {
  printed = lines.map(line => line.printed).join(if uses_crlf { "\r\n" } else { "\n" })
  (tally, cost) = read_all(printed.bytes.chunks(chunk_size).list())
  costs = lines.filter_map(line => line.cost)
  expect cost == costs.min() and tally.verified == costs.size
  expect tally.rejected == lines.count(line => line.cost is none and not line.is_blank)
  expect tally.first_rejection?.line_number
    == lines.find_where(line => line.cost is none and not line.is_blank).map(index => index + 1)
}

test "a solver's own cost is ignored" {
  expect read_all([`{"cost": 1, "routes": [[1, 2], [3]]}`]) == (Tally { verified: 1 }, 97)
}

table Word       | printed: Str {
  nan            | "NaN"
  infinity       | "Infinity"
  minus_infinity | "-Infinity"
}

// What a value may be nested in. Some have strings that look like words or comments, or end oddly.
table Nest    | opening: Str   | closing: Str {
  list        | "["            | "]"
  spaced      | "[ \t"         | "\t ]"
  between     | "[1.5e-3,"     | ",-Infinity,null]"
  member      | `{"routes":`   | "}"
  after_quote | `{"a \"NaN": ` | `, "url": "http://a/*"}`
  after_slash | `["\\", `      | `, "*/ ,]"]`
}

fn nested(word: Word, nests: [Nest]) -> Text {
  var value = "{word.printed}"
  for nest in nests { value = "{nest.opening}{value}{nest.closing}" }
  value
}

test "NaN or an infinity at any depth of an ignored field changes nothing" (
  word: Word,
  nests: List<Nest>,
  comes_first: Bool,
) {
  routes = each("[[1, 2], [3]]", "[[2, 3], [1]]", "[[1, 2, 3]]", "[[1, 2], [4]]")
  needed = `"routes":` + routes
  extra = `"extra":` + nested(word, nests)
  fields = if comes_first { "{extra},{needed}" } else { "{needed},{extra}" }
  expect read_all(["\{{fields}}"]) == read_all(["\{{needed}}"])
}

test "NaN or an infinity anywhere in the routes is rejected" (word: Word, nests: List<Nest>) {
  routes =
    each("_", "[_]", "[[2, 3], [1], _]", "[[2, 3], _, [1]]", "[[2, 3], [1, _]]", "[[2, 3], [_]]")
  (tally, cost) = read_all([`{"routes": ` + routes.replace("_", nested(word, nests)) + "}"])
  expect tally.rejected == 1 and cost is none
}

test "a line with NaN or an infinity is rejected wherever it's cut short" {
  line = `{"routes": [[2, 3], [1]], "gap": NaN, "bounds": [-Infinity, {"upper": Infinity}]}`
  expect read_all([line]) == (Tally { verified: 1 }, 92)
  for size in 1..line.size { expect read_all([line[..size]]).0.rejected == 1 }
}

test "no other spelling of NaN or an infinity is allowed" {
  word =
    each("nan", "NAN", "-NaN", "inf", "Inf", "infinity", "+Infinity", "- Infinity", "1NaN", "NaN1")
  expect read_all([`{"routes": [[2, 3], [1]], "gap": ` + word + "}"]).0.rejected == 1
}

test "a candidate may have a comment or a trailing comma" {
  line = each(`{"routes": [[2, 3], [1],],}`, `/* best */ {"routes": [[2, 3], [1]]} // so far`)
  expect read_all([line]) == (Tally { verified: 1 }, 92)
  expect read_all(["// {costs_92}"]).0.rejected == 1
}

test "a bad line is rejected, and the next one is still read" {
  bad: [u8] = each(
    "searching".bytes,
    [0xff, 0xfe],
    `{"routes": [[1, 2], [3`.bytes,
    `{"routes": [[1, 2], [3.5]]}`.bytes,
    `{"routes": [[1, 2], [99999999999999999999]]}`.bytes,
    overloaded.bytes,
    `{"routes": null}`.bytes,
    (`{"notes": ` + "[".repeat(500_000)).bytes,
  )
  (tally, cost) = read_all([bad, "\n{costs_97}\n"])
  expect tally.verified == 1 and tally.rejected == 1 and cost == 97
}

test "the first rejection is recorded, with its line" {
  (tally, _) = read_all(["{costs_97}\n\n", `{"routes": [[1, 2]]}`, "\nnonsense\n"])
  expect tally.rejected == 2
  expect tally.first_rejection == Rejection { line_number: 3, reason: "customer 3 isn't visited" }
}

fn reason_for(routes: Str) -> Text {
  "{read_all(["\{\"routes\": {routes}}"]).0.first_rejection?.reason else "none"}"
}

test reason_for {
  "[[1], [2], [3]]"   => "it needs 3 trucks, and the fleet has 2"
  "[[1, 2], [3], []]" => "it needs 3 trucks, and the fleet has 2"
  "[[1, 2], [4]]"     => "there's no customer 4"
  "[[1, 2], [3, 2]]"  => "customer 2 is visited twice"
  "[[1, 2], [NaN]]"   => "truck 2, stop 1: must be a whole number"
  "[[3], [1, 2]]"     => "truck 2 carries 10, and holds 6"
  "[[2, 1], [3]]"     => "customer 1 is reached at 31, and closes at 30"
}

test "an overlong line is rejected once, and skipped" {
  block = "x".repeat(600_000)
  (tally, cost) = read_all([block, block, block, block, "\n{costs_97}\n"])
  expect tally.verified == 1 and tally.rejected == 1 and cost == 97
  expect tally.first_rejection
    == Rejection { line_number: 1, reason: "it's too long to be a candidate" }
  expect read_all([block, block]).0.rejected == 1
}

// An instance in which one truck can serve everyone, and a candidate for it.
fn easy_day(customers: Size, trucks: Size) -> (Instance, Text) {
  instance = Instance {
    trucks: List.filled(trucks, Truck { capacity: 0 }),
    customers: List.filled(customers, Customer { demand: 0, earliest: 0, latest: 0 }),
    travel: List.filled(customers + 1, List.filled(customers + 1, u32(0))),
  }

  (instance, json.encode(Candidate { routes: [List.filled_by(customers, i => i + 1)] }))
}

// Prints the candidate on a line of this size, in pieces as a pipe would deliver it.
fn tally_of_line(instance: Instance, candidate: Str, size: Size, ending: Str) -> Tally {
  line = " ".repeat(size - candidate.size - ending.size) + candidate + ending
  read_all(line.bytes.chunks(65_536).list(), instance).0
}

test "a line may have 1 MiB and 64 bytes for each customer and truck, and not a byte more" {
  (customers, trucks, limit) = each((0, 1, 1_048_640), (100, 1, 1_055_040), (0, 50, 1_051_776))
  ending = each("\n", "\r\n", "")
  (instance, candidate) = easy_day(customers, trucks)
  expect tally_of_line(instance, candidate, limit, ending) == Tally { verified: 1 }
  expect tally_of_line(instance, candidate, limit + 1, ending) == Tally {
    rejected: 1,
    first_rejection: Rejection { line_number: 1, reason: "it's too long to be a candidate" },
  }
}

test "a line that's just too long takes no other line with it, wherever the output is split" {
  limit = 1_048_896  // The town has three customers and two trucks.
  printed = "{costs_92.pad_start(limit)}\n{costs_97}\n".bytes
  at = each(0, limit - 1, limit, limit + 1, limit + 2)
  (tally, cost) = read_all([printed[..at], printed[at..]])
  expect tally.verified == 1 and tally.rejected == 1 and cost == 97
}

test "the end of an overlong line isn't taken for a candidate" {
  (tally, cost) = read_all([" ".repeat(2_000_000), "{costs_92}\n"])
  expect tally.verified == 0 and tally.rejected == 1 and cost is none
}
