// These tests run the real main with fake solvers, on a simulated machine and clock. The scripts in
// test/ use real processes.
import exec { Exec, Script, ScriptStep }
import json
import sim
import system { Stdout }
import tasks
import unix
import server/scenarios { CommandResult, read_file, run_command, start_command, write_file }
import ./samples {
  answer_92, answer_97, costs_92, costs_97, overloaded, town_json, trips_92, trips_97,
}

with scenarios

fn with_tool(scene: fn()) {
  scenarios.run(main, autostart: false, files: [("town.json", town_json), ("bad.json", "[")], scene)
}

// Adds a solver that reads the instance and then takes these steps.
fn add_solver(name: Str, steps: List<ScriptStep>, code: Int = 0, ignores_signals: Bool = false) {
  Exec.register(name, Script { steps: [:read_to_end] + steps, code, ignores_signals })
}

fn prints(line: Str) -> ScriptStep { :stdout("{line}\n") }

// Returns who won, at what cost and in which second.
fn verdict(result: CommandResult) -> Text {
  written = json.parse(result.stdout)
  seconds = written.at("found_after_ms").int() / 1000
  "{written.at("solver").text()} {written.at("cost").int()} at {seconds}s"
}

// Checks all of the answer that comes after its solver and its time.
fn expect_plan(result: CommandResult, cost: Int, trips: Str) {
  expect result.stdout.cut_text(`"cost":`).1 == "{cost},\"trucks\":{trips}}\n"
}

test "the answer has the routes, the solver and the time" {
  sim.set_max_delay(0ms)  // This test compares the time exactly.
  with_tool(() => {
    add_solver("only", [:sleep(2s), prints(costs_97)])
    result = run_command("town.json only --deadline 1m")
    expect result.exit_code == 0
    expect result.stdout
      == `{"solver":"only","found_after_ms":2000,"cost":97,"trucks":` + trips_97 + "}\n"
  })
}

test "solvers run at once on the same instance, and the cheapest verified one wins" {
  with_tool(() => {
    add_solver("quick", [:sleep(1s), prints(costs_97), :sleep(50s), prints(costs_92)])
    add_solver("good", [:sleep(40s), prints(costs_92), :sleep(5s), prints(costs_97)])
    add_solver("cheat", [:sleep(55s), prints(overloaded)])
    expect verdict(run_command("town.json quick good cheat --deadline 1m")) == "good 92 at 40s"
    for child in 0..3 { expect Exec.stdin_of(child) == town_json }
  })
}

test "the race ends early once every solver has finished" {
  with_tool(() => {
    add_solver("quick", [:sleep(3s), prints(costs_97)])
    started = Clock.monotonic()
    expect verdict(run_command("town.json quick --deadline 1h")) == "quick 97 at 3s"
    expect Clock.monotonic() - started < 4s
  })
}

test "every solver is stopped at the deadline, and exits before the answer" {
  with_tool(() => {
    add_solver("done", [])
    add_solver("slow", [prints(costs_97), :sleep(61s), prints(costs_92)])
    add_solver("stubborn", [:sleep(24h)], ignores_signals: true)
    started = Clock.monotonic()
    expect verdict(run_command("town.json done slow stubborn --deadline 1m")) == "slow 97 at 0s"
    expect 61s <= Clock.monotonic() - started < 62s

    // The three end in different ways: by itself, by SIGTERM and by SIGKILL.
    expect Stdout.write_unbuffered.calls.size == 1
    expect before Stdout.write_unbuffered(_, _) {
      Exec.wait returned :exited(0)
        and Exec.wait returned :killed(15)
        and Exec.wait returned :killed(9)
    }
  })
}

test "a candidate that's printed while its solver is being stopped counts" {
  with_tool(() => {
    add_solver("last", [:sleep(60500ms), :stdout(costs_92), :sleep(1h)], ignores_signals: true)
    result = run_command("town.json last --deadline 1m")
    expect verdict(result) == "last 92 at 61s"
    expect result.stderr == "last: 1 verified, 0 rejected, had to be killed\n"
  })
}

test "a solver gets its grace, however large the instance and however much of it was read" {
  with_tool(() => {
    write_file("padded.json", town_json + " ".repeat(each(0, 2_000_000)))  // A pipe holds less.
    reading: List<ScriptStep> = each([], [:read_until("travel")], [:read_to_end])
    steps = reading + [prints(costs_97), :sleep(60300ms), prints(costs_92), :sleep(1h)]
    Exec.register("last", Script { steps, ignores_signals: true })
    add_solver("reader", [:sleep(1h)])

    // Either the deadline or Ctrl-C stops the race after a minute.
    is_interrupted = each(false, true)
    process = start_command("padded.json last reader -d {if is_interrupted { 1h } else { 1m }}")
    _ = tasks.sleep(1m)
    if is_interrupted { process.signal(:int) }
    expect process.wait_for_exit(1500ms) == if is_interrupted { 130 } else { 0 }
    expect verdict(CommandResult { stdout: process.stdout() }) == "last 92 at 60s"
    expect process.stderr().lines() == [
      "last: 2 verified, 0 rejected, had to be killed",
      "reader: 0 verified, 0 rejected, stopped",
    ]
    expect before Stdout.write_unbuffered(_, _) {
      Exec.wait returned :killed(9) and Exec.wait returned :killed(15)
    }
  })
}

test "solvers that fail don't spoil the race" {
  with_tool(() => {
    Exec.only_scripts = true
    add_solver("crash", [prints(costs_92), :stdout(`{"rou`)], code: 139)
    add_solver("fine", [:sleep(9s), prints(costs_97)])
    Exec.register("deaf", Script { steps: [:sleep(1h)] })
    result = run_command("town.json missing crash deaf fine --deadline 1m")
    expect result.exit_code == 0 and verdict(result) == "crash 92 at 0s"
    expect result.stderr.lines() == [
      "missing: 0 verified, 0 rejected, couldn't start: no such file or folder",
      "crash: 1 verified, 1 rejected, failed with exit code 139",
      "crash: line 2 was the first rejected: must be JSON, but ends too soon",
      "deaf: 0 verified, 0 rejected, stopped",
      "fine: 1 verified, 0 rejected, finished",
    ]
  })
}

test "with no feasible candidate, there's no answer" {
  with_tool(() => {
    add_solver("cheat", [prints(overloaded)])
    result = run_command("town.json cheat --deadline 1m")
    expect result.exit_code == 1 and result.stdout == ""
    expect result.stderr.lines() == [
      "portfolio: no solver found feasible routes",
      "cheat: 0 verified, 1 rejected, finished",
      "cheat: line 1 was the first rejected: truck 1 carries 13, and holds 10",
    ]
  })
}

// Races one solver that prints these lines.
fn run_on(lines: [Str], instance: Str = "town.json") -> CommandResult {
  add_solver("only", lines.map(line => prints(line)))
  run_command("{instance} only -d 5s")
}

test "NaN and the infinities are allowed in a candidate's ignored fields" {
  with_tool(() => {
    lines: List<Str> = each(
      [`{"routes":[[2,3],[1]],"gap":Infinity,"bound":-Infinity}`],
      [
        `{"routes":[[1,2],[3]]}`,
        `{"stats": {"gaps": [1.5, NaN]}, "note": "a \"NaN\" // here", "routes": [[2, 3], [1]]}`,
      ],
    )
    result = run_on(lines)
    expect result.stderr == "only: {lines.size} verified, 0 rejected, finished\n"
    expect result.exit_code == 0
    expect_plan(result, 92, trips_92)
  })
}

test "a candidate with an infinity in an ignored field is still verified" {
  with_tool(() => {
    result = run_on([`{"routes":[[1,2,3]],"cost":-Infinity}`])
    expect result.exit_code == 1 and result.stdout == ""
    expect result.stderr.contains("truck 1 carries 13, and holds 10")
  })
}

test "NaN or an infinity is rejected in the routes, if misspelled, or on a line that's cut short" {
  with_tool(() => {
    lines: List<Str> = each(
      [`{"routes":[[2,3],[1,NaN]]}`, `{"routes":[[2,3],[1],Infinity]}`, `{"routes":NaN}`],
      [`{"routes":[[2,3],[1]],"gap":Infinity`, `{"routes":[[2,3],[1]],"gap":inf}`],
    )
    result = run_on(lines)
    expect result.exit_code == 1 and result.stdout == ""
    expect result.stderr.contains("only: 0 verified, {lines.size} rejected")
  })
}

test "the instance may not have an infinity" {
  with_tool(() => {
    write_file("endless.json", town_json.replace(`"capacity": 6`, `"capacity": Infinity`))
    result = run_on([costs_92], instance: "endless.json")
    expect result.exit_code == 2 and result.stdout == "" and result.stderr.contains("Infinity")
  })
}

// The town, with other trucks and with these replacements in its customers.
fn day_json(trucks: Str, changes: [(Str, Str)]) -> Text {
  var day = town_json.replace(`[{"capacity": 10}, {"capacity": 6}]`, trucks)
  for (part, replacement) in changes { day = day.replace(part, replacement) }
  day
}

// Races one solver on such a day.
fn run_day(trucks: Str, changes: [(Str, Str)], lines: [Str]) -> CommandResult {
  write_file("day.json", day_json(trucks, changes))
  run_on(lines, instance: "day.json")
}

test "the answer says when each truck leaves and returns" {
  with_tool(() => {
    result = run_on([costs_97, costs_92])
    expect result.exit_code == 0 and result.stderr == "only: 2 verified, 0 rejected, finished\n"
    expect_plan(result, 92, trips_92)
  })
}

test "unloading can rule out the cheapest routes, and isn't part of the cost" {
  with_tool(() => {
    result = run_day(
      `[{"capacity": 10}, {"capacity": 6}]`,
      [(`"latest": 40`, `"latest": 40, "unloading": 1`)],
      [costs_92, costs_97],
    )
    expect result.exit_code == 0
    expect result.stderr.contains("customer 3 is reached at 46, and closes at 45")
    trips = `[{"load":10,"leaves":0,"returns":47,"stops":[`
      + `{"customer":1,"arrival":10,"leaves":10},{"customer":2,"arrival":25,"leaves":26}]},`
      + `{"load":3,"leaves":0,"returns":61,"stops":[{"customer":3,"arrival":30,"leaves":30}]}]`
    expect_plan(result, 97, trips)
  })
}

test "the answer has a late departure, a truck that stays home and times beyond the usual range" {
  with_tool(() => {
    result = run_day(
      `[{"capacity": 10, "shift_end": 66, "max_duration": 60},`
        + `{"capacity": 6, "shift_start": 500, "shift_end": 500, "max_duration": 0},`
        + `{"capacity": 6, "shift_start": 15, "shift_end": null, "max_duration": null}]`,
      [
        (`"latest": 30`, `"latest": 30, "unloading": 2`),
        (`"latest": 40`, `"latest": 40, "unloading": 20`),
        (`"latest": 45`, `"latest": 45, "unloading": 4294967295`),
      ],
      [`{"routes": [[1, 2], [], [3]]}`],
    )
    expect result.exit_code == 0 and result.stderr == "only: 1 verified, 0 rejected, finished\n"
    trips = `[{"load":10,"leaves":6,"returns":66,"stops":[`
      + `{"customer":1,"arrival":16,"leaves":18},{"customer":2,"arrival":25,"leaves":45}]},`
      + `{"load":0,"leaves":null,"returns":null,"stops":[]},`
      + `{"load":3,"leaves":15,"returns":4294967371,"stops":[`
      + `{"customer":3,"arrival":45,"leaves":4294967340}]}]`
    expect_plan(result, 97, trips)
  })
}

fn expect_rejection(result: CommandResult, reason: Str) {
  expect result.exit_code == 1 and result.stdout == ""
  expect result.stderr.ends_with("was the first rejected: {reason}\n")
}

test "a late return is reported ahead of a long day" {
  with_tool(() => {
    trucks = `[{"capacity": 10, "shift_end": 75, "max_duration": 70}, {"capacity": 6}]`
    result = run_day(trucks, [], [costs_92])
    expect_rejection(result, "truck 1 is back at 76, and its shift ends at 75")
  })
}

test "a long day is reported with the shortest that the windows allow" {
  with_tool(() => {
    trucks = `[{"capacity": 10, "max_duration": 40}, {"capacity": 6}]`
    result = run_day(trucks, [(`"latest": 30`, `"latest": 12`)], [costs_97])
    expect_rejection(result, "truck 1 is out for at least 44, and may be out for 40")
  })
}

test "unloading counts toward a truck's day" {
  with_tool(() => {
    trucks = `[{"capacity": 10}, {"capacity": 6, "max_duration": 25}]`
    result = run_day(trucks, [(`"latest": 30`, `"latest": 30, "unloading": 5`)], [costs_92])
    expect_rejection(result, "truck 2 is out for at least 26, and may be out for 25")
  })
}

test "a late customer is reported for a truck that leaves as its shift starts" {
  with_tool(() => {
    trucks = `[{"capacity": 10}, {"capacity": 6, "shift_start": 21, "shift_end": 30}]`
    result = run_day(trucks, [], [costs_92])
    expect_rejection(result, "customer 1 is reached at 31, and closes at 30")
  })
}

test "a shift that ends before it starts is refused" {
  with_tool(() => {
    trucks = `[{"capacity": 10, "shift_start": 10, "shift_end": 9}, {"capacity": 6}]`
    expect run_day(trucks, [], [costs_92]) == CommandResult {
      exit_code: 2,
      stderr: "portfolio: day.json: truck 1: has a shift that ends before it starts\n",
    }
  })
}

table Printed | line: Str   | cost: Int? {
  dear        | costs_97    | 97
  cheap       | costs_92    | 92
  infeasible  | overloaded  | none
  nonsense    | "searching" | none
}

// A line, and the solver, from 0, that prints it. A timeline's reports come ten seconds apart.
type Report { solver: SolverIndex, printed: Printed }
type SolverIndex = Int where 0 <= it < 3
type Timeline = List<Report> where it.size <= 8

test "the winner is the first to print the lowest feasible cost by the deadline" (
  timeline: Timeline,
) {
  var expected: Text? = none, lowest = Int.max_value()
  for index, report in timeline {
    if index * 10 < 55 and report.printed.cost is some(cost) and cost < lowest {
      lowest = cost
      expected = "s{report.solver} {cost} at {index * 10}s"
    }
  }

  with_tool(() => {
    for solver in 0..3 {
      var steps = List<ScriptStep>()
      for report in timeline {
        if report.solver == solver { steps.push(prints(report.printed.line)) }
        steps.push(:sleep(10s))
      }

      add_solver("s{solver}", steps)
    }

    result = run_command("town.json s0 s1 s2 --deadline 55s")
    if expected is some(winner) {
      expect result.exit_code == 0 and verdict(result) == winner
    } else {
      expect result.exit_code == 1 and result.stdout == ""
    }
  })
}

test "when solvers print at the same moment, the cheapest wins in any order" {
  sim.set_max_delay(20ms)  // A program that's paused for seconds can't read on time.
  with_tool(() => {
    add_solver("dear", [:stdout(costs_97[..9]), :sleep(5s), prints(costs_97[9..]), :sleep(1h)])
    add_solver("cheap", [:stdout(costs_92[..14]), :sleep(5s), prints(costs_92[14..])])
    add_solver("cheat", [:sleep(5s), prints(overloaded)])
    solvers = each("dear cheap cheat", "cheat cheap dear")
    result = simulate(only: [], () => run_command("town.json {solvers} --deadline 1m"))
    expect verdict(result) == "cheap 92 at 5s"
  })
}

test "whatever fails, an answer is feasible and comes after the last solver is waited for" {
  with_tool(() => {
    add_solver("honest", [prints(costs_97), :sleep(1h)], ignores_signals: true)
    add_solver("cheat", [prints(overloaded), :sleep(1h)])
    result = simulate(() => run_command("town.json honest cheat --deadline 1m"))
    if result.exit_code == 0 { expect verdict(result).starts_with("honest 97 ") }
    expect result.exit_code != 101
    expect before Exec.wait(_) { Stdout.write_unbuffered never called }
  })
}

test "a signal ends the race early, and the best so far is still written after every exit" {
  with_tool(() => {
    add_solver("slow", [prints(costs_97), :sleep(30s), prints(costs_92)])
    add_solver("stubborn", [:sleep(24h)], ignores_signals: true)
    process = start_command("town.json slow stubborn --deadline 1h")
    _ = tasks.sleep(10s)
    signal: unix.SignalKind = each(:int, :term, :hup)
    process.signal(signal)
    expect process.wait_for_exit(2s) == signal.exit_code()
    expect verdict(CommandResult { stdout: process.stdout() }) == "slow 97 at 0s"
    expect before Stdout.write_unbuffered(_, _) {
      Exec.wait returned :killed(15) and Exec.wait returned :killed(9)
    }
  })
}

test "a signal while the solvers are being stopped doesn't cut their grace short" {
  with_tool(() => {
    add_solver("last", [:sleep(60700ms), prints(costs_92), :sleep(1h)], ignores_signals: true)
    process = start_command("town.json last --deadline 1m")
    _ = tasks.sleep(60400ms)
    signal: unix.SignalKind = each(:int, :term, :hup)
    process.signal(signal)
    expect process.wait_for_exit(2s) == signal.exit_code()
    expect verdict(CommandResult { stdout: process.stdout() }) == "last 92 at 60s"
    expect before Stdout.write_unbuffered(_, _) { Exec.wait returned :killed(9) }
  })
}

test "a second Ctrl-C doesn't lose the answer" {
  with_tool(() => {
    add_solver("stubborn", [prints(costs_92), :sleep(2h)], ignores_signals: true)
    process = start_command("town.json stubborn --deadline 1h")
    _ = tasks.sleep(10s)
    process.signal(:int)
    _ = tasks.sleep(500ms)
    process.signal(:int)
    expect process.wait_for_exit(1s) == 130
    expect process.stderr() == "stubborn: 1 verified, 0 rejected, had to be killed\n"
    expect verdict(CommandResult { stdout: process.stdout() }) == "stubborn 92 at 0s"
  })
}

table StopSignal | kind: unix.SignalKind {
  int            | :int
  term           | :term
  hup            | :hup
}

// A signal, and how many tenths of a second into the race it's sent.
type Interruption { signal: StopSignal, tenths: Tenths }
type Tenths = Int where 1 <= it <= 19
type Interruptions = List<Interruption> where it.size <= 12

test "signals do no more than end the race, in any number, mix and timing" (
  interruptions: Interruptions,
) {
  sim.set_max_delay(0ms)  // The solver prints at the very end of its grace.
  in_order = interruptions.sorted_by(interruption => interruption.tenths)
  deadline = 950ms
  stopped = if in_order.first() is some(first) {
    min(100ms * first.tenths, deadline)
  } else {
    deadline
  }

  sent = in_order.filter(interruption => 100ms * interruption.tenths < stopped + 1s)
  with_tool(() => {
    steps = [prints(costs_97), :sleep(stopped + 990ms), prints(costs_92), :sleep(1h)]
    add_solver("last", steps, ignores_signals: true)
    started = Clock.monotonic()
    process = start_command("town.json last --deadline {deadline}")
    for interruption in sent {
      _ = tasks.sleep(started + 100ms * interruption.tenths - Clock.monotonic())
      process.signal(interruption.signal.kind)
    }

    exit_code = process.wait_for_exit(started + stopped + 1100ms - Clock.monotonic())
    expect process.stderr() == "last: 2 verified, 0 rejected, had to be killed\n"
    expect verdict(CommandResult { stdout: process.stdout() }) == "last 92 at 1s"
    expect before Stdout.write_unbuffered(_, _) { Exec.wait returned :killed(9) }
    if sent.is_empty() {
      expect exit_code == 0
    } else {
      expect sent.any(interruption => exit_code == interruption.signal.kind.exit_code())
    }
  })
}

test "an answer that can't be written is reported" {
  with_tool(() => {
    add_solver("only", [:sleep(1s), prints(costs_97)])
    process = start_command("town.json only --deadline 1m")
    process.close_output()
    expect process.wait_for_exit(1m) == 3
    expect process.stderr().starts_with("portfolio: the answer was lost: ")
  })
}

test "a bad instance or command line starts no solver" {
  with_tool(() => {
    expect run_command("x a -d 1m")
      == CommandResult { exit_code: 2, stderr: "portfolio: \"x\": no such file or folder\n" }
    expect run_command("bad.json a -d 1m") == CommandResult {
      exit_code: 2,
      stderr: "portfolio: bad.json: must be JSON, but ends too soon\n",
    }

    for arguments in ["town.json a", "town.json -d 1m", "town.json a -d 0s"] {
      expect run_command(arguments).exit_code == 2
    }

    expect Exec.spawn never called
  })
}

test "an option that's given twice is refused by name, and starts no solver" {
  with_tool(() => {
    write_file("cheap.json", answer_92)
    write_file("dear.json", answer_97)
    add_solver("make", [prints(costs_92)])
    (options, name) = each(
      ("-d 5s --keep cheap.json --keep dear.json", "--keep"),
      ("--keep=cheap.json -d 5s --keep=cheap.json", "--keep"),
      ("--deadline 5s --deadline 1m", "--deadline"),
      ("-d 5s --deadline=5s", "--deadline"),
      ("-d5s -d 1m", "--deadline"),
    )
    result = run_command("town.json make {options}")
    expect result.exit_code == 2 and result.stdout == ""
    expect result.stderr.contains("{name} was given twice")
    expect Exec.spawn never called
  })
}

// Races one solver that prints these lines, against the answer in first.json.
fn run_again(first: Str, lines: [Str], instance: Str = town_json) -> CommandResult {
  write_file("day.json", instance)
  write_file("first.json", first)
  add_solver("make", lines.map(line => prints(line)))
  result = run_command("day.json make -d 5s --keep first.json")
  expect read_file("first.json") == first
  result
}

test "an earlier answer that nothing beats is written again, and isn't counted as a candidate" {
  with_tool(() => {
    expect run_again(answer_92, [costs_97]) == CommandResult {
      stdout: answer_92,
      stderr: "make: 1 verified, 0 rejected, finished\nfirst.json: kept\n",
    }

    expect Exec.stdin_of(0) == town_json
  })
}

test "a cheaper candidate beats an earlier answer" {
  with_tool(() => {
    result = run_again(answer_97, [costs_92, costs_97])
    expect result.exit_code == 0 and verdict(result) == "make 92 at 0s"
    expect_plan(result, 92, trips_92)
    expect result.stderr == "make: 2 verified, 0 rejected, finished\nfirst.json: beaten\n"
  })
}

test "an earlier answer wins a tie, however late it was found" {
  with_tool(() => {
    first = answer_92.replace("8340", "86400000")
    instance = town_json.replace(`"capacity": 6`, `"capacity": 10`)
    expect run_again(first, [`{"routes": [[1], [2, 3]]}`], instance) == CommandResult {
      stdout: first,
      stderr: "make: 1 verified, 0 rejected, finished\nfirst.json: kept\n",
    }
  })
}

test "an indented answer is written again on one line, even if no candidate is feasible" {
  with_tool(() => {
    instance = day_json(
      `[{"capacity": 10, "shift_end": 66, "max_duration": 60},`
        + `{"capacity": 6, "shift_start": 15}, {"capacity": 6}]`,
      [
        (`"latest": 30`, `"latest": 30, "unloading": 2`),
        (`"latest": 40`, `"latest": 40, "unloading": 20`),
        (`"latest": 45`, `"latest": 45, "unloading": 10`),
      ],
    )
    first = `{"solver":"./greedy","found_after_ms":18,"cost":97,"trucks":[`
      + `{"load":10,"leaves":6,"returns":66,"stops":[`
      + `{"customer":1,"arrival":16,"leaves":18},{"customer":2,"arrival":25,"leaves":45}]},`
      + `{"load":3,"leaves":15,"returns":86,"stops":[{"customer":3,"arrival":45,"leaves":55}]},`
      + `{"load":0,"leaves":null,"returns":null,"stops":[]}]}`
    result = run_again("{json.pretty(first)}\n", [costs_92], instance)
    expect result.exit_code == 0 and result.stdout == "{first}\n"
    expect result.stderr.lines() == [
      "make: 0 verified, 1 rejected, finished",
      "make: line 1 was the first rejected: customer 3 is reached at 65, and closes at 45",
      "first.json: kept",
    ]
  })
}

test "an earlier answer is written again if no solver can start, and its large times are exact" {
  with_tool(() => {
    Exec.only_scripts = true
    first = answer_92
      .replace("8340", "0")
      .replace(`"returns":76`, `"returns":4294967371`)
      .replace(`"leaves":45`, `"leaves":4294967340`)
    write_file("first.json", first)
    instance = town_json.replace(`"latest": 45`, `"latest": 45, "unloading": 4294967295`)
    write_file("day.json", instance)
    expect run_command("day.json ./missing -d 5s --keep first.json") == CommandResult {
      stdout: first,
      stderr: "./missing: 0 verified, 0 rejected, couldn't start: no such file or folder\n"
        + "first.json: kept\n",
    }
  })
}

test "a file that's missing, is empty or holds no answer starts no solver" {
  with_tool(() => {
    expect run_command("town.json make -d 5s --keep first.json") == CommandResult {
      exit_code: 2,
      stderr: "portfolio: \"first.json\": no such file or folder\n",
    }

    result = run_again(each("", town_json), [costs_92])
    expect result.exit_code == 2 and result.stdout == ""
    expect result.stderr.starts_with("portfolio: first.json: doesn't hold an answer: ")
    expect Exec.spawn never called
  })
}

test "an answer that no longer fits the day starts no solver" {
  with_tool(() => {
    (part, replacement, reason) = each(
      (`"latest": 45`, `"latest": 44`, "customer 3 is reached at 45, and closes at 44"),
      (`"capacity": 6`, `"capacity": 3`, "truck 2 carries 4, and holds 3"),
      (`"capacity": 6`, `"capacity": 6, "shift_start": 1`, "truck 2 can't keep to its times"),
      ("[31, 26", "[30, 26", "its routes cost 91, and it says 92"),
    )
    expect run_again(answer_92, [costs_97], town_json.replace(part, replacement)) == CommandResult {
      exit_code: 2,
      stderr: "portfolio: first.json: doesn't hold an answer for this instance: {reason}\n",
    }

    expect Exec.spawn never called
  })
}

test "a fault in the instance names its customer, counted from 1" {
  with_tool(() => {
    write_file("day.json", town_json.replace(`"earliest": 25`, `"earliest": 41`))
    expect run_on([costs_92], instance: "day.json") == CommandResult {
      exit_code: 2,
      stderr: "portfolio: day.json: customer 2: has a window that closes before it opens\n",
    }
  })
}

test "a candidate's null is reported as just that" {
  with_tool(() => {
    (line, reason) = each(
      (`{"routes": [[2, 3], null]}`, "truck 2: is null"),
      (`{"routes": null}`, `"routes": is null`),
    )
    expect_rejection(run_on([line]), reason)
  })
}

test "the instance or a solver's line isn't taken for a newer version's answer" {
  with_tool(() => {
    (first, reason) = each(
      (town_json, `truck 1: has a field that no answer has: "capacity"`),
      (costs_92, `has a field that no answer has: "routes"`),
    )
    expect run_again(first, [costs_92]) == CommandResult {
      exit_code: 2,
      stderr: "portfolio: first.json: doesn't hold an answer: {reason}\n",
    }
  })
}

// What the one solver prints in each of an evening's races.
type Transcript = List<Printed> where it.size <= 3
type Evening = List<Transcript> where it.size <= 4

test "over an evening of races, an answer only gives way to a cheaper one" (evening: Evening) {
  with_tool(() => {
    var kept = answer_97, lowest = 97
    for number, printed in evening {
      write_file("so far.json", kept)
      add_solver("s{number}", printed.map(candidate => prints(candidate.line)))
      result = run_command("town.json s{number} -d 5s --keep './so far.json'")
      expect result.exit_code == 0
      if printed.filter_map(candidate => candidate.cost).min() is some(cost) and cost < lowest {
        expect verdict(result) == "s{number} {cost} at 0s"
        expect result.stderr.ends_with("\n./so far.json: beaten\n")
        kept = result.stdout
        lowest = cost
      } else {
        expect result.stdout == kept and result.stderr.ends_with("\n./so far.json: kept\n")
      }
    }
  })
}

test "an earlier answer outlasts a signal and the loss of its file, and comes after every exit" {
  with_tool(() => {
    write_file("first.json", answer_92)
    add_solver("stubborn", [prints(costs_97), :sleep(2h)], ignores_signals: true)
    process = start_command("town.json stubborn -d 1h --keep first.json")
    _ = tasks.sleep(10s)
    write_file("first.json", "")
    signal: unix.SignalKind = each(:int, :term, :hup)
    process.signal(signal)
    expect process.wait_for_exit(2s) == signal.exit_code() and process.stdout() == answer_92
    expect process.stderr()
      == "stubborn: 1 verified, 0 rejected, had to be killed\nfirst.json: kept\n"
    expect before Stdout.write_unbuffered(_, _) { Exec.wait returned :killed(9) }
  })
}

test "whatever fails, a dearer candidate never replaces an earlier answer" {
  with_tool(() => {
    write_file("first.json", answer_92)
    add_solver("dear", [prints(costs_97), :sleep(1h)])
    result = simulate(() => run_command("town.json dear -d 1m --keep first.json"))
    expect answer_92.starts_with(result.stdout) and result.exit_code is not 1 | 101
    if result.exit_code == 0 { expect result.stdout == answer_92 }
    expect read_file("first.json") == answer_92
  })
}

test "an earlier answer that can't be written again is reported" {
  with_tool(() => {
    write_file("first.json", answer_92)
    add_solver("idle", [:sleep(1s)])
    process = start_command("town.json idle -d 1m --keep first.json")
    process.close_output()
    expect process.wait_for_exit(1m) == 3
    expect process.stderr().starts_with("portfolio: the answer was lost: ")
  })
}
