// The tests in this folder run the real main with fake solvers, on a simulated machine and clock.
// These are the helpers that they share. The scripts in test/ use real processes.
import exec { Exec, Script, ScriptStep }
import json
import server/scenarios { CommandResult, read_file, run_command, write_file }
import /src/main
import /src/samples { costs_92, costs_97, overloaded, town_json }

with scenarios

// Runs the scene on a machine that has the town in town.json, and no solvers yet.
pub fn with_tool(scene: fn()) {
  scenarios.run(main.main, autostart: false, files: [("town.json", town_json)], scene)
}

// Adds a solver that reads the instance and then takes these steps.
pub fn add_solver(
  name: Str,
  steps: List<ScriptStep>,
  code: Int = 0,
  ignores_signals: Bool = false,
) {
  Exec.register(name, Script { steps: [:read_to_end] + steps, code, ignores_signals })
}

pub fn prints(line: Str) -> ScriptStep { :stdout("{line}\n") }

// A line that a solver may print, and its cost if it's feasible.
pub table Printed | line: Str   | cost: Int? {
  dear            | costs_97    | 97
  cheap           | costs_92    | 92
  infeasible      | overloaded  | none
  nonsense        | "searching" | none
}

// Races one solver that prints these lines.
pub fn run_on(lines: [Str], instance: Str = "town.json") -> CommandResult {
  add_solver("only", lines.map(line => prints(line)))
  run_command("{instance} only -d 5s")
}

// The town, with other trucks and with these replacements in its customers.
pub fn day_json(trucks: Str, changes: [(Str, Str)]) -> Text {
  var day = town_json.replace(`[{"capacity": 10}, {"capacity": 6}]`, trucks)
  for (part, replacement) in changes { day = day.replace(part, replacement) }
  day
}

// Races one solver on such a day.
pub fn run_day(trucks: Str, changes: [(Str, Str)], lines: [Str]) -> CommandResult {
  write_file("day.json", day_json(trucks, changes))
  run_on(lines, instance: "day.json")
}

// Races one solver that prints these lines, against the answer in first.json.
pub fn run_again(first: Str, lines: [Str], instance: Str = town_json) -> CommandResult {
  write_file("day.json", instance)
  write_file("first.json", first)
  add_solver("make", lines.map(line => prints(line)))
  result = run_command("day.json make -d 5s --keep first.json")
  expect read_file("first.json") == first
  result
}

// Returns who won, at what cost and in which second.
pub fn verdict(result: CommandResult) -> Text {
  written = json.parse(result.stdout)
  seconds = written.at("found_after_ms").int() / 1000
  "{written.at("solver").text()} {written.at("cost").int()} at {seconds}s"
}

// Checks all of the answer that comes after its solver and its time.
pub fn expect_plan(result: CommandResult, cost: Int, trips: Str) {
  expect result.stdout.cut_text(`"cost":`).1 == "{cost},\"trucks\":{trips}}\n"
}

pub fn expect_rejection(result: CommandResult, reason: Str) {
  expect result.exit_code == 1 and result.stdout == ""
  expect result.stderr.ends_with("was the first rejected: {reason}\n")
}
