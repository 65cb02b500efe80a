// Which candidate wins, and the answer that announces it.
import exec { Exec, ScriptStep }
import sim
import system { Stdout }
import server/scenarios { run_command, start_command }
import /src/samples { costs_92, costs_97, overloaded, town_json, trips_97 }
import ./helpers { Printed, add_solver, prints, verdict, with_tool }

with scenarios

test "the answer has the routes, the solver and the time" {
  sim.set_max_delay(0ms)  // This test compares the time exactly.
  with_tool(() => {
    add_solver("only", [:sleep(2s), prints(costs_97)])
    result = run_command("town.json only --deadline 1m")
    expect result.exit_code == 0
    expect result.stdout
      == `{"solver":"only","found_after_ms":2000,"cost":97,"trucks":` + trips_97 + "}\n"
  })
}

test "solvers run at once on the same instance, and the cheapest verified one wins" {
  with_tool(() => {
    add_solver("quick", [:sleep(1s), prints(costs_97), :sleep(50s), prints(costs_92)])
    add_solver("good", [:sleep(40s), prints(costs_92), :sleep(5s), prints(costs_97)])
    add_solver("cheat", [:sleep(55s), prints(overloaded)])
    expect verdict(run_command("town.json quick good cheat --deadline 1m")) == "good 92 at 40s"
    for child in 0..3 { expect Exec.stdin_of(child) == town_json }
  })
}

// A line, and the solver, from 0, that prints it. A timeline's reports come ten seconds apart.
type Report { solver: SolverIndex, printed: Printed }
type SolverIndex = Int where 0 <= it < 3
type Timeline = List<Report> where it.size <= 8

test "the winner is the first to print the lowest feasible cost by the deadline" (
  timeline: Timeline,
) {
  var expected: Text? = none, lowest = Int.max_value()
  for index, report in timeline {
    if index * 10 < 55 and report.printed.cost is some(cost) and cost < lowest {
      lowest = cost
      expected = "s{report.solver} {cost} at {index * 10}s"
    }
  }

  with_tool(() => {
    for solver in 0..3 {
      var steps = List<ScriptStep>()
      for report in timeline {
        if report.solver == solver { steps.push(prints(report.printed.line)) }
        steps.push(:sleep(10s))
      }

      add_solver("s{solver}", steps)
    }

    result = run_command("town.json s0 s1 s2 --deadline 55s")
    if expected is some(winner) {
      expect result.exit_code == 0 and verdict(result) == winner
    } else {
      expect result.exit_code == 1 and result.stdout == ""
    }
  })
}

test "when solvers print at the same moment, the cheapest wins in any order" {
  sim.set_max_delay(20ms)  // A program that's paused for seconds can't read on time.
  with_tool(() => {
    add_solver("dear", [:stdout(costs_97[..9]), :sleep(5s), prints(costs_97[9..]), :sleep(1h)])
    add_solver("cheap", [:stdout(costs_92[..14]), :sleep(5s), prints(costs_92[14..])])
    add_solver("cheat", [:sleep(5s), prints(overloaded)])
    solvers = each("dear cheap cheat", "cheat cheap dear")
    result = simulate(only: [], () => run_command("town.json {solvers} --deadline 1m"))
    expect verdict(result) == "cheap 92 at 5s"
  })
}

test "with no feasible candidate, there's no answer" {
  with_tool(() => {
    add_solver("cheat", [prints(overloaded)])
    result = run_command("town.json cheat --deadline 1m")
    expect result.exit_code == 1 and result.stdout == ""
    expect result.stderr.lines() == [
      "portfolio: no solver found feasible routes",
      "cheat: 0 verified, 1 rejected, finished",
      "cheat: line 1 was the first rejected: truck 1 carries 13, and holds 10",
    ]
  })
}

test "whatever fails, an answer is feasible and comes after the last solver is waited for" {
  with_tool(() => {
    add_solver("honest", [prints(costs_97), :sleep(1h)], ignores_signals: true)
    add_solver("cheat", [prints(overloaded), :sleep(1h)])
    result = simulate(() => run_command("town.json honest cheat --deadline 1m"))
    if result.exit_code == 0 { expect verdict(result).starts_with("honest 97 ") }
    expect result.exit_code != 101
    expect before Exec.wait(_) { Stdout.write_unbuffered never called }
  })
}

test "an answer that can't be written is reported" {
  with_tool(() => {
    add_solver("only", [:sleep(1s), prints(costs_97)])
    process = start_command("town.json only --deadline 1m")
    process.close_output()
    expect process.wait_for_exit(1m) == 3
    expect process.stderr().starts_with("portfolio: the answer was lost: ")
  })
}
