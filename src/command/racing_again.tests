// With `--keep`, an earlier answer is written again unless a cheaper one is found.
import exec { Exec }
import json
import server/scenarios { CommandResult, read_file, run_command, start_command, write_file }
import /src/samples { answer_92, answer_97, costs_92, costs_97, town_json, trips_92 }
import ./helpers {
  Printed, add_solver, day_json, expect_plan, prints, run_again, verdict, with_tool,
}

with scenarios

test "an earlier answer that nothing beats is written again, and isn't counted as a candidate" {
  with_tool(() => {
    expect run_again(answer_92, [costs_97]) == CommandResult {
      stdout: answer_92,
      stderr: "make: 1 verified, 0 rejected, finished\nfirst.json: kept\n",
    }

    expect Exec.stdin_of(0) == town_json
  })
}

test "a cheaper candidate beats an earlier answer" {
  with_tool(() => {
    result = run_again(answer_97, [costs_92, costs_97])
    expect result.exit_code == 0 and verdict(result) == "make 92 at 0s"
    expect_plan(result, 92, trips_92)
    expect result.stderr == "make: 2 verified, 0 rejected, finished\nfirst.json: beaten\n"
  })
}

test "an earlier answer wins a tie, however late it was found" {
  with_tool(() => {
    first = answer_92.replace("8340", "86400000")
    instance = town_json.replace(`"capacity": 6`, `"capacity": 10`)
    expect run_again(first, [`{"routes": [[1], [2, 3]]}`], instance) == CommandResult {
      stdout: first,
      stderr: "make: 1 verified, 0 rejected, finished\nfirst.json: kept\n",
    }
  })
}

test "an indented answer is written again on one line, even if no candidate is feasible" {
  with_tool(() => {
    instance = day_json(
      `[{"capacity": 10, "shift_end": 66, "max_duration": 60},`
        + `{"capacity": 6, "shift_start": 15}, {"capacity": 6}]`,
      [
        (`"latest": 30`, `"latest": 30, "unloading": 2`),
        (`"latest": 40`, `"latest": 40, "unloading": 20`),
        (`"latest": 45`, `"latest": 45, "unloading": 10`),
      ],
    )
    first = `{"solver":"./greedy","found_after_ms":18,"cost":97,"trucks":[`
      + `{"load":10,"leaves":6,"returns":66,"stops":[`
      + `{"customer":1,"arrival":16,"leaves":18},{"customer":2,"arrival":25,"leaves":45}]},`
      + `{"load":3,"leaves":15,"returns":86,"stops":[{"customer":3,"arrival":45,"leaves":55}]},`
      + `{"load":0,"leaves":null,"returns":null,"stops":[]}]}`
    result = run_again("{json.pretty(first)}\n", [costs_92], instance)
    expect result.exit_code == 0 and result.stdout == "{first}\n"
    expect result.stderr.lines() == [
      "make: 0 verified, 1 rejected, finished",
      "make: line 1 was the first rejected: customer 3 is reached at 65, and closes at 45",
      "first.json: kept",
    ]
  })
}

test "an earlier answer is written again if no solver can start, and its large times are exact" {
  with_tool(() => {
    Exec.only_scripts = true
    first = answer_92
      .replace("8340", "0")
      .replace(`"returns":76`, `"returns":4294967371`)
      .replace(`"leaves":45`, `"leaves":4294967340`)
    write_file("first.json", first)
    instance = town_json.replace(`"latest": 45`, `"latest": 45, "unloading": 4294967295`)
    write_file("day.json", instance)
    expect run_command("day.json ./missing -d 5s --keep first.json") == CommandResult {
      stdout: first,
      stderr: "./missing: 0 verified, 0 rejected, couldn't start: no such file or folder\n"
        + "first.json: kept\n",
    }
  })
}

// What the one solver prints in each of an evening's races.
type Transcript = List<Printed> where it.size <= 3
type Evening = List<Transcript> where it.size <= 4

test "over an evening of races, an answer only gives way to a cheaper one" (evening: Evening) {
  with_tool(() => {
    var kept = answer_97, lowest = 97
    for number, printed in evening {
      write_file("so far.json", kept)
      add_solver("s{number}", printed.map(candidate => prints(candidate.line)))
      result = run_command("town.json s{number} -d 5s --keep './so far.json'")
      expect result.exit_code == 0
      if printed.filter_map(candidate => candidate.cost).min() is some(cost) and cost < lowest {
        expect verdict(result) == "s{number} {cost} at 0s"
        expect result.stderr.ends_with("\n./so far.json: beaten\n")
        kept = result.stdout
        lowest = cost
      } else {
        expect result.stdout == kept and result.stderr.ends_with("\n./so far.json: kept\n")
      }
    }
  })
}

test "whatever fails, a dearer candidate never replaces an earlier answer" {
  with_tool(() => {
    write_file("first.json", answer_92)
    add_solver("dear", [prints(costs_97), :sleep(1h)])
    result = simulate(() => run_command("town.json dear -d 1m --keep first.json"))
    expect answer_92.starts_with(result.stdout) and result.exit_code is not 1 | 101
    if result.exit_code == 0 { expect result.stdout == answer_92 }
    expect read_file("first.json") == answer_92
  })
}

test "an earlier answer that can't be written again is reported" {
  with_tool(() => {
    write_file("first.json", answer_92)
    add_solver("idle", [:sleep(1s)])
    process = start_command("town.json idle -d 1m --keep first.json")
    process.close_output()
    expect process.wait_for_exit(1m) == 3
    expect process.stderr().starts_with("portfolio: the answer was lost: ")
  })
}

test "an earlier answer keeps its times after a window has been widened" {
  with_tool(() => {
    instance = town_json.replace(`"earliest": 25`, `"earliest": 0`)
    expect run_again(answer_92, [costs_92], instance) == CommandResult {
      stdout: answer_92,
      stderr: "make: 1 verified, 0 rejected, finished\nfirst.json: kept\n",
    }
  })
}

test "an earlier answer outlasts a solver that has to be killed" {
  with_tool(() => {
    write_file("first.json", answer_92)
    add_solver("make", [prints(costs_97), :sleep(30s)], ignores_signals: true)
    expect run_command("town.json make -d 2s --keep first.json") == CommandResult {
      stdout: answer_92,
      stderr: "make: 1 verified, 0 rejected, had to be killed\nfirst.json: kept\n",
    }
  })
}

test "a candidate that's printed during the grace can beat an earlier answer" {
  with_tool(() => {
    write_file("first.json", answer_97)
    add_solver("make", [:sleep(2300ms), prints(costs_92)], ignores_signals: true)
    result = run_command("town.json make -d 2s --keep first.json")
    expect result.exit_code == 0 and verdict(result) == "make 92 at 2s"
    expect result.stderr == "make: 1 verified, 0 rejected, stopped\nfirst.json: beaten\n"
  })
}
