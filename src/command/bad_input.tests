// A command line, an instance or a `--keep` file that's refused before any solver starts.
import exec { Exec }
import server/scenarios { CommandResult, run_command, write_file }
import /src/samples { answer_92, answer_97, costs_92, costs_97, town_json }
import ./helpers { add_solver, prints, run_again, run_day, run_on, with_tool }

with scenarios

test "a bad instance or command line starts no solver" {
  with_tool(() => {
    expect run_command("x a -d 1m")
      == CommandResult { exit_code: 2, stderr: "portfolio: \"x\": no such file or folder\n" }
    write_file("bad.json", "[")
    expect run_command("bad.json a -d 1m") == CommandResult {
      exit_code: 2,
      stderr: "portfolio: bad.json: must be JSON, but ends too soon\n",
    }

    for arguments in ["town.json a", "town.json -d 1m", "town.json a -d 0s"] {
      expect run_command(arguments).exit_code == 2
    }

    expect Exec.spawn never called
  })
}

test "an option that's given twice is refused by name, and starts no solver" {
  with_tool(() => {
    write_file("cheap.json", answer_92)
    write_file("dear.json", answer_97)
    add_solver("make", [prints(costs_92)])
    (options, name) = each(
      ("-d 5s --keep cheap.json --keep dear.json", "--keep"),
      ("--keep=cheap.json -d 5s --keep=cheap.json", "--keep"),
      ("--deadline 5s --deadline 1m", "--deadline"),
      ("-d 5s --deadline=5s", "--deadline"),
      ("-d5s -d 1m", "--deadline"),
    )
    result = run_command("town.json make {options}")
    expect result.exit_code == 2 and result.stdout == ""
    expect result.stderr.contains("{name} was given twice")
    expect Exec.spawn never called
  })
}

test "the instance may not have an infinity" {
  with_tool(() => {
    write_file("endless.json", town_json.replace(`"capacity": 6`, `"capacity": Infinity`))
    result = run_on([costs_92], instance: "endless.json")
    expect result.exit_code == 2 and result.stdout == "" and result.stderr.contains("Infinity")
  })
}

test "a shift that ends before it starts is refused" {
  with_tool(() => {
    trucks = `[{"capacity": 10, "shift_start": 10, "shift_end": 9}, {"capacity": 6}]`
    expect run_day(trucks, [], [costs_92]) == CommandResult {
      exit_code: 2,
      stderr: "portfolio: day.json: truck 1: has a shift that ends before it starts\n",
    }
  })
}

test "a fault in the instance names its customer, counted from 1" {
  with_tool(() => {
    write_file("day.json", town_json.replace(`"earliest": 25`, `"earliest": 41`))
    expect run_on([costs_92], instance: "day.json") == CommandResult {
      exit_code: 2,
      stderr: "portfolio: day.json: customer 2: has a window that closes before it opens\n",
    }
  })
}

test "a file that's missing, is empty or holds no answer starts no solver" {
  with_tool(() => {
    expect run_command("town.json make -d 5s --keep first.json") == CommandResult {
      exit_code: 2,
      stderr: "portfolio: \"first.json\": no such file or folder\n",
    }

    result = run_again(each("", town_json), [costs_92])
    expect result.exit_code == 2 and result.stdout == ""
    expect result.stderr.starts_with("portfolio: first.json: doesn't hold an answer: ")
    expect Exec.spawn never called
  })
}

test "the instance or a solver's line isn't taken for a newer version's answer" {
  with_tool(() => {
    (first, reason) = each(
      (town_json, `truck 1: has a field that no answer has: "capacity"`),
      (costs_92, `has a field that no answer has: "routes"`),
    )
    expect run_again(first, [costs_92]) == CommandResult {
      exit_code: 2,
      stderr: "portfolio: first.json: doesn't hold an answer: {reason}\n",
    }
  })
}

test "an answer that no longer fits the day starts no solver" {
  with_tool(() => {
    (part, replacement, reason) = each(
      (`"latest": 45`, `"latest": 44`, "customer 3 is reached at 45, and closes at 44"),
      (`"capacity": 6`, `"capacity": 3`, "truck 2 carries 4, and holds 3"),
      (`"capacity": 6`, `"capacity": 6, "shift_start": 1`, "truck 2 can't keep to its times"),
      ("[31, 26", "[30, 26", "its routes cost 91, and it says 92"),
    )
    expect run_again(answer_92, [costs_97], town_json.replace(part, replacement)) == CommandResult {
      exit_code: 2,
      stderr: "portfolio: first.json: doesn't hold an answer for this instance: {reason}\n",
    }

    expect Exec.spawn never called
  })
}
