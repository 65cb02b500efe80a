// How the race and its solvers end, and what the summary says of that.
import exec { Exec, Script, ScriptStep }
import system { Stdout }
import tasks
import server/scenarios { CommandResult, run_command, start_command, write_file }
import /src/samples { costs_92, costs_97, town_json }
import ./helpers { add_solver, prints, verdict, with_tool }

with scenarios

test "the race ends early once every solver has finished" {
  with_tool(() => {
    add_solver("quick", [:sleep(3s), prints(costs_97)])
    started = Clock.monotonic()
    expect verdict(run_command("town.json quick --deadline 1h")) == "quick 97 at 3s"
    expect Clock.monotonic() - started < 4s
  })
}

test "every solver is stopped at the deadline, and exits before the answer" {
  with_tool(() => {
    add_solver("done", [])
    add_solver("slow", [prints(costs_97), :sleep(61s), prints(costs_92)])
    add_solver("stubborn", [:sleep(24h)], ignores_signals: true)
    started = Clock.monotonic()
    expect verdict(run_command("town.json done slow stubborn --deadline 1m")) == "slow 97 at 0s"
    expect 61s <= Clock.monotonic() - started < 62s

    // The three end in different ways: by itself, by SIGTERM and by SIGKILL.
    expect Stdout.write_unbuffered.calls.size == 1
    expect before Stdout.write_unbuffered(_, _) {
      Exec.wait returned :exited(0)
        and Exec.wait returned :killed(15)
        and Exec.wait returned :killed(9)
    }
  })
}

test "a candidate that's printed while its solver is being stopped counts" {
  with_tool(() => {
    add_solver("last", [:sleep(60500ms), :stdout(costs_92), :sleep(1h)], ignores_signals: true)
    result = run_command("town.json last --deadline 1m")
    expect verdict(result) == "last 92 at 61s"
    expect result.stderr == "last: 1 verified, 0 rejected, had to be killed\n"
  })
}

test "a solver gets its grace, however large the instance and however much of it was read" {
  with_tool(() => {
    write_file("padded.json", town_json + " ".repeat(each(0, 2_000_000)))  // A pipe holds less.
    reading: List<ScriptStep> = each([], [:read_until("travel")], [:read_to_end])
    steps = reading + [prints(costs_97), :sleep(60300ms), prints(costs_92), :sleep(1h)]
    Exec.register("last", Script { steps, ignores_signals: true })
    add_solver("reader", [:sleep(1h)])

    // Either the deadline or Ctrl-C stops the race after a minute.
    is_interrupted = each(false, true)
    process = start_command("padded.json last reader -d {if is_interrupted { 1h } else { 1m }}")
    _ = tasks.sleep(1m)
    if is_interrupted { process.signal(:int) }
    expect process.wait_for_exit(1500ms) == if is_interrupted { 130 } else { 0 }
    expect verdict(CommandResult { stdout: process.stdout() }) == "last 92 at 60s"
    expect process.stderr().lines() == [
      "last: 2 verified, 0 rejected, had to be killed",
      "reader: 0 verified, 0 rejected, stopped",
    ]
    expect before Stdout.write_unbuffered(_, _) {
      Exec.wait returned :killed(9) and Exec.wait returned :killed(15)
    }
  })
}

test "solvers that fail don't spoil the race" {
  with_tool(() => {
    Exec.only_scripts = true
    add_solver("crash", [prints(costs_92), :stdout(`{"rou`)], code: 139)
    add_solver("fine", [:sleep(9s), prints(costs_97)])
    Exec.register("deaf", Script { steps: [:sleep(1h)] })
    result = run_command("town.json missing crash deaf fine --deadline 1m")
    expect result.exit_code == 0 and verdict(result) == "crash 92 at 0s"
    expect result.stderr.lines() == [
      "missing: 0 verified, 0 rejected, couldn't start: no such file or folder",
      "crash: 1 verified, 1 rejected, failed with exit code 139",
      "crash: line 2 was the first rejected: must be JSON, but ends too soon",
      "deaf: 0 verified, 0 rejected, stopped",
      "fine: 1 verified, 0 rejected, finished",
    ]
  })
}

test "a solver's last line counts with no newline, even if the solver then fails" {
  with_tool(() => {
    add_solver("make", [prints(costs_97), :stdout(costs_92)], code: 2)
    result = run_command("town.json make -d 5s")
    expect result.exit_code == 0 and verdict(result) == "make 92 at 0s"
    expect result.stderr == "make: 2 verified, 0 rejected, failed with exit code 2\n"
  })
}
