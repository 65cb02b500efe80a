// Ctrl-C, SIGTERM and SIGHUP end the race, and lose nothing.
import exec { Exec }
import sim
import system { Stdout }
import tasks
import unix
import server/scenarios { CommandResult, start_command, write_file }
import /src/samples { answer_92, costs_92, costs_97 }
import ./helpers { add_solver, prints, verdict, with_tool }

with scenarios

test "a signal ends the race early, and the best so far is still written after every exit" {
  with_tool(() => {
    add_solver("slow", [prints(costs_97), :sleep(30s), prints(costs_92)])
    add_solver("stubborn", [:sleep(24h)], ignores_signals: true)
    process = start_command("town.json slow stubborn --deadline 1h")
    _ = tasks.sleep(10s)
    signal: unix.SignalKind = each(:int, :term, :hup)
    process.signal(signal)
    expect process.wait_for_exit(2s) == signal.exit_code()
    expect verdict(CommandResult { stdout: process.stdout() }) == "slow 97 at 0s"
    expect before Stdout.write_unbuffered(_, _) {
      Exec.wait returned :killed(15) and Exec.wait returned :killed(9)
    }
  })
}

test "a signal while the solvers are being stopped doesn't cut their grace short" {
  with_tool(() => {
    add_solver("last", [:sleep(60700ms), prints(costs_92), :sleep(1h)], ignores_signals: true)
    process = start_command("town.json last --deadline 1m")
    _ = tasks.sleep(60400ms)
    signal: unix.SignalKind = each(:int, :term, :hup)
    process.signal(signal)
    expect process.wait_for_exit(2s) == signal.exit_code()
    expect verdict(CommandResult { stdout: process.stdout() }) == "last 92 at 60s"
    expect before Stdout.write_unbuffered(_, _) { Exec.wait returned :killed(9) }
  })
}

test "a second Ctrl-C doesn't lose the answer" {
  with_tool(() => {
    add_solver("stubborn", [prints(costs_92), :sleep(2h)], ignores_signals: true)
    process = start_command("town.json stubborn --deadline 1h")
    _ = tasks.sleep(10s)
    process.signal(:int)
    _ = tasks.sleep(500ms)
    process.signal(:int)
    expect process.wait_for_exit(1s) == 130
    expect process.stderr() == "stubborn: 1 verified, 0 rejected, had to be killed\n"
    expect verdict(CommandResult { stdout: process.stdout() }) == "stubborn 92 at 0s"
  })
}

table StopSignal | kind: unix.SignalKind {
  int            | :int
  term           | :term
  hup            | :hup
}

// A signal, and how many tenths of a second into the race it's sent.
type Interruption { signal: StopSignal, tenths: Tenths }
type Tenths = Int where 1 <= it <= 19
type Interruptions = List<Interruption> where it.size <= 12

test "signals do no more than end the race, in any number, mix and timing" (
  interruptions: Interruptions,
) {
  sim.set_max_delay(0ms)  // The solver prints at the very end of its grace.
  in_order = interruptions.sorted_by(interruption => interruption.tenths)
  deadline = 950ms
  stopped = if in_order.first() is some(first) {
    min(100ms * first.tenths, deadline)
  } else {
    deadline
  }

  sent = in_order.filter(interruption => 100ms * interruption.tenths < stopped + 1s)
  with_tool(() => {
    steps = [prints(costs_97), :sleep(stopped + 990ms), prints(costs_92), :sleep(1h)]
    add_solver("last", steps, ignores_signals: true)
    started = Clock.monotonic()
    process = start_command("town.json last --deadline {deadline}")
    for interruption in sent {
      _ = tasks.sleep(started + 100ms * interruption.tenths - Clock.monotonic())
      process.signal(interruption.signal.kind)
    }

    exit_code = process.wait_for_exit(started + stopped + 1100ms - Clock.monotonic())
    expect process.stderr() == "last: 2 verified, 0 rejected, had to be killed\n"
    expect verdict(CommandResult { stdout: process.stdout() }) == "last 92 at 1s"
    expect before Stdout.write_unbuffered(_, _) { Exec.wait returned :killed(9) }
    if sent.is_empty() {
      expect exit_code == 0
    } else {
      expect sent.any(interruption => exit_code == interruption.signal.kind.exit_code())
    }
  })
}

test "an earlier answer outlasts a signal and the loss of its file, and comes after every exit" {
  with_tool(() => {
    write_file("first.json", answer_92)
    add_solver("stubborn", [prints(costs_97), :sleep(2h)], ignores_signals: true)
    process = start_command("town.json stubborn -d 1h --keep first.json")
    _ = tasks.sleep(10s)
    write_file("first.json", "")
    signal: unix.SignalKind = each(:int, :term, :hup)
    process.signal(signal)
    expect process.wait_for_exit(2s) == signal.exit_code() and process.stdout() == answer_92
    expect process.stderr()
      == "stubborn: 1 verified, 0 rejected, had to be killed\nfirst.json: kept\n"
    expect before Stdout.write_unbuffered(_, _) { Exec.wait returned :killed(9) }
  })
}
