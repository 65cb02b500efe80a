// portfolio INSTANCE SOLVER... --deadline DURATION [--keep FILE]
//
// Races the solvers on the instance, and prints the best verified routes.
import cli
import io
import sockets
import tasks
import unix
import ./answer
import ./fleet { Instance }
import ./keep { Earlier }
import ./leaderboard { Winner }
import ./processes
import ./race { Outcome }
import ./rules
import ./solver_output
import ./summary

// The race is the one that was asked for, and is given the text that its instance came from.
claim before race.run(instance, source, programs, deadline) {
  fleet.parse(source) returned instance and any cli.read<Options> returned options {
    io.read(options.instance.path()) returned source
      and programs == options.solvers
      and deadline == options.deadline
  }
}

// Nothing is written until the race is over and every solver has exited.
claim before io.write_stdout(_) {
  any race.run(_, _, programs, _) returned _ {
    every index in 0..programs.size { processes.has_exited(index) }
  }
}

// What's written is the winner of that race, unless `--keep` gave an answer that's no dearer. It
// can be driven and be kept in a later race, and nothing cheaper was read.
claim before io.write_stdout(output) {
  any cli.read<Options> returned options {
    any race.run(instance, _, _, _) returned outcome {
      if options.keep is some(file) {
        last keep.read(file, instance) returned earlier
          and if outcome.winner is some(winner) and winner.plan.cost < earlier.winner.plan.cost {
            is_best_answer(output, winner, instance)
          } else {
            is_best_answer(output, earlier.winner, instance)
          }
      } else {
        outcome.winner is some(winner) and is_best_answer(output, winner, instance)
      }
    }
  }
}

spec fn is_best_answer(output: [u8], winner: Winner, instance: Instance) -> Bool {
  answer.announces(output, winner)
    and answer.holds(output, winner)
    and rules.fits(instance, winner.plan)
    and rules.can_be_driven(instance, winner.plan)
    and solver_output.none_read_is_better(winner, instance)
}

// Racing again does no harm: the plan is never dearer than an earlier one, which is read first.
claim before keep.read(_, _) { race.run never called }

claim before io.write_stdout(output) {
  every keep.read returned earlier {
    any written: Winner {
      answer.announces(output, written) and written.plan.cost <= earlier.winner.plan.cost
    }
  }
}

// The answer and the summary are only written while signals go to a queue, where they do no harm.
claim before io.write_stdout(_) inside sockets.receive_signals { true }
claim before summary.log(_) inside sockets.receive_signals { true }
claim before summary.log_earlier(_, _) inside sockets.receive_signals { true }

claim never uses programs except [race.run]
claim never uses Stdout except [io.write_stdout, cli.read, cli.report]  // cli prints the help.
claim never uses files except [files.read, race.Race.begin]

// Races route solvers on a fleet instance, and prints the best verified routes.
data Options {
  instance: cli.File,  // the trucks, customers and travel times, as JSON
  solvers: Programs,   // programs that read the instance and print candidates
  deadline: Deadline,  // how long the solvers may run, such as 90s or 2h
  keep: cli.File?,     // an earlier answer, which is written again unless a cheaper one is found
}

type Programs = List<cli.Setting> where it.size > 0
type Deadline = Duration where it > 0s, "has to be longer than 0s"

Options is cli.Cli {
  instance as "INSTANCE"
  solvers as "SOLVER"
  deadline as "-d --deadline DURATION"
  keep as "--keep FILE"
}

// The signals that end the race. One that was ignored at startup, as under nohup, stays ignored.
// `receive_signals` would catch it anyway, so this asks `Signals.catch`, which leaves it out.
fn stop_signals() -> List<unix.SignalKind> {
  all: List<unix.SignalKind> = [:int, :term, :hup]
  :held(level, heeded) = Signals.catch(all, mutes: false, ms: 0) else return all
  if Signals.release(level, failed: false) is some(signal) { Signals.exit_with_signal(signal) }
  heeded
}

// Returns none if the race couldn't begin, and says why.
fn run_race(take instance: Instance, source: [u8], options: Options) -> Outcome? {
  race.run(instance, source, options.solvers, options.deadline) catch e {
    Log.line("portfolio: couldn't copy the instance for the solvers: {e}")
    return none
  }
}

// Writes the answer and then the summary, and returns the exit code.
fn write_results(outcome: Outcome, earlier: Earlier?) -> u8 {
  claim Log.line never called  // It would give up on a slow reader after a signal.

  exit_code = write_answer(keep.choose(earlier, outcome.winner))
  for solver in outcome.solvers { summary.log(solver) }
  if earlier is some(earlier_answer) { summary.log_earlier(earlier_answer, outcome.winner) }
  exit_code
}

// Returns the exit code.
fn write_answer(best: Winner?) -> u8 {
  winner = best else {
    summary.print_line("portfolio: no solver found feasible routes")
    return 1
  }

  io.write_stdout(answer.text(winner)) catch e {
    summary.print_line("portfolio: the answer was lost: {e}")
    return 3
  }

  0
}

fn main() -> u8 {
  // There's one race and at most one answer, and a race that has a winner or an earlier answer
  // always leads to one.
  claim race.run.calls.size <= 1 and io.write_stdout.calls.size <= 1
  claim after race.run returned outcome { outcome.winner is none or io.write_stdout called }
  claim after cli.read<Options> returned options {
    after race.run returned _ { options.keep is none or io.write_stdout called }
  }

  claim after race.run returned _ { (result == 0) == (io.write_stdout returned _) }

  options = cli.read<Options>("portfolio", reject_repeats: true) catch e { return cli.report(e) }
  source = io.read(options.instance.path()) catch e { return io.report(2, "portfolio: {e}") }
  instance = fleet.parse(source) catch e {
    return io.report(2, "portfolio: {options.instance}: {e}")
  }

  var earlier: Earlier? = none
  if options.keep is some(file) {
    earlier = keep.read(file, instance) catch e {
      return match e {
        io.Error(failure) => io.report(2, "portfolio: {failure}")
        answer.Refusal(refusal) => io.report(2, "portfolio: {file}: {refusal}")
      }
    }
  }

  // The first signal only brings the deadline forward, and the rest wait in the queue.
  (exit_code, received) = sockets.receive_signals(stop_signals(), signals => {
    (outcome, first) = tasks.race(() => run_race(instance, source, options), () => signals.next())
    code: u8 = if outcome is some(finished) { write_results(finished, earlier) } else { 2 }
    (code, first else signals.next(wait: 0s))
  })

  if received is some(signal) { Signals.exit_with_signal(signal) }
  exit_code
}
