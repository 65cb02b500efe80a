// portfolio INSTANCE SOLVER... --deadline DURATION
//
// Races the solvers on the instance, and prints the best verified routes.
import cli
import io
import sockets
import ./answer
import ./fleet
import ./leaderboard { Winner }
import ./race
import ./summary

// Nothing is written until the race is over, and `race.run` checks that every solver has exited.
claim before io.write_stdout(_) { race.run returned _ }
claim never uses Stdout except [io.write_stdout, cli.read, cli.report]  // cli prints the help.

// Races route solvers on a fleet instance, and prints the best verified routes.
data Options {
  instance: cli.File,  // the trucks, customers and travel times, as JSON
  solvers: Programs,   // programs that read the instance and print candidates
  deadline: Deadline,  // how long the solvers may run, such as 90s or 2h
}

type Programs = List<cli.Setting> where it.size > 0
type Deadline = Duration where it > 0s, "has to be longer than 0s"

Options is cli.Cli {
  instance as "INSTANCE"
  solvers as "SOLVER"
  deadline as "-d --deadline DURATION"
}

// Returns the exit code.
fn write_answer(best: Winner?) -> u8 {
  winner = best else return io.report(1, "portfolio: no solver found feasible routes")
  io.write_stdout(answer.text(winner)) catch e {
    return io.report(3, "portfolio: the answer was lost: {e}")
  }

  0
}

fn main() -> u8 {
  options = cli.read<Options>("portfolio") catch e { return cli.report(e) }
  source = io.read(options.instance.path()) catch e { return io.report(2, "portfolio: {e}") }
  instance = fleet.parse(source) catch e {
    return io.report(2, "portfolio: {options.instance}: {e}")
  }

  // A signal only brings the deadline forward. The race limits how long stopping takes.
  (outcome, received) = sockets.until_signal([:int, :term, :hup], grace: forever, () => {
    race.run(instance, source, options.solvers, options.deadline)
  })

  exit_code = write_answer(outcome.winner)
  for solver in outcome.solvers { summary.log(solver) }
  if received is some(signal) { Signals.exit_with_signal(signal) }
  exit_code
}
