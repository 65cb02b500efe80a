// Tells the planner how each solver and any earlier answer fared, on standard error.
import exec
import io
import system
import ./keep { Earlier }
import ./leaderboard { Winner }
import ./processes { Ending }
import ./race { SolverReport }

pub fn log(solver: SolverReport) {
  name = system.unquoted_line(solver.name)
  tally = solver.tally
  counts: LogLine = "{tally.verified} verified, {tally.rejected} rejected"
  print_line("{name}: {counts}, {describe_ending(solver.ending)}")
  if tally.first_rejection is some(first) {
    print_line("{name}: line {first.line_number} was the first rejected: {first.reason}")
  }
}

pub fn log_earlier(earlier: Earlier, best: Winner?) {
  verdict: LogLine = if earlier.is_beaten_by(best) { "beaten" } else { "kept" }
  print_line("{system.unquoted_line(earlier.file_name)}: {verdict}")
}

// Waits for as long as the reader takes. After a signal, `Log.line` would drop the line in 5 s.
pub fn print_line(line: LogLine) { io.print_error("{line}") }

fn describe_ending(ending: Ending) -> LogLine {
  match ending {
    :stopped => "stopped"
    :had_to_be_killed => "had to be killed"
    :unforced(status) => describe_status(status)
  }
}

fn describe_status(status: exec.ExitStatus) -> LogLine {
  match status {
    :exited(0) => "finished"
    :exited(code) => "failed with exit code {code}"
    :killed(signal) => "ended by signal {signal}"
    :canceled => "stopped"
    :needs_terminal => "stopped for using the terminal"
    :not_runnable => "couldn't start: it isn't a program"
    :failed(cause) => "couldn't start: {cause}"
    :timed_out | :too_large => panic("a solver has no time or output limit of its own")
  }
}
