// Turns what one solver prints into candidates, a line for each, and counts how they fare.
import json { Json }
import streams
import ./fleet { Instance }
import ./leaderboard { Leaderboard, Origin }
import ./verifier { Route }

// Any other field is ignored, including a solver's own idea of the cost.
data Candidate { routes: List<Route> }

Candidate is Json

pub data Rejection { line_number: Int, reason: LogLine }

pub data Tally { verified: Int = 0, rejected: Int = 0, first_rejection: Rejection? = none }

pub type SolverOutput { lines: streams.LineReader, pub readonly tally: Tally = Tally {} }

// This is far more than any candidate needs. It keeps a solver that never ends its line from using
// up the memory, which would lose every solver's work.
fn max_line_bytes(instance: Instance) -> Size {
  (1 << 20) + 64 * (instance.customers.size + instance.trucks.size)
}

pub fn SolverOutput.new(instance: Instance) -> SolverOutput {
  SolverOutput { lines: streams.LineReader.new(max_line_bytes(instance)) }
}

// Offers the board each line that this chunk completes. The last chunk completes its last line,
// even without a newline.
pub fn SolverOutput.read(
  edit self,
  take chunk: List<u8>,
  is_last: Bool,
  origin: Origin,
  edit board: Leaderboard,
) {
  loop {
    has_line = @lines.next_from_buffer(edit chunk, is_last) catch _ {
      @reject("it's too long to be a candidate")
      continue
    }

    if not has_line { return }
    if @lines.line().trim().is_empty() { continue }
    candidate = json.decode<Candidate>(@lines.line()) catch e {
      @reject("{e}")
      continue
    }

    board.offer(candidate.routes, origin) catch violation {
      @reject("{violation}")
      continue
    }

    @tally.verified += 1
  }
}

fn SolverOutput.reject(edit self, reason: LogLine) {
  @tally.rejected += 1
  if @tally.first_rejection is none {
    @tally.first_rejection = Rejection { line_number: @lines.number, reason }
  }
}
