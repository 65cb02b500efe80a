// Turns what one solver prints into candidates, a line for each, and counts how they fare.
import json { Json }
import streams
import ./fleet { Instance }
import ./json_fault { JsonFault }
import ./leaderboard { Leaderboard, Offer, Origin, Winner }
import ./verifier { Route }

// Any other field is ignored, including a solver's own idea of the cost.
data Candidate { routes: List<Route> }

Candidate is Json

pub data Rejection { line_number: Int, reason: LogLine }

pub data Tally { verified: Int = 0, rejected: Int = 0, first_rejection: Rejection? = none }

pub type SolverOutput { lines: streams.LineReader, pub readonly tally: Tally = Tally {} }

// This is far more than any candidate needs. It keeps a solver that never ends its line from using
// up the memory, which would lose every solver's work.
fn max_line_bytes(instance: Instance) -> Size {
  (1 << 20) + 64 * (instance.customers.size + instance.trucks.size)
}

pub fn SolverOutput.new(instance: Instance) -> SolverOutput {
  SolverOutput { lines: streams.LineReader.new(max_line_bytes(instance)) }
}

// These bytes are strict JSON that gives these routes.
spec fn gives(bytes: [u8], routes: [Route]) -> Bool {
  text = json.unmarked(bytes)
  is_utf8(text)
    and any candidate: Candidate { json.means(text, candidate) and candidate.routes == routes }
}

// The line isn't blank, and gives these routes. If it gives none as it stands, NaN, Infinity and
// -Infinity count as strings, which an ignored field can hold and a route can't.
pub spec fn proposes(line: [u8], routes: [Route]) -> Bool {
  not line.trim().is_empty()
    and if any others: List<Route> { gives(line, others) } {
      gives(line, routes)
    } else {
      gives(json.make_strict(line, :text), routes)
    }
}

// Every candidate on the lines that have been read is among these offers.
spec fn includes_all_read(offers: [Offer]) -> Bool {
  every next_line(lines, _, _) returned has_line {
    every routes: List<Route> {
      if has_line and proposes(lines.line(), routes) {
        any offer in offers { offer.routes == routes }
      }
    }
  }
}

// The board still has the offers that it had, has been offered every candidate that has been read
// since, and has only changed its best for one that was offered.
pub spec fn is_up_to_date(previous: Leaderboard, board: Leaderboard) -> Bool {
  board.instance == previous.instance
    and (every offer in previous.offered { board.offered.has(offer) })
    and includes_all_read(board.offered)
    and (board.best == previous.best
      or board.best is some(leader) and leader.was_offered(board.instance))
}

// No line that has been read has feasible routes that are cheaper than this, or than no answer.
pub spec fn none_read_is_better(best: Winner?, instance: Instance) -> Bool {
  every next_line(lines, _, _) returned has_line {
    every routes: List<Route> {
      if has_line and proposes(lines.line(), routes) {
        leaderboard.is_no_worse(best, instance, routes)
      }
    }
  }
}

// These routes are on the line that was read last.
pub spec fn was_just_read(routes: [Route]) -> Bool {
  last next_line(lines, _, _) returned true and proposes(lines.line(), routes)
}

// Offers the board each line that this chunk completes. The last chunk completes its last line,
// even without a newline.
pub fn SolverOutput.read(
  edit self,
  take chunk: List<u8>,
  is_last: Bool,
  origin: Origin,
  edit board: Leaderboard,
) {
  // The first request for a line has the whole chunk, and they go on until there are no more.
  claim before next_line(_, unread, _) { next_line called or unread == chunk }
  claim last next_line(_, _, is_last) returned false

  // Every candidate is offered, and nothing else is.
  claim is_up_to_date(old board, board)
  claim before Leaderboard.offer(_, routes, credited) {
    was_just_read(routes) and credited == origin
  }

  loop {
    invariant is_up_to_date(old board, board)

    has_line = next_line(edit @lines, edit chunk, is_last) catch _ {
      @reject("it's too long to be a candidate")
      continue
    }

    if not has_line { return }
    if @lines.line().trim().is_empty() { continue }
    candidate = parse_candidate(@lines.line()) catch error {
      @reject("{JsonFault { error }}")
      continue
    }

    board.offer(candidate.routes, origin) catch violation {
      @reject("{violation}")
      continue
    }

    @tally.verified += 1
  }
}

// Solvers write NaN or Infinity for a bound that they don't know yet. Strict JSON is tried first,
// since that's quicker, and what's proved of it then doesn't rely on `make_strict`.
fn parse_candidate(line: [u8]) -> Candidate {
  json.decode<Candidate>(line) catch _ { json.decode<Candidate>(json.make_strict(line, :text)) }
}

// Claims can't ask about the calls of std's reader, so they ask about these.
fn next_line(edit lines: streams.LineReader, edit chunk: List<u8>, is_last: Bool) -> Bool {
  lines.next_from_buffer(edit chunk, is_last)
}

fn SolverOutput.reject(edit self, reason: LogLine) {
  @tally.rejected += 1
  if @tally.first_rejection is none {
    @tally.first_rejection = Rejection { line_number: @lines.number, reason }
  }
}
