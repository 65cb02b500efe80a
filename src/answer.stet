// The final answer, as the JSON that's written out, and that a later race may read back.
import json { Json }
import ./fleet { Instance }
import ./json_fault { JsonFault }
import ./leaderboard { Origin, Winner }
import ./rules
import ./verifier { Misfit, Trip }

// `trucks` is in the order of the instance's trucks.
data Answer { solver: Text, found_after_ms: Int, cost: Int, trucks: List<Trip> }

Answer is Json { is_saved = true }

// Why some bytes aren't an answer for this instance.
pub type Refusal = malformed(json.Error) | impossible_time(ms: Int) | misfit(Misfit)

Refusal is Shown {
  fn text(self) -> LogLine {
    match self {
      :malformed(error) => "doesn't hold an answer: {describe(error)}"
      :impossible_time(ms) => "doesn't hold an answer: nothing is found after {ms} ms"
      :misfit(reason) => "doesn't hold an answer for this instance: {reason}"
    }
  }
}

// `decode_saved` blames an unknown field on a newer version of the program, but it's far likelier
// that the wrong file was given. That error has no `cause` of its own, so it can only be told by
// its wording. src/messages.tests would notice if that changed.
fn describe(error: json.Error) -> LogLine {
  if not error.reason.starts_with("isn't known to this version") { return "{JsonFault { error }}" }

  // The logged path has a * in place of the unknown name.
  (known, _) = error.logged_path().cut('*')
  name = quoted_line(error.path.trim_prefix(known))
  "{json_fault.place(known.trim_suffix("."))}has a field that no answer has: {name}"
}

// Whoever reads this output as JSON gets the winner's solver, time, cost and trips.
pub spec fn announces(output: [u8], winner: Winner) -> Bool {
  any answer: Answer { json.means(output, answer) and answer.is_of(winner) }
}

// The same of a file, for a reader that allows no other field.
pub spec fn holds(source: [u8], winner: Winner) -> Bool {
  content = json.unmarked(source)
  is_utf8(content) and any answer: Answer {
    json.means_as_saved(content, answer) and answer.is_of(winner)
  }
}

spec fn Answer.is_of(self, winner: Winner) -> Bool {
  @solver == winner.origin.solver
    and @found_after_ms == winner.origin.elapsed.ms()
    and @cost == winner.plan.cost
    and @trucks == winner.plan.trips
}

pub fn text(winner: Winner) -> Text {
  claim announces(result, winner) and holds(result, winner)

  answer = Answer {
    solver: winner.origin.solver,
    found_after_ms: winner.origin.elapsed.ms(),
    cost: winner.plan.cost,
    trucks: winner.plan.trips,
  }

  "{json.encode(answer)}\n"
}

// Reads back what `text` wrote. It may be another day's, or have been edited, so it's verified
// again. An unknown field is refused, since it couldn't be written again.
pub fn parse(source: [u8], instance: Instance) -> Winner {
  claim if succeeds { holds(source, result) and rules.fits(instance, result.plan) }

  // An answer that fits is never refused, and is read as it was written.
  claim every written: Winner {
    if holds(source, written)
        and rules.fits(instance, written.plan)
        and written.origin.elapsed >= 0s {
      succeeds
        and result.plan == written.plan
        and result.origin.solver == written.origin.solver
        and result.origin.elapsed.ms() == written.origin.elapsed.ms()
    }
  }

  Answer { solver, found_after_ms, cost, trucks } = json.decode_saved<Answer>(source) catch error {
    fail Refusal.malformed(error)
  }

  elapsed = Duration.from_ms(found_after_ms)
  if elapsed < 0s or elapsed.ms() != found_after_ms { fail Refusal.impossible_time(found_after_ms) }
  plan = verifier.verify_written(instance, cost, trucks) catch e { fail Refusal.misfit(e) }
  Winner { plan, origin: Origin { solver, elapsed } }
}
