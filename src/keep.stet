// The answer of an earlier race, which this one has to beat. It takes no part in the race itself.
// Throughout the program, `earlier` means this answer, and it's "kept" if it's written again.
import cli
import io
import ./answer
import ./fleet { Instance }
import ./leaderboard { Winner }
import ./rules

pub data Earlier { file_name: Text, winner: Winner }

pub fn read(file: cli.File, instance: Instance) -> Earlier {
  claim if succeeds {
    result.file_name == file.text() and rules.fits(instance, result.winner.plan)
  }

  claim if succeeds {
    last io.read(file.path()) returned source and answer.holds(source, result.winner)
  }

  Earlier { file_name: file.text(), winner: answer.parse(io.read(file.path()), instance) }
}

// The earlier answer wins a tie.
pub fn Earlier.is_beaten_by(self, best: Winner?) -> Bool {
  best is some(challenger) and challenger.plan.cost < @winner.plan.cost
}

// Returns the answer to write, where `best` is the winner of this race.
pub fn choose(earlier: Earlier?, best: Winner?) -> Winner? {
  earlier_answer = earlier else return best
  if earlier_answer.is_beaten_by(best) { best } else { earlier_answer.winner }
}
