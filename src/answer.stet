// The final answer, as the JSON that's written out.
import json { Json }
import ./leaderboard { Winner }
import ./verifier { Trip }

// `trucks` is in the order of the instance's trucks.
data Answer { solver: Text, found_after_ms: Int, cost: Int, trucks: List<Trip> }

Answer is Json

// Whoever reads this output as JSON gets the winner's solver, time, cost and trips.
pub spec fn announces(output: [u8], winner: Winner) -> Bool {
  any answer: Answer {
    json.means(output, answer)
      and answer.solver == winner.origin.solver
      and answer.found_after_ms == winner.origin.elapsed.ms()
      and answer.cost == winner.plan.cost
      and answer.trucks == winner.plan.trips
  }
}

pub fn text(winner: Winner) -> Text {
  claim announces(result, winner)

  answer = Answer {
    solver: winner.origin.solver,
    found_after_ms: winner.origin.elapsed.ms(),
    cost: winner.plan.cost,
    trucks: winner.plan.trips,
  }

  "{json.encode(answer)}\n"
}
