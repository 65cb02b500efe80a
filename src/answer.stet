// The final answer, as the JSON that's written out.
import json { Json }
import ./leaderboard { Winner }
import ./verifier { Trip }

// `trucks` is in the order of the instance's trucks.
data Answer { solver: Text, found_after_ms: Int, cost: Int, trucks: List<Trip> }

Answer is Json

pub fn text(winner: Winner) -> Text {
  answer = Answer {
    solver: winner.origin.solver,
    found_after_ms: winner.origin.elapsed.ms(),
    cost: winner.plan.cost,
    trucks: winner.plan.trips,
  }

  "{json.encode(answer)}\n"
}
