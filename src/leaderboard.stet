// Keeps the best verified candidate so far.
import ./fleet { Instance }
import ./verifier { Plan, Route }

// Which solver printed a candidate, and how far into the race it was read.
pub data Origin { solver: Text, elapsed: Duration }

pub data Winner { plan: Plan, origin: Origin }

pub type Leaderboard { pub readonly instance: Instance, pub readonly best: Winner? = none }

pub fn Leaderboard.new(take instance: Instance) -> Leaderboard { Leaderboard { instance } }

// Verifies a candidate, and keeps it if it's the cheapest so far. A tie goes to the earlier one.
pub fn Leaderboard.offer(edit self, routes: [Route], origin: Origin) {
  plan = verifier.verify(@instance, routes)
  if @best is some(kept) and kept.plan.cost <= plan.cost { return }
  @best = Winner { plan, origin }
}
