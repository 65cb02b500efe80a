// Keeps the best verified candidate so far.
import ./fleet { Instance }
import ./rules
import ./verifier { Plan, Route }

// Which solver printed a candidate, and how far into the race it was read.
pub data Origin { solver: Text, elapsed: Duration }

pub data Winner { plan: Plan, origin: Origin }

pub type Leaderboard {
  pub readonly instance: Instance,
  pub readonly best: Winner? = none,
  offered: ProofOnly<List<List<Route>>> = proof_only([]),
}
  // The kept answer is one of the feasible candidates.
  claim if @best is some(kept) {
    any routes in @offered {
      rules.is_feasible(@instance, routes) and kept.plan.describes(@instance, routes)
    }
  }
  claim if @best is some(kept) { kept.plan.can_be_driven(@instance) }

  // No feasible candidate has ever been passed over for a dearer one, or for none.
  claim every routes in @offered {
    if rules.is_feasible(@instance, routes) {
      @best is some(kept) and kept.plan.cost <= rules.cost(@instance, routes)
    }
  }

pub fn Leaderboard.new(take instance: Instance) -> Leaderboard { Leaderboard { instance } }

// Verifies a candidate, and keeps it if it's the cheapest so far. A tie goes to the earlier one.
pub fn Leaderboard.offer(edit self, routes: [Route], origin: Origin) {
  claim @offered == old @offered + [routes] and @instance == old @instance
  claim succeeds == rules.is_feasible(@instance, routes)
  claim if fails { @best == old @best }

  // The answer only changes to this candidate, with its origin, and only if that's cheaper.
  claim @best == old @best
    or (@best is some(kept) and kept.origin == origin and kept.plan.describes(@instance, routes))
  claim if old @best is some(earlier) and earlier.plan.cost <= rules.cost(@instance, routes) {
    @best == old @best
  }

  @offered = proof_only(@offered + [routes])
  plan = verifier.verify(@instance, routes)
  if @best is some(kept) and kept.plan.cost <= plan.cost { return }
  @best = Winner { plan, origin }
}
