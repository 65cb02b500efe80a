// Holds the best verified candidate so far.
import ./fleet { Instance }
import ./rules
import ./verifier { Plan, Route }

// Which solver printed a candidate, and how far into the race it was read.
pub data Origin { solver: Text, elapsed: Duration }

pub data Winner { plan: Plan, origin: Origin }

// A candidate as it was offered, whether or not it's feasible.
pub data Offer { routes: List<Route>, origin: Origin }

// The winner is this candidate, which is feasible, and it's credited to the right solver and time.
pub spec fn Winner.came_from(self, instance: Instance, offer: Offer) -> Bool {
  rules.is_feasible(instance, offer.routes)
    and rules.describes(instance, @plan, offer.routes)
    and @origin == offer.origin
}

// The winner came from a call of `Leaderboard.offer`.
pub spec fn Winner.was_offered(self, instance: Instance) -> Bool {
  any Leaderboard.offer(_, routes, origin) returned _ {
    @came_from(instance, Offer { routes, origin })
  }
}

// If these routes are feasible, there's a winner, and it costs no more than they do.
pub spec fn is_no_worse(best: Winner?, instance: Instance, routes: [Route]) -> Bool {
  if rules.is_feasible(instance, routes) {
    best is some(winner) and winner.plan.cost <= rules.cost(instance, routes)
  }
}

pub type Leaderboard {
  pub readonly instance: Instance,
  pub readonly best: Winner? = none,
  pub readonly offered: ProofOnly<List<Offer>> = proof_only([]),
}
  // The best so far is one of the feasible candidates.
  claim if @best is some(leader) {
    any offer in @offered { leader.came_from(@instance, offer) }
  }
  claim if @best is some(leader) { rules.can_be_driven(@instance, leader.plan) }

  // No feasible candidate has ever been passed over for a dearer one, or for none.
  claim every offer in @offered { is_no_worse(@best, @instance, offer.routes) }

pub fn Leaderboard.new(take instance: Instance) -> Leaderboard { Leaderboard { instance } }

// Verifies a candidate, which takes the lead if it's the cheapest so far. In a tie, the first
// stays.
pub fn Leaderboard.offer(edit self, routes: [Route], origin: Origin) {
  claim @offered == old @offered + [Offer { routes, origin }] and @instance == old @instance
  claim succeeds == rules.is_feasible(@instance, routes)
  claim if fails { @best == old @best }

  // The best only changes to this candidate, with its origin, and only if that's cheaper.
  claim @best == old @best
    or (@best is some(leader)
      and leader.origin == origin
      and rules.describes(@instance, leader.plan, routes))
  claim if old @best is some(previous) and previous.plan.cost <= rules.cost(@instance, routes) {
    @best == old @best
  }

  @offered = proof_only(@offered + [Offer { routes, origin }])
  plan = verifier.verify(@instance, routes)
  if @best is some(leader) and leader.plan.cost <= plan.cost { return }
  @best = Winner { plan, origin }
}
