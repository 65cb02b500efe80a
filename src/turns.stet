// Decides whose output is checked next. Nonsense can take a hundred times as long to check as
// candidates do, so it's time that's shared out evenly, and not bytes.

// A turn ends after this, at the end of a line. It's about what a pipe full of candidates takes.
pub const length = 200us

// During a turn that's longer than this, the others may well fill their pipes and have to stop.
pub const long = 1ms

type Account {
  is_waiting: Bool = false,  // It has output to check.
  used: Duration = 0s,       // This includes the turns that it passed up by being quiet.
  reserved: Duration = 0s,   // Until it has used this much, it gets turns even if it's quiet.
}

fn Account.wants_turn(self) -> Bool { @is_waiting or @used < @reserved }

// Solvers are known by their indexes.
pub type Turns {
  accounts: List<Account>,
  share: Duration = 0s,  // What the solver with the latest turn had used before it.
}

pub fn Turns.new(solvers: Size) -> Turns { Turns { accounts: List.filled(solvers, Account {}) } }

// A solver can't save up turns by being quiet.
pub fn Turns.set_waiting(edit self, solver: Int, is_waiting: Bool) {
  edit account = @accounts[solver]
  account.used = max(account.used, @share)
  account.is_waiting = is_waiting
}

// Of the solvers that want a turn, the one that has used the least.
pub fn Turns.next(self) -> Int? {
  solver = try @accounts.find_min_by(account => (not account.wants_turn(), account.used))
  if @accounts[solver].wants_turn() { solver } else { none }
}

// Notes that this solver has had a turn, which took this much time.
pub fn Turns.charge(edit self, solver: Int, time: Duration) {
  @share = @accounts[solver].used
  @accounts[solver].used += time
}

// Gives as much time to those that this solver's long turn kept waiting. Going first isn't enough
// for one that prints more slowly than it's checked, since it would soon have nothing to check.
pub fn Turns.make_up_for(edit self, solver: Int) {
  used = @accounts[solver].used
  for edit account in @accounts {
    if account.is_waiting { account.reserved = max(account.reserved, used) }
  }
}

// Gives up what's reserved for a solver that has no more to print.
pub fn Turns.retire(edit self, solver: Int) { @accounts[solver].reserved = 0s }
