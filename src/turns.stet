// Shares out the time for checking the solvers' output. Nonsense can take a hundred times as long
// to check as candidates do, so it's time that's shared out evenly, and not bytes.

// A turn ends after this, at the end of a line. It's about what a pipe full of candidates takes.
const turn_length = 200us

// During a turn that's longer than this, the others may well fill their pipes and have to stop.
const long_turn = 1ms

// The longest that one turn is spent waiting for its solver to print.
const max_wait = 1ms

// What takes the turns: the race, or a test's fake. Each solver is known by its index.
pub trait Solvers {
  // Takes in what they've printed, and returns who has printed or exited. If none has, it waits up
  // to this long.
  collect(edit self, patience: Duration) -> List<Int>

  // Checks what has been taken in from this solver, for about this long or until there's no more.
  check(edit self, solver: Int, length: Duration)

  has_backlog(self, solver: Int) -> Bool

  // It has exited, and all that it printed has been checked.
  is_over(self, solver: Int) -> Bool

  // The clock counts waits, and a pause by Ctrl-Z. The processor's time counts neither.
  elapsed(self) -> Duration
  processor_time(self) -> Duration
}

type Account {
  is_waiting: Bool = false,  // It has output to check.
  used: Duration = 0s,       // This includes the turns that it passed up by being quiet.
  reserved: Duration = 0s,   // Until it has used this much, it gets turns even if it's quiet.
}

fn Account.wants_turn(self) -> Bool { @is_waiting or @used < @reserved }

pub type Turns {
  accounts: List<Account>,
  share: Duration = 0s,  // What the solver with the latest turn had used before it.
}

pub fn Turns.new(solvers: Size) -> Turns { Turns { accounts: List.filled(solvers, Account {}) } }

// Gives out one turn. If no solver wants one, it first waits for one to print or exit.
pub fn Turns.give_one(edit self, edit solvers: any Solvers) {
  began = solvers.processor_time()
  @collect(edit solvers, patience: if @next() is none { forever } else { 0s })
  solver = @next() else return
  if solvers.is_over(solver) { return @retire(solver) }

  // A turn costs the time that it kept from the others, but a pause by Ctrl-Z is nobody's fault. So
  // checking is timed by the processor. A wait takes none of that, so it's timed by the clock, and
  // any more than `max_wait` was a pause.
  has_backlog = solvers.has_backlog(solver)
  time = if has_backlog {
    solvers.check(solver, turn_length)
    @set_waiting(solver, solvers.has_backlog(solver))
    solvers.processor_time() - began
  } else {
    waiting_since = solvers.elapsed()
    @collect(edit solvers, patience: max_wait)
    min(solvers.elapsed() - waiting_since, max_wait)
  }

  @charge(solver, time)
  if has_backlog and time > long_turn {
    @collect(edit solvers, patience: 0s)  // This shows who was kept waiting.
    @make_up_for(solver)
  }
}

fn Turns.collect(edit self, edit solvers: any Solvers, patience: Duration) {
  for solver in solvers.collect(patience) { @set_waiting(solver, solvers.has_backlog(solver)) }
}

// A solver can't save up turns by being quiet.
fn Turns.set_waiting(edit self, solver: Int, is_waiting: Bool) {
  edit account = @accounts[solver]
  account.used = max(account.used, @share)
  account.is_waiting = is_waiting
}

// Of the solvers that want a turn, the one that has used the least.
fn Turns.next(self) -> Int? {
  solver = try @accounts.find_min_by(account => (not account.wants_turn(), account.used))
  if @accounts[solver].wants_turn() { solver } else { none }
}

// Notes that this solver has had a turn, which took this much time.
fn Turns.charge(edit self, solver: Int, time: Duration) {
  @share = @accounts[solver].used
  @accounts[solver].used += time
}

// Gives as much time to those that this solver's long turn kept waiting. Going first isn't enough
// for one that prints more slowly than it's checked, since it would soon have nothing to check.
fn Turns.make_up_for(edit self, solver: Int) {
  used = @accounts[solver].used
  for edit account in @accounts {
    if account.is_waiting { account.reserved = max(account.reserved, used) }
  }
}

// Gives up what's reserved for a solver that has no more to print.
fn Turns.retire(edit self, solver: Int) { @accounts[solver].reserved = 0s }
