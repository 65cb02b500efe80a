// Runs the solvers side by side, from one loop that owns them and the leaderboard.
import children { Children }
import cli
import exec { Exec }
import io
import json
import tasks
import unix { Process }
import ./backlog { Backlog }
import ./fleet { Instance }
import ./leaderboard { Leaderboard, Origin, Winner }
import ./sigterm
import ./solver_output { SolverOutput, Tally }
import ./turns { Turns }

// How long a solver has to print its last candidate and exit, between SIGTERM and SIGKILL.
const grace = 1s

// This is more than a solver's pipe holds.
const max_backlog_bytes = 2 << 20

// The instance's parser skips this, but a solver's may not.
const byte_order_mark = "\u{feff}"

// What it took to stop a solver. Its `ending` can't say, since that's only of its first process.
pub type Force = sigterm | sigkill

pub data SolverReport { name: Text, tally: Tally, ending: exec.RunResult, force: Force? }

pub data Outcome { winner: Winner?, solvers: List<SolverReport> }

type Solver {
  name: Text,
  backlog: Backlog = Backlog.new(),
  output: SolverOutput,
  ending: exec.RunResult? = none,
  force: Force? = none,
}

type Race {
  started: MonotonicTime,
  board: Leaderboard,
  solvers: List<Solver> = [],
  turns: Turns,
  processes: Children<Int>,  // Each one's key is its index in `solvers`.
}

// The solver with this index has been reported to have exited, or to have failed to start.
pub spec fn has_exited(index: Int) -> Bool {
  any Children<Int>.next returned event { event is some(:exited(key, _)) and key == index }
}

// It's the turn of the solver that this names, and the time was read after waiting for its output.
spec fn is_current(origin: Origin, names: [Text]) -> Bool {
  last Turns.next returned some(index)
    and names.get(index) is some(name)
    and origin.solver == name
    and last Race.elapsed returned origin.elapsed
    and after Children<Int>.wait returned _ { Race.elapsed called }
}

// Each chunk of output and each exit so far has gone into a backlog.
spec fn is_all_in_backlogs() -> Bool {
  after Children<Int>.next returned some(:output(_, _) | :exited(_, _)) {
    Race.add_to_backlog called
  }
}

// Each piece that has come out of a backlog has been followed by a read.
spec fn is_all_read() -> Bool {
  after Backlog.next_piece returned some(_) { SolverOutput.read called }
}

// These are the same solvers, and any that has a new ending has been reported to have exited.
spec fn only_ended_by_exits(earlier: [Solver], solvers: [Solver]) -> Bool {
  solvers.size == earlier.size and every index, solver in solvers {
    solver.name == earlier[index].name
      and (solver.ending == earlier[index].ending or has_exited(index))
  }
}

// Of these solvers, only the one with this index has changed.
spec fn only_changed(index: Int, earlier: [Solver], solvers: [Solver]) -> Bool {
  solvers.size == earlier.size
    and every other, solver in solvers { other == index or identical(solver, earlier[other]) }
}

// Races the programs until they've all finished, the deadline has passed or the task is canceled.
// However the race ends, every solver has exited when this returns. `source` is the text that the
// instance was read from. It only fails if that can't be copied for the solvers.
pub fn run(
  take instance: Instance,
  source: [u8],
  programs: [cli.Setting],
  deadline: Duration,
) -> Outcome {
  claim if fails { exec.start never called }

  // Each program is started once, and is known by its index.
  claim fails or exec.start.calls.size == programs.size
  claim fails or Children<Int>.add.calls.size == programs.size
  claim before exec.start(command, _) {
    programs.get(exec.start.calls.size) is some(program)
      and identical(command, command_for(program))
  }

  claim before Children<Int>.add(_, index, started, _, _) {
    index == Children<Int>.add.calls.size and last exec.start returned started
  }

  // Each has the whole instance before it starts, so its input never has to wait for the race.
  claim before exec.start(_, options) {
    options.input is :file(path, :read)
      and last io.save(path, saved, _) returned _
      and saved == json.unmarked(source)
  }

  // What a solver prints comes to the race, and can't get into the answer unverified.
  claim before exec.start(_, options) { options.output is :pipe }

  // Each is stopped and has exited by the end. With these options, an exit is only reported once
  // the solver and all that it started are gone, and none of them is killed for outliving it.
  claim fails or every index in 0..programs.size { Children<Int>.stop(key: index) called }
  claim fails or every index in 0..programs.size { has_exited(index) }
  claim before exec.start(_, options) { options.group == :tree(forever) }
  claim before Children<Int>.add(_, _, _, _, stop) { stop.after_kill == forever }

  // The winner is the cheapest of the feasible candidates that were read.
  claim fails or solver_output.none_read_is_better(result.winner, instance)
  claim if succeeds and result.winner is some(winner) {
    winner.plan.can_be_driven(instance) and winner.was_offered(instance)
  }

  // A candidate is credited to the solver that it came from, at a time that counts from the start.
  claim before Leaderboard.offer(_, routes, origin) {
    solver_output.was_just_read(routes)
      and is_current(origin, programs.map(program => program.text()))
  }

  claim before Race.elapsed(timed) {
    Clock.monotonic.calls.first() is some(first) and first.result == timed.started
  }

  var race = Race.begin(instance, source, programs)
  tasks.limit_waits(deadline - race.elapsed(), () => race.follow(may_leave_early: true))
  tasks.uncanceled(forever, () => race.finish())

  Outcome { winner: race.board.best, solvers: race.solvers.map(solver => solver.report()) }
}

// The solvers read a copy of the instance, so they see the same bytes as the verifier even if its
// file is changed. They hold the copy open, so it's removed as soon as they've started.
fn Race.begin(take instance: Instance, source: [u8], programs: [cli.Setting]) -> Race {
  io.with_temp_folder(folder => {
    input: Path = "{folder}/instance.json"
    io.save(input, source.strip_prefix(byte_order_mark) else source, durable: false)
    var race = Race {
      started: Clock.monotonic(),
      board: Leaderboard.new(instance),
      turns: Turns.new(programs.size),
      processes: Children<Int>.new(max_queued_bytes: 0),  // Nothing is sent to them.
    }

    for program in programs { race.start(program, input) }
    race
  })
}

fn Race.elapsed(self) -> Duration {
  claim last Clock.monotonic returned now and result == now - @started

  Clock.monotonic() - @started
}

fn command_for(program: cli.Setting) -> exec.Command { "{program.setting()}" }

fn Race.start(edit self, program: cli.Setting, input: Path) {
  options = exec.Start {
    input: :file(input, :read),
    output: :pipe,
    error: :inherit,
    group: :tree(forever),  // A solver only counts as exited once all that it started has too.
    input_permit: exec.any_input(),
  }

  // The answer has to wait for every exit, so this never gives up on a killed process. This grace
  // is for a solver that's stopped for using the terminal, since `finish` times the deadline's.
  stop = exec.StopOptions { grace, after_kill: forever }
  index = @solvers.size
  @solvers.push(Solver { name: program.text(), output: SolverOutput.new(@board.instance) })
  if not @processes.add(index, exec.start(command_for(program), options), stop: stop) {
    panic("each solver has an index of its own")
  }
}

// Stops the solvers that are still running, and reads all that they print until they've exited.
fn Race.finish(edit self) {
  sigterm.send(@mark_running(:sigterm))
  tasks.limit_waits(grace, () => @follow(may_leave_early: true))
  for child in @mark_running(:sigkill) { _ = Exec.signal(child, :kill, group: true) }

  // This gives up on a pipe that something else holds open. `stop_all` would drop what's in it.
  for index in 0..@solvers.size { @processes.stop(index) }
  @follow(may_leave_early: false)
}

// Returns the solvers that have any process left, and notes that they needed this force.
fn Race.mark_running(edit self, force: Force) -> List<exec.ChildId> {
  var running = List<exec.ChildId>()
  for index in 0..@solvers.size {
    if @processes.child(index) is some(child) and not Exec.has_ended(child) {
      @solvers[index].force = force
      running.push(child)
    }
  }

  running
}

// Checks what the solvers print, by turns, until they've all exited, or if it may leave early,
// until the task is canceled or out of time.
fn Race.follow(edit self, may_leave_early: Bool) {
  // A solver only gets an ending from its exit, and nothing is left in its backlog at the end.
  claim only_ended_by_exits(old @solvers, @solvers)
  claim may_leave_early or every solver in @solvers { solver.is_over() }
  claim solver_output.has_kept_up(old @board, @board)

  // A backlog is only read in its own solver's turn.
  claim before Race.take_turn(_, index) { last Turns.next returned some(index) }
  claim before Leaderboard.offer(_, routes, origin) {
    solver_output.was_just_read(routes)
      and is_current(origin, (old @solvers).map(solver => solver.name))
  }

  while not @solvers.all(solver => solver.is_over()) {
    invariant solver_output.has_kept_up(old @board, @board)
    invariant only_ended_by_exits(old @solvers, @solvers)

    if not tasks.yield_now() and may_leave_early { return }
    began = processor_time()
    @collect(patience: if @turns.next() is none { forever } else { 0s })
    index = @turns.next() else continue
    if @solvers[index].backlog.is_empty() {
      @hold_turn(index)
      continue
    }

    @take_turn(index)
    time = processor_time() - began
    @turns.charge(index, time)
    if time > turns.long {
      @collect(patience: 0s)  // This shows who was kept waiting.
      @turns.make_up_for(index)
    }
  }
}

// Unlike the clock, this doesn't count a wait, or a pause by Ctrl-Z.
fn processor_time() -> Duration { 1us * (Process.read_clock(:thread) / 1000) }

// Takes in what the solvers have done. If they've done nothing, it waits up to this long.
fn Race.collect(edit self, patience: Duration) {
  claim only_ended_by_exits(old @solvers, @solvers) and identical(@board, old @board)

  // All that a solver prints goes into its backlog as it came, and its exit ends its last line.
  claim is_all_in_backlogs()
  claim before Children<Int>.next { is_all_in_backlogs() }
  claim before Race.add_to_backlog(_, index, chunk, is_last) {
    last Children<Int>.next returned some(event) and match event {
      :output(from, printed) => from == index and chunk == printed and not is_last
      :exited(from, _) => from == index and chunk.is_empty() and is_last
      :error(_, _) | :writable(_) => false
    }
  }

  // A pipe can't be paused once its solver has exited, and a stray process may still flood it.
  if @solvers.any(solver => solver.backlog.size() > max_backlog_bytes) { return }

  tasks.limit_waits(patience, () => @processes.wait())
  while @processes.next() is some(event) {
    match event {
      :output(index, chunk) => @add_to_backlog(index, chunk, is_last: false)
      :exited(index, ending) => {
        @add_to_backlog(index, [], is_last: true)
        @solvers[index].ending = ending
      }
      :error(_, _) | :writable(_) => {}
    }
  }
}

fn Race.add_to_backlog(edit self, index: Int, chunk: [u8], is_last: Bool) {
  // One solver's output never gets into another's backlog.
  claim only_changed(index, old @solvers, @solvers)
  claim Backlog.add.calls.size == 1
  claim before Backlog.add(_, added, ends) { added == chunk and ends == is_last }

  @solvers[index].backlog.add(chunk, is_last)
  @note_backlog(index)
}

fn Race.take_turn(edit self, index: Int) {
  // One solver's backlog never gets into another's lines.
  claim only_changed(index, old @solvers, @solvers)
  claim only_ended_by_exits(old @solvers, @solvers)
  claim solver_output.has_kept_up(old @board, @board)

  // All that comes out of a backlog is read as it came.
  claim is_all_read()
  claim before Backlog.next_piece { is_all_read() }
  claim before SolverOutput.read(_, bytes, is_last, _, _) {
    last Backlog.next_piece returned some(piece)
      and bytes == piece.bytes
      and is_last == piece.is_last
  }

  claim before Leaderboard.offer(_, routes, origin) {
    solver_output.was_just_read(routes)
      and (old @solvers).get(index) is some(solver)
      and origin.solver == solver.name
      and last Race.elapsed returned origin.elapsed
  }

  var elapsed = @elapsed()
  ends = elapsed + turns.length
  while elapsed < ends and @solvers[index].backlog.next_piece() is some(piece) {
    invariant solver_output.has_kept_up(old @board, @board)

    edit solver = @solvers[index]
    origin = Origin { solver: solver.name, elapsed }
    solver.output.read(piece.bytes, piece.is_last, origin, edit @board)
    elapsed = @elapsed()
  }

  @note_backlog(index)
}

// Spends a turn that was reserved for this solver waiting for it to print.
fn Race.hold_turn(edit self, index: Int) {
  if @solvers[index].is_over() { return @turns.retire(index) }

  began = @elapsed()
  @collect(patience: turns.long)
  @turns.charge(index, min(@elapsed() - began, turns.long))  // Any more was a pause, as by Ctrl-Z.
}

// A solver with a backlog waits for a turn, and no more of its output is taken in meanwhile.
fn Race.note_backlog(edit self, index: Int) {
  has_backlog = not @solvers[index].backlog.is_empty()
  @turns.set_waiting(index, has_backlog)
  @processes.pause(index, :output, on: has_backlog)
}

// It has exited, and all that it printed has been checked.
fn Solver.is_over(self) -> Bool { @ending is not none and @backlog.is_empty() }

fn Solver.report(self) -> SolverReport {
  proved require @ending is not none

  ending = @ending else panic("every solver is proved to have exited")
  SolverReport { name: @name, tally: @output.tally, ending, force: @force }
}
