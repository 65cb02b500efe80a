// Runs a race, and passes what the solvers print to the leaderboard. processes.stet starts and
// stops them, and turns.stet decides whose output is checked when.
import children { Children }
import cli
import exec
import io
import json
import tasks
import unix { Process }
import ./backlog { Backlog }
import ./fleet { Instance }
import ./leaderboard { Leaderboard, Origin, Winner }
import ./processes { Ending, Processes, has_exited, only_ended_by_exits }
import ./rules
import ./solver_output { SolverOutput, Tally }
import ./turns { Solvers, Turns }

// This is more than a solver's pipe holds.
const max_backlog_bytes = 2 << 20

// The instance's parser skips this, but a solver's may not.
const byte_order_mark = "\u{feff}"

pub data SolverReport { name: Text, tally: Tally, ending: Ending }

pub data Outcome { winner: Winner?, solvers: List<SolverReport> }

type Solver { name: Text, backlog: Backlog, output: SolverOutput }

type Race {
  started: MonotonicTime,
  board: Leaderboard,
  solvers: List<Solver> = [],
  processes: Processes,  // It knows each solver by its index in `solvers`.
}

// It's the turn of the solver that this names, and the time was read after waiting for its output.
spec fn is_current(origin: Origin, names: [Text]) -> Bool {
  last Turns.next returned some(index)
    and names.get(index) is some(name)
    and origin.solver == name
    and last Race.elapsed returned origin.elapsed
    and after Children<Int>.wait returned _ { Race.elapsed called }
}

// Each chunk of output and each exit so far has gone into a backlog.
spec fn is_all_in_backlogs() -> Bool {
  after Children<Int>.next returned some(:output(_, _) | :exited(_, _)) {
    Race.add_to_backlog called
  }
}

// Each piece that has come out of a backlog has been followed by a read.
spec fn is_all_read() -> Bool {
  after Backlog.next_piece returned some(_) { SolverOutput.read called }
}

spec fn is_nothing_dropped() -> Bool { is_all_in_backlogs() and is_all_read() }

// These are the same solvers, and any that has ended since has been reported to have exited.
spec fn has_same_solvers(previous: Race, current: Race) -> Bool {
  only_ended_by_exits(previous.processes, current.processes)
    and current.solvers.size == previous.solvers.size
    and every index, solver in current.solvers { solver.name == previous.solvers[index].name }
}

// Of these solvers, only the one with this index has changed.
spec fn only_changed(index: Int, previous: [Solver], solvers: [Solver]) -> Bool {
  solvers.size == previous.size
    and every other, solver in solvers { other == index or identical(solver, previous[other]) }
}

// Races the programs until they've all finished, the deadline has passed or the task is canceled.
// However the race ends, every solver has exited when this returns. `source` is the text that the
// instance was read from. It only fails if that can't be copied for the solvers.
pub fn run(
  take instance: Instance,
  source: [u8],
  programs: [cli.Setting],
  deadline: Duration,
) -> Outcome {
  claim if fails { exec.start never called }

  // Each program is started once, and is known by its index.
  claim fails or exec.start.calls.size == programs.size
  claim fails or Children<Int>.add.calls.size == programs.size
  claim before exec.start(command, _) {
    programs.get(exec.start.calls.size) is some(program)
      and identical(command, processes.command_for(program))
  }

  claim before Children<Int>.add(_, index, started, _, _) {
    index == Children<Int>.add.calls.size and last exec.start returned started
  }

  // Each has the whole instance before it starts, so its input never has to wait for the race.
  claim before exec.start(_, options) {
    options.input is :file(path, :read)
      and last io.save(path, saved, _) returned _
      and saved == json.unmarked(source)
  }

  // What a solver prints comes to the race, and can't get into the answer unverified.
  claim before exec.start(_, options) { options.output is :pipe }

  // Each is stopped and has exited by the end. With these options, an exit is only reported once
  // the solver and all that it started are gone, and none of them is killed for outliving it.
  claim fails or every index in 0..programs.size { Children<Int>.stop(key: index) called }
  claim fails or every index in 0..programs.size { has_exited(index) }
  claim before exec.start(_, options) { options.group == :tree(forever) }
  claim before Children<Int>.add(_, _, _, _, stop) { stop.after_kill == forever }

  // No output is thrown away. These claims are here, and not on the functions that move it, so that
  // they cover all of the race's code.
  claim fails or is_nothing_dropped()
  claim fails or Backlog.new.calls.size == programs.size  // None is swapped for an empty one.

  // All that a solver prints goes into its backlog as it came, and its exit ends its last line.
  claim before Children<Int>.next { is_all_in_backlogs() }
  claim never uses Backlog.add except [Race.add_to_backlog]
  claim before Race.add_to_backlog(_, index, chunk, is_last) {
    last Children<Int>.next returned some(event) and match event {
      :output(from, printed) => from == index and chunk == printed and not is_last
      :exited(from, _) => from == index and chunk.is_empty() and is_last
      :error(_, _) | :writable(_) => false
    }
  }

  // All that comes out of a backlog is read as it came.
  claim before Backlog.next_piece { is_all_read() }
  claim before SolverOutput.read(_, bytes, is_last, _, _) {
    last Backlog.next_piece returned some(piece)
      and bytes == piece.bytes
      and is_last == piece.is_last
  }

  // The winner is the cheapest of the feasible candidates that were read.
  claim fails or solver_output.none_read_is_better(result.winner, instance)
  claim if succeeds and result.winner is some(winner) {
    rules.can_be_driven(instance, winner.plan) and winner.was_offered(instance)
  }

  // A candidate is credited to the solver that it came from, at a time that counts from the start.
  claim before Leaderboard.offer(_, routes, origin) {
    solver_output.was_just_read(routes)
      and is_current(origin, programs.map(program => program.text()))
  }

  claim before Race.elapsed(timed) {
    Clock.monotonic.calls.first() is some(first) and first.result == timed.started
  }

  var race = Race.begin(instance, source, programs), turns = Turns.new(programs.size)
  tasks.limit_waits(deadline - race.elapsed(), () => race.follow(edit turns, may_leave_early: true))
  tasks.uncanceled(forever, () => race.finish(edit turns))

  reports = List.filled_by(race.solvers.size, index => race.report(index))
  Outcome { winner: race.board.best, solvers: reports }
}

// The solvers read a copy of the instance, so they see the same bytes as the verifier even if its
// file is changed. They hold the copy open, so it's removed as soon as they've started.
fn Race.begin(take instance: Instance, source: [u8], programs: [cli.Setting]) -> Race {
  io.with_temp_folder(folder => {
    input: Path = "{folder}/instance.json"
    io.save(input, source.strip_prefix(byte_order_mark) else source, durable: false)
    var race = Race {
      started: Clock.monotonic(),
      board: Leaderboard.new(instance),
      processes: Processes.new(),
    }

    for done, program in programs {
      invariant race.processes.are_all_running(done) and race.solvers.size == done
      invariant every index, solver in race.solvers { solver.name == programs[index].text() }

      output = SolverOutput.new(race.board.instance)
      race.solvers.push(Solver { name: program.text(), backlog: Backlog.new(), output })
      race.processes.start(program, input)
    }

    race
  })
}

// Stops the solvers that are still running, and reads all that they print until they've exited.
fn Race.finish(edit self, edit turns: Turns) {
  claim has_same_solvers(old self, self) and every index in 0..@solvers.size { @is_over(index) }
  claim solver_output.is_up_to_date(old @board, @board)
  claim is_nothing_dropped()

  @processes.terminate()
  tasks.limit_waits(processes.grace, () => @follow(edit turns, may_leave_early: true))
  @processes.kill()
  @follow(edit turns, may_leave_early: false)
}

// Checks what the solvers print, by turns, until they've all exited, or if it may leave early,
// until the task is canceled or out of time.
fn Race.follow(edit self, edit turns: Turns, may_leave_early: Bool) {
  // A solver only gets an ending from its exit, and nothing is left in its backlog at the end.
  claim has_same_solvers(old self, self)
  claim may_leave_early or every index in 0..@solvers.size { @is_over(index) }
  claim solver_output.is_up_to_date(old @board, @board)
  claim is_nothing_dropped()

  // A backlog is only read in its own solver's turn.
  claim before Race.check(_, index, _) { last Turns.next returned some(index) }
  claim before Leaderboard.offer(_, routes, origin) {
    solver_output.was_just_read(routes)
      and is_current(origin, (old @solvers).map(solver => solver.name))
  }

  while any index in 0..@solvers.size { not @is_over(index) } {
    invariant solver_output.is_up_to_date(old @board, @board)
    invariant has_same_solvers(old self, self)
    invariant is_nothing_dropped()

    if not tasks.yield_now() and may_leave_early { return }
    turns.give_one(edit self)
  }
}

Race is Solvers {
  fn collect(edit self, patience: Duration) -> List<Int> {
    claim has_same_solvers(old self, self) and identical(@board, old @board)
    claim is_all_in_backlogs()

    // A pipe can't be paused once its solver has exited, and a stray process may still flood it.
    if @solvers.any(solver => solver.backlog.size() > max_backlog_bytes) { return [] }

    @processes.wait(patience)
    var heard_from = List<Int>()
    while @processes.next_event() is some(event) {
      match event {
        :output(index, chunk) => {
          @add_to_backlog(index, chunk, is_last: false)
          heard_from.push(index)
        }
        :exited(index, _) => {
          @add_to_backlog(index, [], is_last: true)
          heard_from.push(index)
        }
        :error(_, _) | :writable(_) => {}
      }
    }

    heard_from
  }

  fn check(edit self, index: Int, length: Duration) {
    // One solver's backlog never gets into another's lines.
    claim only_changed(index, old @solvers, @solvers)
    claim has_same_solvers(old self, self)
    claim solver_output.is_up_to_date(old @board, @board)
    claim is_all_read()
    claim before Leaderboard.offer(_, routes, origin) {
      solver_output.was_just_read(routes)
        and (old @solvers).get(index) is some(solver)
        and origin.solver == solver.name
        and last Race.elapsed returned origin.elapsed
    }

    var now = @elapsed()
    ends = now + length
    while now < ends and @solvers[index].backlog.next_piece() is some(piece) {
      invariant solver_output.is_up_to_date(old @board, @board)

      edit solver = @solvers[index]
      origin = Origin { solver: solver.name, elapsed: now }
      solver.output.read(piece.bytes, piece.is_last, origin, edit @board)
      now = @elapsed()
    }

    @pause_if_behind(index)
  }

  fn has_backlog(self, index: Int) -> Bool { not @solvers[index].backlog.is_empty() }

  fn is_over(self, index: Int) -> Bool {
    @processes.ending(index) is not none and not @has_backlog(index)
  }

  fn elapsed(self) -> Duration {
    claim last Clock.monotonic returned now and result == now - @started

    Clock.monotonic() - @started
  }

  fn processor_time(self) -> Duration { 1us * (Process.read_clock(:thread) / 1000) }
}

fn Race.add_to_backlog(edit self, index: Int, chunk: [u8], is_last: Bool) {
  // One solver's output never gets into another's backlog.
  claim only_changed(index, old @solvers, @solvers)
  claim Backlog.add.calls.size == 1
  claim before Backlog.add(_, added, ends) { added == chunk and ends == is_last }

  @solvers[index].backlog.add(chunk, is_last)
  @pause_if_behind(index)
}

// While a solver has a backlog, no more of its output is taken in.
fn Race.pause_if_behind(edit self, index: Int) {
  @processes.pause_output(index, on: @has_backlog(index))
}

fn Race.report(self, index: Int) -> SolverReport {
  proved require @is_over(index)  // So nothing is left in its backlog, either.

  ending = @processes.ending(index) else panic("every solver is proved to have exited")
  SolverReport { name: @solvers[index].name, tally: @solvers[index].output.tally, ending }
}
