// Starts and stops the solvers' processes, and knows how each solver ended. A solver is known by
// its index, which is the number of solvers that were started before it.
import children { Children, Event }
import cli
import exec { Exec }
import tasks
import ./sigterm

// How long a solver has to print its last candidate and exit, between SIGTERM and SIGKILL.
pub const grace = 1s

pub type Ending =
  | stopped                    // Some of its processes were left at the deadline.
  | had_to_be_killed           // Some were left after the grace.
  | unforced(exec.ExitStatus)  // This is the status of the program that was named.

type State = running | sent_sigterm | sent_sigkill | ended(Ending)

// The state once a solver's exit has been reported. Its status is only that of the program that was
// named, so it can't say what it took to stop the rest.
fn State.after_exit(self, status: exec.ExitStatus) -> State {
  // The library stopped this one for using the terminal, even if the deadline came meanwhile.
  if status is :needs_terminal { return :ended(:unforced(status)) }

  match self {
    :running => :ended(:unforced(status))
    :sent_sigterm => :ended(:stopped)
    :sent_sigkill => :ended(:had_to_be_killed)
    :ended(_) => panic("an exit is only reported once")
  }
}

pub type Processes { children: Children<Int>, states: List<State> = [] }

// The solver with this index has been reported to have exited, or to have failed to start.
pub spec fn has_exited(index: Int) -> Bool {
  any Children<Int>.next returned event { event is some(:exited(key, _)) and key == index }
}

// These are the same solvers, and any that has ended since has been reported to have exited.
pub spec fn only_ended_by_exits(previous: Processes, current: Processes) -> Bool {
  current.states.size == previous.states.size and every index in 0..current.states.size {
    current.ending(index) is none or previous.ending(index) is not none or has_exited(index)
  }
}

// There are this many solvers, and none has ended.
pub spec fn Processes.are_all_running(self, count: Int) -> Bool {
  @states.size == count and every index in 0..count { @ending(index) is none }
}

pub fn Processes.new() -> Processes {
  Processes { children: Children<Int>.new(max_queued_bytes: 0) }  // Nothing is sent to them.
}

pub fn command_for(program: cli.Setting) -> exec.Command { "{program.setting()}" }

pub fn Processes.start(edit self, program: cli.Setting, input: Path) {
  options = exec.Start {
    input: :file(input, :read),
    output: :pipe,
    error: :inherit,
    group: :tree(forever),  // A solver only counts as exited once all that it started has too.
    input_permit: exec.any_input(),
  }

  // The answer has to wait for every exit, so this never gives up on a killed process. This grace
  // is for a solver that's stopped for using the terminal, since the race times the deadline's.
  stop = exec.StopOptions { grace, after_kill: forever }
  index = @states.size
  @states.push(:running)
  if not @children.add(index, exec.start(command_for(program), options), stop: stop) {
    panic("each solver has an index of its own")
  }
}

// Returns none until the solver and all that it started have exited.
pub fn Processes.ending(self, index: Int) -> Ending? {
  if @states[index] is :ended(ending) { ending } else { none }
}

// Waits up to this long for a solver to print something or exit.
pub fn Processes.wait(edit self, patience: Duration) {
  tasks.limit_waits(patience, () => @children.wait())
}

// Returns the oldest of the events that `wait` has found.
pub fn Processes.next_event(edit self) -> Event<Int>? {
  event = @children.next()
  if event is some(:exited(index, run)) { @states[index] = @states[index].after_exit(run.status) }
  event
}

// While its output is paused, a solver that has filled its pipe has to wait.
pub fn Processes.pause_output(edit self, index: Int, on: Bool) {
  @children.pause(index, :output, on)
}

// Sends SIGTERM to all that's still running.
pub fn Processes.terminate(edit self) { sigterm.send(@mark_running(:sent_sigterm)) }

// Sends SIGKILL to all that's still running. Their last output and their exits are still to come.
pub fn Processes.kill(edit self) {
  claim only_ended_by_exits(old self, self)
  claim every index in 0..@states.size { Children<Int>.stop(key: index) called }

  for child in @mark_running(:sent_sigkill) { _ = Exec.signal(child, :kill, group: true) }

  // This gives up on a pipe that something else holds open. `stop_all` would drop what's in it.
  for index in 0..@states.size { @children.stop(index) }
}

// Returns the solvers that have any process left, and puts them in this state.
fn Processes.mark_running(edit self, state: State) -> List<exec.ChildId> {
  proved require state is not :ended(_)
  claim only_ended_by_exits(old self, self)

  var running = List<exec.ChildId>()
  for index in 0..@states.size {
    if @children.child(index) is some(child) and not Exec.has_ended(child) {
      @states[index] = state
      running.push(child)
    }
  }

  running
}
