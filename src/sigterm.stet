// Sends SIGTERM to solvers and to all that they started, so that none sees a worker die first.
//
// Stet's signal to a whole tree reaches the solver last. Nor can that follow a signal to the solver
// alone, since a second SIGTERM would end many a solver before it had printed its routes. So this
// finds the other processes in /proc, and signals each by itself.
import exec { ChildId, Exec }
import io
import unix { Process, ProcessControl }

// A line of the system's table of processes. One that has exited has a line until it's waited for.
data Entry { pid: Int, parent: Int, start_time: Int }

pub fn send(solvers: [ChildId]) {
  if solvers.is_empty() { return }

  // This comes first, to leave out whatever a solver starts because of its SIGTERM.
  pids = list_pids()

  var programs = List<Entry>()
  for solver in solvers {
    if pids is not none and find_program(solver) is some(program) {
      program.terminate()
      programs.push(program)
    } else {
      // Without /proc, Stet's order is better than no SIGTERM.
      _ = Exec.signal(solver, :term, group: true)
      _ = Exec.signal(solver, :cont, group: true)
    }
  }

  for process in started_by(programs, read_table(pids else [])) { process.terminate() }
}

// Returns what these programs started, at any depth, with the oldest first. A program's parent is
// its `stet-exec` helper, which adopts any of those whose own parent has exited.
fn started_by(programs: [Entry], entries: [Entry]) -> List<Entry> {
  var children_of = entries.group_by(entry => entry.parent), started = List<Entry>()
  var parents = programs.map(program => program.parent)
  while parents.pop() is some(parent) {
    for child in children_of.swap_remove(parent) else [] {
      parents.push(child.pid)
      if not programs.has(child) { started.push(child) }
    }
  }

  started.sorted_by(entry => (entry.start_time, entry.pid))
}

// Returns the program that was named, unless its helper has been killed. It then has some other
// parent, whose children are no business of ours.
fn find_program(solver: ChildId) -> Entry? {
  program = try read_entry(Exec.pid(solver))
  if read_entry(program.parent)?.parent == Process.pid() { program } else { none }
}

fn list_pids() -> List<Int>? {
  names = io.list_names("/proc") catch _ { return none }
  names.filter_map(name => name.to_int())
}

fn read_table(pids: [Int]) -> List<Entry> {
  entries = pids.filter_map(pid => read_entry(pid))

  // If a process's parent was gone before it could be read, the process has a new one by now.
  found = Set.of(entries.map(entry => entry.pid))
  entries.filter_map(entry => if found.has(entry.parent) { entry } else { read_entry(entry.pid) })
}

// Returns none for a process that's gone or hidden. `Machine.process` wouldn't do, since it doesn't
// give the helper of a wrapper that has returned.
fn read_entry(pid: Int) -> Entry? {
  stat = io.read("/proc/{pid}/stat") catch _ { return none }

  // The fields after the name, which may have any bytes, are the third and later ones of proc(5).
  fields = (try stat.cut_last(')').1).words().list()
  Entry { pid, parent: try fields.get(1)?.to_int(), start_time: try fields.get(19)?.to_int() }
}

// This does nothing if the process has exited, or is another user's.
fn Entry.terminate(self) {
  _ = ProcessControl.signal_exact(@pid, @start_time, :term)
  _ = ProcessControl.signal_exact(@pid, @start_time, :cont)  // It may be paused.
}
