// The real signals are tested in test/wrappers.py.

// A process's parent is an earlier one, chosen by this number. Process ids wrap around, so they
// needn't be in the order of starting.
type Births = List<u8> where it.size <= 40

test "all that a solver started is found, oldest first, and nothing else" (
  births: Births,
  first_pid: u8,
) {
  // These are init, the command, a solver's helper and the solver.
  var entries = List<Entry>(), is_solvers = List<Bool>()
  for age, choice in [u8(0), 0, 1, 2] + births {
    parent = if age == 0 { none } else { Int(choice) % age }
    entries.push(Entry {
      pid: 2 + (first_pid + age) % 256,
      parent: parent.map(at => entries[at].pid) else 0,
      start_time: age,
    })

    is_solvers.push(parent is some(at) and (at == 2 or is_solvers[at]))
  }

  expect started_by([entries[3]], entries.sorted_by(entry => entry.pid))
    == entries[4..].filter(entry => is_solvers[entry.start_time])
}
