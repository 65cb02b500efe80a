# Notes

## Open questions about the spec
None.

## Rules that must always hold
1. Every customer is visited exactly once.
2. Every customer's `arrival` is inside their time window, at a time that the truck can really make. Unloading may end after the window has closed.
3. No truck ever carries more than its capacity.
4. A candidate that fails verification never replaces the kept answer.
5. The kept answer never costs more than any earlier verified candidate.
6. Every solver has been stopped and has exited before the final answer is written. The routes matter more in two cases, where it's written anyway: a process that can't be killed, and a solver's other processes once its `stet-exec` helper has been killed.
7. A solver that crashes, hangs or prints nonsense doesn't cost me the others' answers, or hold up the deadline.
8. Once the solvers have started, no Ctrl-C, SIGTERM or SIGHUP loses or cuts off the answer, and every solver has still exited before it's written.
9. No feasible candidate that was read costs less than the winner, whether or not its ignored fields hold `NaN`, `Infinity` or `-Infinity`.
10. A driver who keeps to the written times can make every journey, finishes every unloading, finds every customer open, and stays within the shift and `max_duration`.
11. No candidate is rejected for its times if some choice of departures would meet them all.
12. An instance without `unloading`, `shift_start`, `shift_end` or `max_duration` gets the verdicts, costs and arrivals of trucks that all leave at time 0.
13. A second race with `--keep` never gives a dearer plan for the day than the first did. Rules 1, 2, 3 and 10 hold for an answer that's written again, too.
14. Without `--keep`, that option changes nothing.
15. Feasible routes count, whichever of a solver's processes prints them.
16. No process that a solver started holds up the deadline, and all have exited before the answer is written, but for the two cases in rule 6.

## Other rules
- A candidate's cost is the travel time of all trucks, with the drive back to the depot and without waits or unloading.
- There are no breaks or second trips.
- `unloading`, `shift_start`, `shift_end` and `max_duration` are optional, and `null` counts as left out. Meeting a limit exactly is allowed. A shift that ends before it starts is refused.
- A truck leaves at the earliest time that meets its windows, its shift and its `max_duration` and has no wait at its first stop. From there it never waits longer than it must. One with an empty route stays home, breaks no limit, and has `null` for both times.
- Trucks are checked in order. The reason given for one is the first of: its load, a late customer if it leaves at its `shift_start`, a return after its `shift_end` for that departure, and a shortest day that's over its `max_duration`.
- The deadline is a length of time, counted from when the solvers are started.
- A candidate that's read during the second of grace counts, so a winner's time can be a little past the deadline.
- The race ends before the deadline if every solver, and all that it started, has exited.
- The summary says `stopped` if any of a solver's processes was left at the deadline, and `had to be killed` if any was left after the grace. Otherwise it gives the exit code or signal of the program that was named.
- A solver that can't start, or that fails, doesn't change the exit code. What it printed before it failed still counts.
- A solver's standard input is a file: one private copy of the instance in `$TMPDIR` or /tmp, which is removed once the solvers have started. A leading byte-order mark is left out.
- SIGTERM goes to a solver and to every process that it started, even in another process group. So one that a wrapper script runs under `timeout`, with or without `exec`, gets SIGTERM and the second of grace, and its last routes count. It may get SIGTERM more than once, since `timeout` passes its own on. A filter in the wrapper, as in `solver | tee log`, gets SIGTERM too, and has to ignore it to pass those routes on.
- The program that was named gets SIGTERM first, and just once. The rest follow within a few milliseconds, oldest first. A process that's started once the command has begun to send them gets none, so a solver may run one to print its routes. It's killed with the rest when the grace is over.
- Without /proc, SIGTERM goes to all of a solver's processes in no particular order.
- A solver that uses the terminal, as to ask for a password, is stopped.
- A process that can't be killed, as under sudo, is given up on within 10 seconds, with a line on standard error.
- A signal that was ignored when the command started stays ignored, as SIGHUP is under nohup and Ctrl-C is after a script's `&`.
- A signal that comes while the solvers are being started keeps the rest from starting.
- Ctrl-\ prints where the command was waiting, on standard error.
- While several solvers have output to check, each gets an even share of the time, whatever it prints. One that prints faster than its share allows has to wait, and none of its lines is dropped.
- `found_after_ms` is when the candidate was read and checked, counted from when the solvers were started.
- An instance with an unknown field is refused, since the field may be a constraint that wouldn't be checked. A candidate's unknown fields are ignored, including its own cost.
- A candidate's line may have `//` and `/* */` comments, and a comma before `]` or `}`. A line with only a comment counts as rejected. The instance is strict JSON.
- A message about one customer, truck or stop names it, counted from 1, and then gives any field and the reason, as in `customer 2: "demand": is null` or `truck 1, stop 2: must be a whole number`. A candidate's route is called by its truck. `travel[1][2]` is given as it's indexed, with the depot as 0. A syntax error gives a byte's position instead.
- If a rejection gives a byte's position, that counts two more for each `NaN` or infinity before it.
- A blank line from a solver is skipped. Any other line that isn't a candidate counts as rejected. So does any line of over 1 MiB plus 64 bytes for each customer and truck, counting its line ending.
- A candidate may have empty routes, which cost nothing, or fewer routes than trucks. The trucks after its last route stay home, and aren't listed in the answer. One with more routes than trucks is rejected, even if some are empty.
- The file of `--keep` fits the instance if its routes are feasible, its cost and loads are the true ones, and a driver can keep to its times. They needn't be the times that would be chosen now, so it's still written as it was after a window has been widened. One that doesn't fit is refused, with the reason.
- That file is strict JSON, with its fields in any order. One with an unknown field, a second answer or a negative `found_after_ms` holds no answer. The message for an unknown field, as in the instance or a solver's line, says that it `has a field that no answer has`, and names it.
- If the solvers' copy of the instance can't be made, there's no race and no answer, even with `--keep`.
- An option that's given twice is refused by name before any solver starts, even if both values are the same. A solver may be named twice.
