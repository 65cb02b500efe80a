# Notes

## Open questions about the spec
None.

## Rules that must always hold
1. Every customer is visited exactly once.
2. No truck ever carries more than its capacity.
3. A driver who keeps to the written times can make every journey, has each `arrival` inside its customer's window, finishes every unloading, and stays within the shift and `max_duration`.
4. No candidate is rejected for its times if some choice of departures would meet them all.
5. A candidate that fails verification never replaces the best so far.
6. The best so far never costs more than any feasible candidate that has been read. Such a candidate counts whichever of a solver's processes prints it, and even if its ignored fields hold `NaN`, `Infinity` or `-Infinity`.
7. No solver, and no process that it started, holds up the deadline or costs me the others' answers, even if it crashes, hangs or prints nonsense. All of them have been stopped and have exited before the answer is written. The routes matter more in two cases, where it's written anyway: a process that can't be killed, and a solver's other processes once its `stet-exec` helper has been killed.
8. Once the solvers have started, no Ctrl-C, SIGTERM or SIGHUP to the command loses or cuts off the answer, or breaks rule 7.
9. A second race with `--keep` never gives a dearer plan for the day than the first did. Rules 1, 2 and 3 hold for an answer that's written again, too.

## Other rules
- A winner's time can be past the deadline, since a candidate that's read after it still counts.
- The race ends before the deadline if every solver, and all that it started, has exited.
- The summary says `stopped` if any of a solver's processes was left at the deadline, and `had to be killed` if any was left after the grace. Otherwise it gives the exit code or signal of the program that was named.
- A solver that can't start, or that fails, doesn't change the exit code. What it printed before it failed still counts.
- A solver's standard input is a file: one private copy of the instance in `$TMPDIR` or /tmp, which is removed once the solvers have started. A leading byte-order mark is left out.
- If the solvers' copy of the instance can't be made, there's no race and no answer, even with `--keep`.
- SIGTERM also reaches a process in another process group. So one that a wrapper script runs under `timeout`, with or without `exec`, gets SIGTERM and the second of grace, and its last routes count. It may get SIGTERM more than once, since `timeout` passes its own on.
- The program that was named gets SIGTERM just once, and the rest follow within a few milliseconds, oldest first. A process that's started once the command has begun to send them gets none, so a solver may run one to print its routes. It's killed with the rest when the grace is over.
- Without /proc, SIGTERM goes to all of a solver's processes in no particular order.
- A solver that uses the terminal, as to ask for a password, is stopped.
- A process that can't be killed, as under sudo, is given up on within 10 seconds, with a line on standard error.
- Any signal that was ignored when the command started stays ignored, as Ctrl-C is after a script's `&`.
- A signal that comes while the solvers are being started keeps the rest from starting.
- Ctrl-\ prints where the command was waiting, on standard error.
- A solver that prints faster than its share of the checking time allows has to wait, and none of its lines is dropped.
- The instance is strict JSON. One with an unknown field is refused, since the field may be a constraint that wouldn't be checked.
- A candidate's line may have `//` and `/* */` comments, and a comma before `]` or `}`.
- A blank line from a solver is skipped. Any other line that isn't a candidate counts as rejected, even if it has only a comment. So does any line of over 1 MiB plus 64 bytes for each customer and truck, counting its line ending.
- A candidate may have empty routes, which cost nothing, or fewer routes than trucks. The trucks after its last route stay home, and aren't listed in the answer. One with more routes than trucks is rejected, even if some are empty.
- A message about one customer, truck or stop names it, and then gives any field and the reason, as in `customer 2: "demand": is null` or `truck 1, stop 2: must be a whole number`. A candidate's route is called by its truck. `travel[1][2]` is given as it's indexed, with the depot as 0. A syntax error gives a byte's position instead, which in a rejection counts two more for each `NaN` or infinity before it.
- The times in a `--keep` file needn't be the ones that would be chosen now, so it's still written as it was after a window has been widened.
- A `--keep` file is strict JSON, with its fields in any order. One with an unknown field, a second answer or a negative `found_after_ms` holds no answer.
- Only a `--keep` file gets the message `has a field that no answer has`, which names the unknown field. That's what is said if an instance or a solver's line is given to `--keep` by mistake.
- An option that's given twice is refused by name before any solver starts, even if both values are the same. A solver may be named twice.
