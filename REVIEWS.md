# Reviews

## 2027-01-07, at 0b77109
One small bug, and no wrong, infeasible or dearer-than-kept answer.

### Tried, in the built program
- 4,500 races on 1,500 random days, with and without `--keep`, against a separate model that tries every departure. Costs, times, reasons, ties and the rewritten bytes all agreed.
- `--keep` files cut at every byte, with extreme numbers, behind a link, replaced during the race, and piped from another race.
- Odd candidate lines, 1 MB lines of nonsense, odd solver names and odd values of `$TMPDIR`. Closed, full and slow output.
- Solvers that flood, fork, freeze, kill their own group or use the terminal, 300 at once, and more than the limit on open files allows.
- Ctrl-C, Ctrl-Z and a hangup on a real terminal, and 400 signals around the solvers' start.
- 10,000 customers and 10,000 trucks with the largest numbers (1.1 GB): 3 seconds and 2.2 GB, and its answer was kept byte for byte.

A process that can't be killed wasn't tried.

### Bug: a solver that floods nonsense can cost another solver its best routes
Input: a day of 3,000 customers, and a solver that prints 3,000 ever cheaper candidates (51 MB).

    import json
    n = 3000
    json.dump({"trucks": [{"capacity": n}] * 2,
               "customers": [{"demand": 1, "earliest": 0, "latest": 10**8}] * n,
               "travel": [[abs(a - b) for b in range(n + 1)] for a in range(n + 1)]},
              open("day.json", "w"))
    with open("steps", "w") as steps:
        for k in reversed(range(n)):
            print(json.dumps({"routes": [[*range(1, k + 1)], [*range(k + 1, n + 1)]]}), file=steps)

Then:

    printf '#!/bin/sh\ncat steps\n' > honest; chmod +x honest
    tmp/main day.json ./honest yes -d 3s

The right answer costs 6000. Rule 7 in NOTES.md says that a solver that prints nonsense doesn't cost me the others' answers. `./honest` delivers that plan in 0.3 s when it's alone, and also beside a solver that spins silently, so the machine (4 cores) isn't short of time.

The program exited with 0 and a plan that cost from 9676 to 10490, in six runs out of six. The summary said, for example, `./honest: 883 verified, 1 rejected, stopped`, and nothing showed that it had been held back. With a longer deadline, the best plan came after 8 s.

It takes a flood of very short lines, and a good solver that prints over about 6 MB a second. One that prints a single line as it's stopped lost nothing, even beside 50 floods.

### For the owner to decide
These follow README.md or NOTES.md, or come from outside the program, so they aren't counted as bugs. Each was seen, and could hurt.

1. **A wrapper that logs can lose its routes, with no warning.** What a solver leaves behind is killed at once, and that includes the `tee` in a bash wrapper with `exec > >(tee log)` and then `cat best`. With all cores busy, 13 runs of 60 ended with exit code 1 and `0 verified, 0 rejected, finished`. On an idle machine none did. A wrapper with `solver | tee log` loses the routes that are printed at SIGTERM, as NOTES.md says. Should a wrapper's filter get time to pass them on?
2. **Ctrl-C loses the answer if it's piped**, as in `portfolio … | python3 -m json.tool > first.json`, which is a natural way to indent it. The terminal ends the reader too, and the command says `the answer was lost`. README.md says that Ctrl-C only ends the race. Should it warn of this?
3. **`--keep first.json > first.json` destroys the earlier answer**, as README.md warns. An option that names the output file would avoid both this and 2.
4. **`--keep cheap.json --keep dear.json` ignores the first file**, and wrote a plan of 97 where that file had one of 92. Should a second `--keep` be refused?
5. **A small edit to the day makes `--keep` refuse its file**, even one that lowers a demand from 4 to 3 and leaves the routes as good as they were. This is the open question in NOTES.md.
6. **Feasible routes are rejected for their form**: `[[2,3],[1],[]]` for two trucks, or a line with 1.1 MB in an ignored field. The summary says so, but a solver that always prints that way never counts.
7. **Ctrl-Z doesn't pause the solvers.** They run on past the deadline until `fg`. With `-d 1s`, routes that were printed after 3 s won.
8. **If `stet-exec` is killed with SIGKILL**, its solver's other processes outlive the answer, as README.md says.

### What's called proved
Two slips, each made in a scratch copy, left all 79 claims proved. Neither is in the program, and the tests cover both cases. README.md now calls them only tested.

- Writing nothing when there's an earlier answer and the race has no winner. The claim that's meant to rule this out, `after race.run returned _ { keep.read never called or … }` in `main`, is always true: `after` only sees later calls, and `keep.read` comes earlier.
- Having `keep.read` refuse every file for a day that has customers. Only `answer.parse` is claimed to accept an answer that fits.

## 2027-01-07, at 4d6a6a8
A second look at the same code, where the review above didn't go. One small bug, and no infeasible or dearer-than-kept answer. What's called proved wasn't checked again.

### Tried, in the built program
- Starting it with SIGCHLD or SIGTERM ignored, every signal blocked, its input or standard error closed, no environment, one core, or a limit on file size. The variables, limits and signals that a solver inherits.
- Solvers in Node and Java, one that makes the shared output non-blocking, and the command as a solver inside itself.
- SIGTERM and the grace for workers that are started from a thread, orphaned, oddly named, 200 deep or 2,000 wide, and several thousand stops on an idle and a busy machine. SIGKILL and SIGQUIT to the command and to its group left no process behind.
- Pausing the command during the grace, with up to 1 MB of routes unread. All of them counted.
- Long waits: a race of 7 minutes, an instance or a `--keep` file that takes over a minute to come down a pipe, and an answer that's left unread for 150 s after a signal. A minute of floods took 3 MB of memory.
- Some 70 candidate lines, with repeated fields, `2.0`, comments beside `NaN`, 500,000 levels and text meant to slow the parser. Odd instances and `--keep` files, and 29 ways to write the deadline.

A process that can't be killed still wasn't tried.

### Bug: a solver can see its workers die before it gets SIGTERM, and lose its routes
Input: a solver that runs 16 workers under `timeout`, prints its routes at SIGTERM, and gives up if a worker dies. Save it as `boss`, and make it executable.

    #!/bin/bash
    trap 'echo "{\"routes\": [[2, 3], [1]]}"; exit' TERM
    for i in $(seq 16); do timeout 60 sleep 60 & done
    wait -n
    echo "a worker died before the deadline" >&2; exit 1

Then, 100 times:

    tmp/main examples/town.json ./boss -d 500ms

The right answer costs 92, every time. README.md says that at the deadline the solver and every process that it started get SIGTERM. NOTES.md says that this holds in another process group too, and that what's printed in the grace counts. No worker ends by itself for a minute.

In 7 runs of 100 on an idle machine (4 cores), and 16 of 100 beside four solvers that spin silently, the solver saw a worker die and its trap never ran:

    a worker died before the deadline
    portfolio: no solver found feasible routes
    ./boss: 0 verified, 0 rejected, stopped

The exit code was 1. Beside `examples/greedy.py`, it happened in 4 runs of 100, and the command exited with 0 and that solver's dearer plan. The first line above is the solver's own, and nothing that the command prints shows the loss.

It takes workers in a process group of their own, and a solver that only prints at SIGTERM and quickly exits when they end. Without `timeout 60`, none of 400 runs lost anything. It's rarer with fewer workers: none of 200 runs with four, and 6 of about 3,000 with one and a plain `wait`, all on a busy machine.

### For the owner to decide
These follow NOTES.md, or are only a matter of wording, so they aren't counted as bugs. Each was seen. The numbers go on from the list above.

9. **A wrapper that returns before its solver does loses all its routes, every time.** That's one with `./a & ./b &` and no `wait`, or with `exec setsid ./a`. Both work when piped into `cat`. The summary only says `0 verified, 0 rejected, finished`. Should it say that processes were killed? This is close to 1.
10. **After `stty tostop`, a solver that writes to standard error is stopped**, though README.md says that it's passed through. Under `timeout` it just freezes until the deadline, and the summary doesn't mention the terminal.
11. **If the command starts with SIGTERM ignored, a shell solver can't trap it.** It's killed after the grace, without printing its last routes. The answer cost 97 in place of 92, and the summary said `had to be killed`.
12. **Two messages could send the planner the wrong way.** A fault in customer 2 is reported as `"customers[1]"`, though customers are numbered from 1 everywhere else. `--keep town.json`, with the instance given by mistake, says that `"trucks[0].*"` `isn't known to this version of the program, so a newer one may have saved it`.
