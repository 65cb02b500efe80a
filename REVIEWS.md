# Reviews

## 2027-01-07, at 0b77109
One small bug, and no wrong, infeasible or dearer-than-kept answer.

### Tried, in the built program
- 4,500 races on 1,500 random days, with and without `--keep`, against a separate model that tries every departure. Costs, times, reasons, ties and the rewritten bytes all agreed.
- `--keep` files cut at every byte, with extreme numbers, behind a link, replaced during the race, and piped from another race.
- Odd candidate lines, 1 MB lines of nonsense, odd solver names and odd values of `$TMPDIR`. Closed, full and slow output.
- Solvers that flood, fork, freeze, kill their own group or use the terminal, 300 at once, and more than the limit on open files allows.
- Ctrl-C, Ctrl-Z and a hangup on a real terminal, and 400 signals around the solvers' start.
- 10,000 customers and 10,000 trucks with the largest numbers (1.1 GB): 3 seconds and 2.2 GB, and its answer was kept byte for byte.

A process that can't be killed wasn't tried.

### Bug: a solver that floods nonsense can cost another solver its best routes
Input: a day of 3,000 customers, and a solver that prints 3,000 ever cheaper candidates (51 MB).

    import json
    n = 3000
    json.dump({"trucks": [{"capacity": n}] * 2,
               "customers": [{"demand": 1, "earliest": 0, "latest": 10**8}] * n,
               "travel": [[abs(a - b) for b in range(n + 1)] for a in range(n + 1)]},
              open("day.json", "w"))
    with open("steps", "w") as steps:
        for k in reversed(range(n)):
            print(json.dumps({"routes": [[*range(1, k + 1)], [*range(k + 1, n + 1)]]}), file=steps)

Then:

    printf '#!/bin/sh\ncat steps\n' > honest; chmod +x honest
    tmp/main day.json ./honest yes -d 3s

The right answer costs 6000. Rule 7 in NOTES.md says that a solver that prints nonsense doesn't cost me the others' answers. `./honest` delivers that plan in 0.3 s when it's alone, and also beside a solver that spins silently, so the machine (4 cores) isn't short of time.

The program exited with 0 and a plan that cost from 9676 to 10490, in six runs out of six. The summary said, for example, `./honest: 883 verified, 1 rejected, stopped`, and nothing showed that it had been held back. With a longer deadline, the best plan came after 8 s.

It takes a flood of very short lines, and a good solver that prints over about 6 MB a second. One that prints a single line as it's stopped lost nothing, even beside 50 floods.

### For the owner to decide
These follow README.md or NOTES.md, or come from outside the program, so they aren't counted as bugs. Each was seen, and could hurt.

1. **A wrapper that logs can lose its routes, with no warning.** What a solver leaves behind is killed at once, and that includes the `tee` in a bash wrapper with `exec > >(tee log)` and then `cat best`. With all cores busy, 13 runs of 60 ended with exit code 1 and `0 verified, 0 rejected, finished`. On an idle machine none did. A wrapper with `solver | tee log` loses the routes that are printed at SIGTERM, as NOTES.md says. Should a wrapper's filter get time to pass them on?
2. **Ctrl-C loses the answer if it's piped**, as in `portfolio … | python3 -m json.tool > first.json`, which is a natural way to indent it. The terminal ends the reader too, and the command says `the answer was lost`. README.md says that Ctrl-C only ends the race. Should it warn of this?
3. **`--keep first.json > first.json` destroys the earlier answer**, as README.md warns. An option that names the output file would avoid both this and 2.
4. **`--keep cheap.json --keep dear.json` ignores the first file**, and wrote a plan of 97 where that file had one of 92. Should a second `--keep` be refused?
5. **A small edit to the day makes `--keep` refuse its file**, even one that lowers a demand from 4 to 3 and leaves the routes as good as they were. This is the open question in NOTES.md.
6. **Feasible routes are rejected for their form**: `[[2,3],[1],[]]` for two trucks, or a line with 1.1 MB in an ignored field. The summary says so, but a solver that always prints that way never counts.
7. **Ctrl-Z doesn't pause the solvers.** They run on past the deadline until `fg`. With `-d 1s`, routes that were printed after 3 s won.
8. **If `stet-exec` is killed with SIGKILL**, its solver's other processes outlive the answer, as README.md says.

### What's called proved
Two slips, each made in a scratch copy, left all 79 claims proved. Neither is in the program, and the tests cover both cases. README.md now calls them only tested.

- Writing nothing when there's an earlier answer and the race has no winner. The claim that's meant to rule this out, `after race.run returned _ { keep.read never called or … }` in `main`, is always true: `after` only sees later calls, and `keep.read` comes earlier.
- Having `keep.read` refuse every file for a day that has customers. Only `answer.parse` is claimed to accept an answer that fits.
