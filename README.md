# Truck route solver portfolio

This command is for a depot that plans tomorrow's truck routes each evening. There are many programs that can look for routes, called *solvers*, and no one of them wins every night. So the command runs several at once, on one description of the day's trucks and customers, which is called the *instance*.

Each solver prints sets of routes as it finds them, and these are the *candidates*. The command trusts none of them. It checks that a candidate is *feasible*: that it visits every customer once, at a time when they're open, and keeps within each truck's capacity and hours. At the deadline it stops the solvers, waits for them to exit, and prints the cheapest feasible routes as its *answer*.

## Running a race
Give the command an instance, one or more solvers and a deadline, which is how long the solvers may run. Run these two lines from the project's folder. They build the command, and race two small solvers on a town with two trucks and three customers. Those solvers need Python 3.

    stet build -o tmp/portfolio
    tmp/portfolio examples/town.json examples/greedy.py examples/guess.py --deadline 2s

The answer is one line of JSON on standard output, which is wrapped here. Your `found_after_ms` will differ.

    {"solver":"examples/guess.py","found_after_ms":21,"cost":92,"trucks":[
      {"load":9,"leaves":5,"returns":76,"stops":[
        {"customer":2,"arrival":25,"leaves":25},{"customer":3,"arrival":45,"leaves":45}]},
      {"load":4,"leaves":0,"returns":21,"stops":[{"customer":1,"arrival":10,"leaves":10}]}]}

This says that the first truck leaves the depot at 5, visits customers 2 and 3, and is back at 76, while the second visits customer 1.

- `solver` is the one that found these routes, and `found_after_ms` is when they were read and checked. That and the deadline both count from when the solvers were started.
- `cost` is the travel time of all the trucks, with the drive back to the depot and without waits or unloading.
- `trucks` is in the instance's order. A truck's `leaves` and `returns` are its times at the depot, and both are `null` if its route is empty. Times above 4,294,967,295 are written exactly.
- A stop's `arrival` is after any wait for the customer to open, and its `leaves` is when the unloading ends.

A summary then follows on standard error. It says how each solver ended, how many of its candidates were verified and rejected, and why the first was rejected. Messages count customers, trucks and stops from 1.

## The instance
An instance is a JSON file with three lists. [examples/town.json](examples/town.json) has every required field, and [examples/workday.json](examples/workday.json) has the optional ones too. Numbers are whole, from 0 to 4,294,967,295, in any units. For an optional field, `null` counts as left out.

- Each of the `trucks` has a `capacity`, and may have limits on its hours.
  - `shift_start` is the earliest that it may leave the depot, and is 0 if it's left out.
  - `shift_end` is the latest that it may be back. A shift that ends before it starts is refused.
  - `max_duration` is the longest that it may be out, from leaving to being back, with waits and unloading.
- Each of the `customers` has a `demand`, and is open during a window from `earliest` to `latest`, both included. They're numbered from 1.
  - `unloading` is how long the truck stays, from its `arrival`, and is 0 if it's left out. Only the `arrival` has to be inside the window.
- `travel[a][b]` is the time that it takes to drive from place a to place b. Place 0 is the depot, and the others are the customers.

## The working day
The command chooses when each truck leaves. A route is on time if some departure meets its windows, its shift and its `max_duration` together, and meeting a limit exactly is allowed. Leaving later can shorten the day, by cutting a wait at any stop. The truck leaves at the earliest such time that has no wait at its first stop, and from there it never waits longer than it must. A truck with an empty route stays home, and breaks no limit. There are no breaks or second trips.

    tmp/portfolio examples/workday.json examples/greedy.py --deadline 1m

The first truck can't be back before 66, since customer 2 opens at 25. It may be out for 60, so it leaves at 6 and waits less there. The second leaves as its shift starts, and unloads until after its customer has closed. The third stays home.

    {"solver":"examples/greedy.py","found_after_ms":18,"cost":97,"trucks":[
      {"load":10,"leaves":6,"returns":66,"stops":[
        {"customer":1,"arrival":16,"leaves":18},{"customer":2,"arrival":25,"leaves":45}]},
      {"load":3,"leaves":15,"returns":86,"stops":[{"customer":3,"arrival":45,"leaves":55}]},
      {"load":0,"leaves":null,"returns":null,"stops":[]}]}

A candidate's trucks are checked in order. For each, the reason for a rejection is the first of these that applies.

1. `truck 1 carries 13, and holds 10`.
2. `customer 3 is reached at 46, and closes at 45`, if the truck leaves at its `shift_start`.
3. `truck 1 is back at 76, and its shift ends at 75`, for that same departure.
4. `truck 1 is out for at least 44, and may be out for 40`, where 44 is the shortest day of any departure that meets the windows and the shift.

## Racing again
`--keep FILE` gives the race an earlier answer to beat. The file holds an answer that this command wrote, and may have been indented since. It's read before any solver starts, and is never changed.

    tmp/portfolio examples/town.json examples/guess.py --deadline 2s > first.json
    tmp/portfolio examples/town.json examples/greedy.py --deadline 1m --keep first.json > second.json

Only a cheaper candidate replaces that answer, so it wins a tie. If nothing beats it, it's written again as it was, on one line, with its own `solver` and `found_after_ms`. The exit code is then 0, even if no solver found feasible routes or could start. The summary's last line is `first.json: kept` or `first.json: beaten`. The race itself is the same: the solvers get only the instance, and the earlier answer isn't counted among their candidates.

Send the new answer to another file, since `> first.json` has the shell empty that one before it's read.

A file that can't be read, is empty or holds no answer is refused before any solver starts, with exit code 2. So is an answer that doesn't fit this instance, as may happen if it's another day's, or the day has been edited since. It fits if its routes are feasible, its cost and loads are the true ones, and a driver can keep to its times.

    portfolio: first.json: doesn't hold an answer for this instance: customer 4 isn't visited

## Writing a solver
A solver is any program. It's started with no arguments, so give it options in a wrapper script. It reads the instance, as you wrote it, on standard input, and prints and flushes a line for each candidate. The first route is for the first truck, and so on, and routes leave out the depot.

    {"routes": [[2, 3], [1]]}

Other fields are ignored, even a cost, and may hold `NaN`, `Infinity` and `-Infinity`, spelled just so, at any depth. A candidate with one of those in `routes` is rejected.

The solvers share the time for checking their lines evenly. So one that floods its output can slow the others down as much as one more busy solver would, and no more. Its own feasible routes still count.

A solver has only finished once it and every process that it started have exited, whatever its exit code, and until then what any of them prints counts as that solver's. So a wrapper may start its solvers with `&` and return, though a shell gives those no standard input, so it has to save the instance for them. It also means that a helper that never exits keeps the race going until the deadline.

At the deadline the program that you named gets SIGTERM, and then every process that it had started does. They have one second of grace to print their last routes, and any that are left are then killed.

**A filter can lose those last routes.** In a wrapper such as `solver | tee log`, the filter gets SIGTERM too, so what the solver prints at SIGTERM is lost unless the filter ignores that signal. `solver | (trap '' TERM; tee log)` passes it on.

A solver's standard error is passed through. Solvers run with your rights, and aren't sandboxed.

## Ending a race early
Once the solvers have started, Ctrl-C, SIGTERM and SIGHUP do no more to the command than end the race, however many come and whenever. The solvers still get their second of grace, and the whole answer and the summary are written, however long their reader takes. The command then ends by one of those signals. Under nohup, SIGHUP is ignored.

**Ctrl-C loses an answer that's piped into another program,** because the terminal ends that program too. If you may want to stop early, send the answer to a file, as with `> answer.json`.

**Ctrl-Z doesn't pause the solvers.** It only pauses the command, so they run on, even past the deadline, until you resume it.

If a stop is stuck, Ctrl-\ (SIGQUIT) and SIGKILL are the way out. They end the command at once, and its solvers with it, and what hasn't been written is lost.

## Exit codes
- 0 means that an answer was written.
- 1 means that no candidate was feasible, and there was no `--keep`.
- 2 means that there was no race. The command line, the instance or the `--keep` file was bad, or a temporary copy of the instance couldn't be made. An option that's given twice makes a bad command line.
- 3 means that the answer couldn't be written.

## What's proved
Stet's prover shows that these hold for every input, and `stet prove` checks them again. [src/rules.stet](src/rules.stet) defines what it means for routes to be feasible, what they cost, and when a plan can be driven or fits an instance.

### Checking a candidate
- A candidate is accepted exactly when it has no more routes than there are trucks, visits every customer once, overloads no truck, and each truck that goes out has a departure that meets its windows, its shift and its `max_duration`.
- Its cost, loads and times are worked out rightly. Each truck leaves at the earliest such departure that has no wait at its first stop.
- No route is rejected for its times if any timetable would meet them all, even one that waits on purpose.
- If a truck is rejected for its `max_duration`, the day that's reported is the shortest of any departure that meets the windows and the shift.
- A truck with no shift and no `max_duration` gets the same verdict and arrivals as if it left at time 0.

### The race
- Before a solver starts, the whole instance has been saved in the file that is its standard input.
- Each chunk of output that's received from a solver is queued, and none is dropped from the queue before it has been split into lines.
- Every candidate on a line that's read from a solver is checked, and nothing else can win. One that fails the check never replaces the best so far, and a tie goes to the one that was read first.
- If a feasible candidate was read, there's a winner. It's one of those candidates, and none of them costs less, even one with `NaN` or an infinity in an ignored field.
- The winner is credited to the solver that printed it, at the time when it was read.
- Before the answer is written, every solver has been reported to have exited or failed to start, and the library has been asked to stop it. The SIGTERM and the grace that come first are only tested.

### The answer
- The answer is JSON with the winner's cost, routes, solver and time. It's written at most once, and if the race has a winner, the command tries to write an answer.
- A driver who keeps to its times can make every journey, finishes every unloading, finds every customer open, and stays within the shift and `max_duration`.
- The answer and the summary are only written while the command is set to hold signals back. Which signals it holds back, and that they then cut nothing off, is only tested.

### With `--keep`
- The file is read before the race, and is only accepted if its answer fits the instance, as "Racing again" describes.
- After a race, the command always tries to write an answer, even if no solver found feasible routes.
- That answer is the earlier one unless the race's winner is cheaper. So it never costs more than the earlier answer, or than any feasible candidate that was read.
- Every answer that's written fits its instance. That a later `--keep` accepts it is only tested.

### Where the proofs stop
- **A solver's output.** The proofs are about the output that was received and the lines that were read. That all of a solver's output is received, and is split into the right lines with only overlong ones dropped, is only tested. So is that a flood takes no more than its even share of the time.
- **NaN and the infinities.** A line that isn't a candidate as strict JSON is first rewritten, with those words in quotes. That this leaves its routes alone is only tested.
- **Exits.** The reports come from Stet's `children` library. That a solver and all that it started are really gone by then, and that none of them is killed before the deadline, is only tested. A process that a solver leaves behind and that can't be killed, as under sudo, may outlive the answer. So may a solver's other processes if something kills `stet-exec`, the helper that watches them.
- **The instance.** The proofs are about the instance as it was parsed from the named file.
- **Ending.** It isn't proved that the race ends, or that the command doesn't panic or quit before it writes the answer. Indexes and arithmetic that the compiler can't show to be safe are checked at run time.

## What's only tested
These are tested, but not proved:
- The instance is parsed rightly, and the JSON fields have the names that are given above.
- An indented answer is written again byte for byte as it first was.
- A rejection gives the right reason and numbers, and the messages, the summary and the exit codes are as described.
- A repeated option is refused, an overlong line is rejected, and the temporary copy is removed.
- The deadline and the second of grace are kept to, and the right processes get SIGTERM, in the right order.
- A signal to the command ends the race and cuts nothing off.

The tests in src/command/ run the whole command with fake solvers on a simulated clock. The scripts in test/ use real processes that crash, hang, flood their output, leave others behind or don't read their input. Signals are sent in both, and to the real program while nobody reads its output. The verifier is also compared with a model that tries every departure, and one script runs the example races on this page. `stet test --scripts` runs them all.

The largest instance in the tests has 3,000 customers. In one run by hand, 10,000 customers (480 MB) and four trivial solvers took 3 seconds and 1.4 GB, besides the temporary copy.
