#!/usr/bin/env python3
"""Races a solver that has a lot to print beside others that flood their output."""
import json
import os
from pathlib import Path

from races import finish, solver, start, wait_until, write_instance

CUSTOMERS = 3000


def write_day():
    """The file steps has 3,000 ever cheaper candidates, in 51 MB. The last costs 6000."""
    write_instance(CUSTOMERS)
    customers = list(range(1, CUSTOMERS + 1))
    with open("steps", "w") as steps:
        for k in reversed(range(CUSTOMERS)):
            print(json.dumps({"routes": [customers[:k], customers[k:]]}), file=steps)


def floods_do_not_keep_the_instance_from_another_solver():
    write_instance(2000)
    babblers = [solver("babbler", "exec yes")] * 10
    race = start([solver("reader", "cmp - instance.json && cat best"), *babblers], 3)
    answer, summary = finish(race, process_count=11, seconds_left=3)
    assert (answer["solver"], answer["cost"]) == ("./reader", 4000), summary


def nonsense_does_not_cost_another_solver_its_best_routes():
    race = start([solver("honest", "cat steps"), "yes"], deadline_seconds=3)
    answer, summary = finish(race, process_count=1, seconds_left=3)
    assert answer["cost"] == 6000, summary
    assert summary.startswith("./honest: 3000 verified, 0 rejected, finished\n"), summary


def seconds_to_best(printer, floods, delay_seconds=0):
    """How long the honest solver's candidates take to be read, from when it begins to print."""
    Path("done").unlink(missing_ok=True)
    honest = solver("honest", f"sleep {delay_seconds}; {printer}; touch done")
    race = start([*floods, honest], deadline_seconds=60)
    wait_until(lambda: os.path.exists("done") or race.poll() is not None, seconds_left=60)
    race.terminate()
    answer, summary = finish(race, process_count=len(floods) + 1, seconds_left=0)
    assert answer["cost"] == 6000 and "./honest: 3000 verified, 0 rejected" in summary, summary
    return answer["found_after_ms"] / 1000 - delay_seconds


def a_flood_takes_no_more_than_its_even_share():
    """Whatever it prints, however many there are, and whoever was printing first."""
    Path("nested").write_text('{"notes": ' + "[" * 1_000_000 + "\n")
    Path("words").write_text('{"notes": [' + "NaN," * 250_000 + "\n")

    # This one is slower than the command, so its pipe is often empty.
    slow = "python3 -c 'for line in open(\"steps\"): sum(range(10_000)); print(line, flush=True)'"
    for printer, script, count, delay_seconds in [
        ("cat steps", "exec yes", 1, 0),
        ("cat steps", "exec yes", 10, 0),
        ("cat steps", "exec yes", 1, 2),
        ("cat steps", "sleep 2; exec yes", 1, 2),
        ("cat steps", "exec yes ''", 1, 0),
        ("cat steps", "exec yes '{\"routes\": []}'", 1, 0),
        ("cat steps", 'exec yes "$(cat worse)"', 1, 0),
        ("cat steps", "exec cat /dev/zero", 1, 0),
        ("cat steps", "while :; do echo y; done", 1, 0),
        ("cat steps", "while cat nested; do :; done", 1, 0),
        ("cat steps", "while cat words; do :; done", 1, 0),
        (slow, "exec yes", 1, 0),
        (slow, "while cat nested; do :; done", 1, 0),
    ]:
        even_share = seconds_to_best(printer, []) * (count + 1)
        seconds = seconds_to_best(printer, [solver("flood", script)] * count, delay_seconds)

        # The rest allows for a machine that gets busier between the two races.
        assert seconds < 3 * even_share + 1, (printer, script, count, seconds, even_share)


def a_solver_may_print_nonsense_before_its_routes():
    race = start([solver("late", "yes | head -n 100000; cat best"), "yes"], deadline_seconds=3)
    answer, summary = finish(race, process_count=1, seconds_left=3)
    assert answer["cost"] == 6000, summary
    assert summary.startswith("./late: 1 verified, 100000 rejected, finished\n"), summary


def a_flood_that_outlives_its_solver_does_not_hold_up_the_deadline():
    """It does that by killing its helper. It then ends when its pipe is closed."""
    stray = solver("stray", "setsid timeout 60 yes 2> /dev/null & sleep 0.5; kill -KILL $PPID")
    race = start([stray, solver("slow", "sleep 1; cat best")], deadline_seconds=3)
    answer, summary = finish(race, process_count=2, seconds_left=3)
    assert answer["cost"] == 6000, summary


floods_do_not_keep_the_instance_from_another_solver()
write_day()
nonsense_does_not_cost_another_solver_its_best_routes()
a_flood_takes_no_more_than_its_even_share()
a_solver_may_print_nonsense_before_its_routes()
a_flood_that_outlives_its_solver_does_not_hold_up_the_deadline()
