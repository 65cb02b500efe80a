#!/usr/bin/env python3
"""Races a solver that has a lot to print beside others that flood their output."""
import json
import os
import time
from pathlib import Path

from races import finish, solver, start, write_instance

CUSTOMERS = 3000


def write_day():
    """The file steps has 3,000 ever cheaper candidates, in 51 MB. The last costs 6000."""
    write_instance(CUSTOMERS)
    customers = list(range(1, CUSTOMERS + 1))
    with open("steps", "w") as steps:
        for k in reversed(range(CUSTOMERS)):
            print(json.dumps({"routes": [customers[:k], customers[k:]]}), file=steps)


def nonsense_does_not_cost_another_solver_its_best_routes():
    race = start([solver("honest", "cat steps"), "yes"], deadline_seconds=3)
    answer, summary = finish(race, process_count=1, seconds_left=3)
    assert answer["cost"] == 6000, summary
    assert summary.startswith("./honest: 3000 verified, 0 rejected, finished\n"), summary


def seconds_to_best(floods, delay_seconds=0):
    """How long the honest solver's candidates take to be read, from when it begins to print."""
    Path("done").unlink(missing_ok=True)
    honest = solver("honest", f"sleep {delay_seconds}; cat steps; touch done")
    race = start([*floods, honest], deadline_seconds=60)
    while not os.path.exists("done") and race.poll() is None:
        time.sleep(0.05)
    race.terminate()
    answer, summary = finish(race, process_count=len(floods) + 1, seconds_left=0)
    assert answer["cost"] == 6000 and "./honest: 3000 verified, 0 rejected" in summary, summary
    return answer["found_after_ms"] / 1000 - delay_seconds


def a_flood_takes_no_more_than_its_even_share():
    """Whatever it prints, however many there are, and whoever was printing first."""
    Path("nested").write_text('{"notes": ' + "[" * 1_000_000 + "\n")
    Path("words").write_text('{"notes": [' + "NaN," * 250_000 + "\n")
    for script, count, delay_seconds in [
        ("exec yes", 1, 0),
        ("exec yes", 10, 0),
        ("exec yes", 1, 2),
        ("sleep 2; exec yes", 1, 2),
        ("exec yes ''", 1, 0),
        ("exec yes '{\"routes\": []}'", 1, 0),
        ('exec yes "$(cat worse)"', 1, 0),
        ("exec cat /dev/zero", 1, 0),
        ("while :; do echo y; done", 1, 0),
        ("while cat nested; do :; done", 1, 0),
        ("while cat words; do :; done", 1, 0),
    ]:
        even_share = seconds_to_best([]) * (count + 1)
        seconds = seconds_to_best([solver("flood", script)] * count, delay_seconds)

        # The rest allows for a machine that gets busier between the two races.
        assert seconds < 3 * even_share + 1, (script, count, seconds, even_share)


def a_solver_may_print_nonsense_before_its_routes():
    race = start([solver("late", "yes | head -n 100000; cat best"), "yes"], deadline_seconds=3)
    answer, summary = finish(race, process_count=1, seconds_left=3)
    assert answer["cost"] == 6000, summary
    assert summary.startswith("./late: 1 verified, 100000 rejected, finished\n"), summary


os.mkdir("temp")
write_day()
nonsense_does_not_cost_another_solver_its_best_routes()
a_flood_takes_no_more_than_its_even_share()
a_solver_may_print_nonsense_before_its_routes()
