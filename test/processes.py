#!/usr/bin/env python3
"""Races real processes that misbehave, and then a large instance, in the built program."""
import json
from pathlib import Path

from races import finish, solver, start, write_instance


def misbehaving_solvers_are_all_stopped():
    write_instance(3)
    race = start([
        solver("polite", "trap 'cat best; exit' TERM; sleep 60 & wait"),
        solver("stubborn", "trap '' TERM; cat worse; exec sleep 60"),
        solver("escaper", "trap '' TERM; setsid sleep 60 & echo $! >> pids; wait"),
        solver("leaver", "sleep 60 & echo $! >> pids"),
        solver("frozen", "kill -STOP $$"),
        solver("mute", "exec sleep 60 >&-"),
        solver("crasher", "kill -KILL $$"),
        solver("flooder", "trap '' TERM; exec yes \"$(cat worse)\""),
        solver("babbler", "exec yes"),
        solver("endless", "exec cat /dev/zero"),
    ], deadline_seconds=3)
    answer, summary = finish(race, process_count=12, seconds_left=3)
    assert race.returncode == 0 and (answer["solver"], answer["cost"]) == ("./polite", 6), answer
    assert answer["found_after_ms"] >= 3000, answer
    assert "./stubborn: 1 verified, 0 rejected, had to be killed" in summary, summary
    assert "./crasher: 0 verified, 0 rejected, ended by signal 9" in summary, summary


def a_solver_that_has_not_read_the_instance_gets_its_grace():
    """It mustn't be left with only a part of the instance, either."""
    write_instance(1000)  # That's more than a pipe holds.
    race = start([
        solver("slow", "trap 'cmp - instance.json && cat best; exit' TERM; "
                       "cat worse; sleep 60 & wait"),
        solver("reader", "trap exit TERM; cat > /dev/null; sleep 60 & wait"),
    ], deadline_seconds=3)
    answer, summary = finish(race, process_count=2, seconds_left=3)
    assert race.returncode == 0 and (answer["solver"], answer["cost"]) == ("./slow", 2000), summary
    assert summary.splitlines() == [
        "./slow: 2 verified, 0 rejected, stopped",
        "./reader: 0 verified, 0 rejected, stopped",
    ], summary


def a_large_instance_reaches_every_solver_that_reads_it():
    write_instance(2000)
    race = start([
        solver("deaf", "cat worse; exec sleep 60"),
        solver("hasty", "head -c 10 > /dev/null; cat worse"),
        solver("reader", "cmp - instance.json && cat best"),
        solver("flooder", 'cat > /dev/null; exec yes "$(cat worse)"'),
    ], deadline_seconds=8)
    answer, summary = finish(race, process_count=4, seconds_left=8)
    assert (answer["solver"], answer["cost"]) == ("./reader", 4000), summary
    stops = answer["trucks"][0]["stops"]
    assert stops == [{"customer": n, "arrival": n, "leaves": n} for n in range(1, 2001)]


def a_long_route_leaves_late_to_cut_a_wait_at_its_last_stop():
    write_instance(2000)
    instance = json.loads(Path("instance.json").read_text())
    for customer in instance["customers"]:
        customer.update(latest=100_000, unloading=10)
    instance["customers"][-1]["earliest"] = 50_000
    instance["trucks"][0].update(shift_start=100, shift_end=52_010, max_duration=30_000)
    Path("instance.json").write_text(json.dumps(instance))
    race = start([solver("reader", "cmp - instance.json && cat best")], deadline_seconds=8)
    answer, summary = finish(race, process_count=1, seconds_left=8)
    [truck] = answer["trucks"]
    assert (answer["cost"], truck["leaves"], truck["returns"]) == (4000, 22_010, 52_010), summary
    arrivals = [22_011 + 11 * stop for stop in range(1999)] + [50_000]
    assert truck["stops"] == [
        {"customer": n, "arrival": time, "leaves": time + 10} for n, time in enumerate(arrivals, 1)
    ]


def a_large_answer_is_beaten_and_then_kept():
    """Each file is indented, as a planner's editor might leave it."""
    write_instance(3000)

    def race_against(earlier, name, script):
        text = json.dumps(earlier, indent=2, sort_keys=True)
        Path("earlier.json").write_text(text)
        race = start([solver(name, script)], deadline_seconds=8, keep="earlier.json")
        answer, summary = finish(race, process_count=1, seconds_left=8)
        assert race.returncode == 0 and Path("earlier.json").read_text() == text, summary
        return answer, summary.splitlines()[-1]

    first, _ = finish(start([solver("first", "cat worse")], 8), process_count=1, seconds_left=8)
    second, verdict = race_against(first, "second", "cmp - instance.json && cat best")
    assert (second["solver"], second["cost"], verdict) == ("./second", 6000, "earlier.json: beaten")
    assert race_against(second, "third", "cat worse best") == (second, "earlier.json: kept")


misbehaving_solvers_are_all_stopped()
a_solver_that_has_not_read_the_instance_gets_its_grace()
a_large_instance_reaches_every_solver_that_reads_it()
a_long_route_leaves_late_to_cut_a_wait_at_its_last_stop()
a_large_answer_is_beaten_and_then_kept()
