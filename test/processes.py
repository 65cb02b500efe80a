#!/usr/bin/env python3
"""Races real processes that misbehave, and then a large instance, in the built program."""
import json
import os
import signal
import subprocess
import time
from pathlib import Path

# A race takes its deadline and a second of grace. The rest of this allows for a busy machine.
SLACK_SECONDS = 10


def solver(name, script):
    """Makes a solver that adds its process id to the file pids, and then runs this shell script."""
    Path(name).write_text(f"#!/bin/sh\necho $$ >> pids\n{script}\n")
    os.chmod(name, 0o755)
    return f"./{name}"


def start(solvers, deadline_seconds):
    Path("pids").write_text("")
    command = [os.environ["PROGRAM"], "instance.json", *solvers, f"--deadline={deadline_seconds}s"]
    return subprocess.Popen(command, stdout=subprocess.PIPE, stderr=subprocess.PIPE, text=True,
                            env={**os.environ, "TMPDIR": os.path.abspath("temp")})


def finish(race, process_count, seconds_left):
    """Returns the answer and the summary. No process may be left when the answer begins."""
    began = time.monotonic()
    first_character = race.stdout.read(1)
    took = time.monotonic() - began
    pids = Path("pids").read_text().split()
    left = [pid for pid in pids if os.path.exists(f"/proc/{pid}")]
    answer, summary = first_character + race.stdout.read(), race.stderr.read()
    race.wait()
    assert len(pids) == process_count and not left, (pids, left, summary)
    assert took < seconds_left + SLACK_SECONDS, took
    assert answer, summary
    return json.loads(answer), summary


def wait_until(condition):
    give_up_at = time.monotonic() + SLACK_SECONDS
    while not condition():
        assert time.monotonic() < give_up_at
        time.sleep(0.05)


def write_instance(size):
    """Customers stand along a road, a minute apart. Each can be reached just in time."""
    places = range(size + 1)
    instance = {
        "trucks": [{"capacity": size}] * 2,
        "customers": [{"demand": 1, "earliest": 0, "latest": place} for place in places[1:]],
        "travel": [[abs(a - b) for b in places] for a in places],
    }
    Path("instance.json").write_text(json.dumps(instance))
    customers = list(places[1:])
    Path("best").write_text(json.dumps({"routes": [customers]}) + "\n")
    Path("worse").write_text(json.dumps({"routes": [customers[:1], customers[1:]]}) + "\n")


def misbehaving_solvers_are_all_stopped():
    write_instance(3)
    race = start([
        solver("polite", "trap 'cat best; exit' TERM; sleep 60 & wait"),
        solver("stubborn", "trap '' TERM; cat worse; exec sleep 60"),
        solver("escaper", "trap '' TERM; setsid sleep 60 & echo $! >> pids; wait"),
        solver("leaver", "sleep 60 & echo $! >> pids"),
        solver("frozen", "kill -STOP $$"),
        solver("mute", "exec sleep 60 >&-"),
        solver("crasher", "kill -KILL $$"),
        solver("flooder", "trap '' TERM; exec yes \"$(cat worse)\""),
        solver("babbler", "exec yes"),
        solver("endless", "exec cat /dev/zero"),
    ], deadline_seconds=3)
    answer, summary = finish(race, process_count=12, seconds_left=3)
    assert race.returncode == 0 and (answer["solver"], answer["cost"]) == ("./polite", 6), answer
    assert answer["found_after_ms"] >= 3000, answer
    assert "./stubborn: 1 verified, 0 rejected, had to be killed" in summary, summary
    assert "./crasher: 0 verified, 0 rejected, ended by signal 9" in summary, summary


def ctrl_c_is_noticed_during_a_flood():
    write_instance(3)
    race = start([solver("flooder", 'cat best; touch ready; exec yes "$(cat worse)"')], 60)
    while not os.path.exists("ready") and race.poll() is None:
        time.sleep(0.05)
    race.send_signal(signal.SIGINT)
    answer, _ = finish(race, process_count=1, seconds_left=0)
    assert race.returncode == -signal.SIGINT and answer["cost"] == 6, (race.returncode, answer)


def being_killed_leaves_nothing_behind():
    write_instance(3)
    Path("ready").unlink(missing_ok=True)
    race = start([
        solver("stubborn", "trap '' TERM; setsid sleep 60 & echo $! >> pids; touch ready; wait"),
    ], deadline_seconds=60)
    wait_until(lambda: os.path.exists("ready") and not os.listdir("temp"))
    race.kill()
    race.wait()
    pids = Path("pids").read_text().split()
    assert len(pids) == 2, pids
    wait_until(lambda: not any(os.path.exists(f"/proc/{pid}") for pid in pids))


def a_solver_that_has_not_read_the_instance_gets_its_grace():
    """It mustn't be left with only a part of the instance, either."""
    write_instance(1000)  # That's more than a pipe holds.
    race = start([
        solver("slow", "trap 'cmp - instance.json && cat best; exit' TERM; "
                       "cat worse; sleep 60 & wait"),
        solver("reader", "trap exit TERM; cat > /dev/null; sleep 60 & wait"),
    ], deadline_seconds=3)
    answer, summary = finish(race, process_count=2, seconds_left=3)
    assert race.returncode == 0 and (answer["solver"], answer["cost"]) == ("./slow", 2000), summary
    assert summary.splitlines() == [
        "./slow: 2 verified, 0 rejected, stopped",
        "./reader: 0 verified, 0 rejected, stopped",
    ], summary


def a_solver_behind_a_wrapper_gets_sigterm_and_its_grace():
    """`timeout` and `setsid` take it out of the wrapper's process group."""
    write_instance(3)
    solver("inner", "trap 'trap \"\" TERM; sleep 0.2; cat best; exit' TERM; sleep 60 & wait")
    wrappers = [
        solver("plain", "timeout 60 ./inner"),
        solver("replaced", "exec timeout 60 ./inner"),
        solver("trapping", "trap : TERM; timeout 60 ./inner"),
        solver("detached", "setsid ./inner"),
        solver("filtered", "timeout 60 ./inner | (trap '' TERM; cat)"),
    ]
    _, summary = finish(start(wrappers, deadline_seconds=2), process_count=10, seconds_left=2)
    for wrapper in wrappers:
        assert f"{wrapper}: 1 verified, 0 rejected, stopped" in summary, summary


def a_large_instance_reaches_every_solver_that_reads_it():
    write_instance(2000)
    race = start([
        solver("deaf", "cat worse; exec sleep 60"),
        solver("hasty", "head -c 10 > /dev/null; cat worse"),
        solver("reader", "cmp - instance.json && cat best"),
        solver("flooder", 'cat > /dev/null; exec yes "$(cat worse)"'),
    ], deadline_seconds=8)
    answer, summary = finish(race, process_count=4, seconds_left=8)
    assert (answer["solver"], answer["cost"]) == ("./reader", 4000), summary
    assert answer["trucks"][0]["stops"] == [{"customer": n, "arrival": n} for n in range(1, 2001)]


def floods_do_not_keep_the_instance_from_another_solver():
    write_instance(2000)
    babblers = [solver("babbler", "exec yes")] * 10
    race = start([solver("reader", "cmp - instance.json && cat best"), *babblers], 3)
    answer, summary = finish(race, process_count=11, seconds_left=3)
    assert (answer["solver"], answer["cost"]) == ("./reader", 4000), summary


# A shell has its background jobs ignore SIGINT, and the program would inherit that.
signal.signal(signal.SIGINT, signal.default_int_handler)
os.mkdir("temp")
misbehaving_solvers_are_all_stopped()
ctrl_c_is_noticed_during_a_flood()
being_killed_leaves_nothing_behind()
a_solver_that_has_not_read_the_instance_gets_its_grace()
a_solver_behind_a_wrapper_gets_sigterm_and_its_grace()
a_large_instance_reaches_every_solver_that_reads_it()
floods_do_not_keep_the_instance_from_another_solver()
