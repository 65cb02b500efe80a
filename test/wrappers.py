#!/usr/bin/env python3
"""Races solvers that are made of several processes, in the built program."""
import itertools
import os
import shutil
import signal
import subprocess
import time
from pathlib import Path

from races import PROJECT, finish, solver, start, write_town


def a_wrapper_may_return_before_its_solvers():
    solver("a", "sleep 0.3; cat best")
    solver("b", "sleep 0.1; cat worse")
    for script, process_count, verified in [
        ("./a & ./b &", 3, 2),
        ("exec setsid ./a", 2, 1),
        ("exec bash -c 'exec > >(sleep 0.3; tee log); cat best'", 1, 1),
    ]:
        race = start([solver("wrapper", script)], deadline_seconds=60)
        answer, summary = finish(race, process_count, seconds_left=0)
        assert race.returncode == 0 and answer["cost"] == 92, (script, answer)
        assert summary == f"./wrapper: {verified} verified, 0 rejected, finished\n", summary


# The ways for a wrapper to start a process and not wait for it.
LAUNCHES = [
    "{} &",
    "({} &)",
    "setsid -f {}",
    "timeout 60 {} &",
    "{} | (trap '' TERM; cat) &",
    "sh -c 'sleep 0.2; setsid -f {}' &",
]

# What the wrapper does next, and what the summary then says if nothing is left at the deadline.
WRAPPER_ENDINGS = {
    "exit 0": "finished",
    "exit 3": "failed with exit code 3",
    "kill -KILL $$": "ended by signal 9",
    "exec sleep 60": "stopped",
}

# What the process does, and what the summary says because of it.
WORKERS = {
    "sleep 0.3; cat best": None,
    "cat best; exec sleep 60": "stopped",
    "cat best; exec sleep 60 > /dev/null": "stopped",
    "trap 'trap \"\" TERM; sleep 0.2; cat best; exit' TERM; sleep 60 & wait": "stopped",
    "trap '' TERM; cat best; exec sleep 60": "had to be killed",
}


def a_solver_is_all_of_its_processes():
    """Its routes count, and it's over when the last of them is, however they were started."""
    for work, verdict in WORKERS.items():
        worker = solver("worker", work)
        expected = {
            solver(f"wrapper{number}", f"{launch.format(worker)}\n{ending}"):
                verdict or WRAPPER_ENDINGS[ending]
            for number, (launch, ending) in enumerate(itertools.product(LAUNCHES, WRAPPER_ENDINGS))
        }
        race = start(expected, deadline_seconds=3)
        _, summary = finish(race, process_count=2 * len(expected), seconds_left=3)
        assert summary.splitlines() == [
            f"{wrapper}: 1 verified, 0 rejected, {ending}" for wrapper, ending in expected.items()
        ], (work, summary)


def a_solver_behind_a_wrapper_gets_sigterm_and_its_grace():
    """`timeout` and `setsid` take it out of the wrapper's process group."""
    solver("inner", "trap 'trap \"\" TERM; sleep 0.2; cat best; exit' TERM; sleep 60 & wait")
    wrappers = [
        solver("plain", "timeout 60 ./inner"),
        solver("replaced", "exec timeout 60 ./inner"),
        solver("trapping", "trap : TERM; timeout 60 ./inner"),
        solver("detached", "setsid ./inner"),
        solver("filtered", "timeout 60 ./inner | (trap '' TERM; cat)"),
    ]
    _, summary = finish(start(wrappers, deadline_seconds=2), process_count=10, seconds_left=2)
    for wrapper in wrappers:
        assert f"{wrapper}: 1 verified, 0 rejected, stopped" in summary, summary


def a_solver_is_told_to_stop_before_it_sees_a_worker_die():
    Path("boss").write_text("""#!/bin/bash
        trap 'echo "$best"; exit' TERM
        best=$(cat best)
        for i in $(seq 16); do timeout 60 sleep 60 & done
        wait -n
        exit 1
    """)
    os.chmod("boss", 0o755)
    for _ in range(5):
        race = start(["./boss"] * 10, deadline_seconds=2)
        _, summary = finish(race, process_count=0, seconds_left=2)
        assert summary.splitlines() == ["./boss: 1 verified, 0 rejected, stopped"] * 10, summary


def sigterm_reaches_a_process_before_any_that_it_started(is_interrupted):
    shutil.copy(PROJECT / "test/boss.py", "boss.py")
    wrappers = [
        solver(f"wrapper{number}", launch.format("python3 boss.py"))
        for number, launch in enumerate(["exec {}", "{}; true", "{} &", "setsid -f {}"])
    ]
    race = start(wrappers, deadline_seconds=60 if is_interrupted else 3)
    if is_interrupted:
        time.sleep(3)
        race.terminate()
    _, summary = finish(race, process_count=len(wrappers), seconds_left=3)
    assert summary.splitlines() == [
        f"{wrapper}: 1 verified, 0 rejected, stopped" for wrapper in wrappers
    ], summary


def one_sigterm_is_all_that_a_solver_gets():
    """A second would end one that only handles the first, or what it runs to print its routes."""
    solvers = [
        solver("once", "trap 'trap - TERM; sleep 0.2; cat best; exit' TERM; sleep 60 & wait"),
        solver("asker", "trap 'trap : TERM; sleep 0.2 && cat best; exit' TERM; sleep 60 & wait"),
        solver("leaver", "trap '(sleep 0.2 && cat best) & exit' TERM; sleep 60 & wait"),
        solver("paused", "trap 'cat best; exit' TERM; kill -STOP $$"),
        solver("paused_inside", "./paused; true"),
    ]
    _, summary = finish(start(solvers, deadline_seconds=2), process_count=6, seconds_left=2)
    assert summary.splitlines() == [
        f"{each}: 1 verified, 0 rejected, stopped" for each in solvers
    ], summary


def a_process_that_no_solver_started_gets_no_signal():
    """This one is even the command's own child, as a shell's `> >(tee answer)` can be."""
    solver("idle", "cat best; sleep 60 & wait")
    script = 'sleep 60 > /dev/null 2>&1 & echo $!; exec "$PROGRAM" instance.json ./idle -d 1s'
    run = subprocess.run(["sh", "-c", script], capture_output=True, text=True, timeout=60)
    bystander = int(run.stdout.splitlines()[0])
    state = Path(f"/proc/{bystander}/stat").read_text().split()[2]
    os.kill(bystander, signal.SIGKILL)
    assert run.returncode == 0 and state == "S", (run, state)


write_town()
a_wrapper_may_return_before_its_solvers()
a_solver_is_all_of_its_processes()
a_solver_behind_a_wrapper_gets_sigterm_and_its_grace()
a_solver_is_told_to_stop_before_it_sees_a_worker_die()
sigterm_reaches_a_process_before_any_that_it_started(is_interrupted=False)
sigterm_reaches_a_process_before_any_that_it_started(is_interrupted=True)
one_sigterm_is_all_that_a_solver_gets()
a_process_that_no_solver_started_gets_no_signal()
