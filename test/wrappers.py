#!/usr/bin/env python3
"""Races solvers that are made of several processes, in the built program."""
import os
import shutil
from pathlib import Path

from races import finish, solver, start


def write_town():
    shutil.copy(Path(__file__).parent.parent / "examples/town.json", "instance.json")
    Path("best").write_text('{"routes": [[2, 3], [1]]}\n')
    Path("worse").write_text('{"routes": [[1, 2], [3]]}\n')


def a_wrapper_may_return_before_its_solvers():
    solver("a", "sleep 0.3; cat best")
    solver("b", "sleep 0.1; cat worse")
    for script, process_count, verified in [
        ("./a & ./b &", 3, 2),
        ("exec setsid ./a", 2, 1),
        ("exec bash -c 'exec > >(sleep 0.3; tee log); cat best'", 1, 1),
    ]:
        race = start([solver("wrapper", script)], deadline_seconds=60)
        answer, summary = finish(race, process_count, seconds_left=0)
        assert race.returncode == 0 and answer["cost"] == 92, (script, answer)
        assert summary == f"./wrapper: {verified} verified, 0 rejected, finished\n", summary


os.mkdir("temp")
write_town()
a_wrapper_may_return_before_its_solvers()
