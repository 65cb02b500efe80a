#!/usr/bin/env python3
"""Races a solver that has a lot to print beside others that flood their output."""
import json
import os
from pathlib import Path

from races import finish, solver, start, write_instance

CUSTOMERS = 3000


def write_day():
    """The file steps has 3,000 ever cheaper candidates, in 51 MB. The last costs 6000."""
    write_instance(CUSTOMERS)
    customers = list(range(1, CUSTOMERS + 1))
    with open("steps", "w") as steps:
        for k in reversed(range(CUSTOMERS)):
            print(json.dumps({"routes": [customers[:k], customers[k:]]}), file=steps)


def nonsense_does_not_cost_another_solver_its_best_routes():
    race = start([solver("honest", "cat steps"), "yes"], deadline_seconds=3)
    answer, summary = finish(race, process_count=1, seconds_left=3)
    assert answer["cost"] == 6000, summary
    assert summary.startswith("./honest: 3000 verified, 0 rejected, finished\n"), summary


os.mkdir("temp")
write_day()
nonsense_does_not_cost_another_solver_its_best_routes()
