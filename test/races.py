"""Helpers for the scripts that race real processes in the built program."""
import json
import os
import shutil
import subprocess
import time
from pathlib import Path

PROJECT = Path(__file__).resolve().parent.parent

# A race takes its deadline and a second of grace. The rest of this allows for a busy machine.
SLACK_SECONDS = 10


def solver(name, script):
    """Makes a solver that adds its process id to the file pids, and then runs this shell script."""
    Path(name).write_text(f"#!/bin/sh\necho $$ >> pids\n{script}\n")
    os.chmod(name, 0o755)
    return f"./{name}"


def start(solvers, deadline_seconds, keep=None, **popen_options):
    """Starts a race on instance.json. Its temporary files go in the folder temp."""
    Path("pids").write_text("")
    os.makedirs("temp", exist_ok=True)
    command = [os.environ["PROGRAM"], "instance.json", *solvers, f"--deadline={deadline_seconds}s"]
    if keep:
        command += ["--keep", keep]
    options = {"stdout": subprocess.PIPE, "stderr": subprocess.PIPE, **popen_options}
    return subprocess.Popen(command, text=True, **options,
                            env={**os.environ, "TMPDIR": os.path.abspath("temp")})


def finish(race, process_count, seconds_left):
    """Returns the answer and the summary. No process may be left when the answer begins."""
    began = time.monotonic()
    first_character = race.stdout.read(1)
    took = time.monotonic() - began
    pids = Path("pids").read_text().split()
    left = [pid for pid in pids if os.path.exists(f"/proc/{pid}")]
    answer, summary = first_character + race.stdout.read(), race.stderr.read()
    race.wait()
    assert len(pids) == process_count and not left, (pids, left, summary)
    assert took < seconds_left + SLACK_SECONDS, took
    assert answer, summary
    return json.loads(answer), summary


def wait_until(condition, seconds_left=0):
    give_up_at = time.monotonic() + seconds_left + SLACK_SECONDS
    while not condition():
        assert time.monotonic() < give_up_at
        time.sleep(0.05)


def write_town():
    """Writes the README's town. The candidate in the file best costs 92, and that in worse 97."""
    shutil.copy(PROJECT / "examples/town.json", "instance.json")
    Path("best").write_text('{"routes": [[2, 3], [1]]}\n')
    Path("worse").write_text('{"routes": [[1, 2], [3]]}\n')


def write_instance(size):
    """Customers stand along a road, a minute apart. Each can be reached just in time."""
    places = range(size + 1)
    instance = {
        "trucks": [{"capacity": size}] * 2,
        "customers": [{"demand": 1, "earliest": 0, "latest": place} for place in places[1:]],
        "travel": [[abs(a - b) for b in places] for a in places],
    }
    Path("instance.json").write_text(json.dumps(instance))
    customers = list(places[1:])
    Path("best").write_text(json.dumps({"routes": [customers]}) + "\n")
    Path("worse").write_text(json.dumps({"routes": [customers[:1], customers[1:]]}) + "\n")
