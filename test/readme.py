#!/usr/bin/env python3
"""Runs the examples in README.md as they're written there, and compares the answers it shows."""
import json
import os
import re
import shutil
import subprocess
from pathlib import Path

project = Path(__file__).resolve().parent.parent
readme = (project / "README.md").read_text()
blocks = re.findall(r"(?:^    .*\n)+", readme, re.MULTILINE)
first_block, town_answer, workday_command, workday_answer, two_races = blocks[:5]
build, town_command = (line.strip() for line in first_block.splitlines())

# The program is already built, so it's put where the README's build would have left it.
assert build.startswith("stet build -o "), build
program = Path(build.split()[-1])
program.parent.mkdir(exist_ok=True)
program.symlink_to(os.environ["PROGRAM"])
shutil.copytree(project / "examples", "examples")


def run_example(command, answer_block):
    run = subprocess.run(command, shell=True, capture_output=True, text=True, timeout=60)
    assert run.returncode == 0, run

    # Only the time differs from run to run.
    shown = "".join(line.strip() for line in answer_block.splitlines())
    found_after_ms = json.loads(run.stdout)["found_after_ms"]
    expected = re.sub(r'(?<="found_after_ms":)\d+', str(found_after_ms), shown)
    assert run.stdout == expected + "\n", run
    return run


run_example(workday_command, workday_answer)
run = run_example(town_command, town_answer)
greedy, guess = run.stderr.splitlines()[:2]
assert greedy == "examples/greedy.py: 1 verified, 0 rejected, finished", run.stderr
assert re.fullmatch(r"examples/guess.py: \d+ verified, \d+ rejected, stopped", guess), run.stderr

run = subprocess.run(two_races, shell=True, capture_output=True, text=True, timeout=60)
assert run.returncode == 0 and run.stderr.endswith("\nfirst.json: kept\n"), run
assert Path("second.json").read_text() == Path("first.json").read_text()
