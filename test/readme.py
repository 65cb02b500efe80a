#!/usr/bin/env python3
"""Runs the examples in README.md as they're written there, and compares the answers it shows."""
import json
import os
import re
import shutil
import subprocess
from pathlib import Path

from races import PROJECT

README = (PROJECT / "README.md").read_text()
BLOCKS = re.findall(r"(?:^    .*\n)+", README, re.MULTILINE)


def block_with(text):
    """Returns the lines of the one indented block that has this text."""
    found = [block for block in BLOCKS if text in block]
    assert len(found) == 1, (text, found)
    return [line.strip() for line in found[0].splitlines()]


def run(commands):
    result = subprocess.run(["sh", "-ec", "\n".join(commands)], capture_output=True, text=True,
                            timeout=60)
    assert result.returncode == 0, result
    return result


def expect_answer(result, shown_lines):
    """Only the time differs from run to run."""
    found_after_ms = json.loads(result.stdout)["found_after_ms"]
    expected = re.sub(r'(?<="found_after_ms":)\d+', str(found_after_ms), "".join(shown_lines))
    assert result.stdout == expected + "\n", result


def the_first_race_runs_as_shown():
    build, race = block_with("stet build -o ")

    # The program is already built, so it's put where that build would have left it.
    program = Path(build.split()[-1])
    program.parent.mkdir(exist_ok=True)
    program.symlink_to(os.environ["PROGRAM"])
    shutil.copytree(PROJECT / "examples", "examples")

    result = run([race])
    expect_answer(result, block_with('{"solver":"examples/guess.py"'))
    greedy, guess = result.stderr.splitlines()[:2]
    assert greedy == "examples/greedy.py: 1 verified, 0 rejected, finished", result
    assert re.fullmatch(r"examples/guess.py: \d+ verified, \d+ rejected, stopped", guess), result


def the_working_day_runs_as_shown():
    result = run(block_with("examples/workday.json"))
    expect_answer(result, block_with('{"solver":"examples/greedy.py"'))


def racing_again_runs_as_shown():
    result = run(block_with("--keep first.json"))
    assert result.stderr.endswith("\nfirst.json: kept\n"), result
    assert Path("second.json").read_text() == Path("first.json").read_text()


the_first_race_runs_as_shown()
the_working_day_runs_as_shown()
racing_again_runs_as_shown()
