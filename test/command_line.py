#!/usr/bin/env python3
"""Tests the built program's files, streams and exit codes."""
import codecs
import os
import shutil
import subprocess
from pathlib import Path

from races import solver, write_town


def run(*arguments, exit_code=0, **variables):
    """Runs the program with these arguments and extra variables, and checks its exit code."""
    result = subprocess.run([os.environ["PROGRAM"], *arguments], capture_output=True,
                            env={**os.environ, **variables})
    assert result.returncode == exit_code, result
    return result


def a_solver_gets_the_instance_on_its_standard_input():
    answer = run("instance.json", READER, "--deadline", "1h").stdout
    assert b'"solver":"./reader"' in answer and b'"cost":97' in answer, answer


def a_solver_gets_the_instance_that_was_parsed():
    """That holds whatever happens to the file, and whoever else reads it."""
    shutil.copy("instance.json", "changing.json")
    vandal = solver("vandal", 'cat > /dev/null; echo "{}" > changing.json; touch changed')
    patient = solver("patient", f"until [ -e changed ]; do sleep 0.1; done; exec {READER}")
    run("changing.json", vandal, patient, "--deadline", "1m")


def a_byte_order_mark_is_no_part_of_the_instance():
    Path("marked.json").write_bytes(codecs.BOM_UTF8 + Path("instance.json").read_bytes())
    run("marked.json", READER, "--deadline", "1h")


def there_is_no_race_with_nowhere_to_put_the_solvers_copy():
    not_a_folder = os.path.abspath("instance.json")
    result = run("instance.json", READER, "--deadline", "1h", exit_code=2, TMPDIR=not_a_folder)
    assert b"couldn't copy the instance for the solvers" in result.stderr, result


def standard_error_is_passed_through_and_is_not_a_candidate():
    result = run("instance.json", solver("chatty", "cat best >&2; cat worse"), "--deadline", "1h")
    assert b'"cost":97' in result.stdout and Path("best").read_bytes() in result.stderr, result


def there_is_no_answer_without_feasible_routes():
    assert run("instance.json", CHEAT, "./missing", "--deadline", "1h", exit_code=1).stdout == b""


def a_file_that_cannot_be_read_is_refused():
    result = run("missing", READER, "--deadline", "1h", exit_code=2)
    assert b"no such file or folder" in result.stderr, result
    result = run("instance.json", READER, "--deadline", "1h", "--keep", "evening", exit_code=2)
    assert b"\"evening\": it's a folder" in result.stderr, result


def an_earlier_answer_in_any_folder_is_written_again_byte_for_byte():
    result = run("--keep", EARLIER, "instance.json", CHEAT, "./missing", "--deadline", "1h")
    assert result.stdout == EARLIER.read_bytes(), result
    assert result.stderr.splitlines()[-1] == b"evening/first race.json: kept", result


def late_routes_can_beat_an_earlier_answer():
    """They're printed after their solver has returned, or when it gets SIGTERM."""
    for script, deadline in [
        ("setsid -f sh -c 'sleep 0.3; cat best'", "1m"),
        ("trap 'trap \"\" TERM; cat best; exit' TERM; sleep 30 & wait", "2s"),
    ]:
        late = solver("late", script)
        result = run("instance.json", late, "--deadline", deadline, "--keep", EARLIER)
        assert b'"cost":92' in result.stdout, result
        assert b"evening/first race.json: beaten" in result.stderr, result


def help_gives_the_usage():
    text = run("--help").stdout
    assert b"usage" in text and b"--keep FILE" in text, text


write_town()
READER = solver("reader", "cmp - instance.json && cat worse")
CHEAT = solver("cheat", """echo '{"routes": [[1, 2, 3]]}'""")
EARLIER = Path("evening/first race.json")
EARLIER.parent.mkdir()
EARLIER.write_bytes(run("instance.json", READER, "--deadline", "1h").stdout)

a_solver_gets_the_instance_on_its_standard_input()
a_solver_gets_the_instance_that_was_parsed()
a_byte_order_mark_is_no_part_of_the_instance()
there_is_no_race_with_nowhere_to_put_the_solvers_copy()
standard_error_is_passed_through_and_is_not_a_candidate()
there_is_no_answer_without_feasible_routes()
a_file_that_cannot_be_read_is_refused()
an_earlier_answer_in_any_folder_is_written_again_byte_for_byte()
late_routes_can_beat_an_earlier_answer()
help_gives_the_usage()
