#!/usr/bin/env python3
"""Sends signals to the built program while it races real processes."""
import fcntl
import itertools
import json
import os
import resource
import signal
import socket
import threading
import time
from concurrent.futures import ThreadPoolExecutor
from pathlib import Path

from races import SLACK_SECONDS, finish, solver, start, wait_until, write_instance, write_town

STOP_SIGNALS = [signal.SIGINT, signal.SIGTERM, signal.SIGHUP]

# A script can't be run while a child that's being started has it open for writing.
STARTING = threading.Lock()


def ctrl_c_is_noticed_during_a_flood():
    write_instance(3)
    race = start([solver("flooder", 'cat best; touch ready; exec yes "$(cat worse)"')], 60)
    wait_until(lambda: os.path.exists("ready"))
    race.send_signal(signal.SIGINT)
    answer, _ = finish(race, process_count=1, seconds_left=0)
    assert race.returncode == -signal.SIGINT and answer["cost"] == 6, (race.returncode, answer)


def a_second_ctrl_c_does_not_lose_the_answer():
    write_town()
    Path("ready").unlink(missing_ok=True)
    race = start([solver("stubborn", "trap '' TERM; cat best; touch ready; exec sleep 60")], 3600)
    wait_until(lambda: os.path.exists("ready"))
    race.send_signal(signal.SIGINT)
    time.sleep(0.5)
    race.send_signal(signal.SIGINT)
    answer, summary = finish(race, process_count=1, seconds_left=0)
    assert race.returncode == -signal.SIGINT and answer["cost"] == 92, (race.returncode, answer)
    assert summary == "./stubborn: 1 verified, 0 rejected, had to be killed\n", summary


def ctrl_c_does_not_cut_off_the_answer():
    write_instance(3000)
    reader, writer = socket.socketpair()
    writer.setsockopt(socket.SOL_SOCKET, socket.SO_SNDBUF, 4096)
    race = start([solver("quick", "cat best")], deadline_seconds=60, stdout=writer)
    writer.close()
    reader.recv(1, socket.MSG_PEEK)  # This waits for the answer to begin.
    race.send_signal(signal.SIGINT)
    time.sleep(0.5)
    answer = reader.makefile().read()
    assert answer.endswith("\n"), f"the answer stops after {len(answer)} bytes"
    stops = json.loads(answer)["trucks"][0]["stops"]
    assert stops == [{"customer": n, "arrival": n, "leaves": n} for n in range(1, 3001)]
    assert race.stderr.read() == "./quick: 1 verified, 0 rejected, finished\n"
    assert race.wait() == -signal.SIGINT, race.returncode


def full_pipe():
    """Returns the two ends of a pipe that's so full of zeros that a write has to wait."""
    reader, writer = os.pipe()
    os.write(writer, bytes(fcntl.fcntl(writer, fcntl.F_GETPIPE_SZ)))
    return open(reader), open(writer, "w")


def signals_cut_off_nothing(stalled, is_feasible, is_interrupted, signals):
    """The signals come while a stream is unread. With `is_interrupted`, one ended the race too."""
    name = f"{stalled}-{is_feasible}-{is_interrupted}-" + "-".join(each.name for each in signals)
    script = f"cat {'best' if is_feasible else '/dev/null'}; echo $PPID > {name}.pid"
    reader, writer = full_pipe()
    with STARTING:
        program = solver(name, script + ("; exec sleep 60" if is_interrupted else ""))
        race = start([program], deadline_seconds=60, **{stalled: writer})
    writer.close()
    pid_file = Path(f"{name}.pid")
    wait_until(lambda: pid_file.exists() and pid_file.read_text())
    if is_interrupted:
        race.send_signal(signals[0])
    # The solver's parent is its helper, which is only gone once the program has seen the exit.
    wait_until(lambda: not os.path.exists(f"/proc/{pid_file.read_text().strip()}"))
    for each in signals:
        time.sleep(0.3)
        race.send_signal(each)

    time.sleep(6)  # After a signal, some of Stet's writes give up on their reader in 5 s.
    printed = {stalled: reader.read().lstrip("\0")}
    stdout, stderr = race.communicate()
    printed = {"stdout": stdout, "stderr": stderr, **printed}
    ending = "stopped" if is_interrupted else "finished"
    summary = f"{program}: {int(is_feasible)} verified, 0 rejected, {ending}\n"
    if is_feasible:
        assert printed["stdout"].endswith("\n") and printed["stderr"] == summary, (name, printed)
        assert json.loads(printed["stdout"])["cost"] == 6, (name, printed)
    else:
        message = "portfolio: no solver found feasible routes\n"
        assert printed == {"stdout": "", "stderr": message + summary}, (name, printed)
    assert -race.returncode in signals, (name, race.returncode)


def no_signal_cuts_off_any_output():
    write_instance(3)
    outputs = [("stdout", True), ("stderr", True), ("stderr", False)]
    bursts = [[each] for each in STOP_SIGNALS] + [STOP_SIGNALS * 2, STOP_SIGNALS[::-1] * 2]
    cases = list(itertools.product(outputs, [False, True], bursts))
    with ThreadPoolExecutor(len(cases)) as pool:
        runs = [pool.submit(signals_cut_off_nothing, *output, *rest) for output, *rest in cases]
    failures = [run.exception() for run in runs if run.exception()]
    assert not failures, f"{len(failures)} of {len(cases)} failed, first {failures[0]!r}"


def a_signal_that_was_ignored_at_startup_stays_ignored(ignored):
    """That's what nohup does with SIGHUP, and a script's `&` with SIGINT."""
    write_instance(3)
    Path("ready").unlink(missing_ok=True)
    race = start([solver("slow", "touch ready; sleep 1.5; cat best")], deadline_seconds=60,
                 preexec_fn=lambda: [signal.signal(each, signal.SIG_IGN) for each in ignored])
    wait_until(lambda: os.path.exists("ready"))
    for each in ignored:
        race.send_signal(each)
    _, summary = finish(race, process_count=1, seconds_left=1.5)
    assert race.returncode == 0, race.returncode
    assert summary == "./slow: 1 verified, 0 rejected, finished\n", summary


def being_killed_leaves_nothing_behind(way_out, is_stopping):
    write_instance(3)
    race = start([
        solver("stubborn", "trap '' TERM; setsid sleep 60 & echo $! >> pids; wait"),
        solver("leaver", "trap '' TERM; setsid sleep 60 & echo $! >> pids"),
    ], deadline_seconds=60)
    wait_until(lambda: len(Path("pids").read_text().split()) == 4 and not os.listdir("temp"))
    if is_stopping:
        race.send_signal(signal.SIGINT)
        time.sleep(0.1)
    race.send_signal(way_out)
    assert race.wait(SLACK_SECONDS) == -way_out, race.returncode
    pids = Path("pids").read_text().split()
    assert len(pids) == 4, pids
    wait_until(lambda: not any(os.path.exists(f"/proc/{pid}") for pid in pids))


def a_stop_that_is_stuck_can_be_ended(way_out, stalled):
    write_instance(3)
    Path("ready").unlink(missing_ok=True)
    reader, writer = full_pipe()
    with reader, writer:
        race = start([solver("slow", "cat best; touch ready; exec sleep 60")], deadline_seconds=60,
                     **{stalled: writer})
        wait_until(lambda: os.path.exists("ready"))
        race.send_signal(signal.SIGINT)
        time.sleep(0.5)
        race.send_signal(way_out)
        assert race.wait(SLACK_SECONDS) == -way_out, race.returncode


# This script may have been started with some signals ignored, and the program would inherit that.
for heeded in [*STOP_SIGNALS, signal.SIGQUIT]:
    signal.signal(heeded, signal.SIG_DFL)
resource.setrlimit(resource.RLIMIT_CORE, (0, 0))  # SIGQUIT would dump core.
ctrl_c_is_noticed_during_a_flood()
a_second_ctrl_c_does_not_lose_the_answer()
ctrl_c_does_not_cut_off_the_answer()
no_signal_cuts_off_any_output()
a_signal_that_was_ignored_at_startup_stays_ignored([signal.SIGHUP])
a_signal_that_was_ignored_at_startup_stays_ignored(STOP_SIGNALS)
for fatal in [signal.SIGQUIT, signal.SIGKILL]:
    being_killed_leaves_nothing_behind(fatal, is_stopping=False)
    being_killed_leaves_nothing_behind(fatal, is_stopping=True)
    a_stop_that_is_stuck_can_be_ended(fatal, stalled="stdout")
    a_stop_that_is_stuck_can_be_ended(fatal, stalled="stderr")
