#!/usr/bin/env python3
"""Sends signals to the built program while it races real processes."""
import json
import os
import shutil
import signal
import socket
import time
from pathlib import Path

from races import finish, solver, start, wait_until, write_instance

STOP_SIGNALS = [signal.SIGINT, signal.SIGTERM, signal.SIGHUP]


def ctrl_c_is_noticed_during_a_flood():
    write_instance(3)
    race = start([solver("flooder", 'cat best; touch ready; exec yes "$(cat worse)"')], 60)
    while not os.path.exists("ready") and race.poll() is None:
        time.sleep(0.05)
    race.send_signal(signal.SIGINT)
    answer, _ = finish(race, process_count=1, seconds_left=0)
    assert race.returncode == -signal.SIGINT and answer["cost"] == 6, (race.returncode, answer)


def a_second_ctrl_c_does_not_lose_the_answer():
    shutil.copy(Path(__file__).parent.parent / "examples/town.json", "instance.json")
    Path("best").write_text('{"routes":[[2,3],[1]]}\n')
    Path("ready").unlink(missing_ok=True)
    race = start([solver("stubborn", "trap '' TERM; cat best; touch ready; exec sleep 60")], 3600)
    wait_until(lambda: os.path.exists("ready"))
    race.send_signal(signal.SIGINT)
    time.sleep(0.5)
    race.send_signal(signal.SIGINT)
    answer, summary = finish(race, process_count=1, seconds_left=0)
    assert race.returncode == -signal.SIGINT and answer["cost"] == 92, (race.returncode, answer)
    assert summary == "./stubborn: 1 verified, 0 rejected, had to be killed\n", summary


def ctrl_c_does_not_cut_off_the_answer():
    write_instance(3000)
    reader, writer = socket.socketpair()
    writer.setsockopt(socket.SOL_SOCKET, socket.SO_SNDBUF, 4096)
    race = start([solver("quick", "cat best")], deadline_seconds=60, stdout=writer)
    writer.close()
    reader.recv(1, socket.MSG_PEEK)  # This waits for the answer to begin.
    race.send_signal(signal.SIGINT)
    time.sleep(0.5)
    answer = reader.makefile().read()
    assert answer.endswith("\n"), f"the answer stops after {len(answer)} bytes"
    stops = json.loads(answer)["trucks"][0]["stops"]
    assert stops == [{"customer": n, "arrival": n} for n in range(1, 3001)]
    assert race.stderr.read() == "./quick: 1 verified, 0 rejected, finished\n"
    assert race.wait() == -signal.SIGINT, race.returncode


def a_signal_that_was_ignored_at_startup_stays_ignored(ignored):
    """That's what nohup does with SIGHUP, and a script's `&` with SIGINT."""
    write_instance(3)
    Path("ready").unlink(missing_ok=True)
    race = start([solver("slow", "touch ready; sleep 1.5; cat best")], deadline_seconds=60,
                 preexec_fn=lambda: [signal.signal(each, signal.SIG_IGN) for each in ignored])
    wait_until(lambda: os.path.exists("ready"))
    for each in ignored:
        race.send_signal(each)
    _, summary = finish(race, process_count=1, seconds_left=1.5)
    assert race.returncode == 0, race.returncode
    assert summary == "./slow: 1 verified, 0 rejected, finished\n", summary


def being_killed_leaves_nothing_behind():
    write_instance(3)
    Path("ready").unlink(missing_ok=True)
    race = start([
        solver("stubborn", "trap '' TERM; setsid sleep 60 & echo $! >> pids; touch ready; wait"),
    ], deadline_seconds=60)
    wait_until(lambda: os.path.exists("ready") and not os.listdir("temp"))
    race.kill()
    race.wait()
    pids = Path("pids").read_text().split()
    assert len(pids) == 2, pids
    wait_until(lambda: not any(os.path.exists(f"/proc/{pid}") for pid in pids))


# This script may have been started with some signals ignored, and the program would inherit that.
for heeded in STOP_SIGNALS:
    signal.signal(heeded, signal.SIG_DFL)
os.mkdir("temp")
ctrl_c_is_noticed_during_a_flood()
a_second_ctrl_c_does_not_lose_the_answer()
ctrl_c_does_not_cut_off_the_answer()
a_signal_that_was_ignored_at_startup_stays_ignored([signal.SIGHUP])
a_signal_that_was_ignored_at_startup_stays_ignored(STOP_SIGNALS)
being_killed_leaves_nothing_behind()
