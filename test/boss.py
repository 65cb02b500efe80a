"""A solver that prints the file best if each of its workers gets SIGTERM, and only after it did.

It keeps SIGTERM blocked, so a worker can see in /proc whether it has been sent one yet.
"""
import os
import re
import signal
from pathlib import Path

boss = os.getpid()
signal.pthread_sigmask(signal.SIG_BLOCK, [signal.SIGTERM])
verdicts, verdict_writer = os.pipe()


def work():
    signal.sigwait([signal.SIGTERM])
    pending = re.search(r"ShdPnd:\s*(\w+)", Path(f"/proc/{boss}/status").read_text())[1]
    os.write(verdict_writer, b"y" if int(pending, 16) >> (signal.SIGTERM - 1) & 1 else b"n")


def fork(*steps):
    if os.fork() == 0:
        for step in steps:
            step()
        os._exit(0)


def rename():
    Path("/proc/self/comm").write_bytes(b"a) S 1 \xff\n(b")


for _ in range(5):
    fork(work)
    fork(os.setpgrp, work)
    fork(os.setsid, work)
    fork(rename, work)
    fork(os.setsid, lambda: fork(work))  # That leaves an orphan.
    fork(os.setpgrp, lambda: fork(os.setsid, work), os.wait)

os.close(verdict_writer)
seen = open(verdicts).read()
print(Path("best").read_text() if seen == "y" * 30 else seen)
