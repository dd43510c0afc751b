#!/usr/bin/env python3
# Moves and makes logs while `pack` is looking through a night of 20,000.
import os
import subprocess
import time
from pathlib import Path

program = os.environ["PROGRAM"]
command = [program, "pack", "night", "-o", "archive"]


def listed():
    done = subprocess.run([program, "list", "archive"], capture_output=True, check=True, timeout=60)
    return done.stdout.splitlines()


def check_move(source, target, name):
    for delay in [0.01, 0.03, 0.06, 0.12]:
        with subprocess.Popen(command, stderr=subprocess.PIPE) as process:
            time.sleep(delay)
            os.rename(source, target)
            _, error = process.communicate(timeout=60)

        if process.returncode == 0:
            assert sum(line.endswith(name) for line in listed()) == 1, (source, delay)
        else:
            assert process.returncode == 2 and source.encode() in error, (source, delay, error)

        os.rename(target, source)


def check_new_logs():
    deadline = time.monotonic() + 60
    with subprocess.Popen(command) as process:
        count = 0
        while process.poll() is None:
            assert time.monotonic() < deadline
            os.makedirs(f"night/active/new{count // 10}", exist_ok=True)
            Path(f"night/active/new{count // 10}/{count}").write_text("started\n")
            count += 1

    assert process.returncode == 0
    assert sum(b"/new" not in line for line in listed()) == 20_002


for folder in ["active/task", "cache", "done"]:
    os.makedirs(f"night/{folder}")
for i in range(20_000):
    Path(f"night/cache/{i}").touch()
for name in ["t.log", "task/u.log"]:
    Path(f"night/active/{name}").write_text("ERROR out of memory\n")

check_move("night/active/t.log", "night/done/t.log", b"/t.log")
check_move("night/active/task", "night/done/task", b"/u.log")
check_new_logs()
