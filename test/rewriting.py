#!/usr/bin/env python3
# Changes a log while `pack` is held up by a full pipe. A simulated machine has no redirections.
import os
import random
import subprocess
from pathlib import Path

from helpers import program

rng = random.Random(1)
first, second = rng.randbytes(3_000_000), rng.randbytes(3_600_000)
heading = b"heading\n"


def overwrite(path, log):
    Path(path).write_bytes(log)


def overwrite_in_place(path, log):
    with open(path, "r+b") as file:
        file.write(log)


def write_again(path, log):
    os.remove(path)
    Path(path).write_bytes(log)


def grow(path, log):
    with open(path, "ab") as file:
        file.write(log)


# Returns the exit code, the message and what the archive unpacks to, or None if it's refused.
def pack_during(command, change):
    pipes = {"stdout": subprocess.PIPE, "stderr": subprocess.PIPE, "bufsize": 0}
    with subprocess.Popen(f"{command} --block-size 10000", shell=True, **pipes) as process:
        start = process.stdout.read(1)
        change()
        rest, error = process.communicate(timeout=60)

    back = subprocess.run([program, "unpack"], input=start + rest, capture_output=True, timeout=60)
    assert back.returncode in (0, 1), (command, back.returncode, back.stderr)
    return process.returncode, error, back.stdout if back.returncode == 0 else None


def expect_refused(command, name, change):
    code, error, back = pack_during(command, change)
    assert code == 2 and name.encode() in error and back is None, (command, code, error)


def expect_packed(command, log, change):
    code, error, back = pack_during(command, change)
    assert code == 0 and error == b"" and back == log, (command, code, error)


def check_retried_task():
    overwrite("night/a.log", first)
    for rewrite in [write_again, overwrite]:
        overwrite("night/z.log", b"attempt 1: ok\n")
        retry = lambda: rewrite("night/z.log", b"attempt 2: started, ERROR out of memory\n")
        expect_refused('"$PROGRAM" pack night', "night/z.log", retry)

    os.remove("night/z.log")


# One log is being read when it changes, and the other is waiting its turn.
def check_growing_and_shrinking():
    command, whole = '"$PROGRAM" pack live', first + b"so far"

    def write_logs():
        overwrite("live/a", first)
        overwrite("live/b", b"so far")

    os.mkdir("live")
    for path in ["live/a", "live/b"]:
        write_logs()
        expect_packed(command, whole, lambda: grow(path, b"more"))
        write_logs()
        expect_refused(command, path, lambda: os.truncate(path, 1))


def check_log_being_read():
    for command, log in [
        ('"$PROGRAM" pack night', heading + first),
        ('"$PROGRAM" pack night/a.log', heading + first),
        ('< night/a.log "$PROGRAM" pack', heading + first),
        ('<> night/a.log "$PROGRAM" pack', heading + first),
        ('exec < night/a.log; read -r _; "$PROGRAM" pack', first),
    ]:
        for rewrite in [overwrite, overwrite_in_place, write_again]:
            for later in [second, first[:-1] + b"?", b"?" + first[1:], second[:1_000_000]]:
                overwrite("night/a.log", heading + first)
                expect_refused(command, "a.log", lambda: rewrite("night/a.log", heading + later))

        for harmless in [lambda: grow("night/a.log", second), lambda: os.rename("night/a.log", "b")]:
            overwrite("night/a.log", heading + first)
            expect_packed(command, log, harmless)

    overwrite("night/a.log", first)
    expect_packed('"$PROGRAM" pack night/a.log', first, lambda: os.remove("night/a.log"))


# These give their sizes as 0 and 4,096, whatever they hold.
def check_false_sizes():
    for path in filter(os.path.exists, ["/proc/version", "/sys/devices/system/cpu/online"]):
        expect_packed(f'"$PROGRAM" pack {path}', Path(path).read_bytes(), lambda: None)


os.mkdir("night")
check_retried_task()
check_growing_and_shrinking()
check_log_being_read()
check_false_sizes()
