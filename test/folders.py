#!/usr/bin/env python3
# Packs and restores real folders: a whole night, odd names, great depth and a list of several
# batches. Only 256 files may be open.
import os
import random
import resource
import socket
import subprocess
from pathlib import Path

from helpers import run

resource.setrlimit(resource.RLIMIT_NOFILE, (256, 256))
os.umask(0o022)
rng = random.Random(1)


# Opens a log a folder at a time, since its path may be too long for the system.
def open_log(top, name, mode):
    *folders, last = os.fsencode(top).split(b"/") + name.split(b"/")
    parent = os.open(".", os.O_RDONLY)
    for folder in folders:
        if mode == "wb" and not os.access(folder, os.F_OK, dir_fd=parent):
            os.mkdir(folder, dir_fd=parent)
        child = os.open(folder, os.O_RDONLY, dir_fd=parent)
        os.close(parent)
        parent = child

    file = open(last, mode, opener=lambda path, flags: os.open(path, flags, 0o666, dir_fd=parent))
    os.close(parent)
    return file


def shown(name):
    return b"".join(b"\\x%02x" % c if c < 32 or c in b"\\\x7f" else bytes([c]) for c in name)


# Takes each log's bytes by its name, and returns the archive.
def round_trip(top, logs):
    times = {name: rng.randrange(-(10**8), 4 * 10**9) for name in logs}
    for name, log in logs.items():
        with open_log(top, name, "wb") as file:
            file.write(log)
            file.flush()
            os.utime(file.fileno(), ns=(0, times[name] * 10**9 + 999_999_999))

    run("pack", top, "-o", "archive")
    archive = Path("archive").read_bytes()
    names = sorted(logs)
    listed = b"".join(b"%d %s\n" % (len(logs[name]), shown(name)) for name in names)
    assert run("list", input=archive).stdout == listed
    assert run("unpack", "archive").stdout == b"".join(logs[name] for name in names)
    for name in rng.sample(names, min(len(names), 20)):
        assert run("unpack", "archive", "--only", name).stdout == logs[name], name

    run("unpack", "-o", "back", input=archive)
    for name, log in logs.items():
        with open_log("back", name, "rb") as file:
            found = os.stat(file.fileno())
            assert (file.read(), found.st_mtime, found.st_mode) == (log, times[name], 0o100644)

    # This shows that there's nothing more, too.
    again = run("pack", "back", env={**os.environ, "STET_CORES": "1"})
    assert (again.stdout, again.stderr) == (archive, b"")
    subprocess.run(["rm", "-r", top, "back"], check=True)
    return archive


def check_night():
    run("simulate", "--size", "190000000", "-o", "farm")
    with open("farm", "rb") as farm:
        logs = {
            b"sh%03d/task-%d.node%03d.log" % (i // 200, 1000000 + 37 * i, rng.randrange(160)):
                farm.read(rng.randrange(2000, 16500)) + farm.readline()
            for i in range(20_000)
        }

    joined = run("pack", input=b"".join(logs.values())).stdout

    # An archive may be as large as its logs joined, plus their list. This list takes about 9 bytes
    # a log, and the dearest that README.md gives takes 24, so one of nearly 30 means a fault.
    assert len(round_trip("night", logs)) <= len(joined) + 590_000


def check_odd_names():
    parts = [b"x%c" % byte for byte in range(1, 256) if byte != ord("/")]
    parts += [b"-o", b"--help", b"...", b"\xf4\x8f\xbb\xbf", b"\xef\xbf\xbd", b"n" * 255]
    parts += [b".partial-tree-of-back", b".back.9a46ff9baa276602.saving~", b"unfinished"]
    round_trip("odd", {part: part for part in parts})
    round_trip("odd", {part + b"/" + part: b"" for part in parts})
    os.mkdir("odd")
    round_trip("odd", {})


# The names alone take over a block, and so does one of the logs.
def check_deep():
    logs = {b"a folder/" * depth + b"log": b"at %d\n" % depth for depth in range(1100)}
    round_trip("deep", {**logs, b"large": rng.randbytes(9_000_000)})


def check_special_files():
    os.makedirs("special/empty")
    Path("special/log").write_text("kept")
    os.mkfifo("special/pipe")
    os.symlink("log", "special/link")
    os.symlink(".", "special/loop")
    with socket.socket(socket.AF_UNIX) as listener:
        listener.bind("special/socket")

    packed = run("pack", "special", may_warn=True)
    assert run("list", input=packed.stdout).stdout == b"4 log\n"
    for name in [b"pipe", b"link", b"loop", b"socket"]:
        assert b"special/" + name in packed.stderr

    os.symlink("special/pipe", "to_pipe")
    for output in ["special/pipe", "to_pipe", os.path.abspath("special/empty/new")]:
        assert b"inside" in run("pack", "special", "-o", output, code=2).stderr

    # A pipe elsewhere is written through.
    reader, writer = os.pipe()
    run("pack", "special", "-o", f"/dev/fd/{writer}", pass_fds=[writer], may_warn=True)
    assert os.read(reader, 1000) == packed.stdout


check_night()
check_odd_names()
check_deep()
check_special_files()
