#!/usr/bin/env python3
# Sends real signals to the built program, while it's busy and while it waits. This isn't in sh,
# which can't tell a death by a signal from an exit code.
import os
import signal
import subprocess
import time
from pathlib import Path
from signal import SIGHUP, SIGINT, SIGTERM
from subprocess import DEVNULL, PIPE

program = os.environ["PROGRAM"]
stop_signals = [SIGINT, SIGTERM, SIGHUP]
saved = Path("saved")
night = saved / "night"
zeros_size = 2_000_000_000
started = []


def start(arguments, ignored=None, **streams):
    def set_signals():
        for kind in stop_signals:
            signal.signal(kind, signal.SIG_IGN if kind == ignored else signal.SIG_DFL)

    command = [program, *arguments.split()]
    started.append(subprocess.Popen(command, preexec_fn=set_signals, stderr=PIPE, **streams))
    return started[-1]


def wait_for_draft(min_size=0):
    deadline = time.monotonic() + 60
    while not any(path.stat().st_size >= min_size for path in saved.glob(".*")):
        assert time.monotonic() < deadline, "no unfinished file appeared"
        time.sleep(0.001)


def expect_end_by(process, kind):
    assert process.wait(5) == -kind, (process.args, kind, process.returncode)
    assert process.stderr.read() == b"", process.args
    assert os.listdir(saved) == ["night"], (process.args, kind, os.listdir(saved))
    assert night.read_text() == "an older one", process.args


def interrupt(process, kind):
    process.send_signal(kind)
    expect_end_by(process, kind)


def check_busy(kind):
    for command in ["simulate --size 3000000000", "pack zeros", "unpack zeros.flog"]:
        process = start(f"{command} -o {night}")
        wait_for_draft()
        time.sleep(0.05)
        with open(next(saved.glob(".*")), "rb") as draft:
            interrupt(process, kind)
            assert draft.seek(0, os.SEEK_END) < zeros_size, f"{command} didn't stop writing"


def check_waiting(kind):
    for command in ["pack", "pack silent"]:
        process = start(f"{command} -o {night}", stdin=PIPE)
        wait_for_draft()
        interrupt(process, kind)

    # `unpack` only makes a draft once the signature has shown that it's not of a folder.
    for command in ["unpack", "unpack silent"]:
        process = start(f"{command} -o {night}", stdin=PIPE)
        time.sleep(0.2)
        interrupt(process, kind)

        process = start(f"{command} -o {night}", stdin=PIPE)
        with open("silent", "r+b", buffering=0) as silent:
            silent.write(archive[:8])
            os.write(process.stdin.fileno(), archive[:8])
            wait_for_draft()
            interrupt(process, kind)

    # This one has all of its archive, and only waits to see whether there's more.
    process = start(f"unpack -o {night}", stdin=PIPE)
    process.stdin.write(archive)
    process.stdin.flush()
    wait_for_draft(min_size=49_000_000)
    interrupt(process, kind)

    # Nobody reads what these print.
    for command in ["simulate", "simulate -o /dev/stdout", "unpack zeros.flog"]:
        process = start(command, stdout=PIPE)
        process.stdout.read(1)
        interrupt(process, kind)


# Ctrl-C also ends the program that feeds a pipe, so the input seems to have ended.
def check_closing_pipe(kind):
    for command in [f"pack -o {night}", f"unpack -o {night}", "pack"] * 5:
        with open("printed", "wb") as printed:
            process = start(command, stdin=PIPE, stdout=printed)

        process.stdin.write(archive[:200_000])  # This is more than the pipe holds.
        process.stdin.flush()
        process.send_signal(kind)
        process.stdin.close()
        expect_end_by(process, kind)
        assert start("unpack printed", stdout=DEVNULL).wait(60) == 1


def check_ignored(kind):
    process = start("pack -o saved/whole", ignored=kind, stdin=PIPE)
    wait_for_draft()
    process.send_signal(kind)
    time.sleep(0.2)
    process.communicate(b"all of it", timeout=60)
    assert process.returncode == 0, kind
    assert subprocess.check_output([program, "unpack", "saved/whole"]) == b"all of it"
    os.remove("saved/whole")

    # The others still work.
    process = start(f"pack -o {night}", ignored=kind, stdin=PIPE)
    wait_for_draft()
    interrupt(process, SIGINT if kind == SIGTERM else SIGTERM)


def check_folders(kind):
    for command in ["pack logs", "unpack logs.flog --only z"]:
        process = start(f"{command} -o {night}")
        wait_for_draft()
        interrupt(process, kind)

    # One of these is busy, and the other has all of its archive but the end.
    for source in ["logs.flog", ""]:
        process = start(f"unpack {source} -o saved/new", stdin=PIPE)
        if not source:
            process.stdin.write(Path("logs.flog").read_bytes()[:-1])
            process.stdin.flush()

        wait_for_restored("100")
        process.send_signal(kind)
        interrupt(process, kind)


def wait_for_restored(name):
    deadline = time.monotonic() + 60
    while not any(saved.glob(f".*/*/{name}")):
        assert time.monotonic() < deadline, "no unfinished folder appeared"
        time.sleep(0.001)


# A killed restore doesn't stop the next, which takes over what it left unless the name is very long.
def check_killed():
    for new in ["new", "n" * 255]:
        process = start(f"unpack logs.flog -o saved/{new}")
        wait_for_restored("100")
        process.kill()
        process.wait(5)
        assert start(f"unpack empty.flog -o saved/{new}").wait(60) == 0
        os.rmdir(saved / new)
        assert new != "new" or os.listdir(saved) == ["night"]


# The pause stands for a slow step, during which the user presses Ctrl-C again.
def check_repeated():
    process = start(f"unpack zeros.flog -o {night}")
    wait_for_draft(min_size=1)
    for kind in [SIGINT, signal.SIGSTOP, SIGINT, signal.SIGCONT]:
        process.send_signal(kind)
        time.sleep(0.3 if kind == signal.SIGSTOP else 0.002)

    expect_end_by(process, SIGINT)


try:
    os.umask(0o022)
    saved.mkdir()
    night.write_text("an older one")
    os.mkfifo("silent")
    archive = subprocess.check_output('"$PROGRAM" simulate | "$PROGRAM" pack', shell=True)
    with open("zeros", "wb") as zeros:
        zeros.truncate(zeros_size)  # It's all a hole, so it takes no room.
        assert start("pack zeros -o zeros.flog").wait(300) == 0
        zeros.truncate(20 * zeros_size)

    os.mkdir("logs")
    assert start("pack logs -o empty.flog").wait(60) == 0
    for number in range(3000):
        Path(f"logs/{number}").write_text("a short log\n")
    with open("logs/z", "wb") as zeros:
        zeros.truncate(zeros_size // 4)
    assert start("pack logs -o logs.flog").wait(300) == 0

    for stop_signal in stop_signals:
        check_busy(stop_signal)
        check_waiting(stop_signal)
        check_closing_pipe(stop_signal)
        check_ignored(stop_signal)
        check_folders(stop_signal)

    check_repeated()
    check_killed()
finally:
    for leftover in started:
        leftover.kill()
