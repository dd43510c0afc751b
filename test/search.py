#!/usr/bin/env python3
# Searches real archives: a whole night, texts of any bytes, and lines far too long to hold.
import os
import random
from concurrent.futures import ThreadPoolExecutor
from pathlib import Path

from helpers import run

os.mkdir("temp")
os.environ["TMPDIR"] = os.path.abspath("temp")
rng = random.Random(1)


def expected(log, text, label=b""):
    lines = enumerate(log.split(b"\n"), 1)
    return b"".join(b"%s%d:%s\n" % (label, number, line) for number, line in lines if text in line)


# Most of these logs stop in mid-line.
def check_night():
    run("simulate", "--size", "190000000", "-o", "farm")
    os.mkdir("night")
    logs = {}
    with open("farm", "rb") as farm:
        for i in range(20_000):
            name = "task-%d.log" % i
            logs[name] = farm.read(rng.randrange(2000, 16500))
            Path("night", name).write_bytes(logs[name])

    texts = [b"ERROR", b"out of memory", b"Z", b"no such message"]
    names = sorted(logs)
    answers = [b"".join(expected(logs[n], text, f"{n}:".encode()) for n in names) for text in texts]
    assert all(answers[:3])
    for block_size in ["4194304", "600000"]:
        run("pack", "night", "-o", "archive", "--block-size", block_size)
        for text, answer in zip(texts, answers):
            assert run("search", text, "archive").stdout == answer, text


def check_odd_texts():
    texts = [b"x%cy" % byte for byte in range(1, 256) if byte != ord("\n")]
    texts += [b"\xf4\x8f\xbb\xbf", b"\xf4\x8f\xbf\xbf", b"\xef\xbf\xbd", b"\xef\xbb\xbf", b"\xc3"]
    texts += [b"\xab", "Zoë".encode(), b" ", b"\r", b"--out", b"--out=x", b"@log", b"ab" * 60_000]
    log = b"\xef\xbb\xbf" + b"".join(b"\0%s\0\n" % text for text in texts)
    archive = run("pack", "--block-size", "999", input=log).stdout
    for text in texts:
        assert run("search", "--", text, input=archive).stdout == expected(log, text), text[:9]


# These are progress bars, with only carriage returns between their updates.
def check_long_lines():
    bar = b"".join(b"%d%%\r" % (i % 101) for i in range(3_000_000))
    lines = [bar + b"ERROR", bar, b"ERROR" + bar, b"ERROR", bar[7:] + b"ERROR" + bar[3:]]
    log = b"\n".join(lines)
    run("pack", "-o", "archive", input=log)
    archive = Path("archive").read_bytes()
    answer = expected(log, b"ERROR")

    # Searches that run at the same time don't share their temporary files.
    with ThreadPoolExecutor(4) as pool:
        texts = [b"ERROR", b"%\rERROR", b"ERROR0%", b"ERROR"]
        for text, done in zip(texts, pool.map(lambda t: run("search", t, input=archive), texts)):
            assert done.stdout == expected(log, text), text

    assert os.listdir("temp") == []
    without = {**os.environ, "TMPDIR": "missing"}
    assert run("search", "ERROR0%", "archive", env=without).stdout == expected(log, b"ERROR0%")
    refused = run("search", "ERROR", "archive", env=without, code=2)
    assert b"temporary file" in refused.stderr and answer.startswith(refused.stdout)


# The limits let the program edit one name there, which mustn't stop it from following links.
def check_links_out_of_temp():
    Path("log").write_text("ERROR\n")
    os.symlink("../log", "temp/log")
    os.symlink("../archive", "temp/archive")
    run("pack", "temp/log", "-o", "temp/archive")
    assert run("search", "ERROR", "temp/archive").stdout == b"1:ERROR\n"


check_night()
check_odd_texts()
check_long_lines()
check_links_out_of_temp()
