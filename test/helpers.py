# What the Python scripts share. This has no #! line, so it isn't run as a test.
import os
import subprocess

program = os.environ["PROGRAM"]


# Runs the program, and checks its exit code. A success has no message, unless it `may_warn`.
def run(*arguments, code=0, may_warn=False, **options):
    done = subprocess.run([program, *arguments], capture_output=True, timeout=120, **options)
    assert done.returncode == code, (arguments, done.returncode, done.stderr)
    assert code != 0 or may_warn or done.stderr == b"", (arguments, done.stderr)
    return done
