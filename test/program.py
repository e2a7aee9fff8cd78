"""Helpers for the scripts that run the built program."""
import os
import subprocess


def output(arguments, exit_code, seconds=120):
    run = subprocess.run([os.environ["PROGRAM"], *arguments], capture_output=True, text=True, timeout=seconds)
    assert (run.returncode, run.stderr) == (exit_code, ""), (run.returncode, run.stderr)
    return run.stdout


def last_line(old, new, exit_code):
    return output([old, new], exit_code).splitlines()[-1]


def write_both(listing):
    for name, is_new in [("old.api", False), ("new.api", True)]:
        with open(name, "w") as file:
            file.write(listing(is_new))
