#!/usr/bin/env -S python3 -B
"""Runs the built program on a clip of many pieces, as a file, as standard input and from a pipe."""
import hashlib
import os
import resource
import subprocess

from helpers import PROGRAM, SAMPLES, make_lines

COMMAND = [PROGRAM, "--yarns", os.path.join(SAMPLES, "five_yarns.csv")]

# This is of the report that the program prints when every fleece gets the real fit.
PLAIN_REPORT_SHA256 = "46e6765af9c21aca5290ea026c9b6732afdde7a42d9c0abe826e78c3c00fb2c6"


def run_each_way(clip):
    with open("clip.csv", "wb") as file:
        file.write(clip)
    yield subprocess.run(COMMAND + ["clip.csv"], capture_output=True)
    with open("clip.csv", "rb") as file:
        yield subprocess.run(COMMAND, stdin=file, capture_output=True)
    yield subprocess.run(COMMAND, input=clip, capture_output=True)


def run_with_room_for(size):
    """Runs on the last clip, with a report that can't grow past `size` bytes."""
    with open("report.txt", "wb") as report:
        return subprocess.run(
            COMMAND + ["clip.csv"],
            stdout=report,
            stderr=subprocess.PIPE,
            preexec_fn=lambda: resource.setrlimit(resource.RLIMIT_FSIZE, (size, size)),
            restore_signals=False,  # Python ignores SIGXFSZ, so a write past the limit just fails.
        )


def main():
    clip = "".join(make_lines(1500, 500)).encode()
    for result in run_each_way(clip):
        assert result.returncode == 0, result.stderr
        assert hashlib.sha256(result.stdout).hexdigest() == PLAIN_REPORT_SHA256

    whole = len(result.stdout)
    assert run_with_room_for(whole).returncode == 0
    for size in [0, whole // 2, whole - 1]:
        result = run_with_room_for(size)
        assert result.returncode == 3, (size, result)
        assert result.stderr.startswith(b"fleece-grader: the output is incomplete: ")

    longer_than_a_piece = b"long,2" + b",21.5" * 1_000_000 + b"\n"
    for result in run_each_way(b"\n" + longer_than_a_piece + clip + b"\nis-000900,2,20\nworse"):
        assert (result.returncode, result.stdout) == (1, b"")
        assert b"the name from line 902 is repeated, on line 1504" in result.stderr


main()
