#!/usr/bin/env python3
"""Times the built program on lots of a few fleeces, for which thousands have to wait for partners."""
import os
import random
import re
import subprocess

# This is the owner's limit. A run should take well under a second.
MAX_SECONDS = 5


def write_clip():
    rng = random.Random(1)
    with open("clip.csv", "w") as file:
        file.writelines(f"F{at},{max(0.5, rng.gauss(2.2, 0.3)):.3f},20\n" for at in range(100_000))


def count_lots(min_kg, max_kg):
    with open("yarns.csv", "w") as file:
        file.write(f"yarn,min_kg,max_kg\nnarrow,{min_kg:.3f},{max_kg:.3f}\n")
    command = [os.environ["PROGRAM"], "clip.csv", "--yarns", "yarns.csv"]
    report = subprocess.check_output(command, timeout=MAX_SECONDS, encoding="utf-8")
    return int(re.search(r"\nnarrow: (\S+) lot", report)[1].replace(",", ""))


def main():
    write_clip()
    for limits in [(5, 5.05), (5, 5.1), (6, 6.05)]:
        assert count_lots(*limits) >= 18_000, limits


main()
