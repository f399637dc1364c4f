#!/usr/bin/env python3
"""Runs the built program on large clips, for yarns that leave almost no leeway in a lot's weight."""
import os
import random
import re
import subprocess

# A run should take a second or two. The rest is for a slow or busy machine.
MAX_SECONDS = 20


def write_clip(fleeces):
    rng = random.Random(1)
    with open("clip.csv", "w") as file:
        file.writelines(f"F{at},{rng.randint(1400, 3000) / 1000},20\n" for at in range(fleeces))


def count_lots(min_kg, max_kg):
    with open("yarns.csv", "w") as file:
        file.write(f"yarn,min_kg,max_kg\nexact,{min_kg},{max_kg}\n")
    command = [os.environ["PROGRAM"], "clip.csv", "--yarns", "yarns.csv"]
    report = subprocess.check_output(command, timeout=MAX_SECONDS, encoding="utf-8")
    return int(re.search(r"\nexact: (\S+) lot", report)[1].replace(",", ""))


def main():
    write_clip(100_000)
    assert count_lots(5, 5) > 35_000
    assert count_lots(5, 5.01) > 41_000


main()
