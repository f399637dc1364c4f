#!/usr/bin/env python3
"""Runs the built program on large clips, for yarns that leave a lot's weight almost no leeway."""
import os
import random
import re
import subprocess

# A run should take a second or two. The rest is for a slow or busy machine.
MAX_SECONDS = 20

# Each of these draws a fleece's grams.
FLOCKS = {
    "even": lambda rng: rng.randint(1400, 3000),
    "bell": lambda rng: max(300, round(rng.gauss(2200, 300))),
    "alike": lambda rng: rng.randint(2000, 2200),
    "with scraps": lambda rng: rng.randint(20, 5000),
    "two scales": lambda rng: (
        rng.randint(1400, 3000) if rng.random() < 0.02 else 10 * rng.randint(140, 300)
    ),
}

# A flock, min_kg, max_kg, and the lots that src/packing.stet alone makes from 10,000 fleeces.
CASES = [
    ("even", 3, 3, 494),
    ("even", 4.5, 4.5, 3881),
    ("even", 5, 5, 3543),
    ("even", 5, 5.01, 4044),
    ("even", 6, 6.02, 2468),
    ("even", 25, 25, 879),
    ("even", 200, 200, 109),
    ("bell", 5, 5, 1784),
    ("bell", 7, 7, 2823),
    ("alike", 25, 25, 693),
    ("with scraps", 5, 5, 3117),
    ("two scales", 10.005, 10.005, 89),
]


def write_clip(flock, fleeces):
    rng = random.Random(1)
    with open("clip.csv", "w") as file:
        file.writelines(f"F{at},{FLOCKS[flock](rng) / 1000},20\n" for at in range(fleeces))


def run(min_kg, max_kg):
    with open("yarns.csv", "w") as file:
        file.write(f"yarn,min_kg,max_kg\nexact,{min_kg},{max_kg}\n")
    command = [os.environ["PROGRAM"], "clip.csv", "--yarns", "yarns.csv"]
    return subprocess.check_output(command, timeout=MAX_SECONDS, encoding="utf-8")


def count_lots(report):
    return int(re.search(r"\nexact: (\S+) lot", report)[1].replace(",", ""))


def main():
    for case in CASES:
        flock, min_kg, max_kg, lots = case
        write_clip(flock, 100_000)
        assert count_lots(run(min_kg, max_kg)) >= 0.97 * 10 * lots, case

        write_clip(flock, 10_000)
        report = run(min_kg, max_kg)
        assert count_lots(report) >= 0.97 * lots, case
        assert run(min_kg, max_kg) == report, case


main()
