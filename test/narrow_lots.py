#!/usr/bin/env python3
"""Times the built program on lots of a few fleeces, for which thousands wait for partners."""
import os
import random
import re
import subprocess

# This is the owner's limit. A run should take well under a second.
MAX_SECONDS = 5


def write_clip(rng, mean, spread):
    with open("clip.csv", "w") as file:
        for at in range(100_000):
            file.write(f"F{at},{max(0.5, rng.gauss(mean, spread)):.3f},20\n")


def count_lots(min_kg, max_kg):
    with open("yarns.csv", "w") as file:
        file.write(f"yarn,min_kg,max_kg\nnarrow,{min_kg:.3f},{max_kg:.3f}\n")
    command = [os.environ["PROGRAM"], "clip.csv", "--yarns", "yarns.csv"]
    report = subprocess.check_output(command, timeout=MAX_SECONDS, encoding="utf-8")
    return int(re.search(r"\nnarrow: (\S+) lot", report)[1].replace(",", ""))


def main():
    rng = random.Random(1)
    write_clip(rng, 2.2, 0.3)
    for limits in [(5, 5.05), (5, 5.1), (6, 6.05)]:
        assert count_lots(*limits) >= 18_000, limits

    for min_kg in [5, 6]:
        for leeway in [0, 0.049, 0.07, 0.15, 0.25, 0.4, 0.6, 1, 1.5, 3, 94, 200]:
            assert count_lots(min_kg, min_kg + leeway) >= 17_000, (min_kg, leeway)

    # The same goes for any flock, and for a lot of any few fleeces with any leeway.
    for _ in range(5):
        mean = rng.uniform(1.5, 3)
        write_clip(rng, mean, mean * rng.uniform(0.05, 0.25))
        for _ in range(6):
            min_kg = mean * rng.uniform(1.5, 6)
            count_lots(min_kg, min_kg + 0.03 * 30 ** rng.random())


main()
