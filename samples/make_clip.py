#!/usr/bin/env python3
"""Prints made-up fleeces to try the grader on: make_clip.py FLEECES FIBERS"""
import random
import sys


def make_fleece(number, fibers):
    """Returns a fleece's line, and its true percentage of undercoat, or None if it has one coat."""
    rng = random.Random(number)
    weight = rng.uniform(1.4, 3.0)
    fine = fibers if number % 6 == 0 else round(fibers * rng.uniform(0.65, 0.93))
    undercoat, outer_coat = rng.uniform(19, 25), rng.uniform(48, 68)
    widths = [rng.gauss(undercoat, 0.19 * undercoat) for _ in range(fine)]
    widths += [rng.gauss(outer_coat, 0.2 * outer_coat) for _ in range(fibers - fine)]
    rng.shuffle(widths)
    cells = ",".join(f"{width:.2f}" for width in widths if width >= 1)
    return f"IS-{number:03},{weight:.2f},{cells}", (100 * fine / fibers if fine < fibers else None)


if __name__ == "__main__":
    fleeces, fibers = map(int, sys.argv[1:])
    for number in range(1, fleeces + 1):
        print(make_fleece(number, fibers)[0])
