#!/usr/bin/env -S python3 -B
"""Adds specks to the made-up clip's fleeces, and checks that the built program sees past them."""
import random
import re
import subprocess

from helpers import PROGRAM, make_fleece

# How many specks each fleece gets, and the least and most microns that they read.
DEBRIS = [(10, 5, 8), (20, 5, 8), (40, 5, 8), (120, 5, 8), (40, 5, 5), (40, 6, 6), (40, 5, 9.9)]


def undercoats(lines):
    """Returns each fleece's percentage of undercoat, or None if it has no split."""
    clip = "\n".join(lines)
    report = subprocess.check_output(PROGRAM, input=clip, encoding="utf-8")
    found = [re.search(r"([\d.]+)% at", row) for row in report.splitlines()[3:]]
    return [share and float(share[1]) for share in found]


def main():
    rng = random.Random(1)
    lines = [make_fleece(number, 4000)[0] for number in range(1, 361)]
    clean = undercoats(lines)
    assert clean.count(None) == 60
    for debris in DEBRIS:
        count, least, most = debris
        specks = ("".join(f",{rng.uniform(least, most):.2f}" for _ in range(count)) for _ in lines)
        specked = undercoats(line + cells for line, cells in zip(lines, specks))
        for line, before, after in zip(lines, clean, specked, strict=True):
            assert (before is None) == (after is None), (line[:6], debris, before, after)
            assert before is None or abs(after - before) <= 2, (line[:6], debris, before, after)


main()
