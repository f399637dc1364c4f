#!/usr/bin/env python3
"""Prints a large made-up clip to time the grader on: make_large_clip.py FLEECES DIFFERENT

Only DIFFERENT samples are drawn, and they're repeated under new names and weights. They're harder
to fit than make_clip.py's, since the coats are lopsided and overlap, and some have kemp.
"""
import math
import random
import sys


def lopsided_coat(rng, fibers, mean):
    skew = math.sqrt(math.log(1 + rng.uniform(0.2, 0.25) ** 2))
    return [rng.lognormvariate(math.log(mean) - skew * skew / 2, skew) for _ in range(fibers)]


def make_widths(rng):
    fibers = rng.randint(2000, 6000)
    widths = [rng.gauss(130, 12) for _ in range(fibers // 100)] if rng.random() < 0.1 else []
    wool = fibers - len(widths)
    fine = round(wool * rng.uniform(0.65, 0.92)) if rng.random() < 5 / 6 else wool
    widths += lopsided_coat(rng, fine, rng.uniform(19, 25))
    widths += lopsided_coat(rng, wool - fine, rng.uniform(42, 68))
    rng.shuffle(widths)
    decimals = rng.choice([1, 2])
    return ",".join(f"{width:.{decimals}f}" for width in widths)


def make_lines(fleeces, different):
    rng = random.Random(1)
    samples = [make_widths(rng) for _ in range(different)]
    for at in range(fleeces):
        yield f"IS-{at + 1:06},{rng.uniform(1.4, 3.0):.3f},{samples[at % different]}\n"


if __name__ == "__main__":
    sys.stdout.writelines(make_lines(*map(int, sys.argv[1:])))
