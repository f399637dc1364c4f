#!/usr/bin/env -S python3 -B
"""Times the built program on large clips, for lots whose weight is hard to hit."""
import random
import re

from helpers import report_for, write_clip

# An exact weight should take a second or two. The rest is for a slow or busy machine.
MAX_EXACT_SECONDS = 20

# This is the owner's limit for lots of a few fleeces, which should take well under a second.
MAX_NARROW_SECONDS = 5

# Each of these draws a fleece's grams.
FLOCKS = {
    "even": lambda rng: rng.randint(1400, 3000),
    "bell": lambda rng: max(300, round(rng.gauss(2200, 300))),
    "alike": lambda rng: rng.randint(2000, 2200),
    "with scraps": lambda rng: rng.randint(20, 5000),
    "two scales": lambda rng: (
        rng.randint(1400, 3000) if rng.random() < 0.02 else 10 * rng.randint(140, 300)
    ),
}

# A flock, min_kg, max_kg, and the lots that src/packing.stet alone makes from 10,000 fleeces.
EXACT_CASES = [
    ("even", 3, 3, 494),
    ("even", 4.5, 4.5, 3881),
    ("even", 5, 5, 3543),
    ("even", 5, 5.01, 4044),
    ("even", 6, 6.02, 2468),
    ("even", 25, 25, 879),
    ("even", 200, 200, 109),
    ("bell", 5, 5, 1784),
    ("bell", 7, 7, 2823),
    ("alike", 25, 25, 693),
    ("with scraps", 5, 5, 3117),
    ("two scales", 10.005, 10.005, 89),
]


def write_flock(weights):
    write_clip(f"F{at},{kg:.3f},20" for at, kg in enumerate(weights))


def run(min_kg, max_kg, max_seconds):
    yarn = ("lopi", f"{min_kg:.3f}", f"{max_kg:.3f}")
    return report_for(["yarn", "min_kg", "max_kg"], [yarn], max_seconds=max_seconds)


def count_lots(report):
    return int(re.search(r"\nlopi: (\S+) lot", report)[1].replace(",", ""))


def check_exact_lots():
    """These yarns leave a lot's weight almost no leeway."""
    for case in EXACT_CASES:
        flock, min_kg, max_kg, lots = case
        rng = random.Random(1)
        weights = [FLOCKS[flock](rng) / 1000 for _ in range(100_000)]
        write_flock(weights)
        assert count_lots(run(min_kg, max_kg, MAX_EXACT_SECONDS)) >= 0.97 * 10 * lots, case

        write_flock(weights[:10_000])
        report = run(min_kg, max_kg, MAX_EXACT_SECONDS)
        assert count_lots(report) >= 0.97 * lots, case
        assert run(min_kg, max_kg, MAX_EXACT_SECONDS) == report, case


def bell_weights(rng, mean, spread):
    return [max(0.5, rng.gauss(mean, spread)) for _ in range(100_000)]


def check_narrow_lots():
    """These lots have a few fleeces each, so thousands wait for partners."""
    rng = random.Random(1)
    write_flock(bell_weights(rng, 2.2, 0.3))
    for limits in [(5, 5.05), (5, 5.1), (6, 6.05)]:
        assert count_lots(run(*limits, MAX_NARROW_SECONDS)) >= 18_000, limits

    for min_kg in [5, 6]:
        for leeway in [0, 0.049, 0.07, 0.15, 0.25, 0.4, 0.6, 1, 1.5, 3, 94, 200]:
            report = run(min_kg, min_kg + leeway, MAX_NARROW_SECONDS)
            assert count_lots(report) >= 17_000, (min_kg, leeway)

    # The same goes for any flock, and for a lot of any few fleeces with any leeway.
    for _ in range(5):
        mean = rng.uniform(1.5, 3)
        write_flock(bell_weights(rng, mean, mean * rng.uniform(0.05, 0.25)))
        for _ in range(6):
            min_kg = mean * rng.uniform(1.5, 6)
            count_lots(run(min_kg, min_kg + 0.03 * 30 ** rng.random(), MAX_NARROW_SECONDS))


check_exact_lots()
check_narrow_lots()
