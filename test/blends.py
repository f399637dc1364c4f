#!/usr/bin/env -S python3 -B
"""Runs the built program on blended yarns, and checks each report as a spinner would."""
import random
from collections import namedtuple

from helpers import make_fleece, report_for, rows, write_clip

# A run should take a few seconds at most. The rest is for a slow or busy machine.
MAX_SECONDS = 30

LIMITS = ["min_mean", "max_mean", "max_coarse", "min_undercoat", "max_undercoat"]
Yarn = namedtuple("Yarn", ["min_kg", "max_kg", *LIMITS], defaults=[""] * len(LIMITS))

# These are as they're printed, in grams and hundredths.
Fleece = namedtuple("Fleece", "grams mean coarse undercoat")


def run(yarns, *flags):
    columns = ["yarn", "min_kg", "max_kg", *(f"blend_{limit}" for limit in LIMITS)]
    named = [(f"Y{at}", *yarn) for at, yarn in enumerate(yarns)]
    return report_for(columns, named, *flags, max_seconds=MAX_SECONDS)


def units(cell):
    return None if cell.startswith("no split") else int(cell.split("%")[0].replace(".", ""))


def check_average(members, figure, shown, least, most):
    if any(getattr(fleece, figure) is None for fleece in members):
        assert (shown, least, most) == ("no split", "", "")
        return
    grams = sum(fleece.grams for fleece in members)
    total = sum(fleece.grams * getattr(fleece, figure) for fleece in members)
    assert units(shown) == (2 * total + grams) // (2 * grams)
    assert least == "" or total >= round(100 * least) * grams
    assert most == "" or total <= round(100 * most) * grams


def count_lots(report, yarns):
    """Checks every lot, and that each fleece is listed once. Returns each yarn's number of lots."""
    _, grades, *tables, left_over = report.split("\n\n")
    free = {
        name: Fleece(*map(units, [kg, mean, coarse, undercoat]))
        for name, kg, _, mean, _, coarse, undercoat, *_ in rows(grades, 1)
    }
    for table, yarn in zip(tables, yarns, strict=True):
        for _, kg, *_, mean, coarse, undercoat, names in rows(table, 3):
            members = [free.pop(name) for name in names.split(", ")]
            assert units(kg) == sum(fleece.grams for fleece in members)
            assert round(1000 * yarn.min_kg) <= units(kg) <= round(1000 * yarn.max_kg)
            check_average(members, "mean", mean, yarn.min_mean, yarn.max_mean)
            check_average(members, "coarse", coarse, "", yarn.max_coarse)
            check_average(members, "undercoat", undercoat, yarn.min_undercoat, yarn.max_undercoat)
    assert [row[0] for row in rows(left_over, 1)] == list(free)
    return [len(rows(table, 3)) for table in tables]


def check_made_up_clip():
    write_clip(make_fleece(number, 4000)[0] for number in range(1, 301))
    for yarn, wanted in [
        (Yarn(20, 22, max_mean=26, max_coarse=15), 17),
        (Yarn(20, 22, min_mean=28, max_mean=29, min_undercoat=78, max_undercoat=80), 18),
    ]:
        report = run([yarn])
        assert count_lots(report, [yarn])[0] >= wanted, yarn
        assert run([yarn]) == report, yarn
        assert count_lots(run([yarn], "--top-up"), [yarn]) == count_lots(report, [yarn]), yarn


def check_large_clip():
    rng = random.Random(1)
    samples = [make_fleece(number, 200)[0].split(",", 2)[2] for number in range(1, 1001)]
    weights = [rng.randint(1400, 3000) / 1000 for _ in range(100_000)]
    write_clip(f"F{at},{kg},{samples[at % 1000]}" for at, kg in enumerate(weights))

    possible = [
        Yarn(4, 4.2, max_mean=23, max_coarse=10),
        Yarn(5, 5, max_mean=26, max_coarse=15),
        Yarn(25, 27, min_mean=28, max_mean=29, min_undercoat=78, max_undercoat=80),
        Yarn(9, 10, min_mean=31, max_mean=31.02),
        Yarn(1000, 1000, min_mean=30),
    ]
    lots = count_lots(run(possible), possible)
    assert all(count * yarn.min_kg > 5000 for count, yarn in zip(lots, possible)), lots
    assert count_lots(run(possible, "--top-up"), possible) == lots

    impossible = [
        Yarn(4, 6, max_mean=10),
        Yarn(5, 5, min_mean=60),
        Yarn(20, 22, min_mean=33, max_coarse=3),
        Yarn(3.5, 3.5, max_mean=22, max_undercoat=60),
        Yarn(100_000, 120_000, max_mean=24),
    ]
    assert count_lots(run(impossible), impossible) == [0] * 5


check_made_up_clip()
check_large_clip()
