#!/usr/bin/env -S python3 -B
"""Runs the built program on a whole season's clip, and checks its report against the raw widths."""
import subprocess
from collections import namedtuple
from fractions import Fraction

from helpers import PROGRAM, make_fleece, rows, write_yarns

FLEECES, FIBERS = 1000, 5000

Yarn = namedtuple("Yarn", "yarn min_kg max_kg min_mean max_mean max_coarse min_undercoat")
YARNS = [
    Yarn("lace", 25, 25, 0, 24, 8, ""),
    Yarn("lettlopi", 50, 51, 22, 30, 25, 80),
    Yarn("lopi", 100, 120, 26, 36, 35, 70),
]

Fleece = namedtuple("Fleece", "kg fibers coarse mean true_undercoat")


def measure(line, true_undercoat):
    name, kg, *cells = line.split(",")
    hundredths = [int(cell.replace(".", "")) for cell in cells]
    coarse = sum(width > 3000 for width in hundredths)
    mean = Fraction(sum(hundredths), 100 * len(cells))
    return name, Fleece(Fraction(kg), len(cells), coarse, mean, true_undercoat)


def run(lines):
    command = [PROGRAM, "--yarns", "yarns.csv"]
    return subprocess.run(command, input="\n".join(lines), capture_output=True, encoding="utf-8")


def check_grades(section, fleeces):
    """Returns the share of undercoat that's reported for each split fleece."""
    assert [row[0] for row in rows(section, 1)] == list(fleeces)
    undercoats = {}
    for name, _, fibers, _, coarse, _, undercoat, *_ in rows(section, 1):
        fleece = fleeces[name]
        assert (int(fibers), int(coarse)) == (fleece.fibers, fleece.coarse), name
        assert undercoat.startswith("no split") == (fleece.true_undercoat is None), name
        if fleece.true_undercoat is not None:
            undercoats[name] = float(undercoat.split("%")[0])
            assert abs(undercoats[name] - fleece.true_undercoat) < 2.5, name
    return undercoats


def check_lots(section, yarn, fleeces, undercoats):
    """Returns the names of the fleeces in the yarn's lots."""
    placed = []
    for _, kg, *_, members in rows(section, 3):
        names = members.split(", ")
        assert yarn.min_kg <= sum(fleeces[name].kg for name in names) == Fraction(kg) <= yarn.max_kg
        for name in names:
            fleece = fleeces[name]
            assert yarn.min_mean <= fleece.mean <= yarn.max_mean, name
            assert 100 * fleece.coarse <= yarn.max_coarse * fleece.fibers, name
            assert yarn.min_undercoat == "" or undercoats[name] >= yarn.min_undercoat, name
        placed += names
    assert len(placed) > 100, f"{yarn.yarn} got only {len(placed)} fleeces"
    return placed


def main():
    write_yarns(Yarn._fields, YARNS)
    made = [make_fleece(number, FIBERS) for number in range(1, FLEECES + 1)]
    lines = [line for line, _ in made]
    fleeces = dict(measure(*fleece) for fleece in made)

    result = run(lines)
    assert result.returncode == 0, result.stderr
    _, grades, *lots, left_over = result.stdout.split("\n\n")
    assert len(lots) == len(YARNS)
    undercoats = check_grades(grades, fleeces)
    listed = [row[0] for row in rows(left_over, 1)]
    for section, yarn in zip(lots, YARNS):
        listed += check_lots(section, yarn, fleeces, undercoats)
    assert sorted(listed) == sorted(fleeces), "each fleece should be listed exactly once"

    # These two lines are many batches apart.
    result = run(lines + [lines[1]])
    assert (result.returncode, result.stdout) == (1, "")
    assert f"the name from line 2 is repeated, on line {FLEECES + 1}" in result.stderr


main()
