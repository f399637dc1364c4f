#!/usr/bin/env -S python3 -B
"""Tops up 50,000 lots from 50,000 leftover fleeces, most of which have to be tried in every lot."""
import re

from helpers import report_for, write_clip

# A run should take about a second, and trying each lot in turn took over a minute. The rest is for
# a slow or busy machine.
MAX_SECONDS = 20

LOTS = 50_000


def top_up(fleeces, blend_max_mean):
    """Each of the first LOTS fleeces makes a lot. Returns every lot's members."""
    write_clip(f"F{at},{kg},{width}" for at, (kg, width) in enumerate(fleeces))
    columns = ["yarn", "min_kg", "max_kg", "max_lots", "blend_max_mean"]
    yarns = [(f"Y{at}", 2, 5, LOTS // 5, blend_max_mean) for at in range(5)]
    report = report_for(columns, yarns, "--top-up", max_seconds=MAX_SECONDS)
    _, _, *tables, left_over = report.split("\n\n")
    lots = [members(row) for table in tables for row in table.splitlines()[3:]]
    listed = [at for lot in lots for at in lot] + members(left_over)
    assert sorted(listed) == list(range(len(fleeces)))
    return lots


def members(text):
    return [int(number) for number in re.findall(r"F(\d+)", text)]


def check_one_more_in_each_lot():
    lots = top_up([(4, 25)] * LOTS + [(1, 25)] * LOTS, "")
    assert lots == [[at, LOTS + at] for at in range(LOTS)]


def check_room_or_blend_but_not_both():
    """Half of the lots are full, and the others are at their blend limit."""
    left = [(0.9, 30)] * (LOTS - 1) + [(0.9, 26)]
    lots = top_up([(5, 20), (2, 26)] * (LOTS // 2) + left, 26)
    first_with_room = next(lot for lot in lots if lot[0] % 2 == 1)
    assert first_with_room.pop() == 2 * LOTS - 1
    assert sorted(lots) == [[at] for at in range(LOTS)]


check_one_more_in_each_lot()
check_room_or_blend_but_not_both()
