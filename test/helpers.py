"""What the scripts share: writing the program's files, running it, and reading its report."""
import os
import re
import subprocess
import sys

PROGRAM = os.environ["PROGRAM"]
SAMPLES = os.path.join(os.path.dirname(__file__), "..", "samples")

# The scripts get the makers of made-up clips from here.
sys.path.append(SAMPLES)
from make_clip import make_fleece
from make_large_clip import make_lines


def write_clip(lines):
    with open("clip.csv", "w") as file:
        file.writelines(line + "\n" for line in lines)


def write_yarns(columns, yarns):
    with open("yarns.csv", "w") as file:
        for cells in [columns, *yarns]:
            print(*cells, sep=",", file=file)


def report_for(columns, yarns, *flags, max_seconds):
    """Runs the program on the last clip that was written, with these yarns."""
    write_yarns(columns, yarns)
    command = [PROGRAM, "clip.csv", "--yarns", "yarns.csv", *flags]
    return subprocess.check_output(command, timeout=max_seconds, encoding="utf-8")


def rows(section, skip):
    """The cells of a section of the report, after its first `skip` lines."""
    return [re.split("  +", line) for line in section.splitlines()[skip:]]
