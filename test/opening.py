#!/usr/bin/env python3
"""Tries calculators that print stars before their first question, through the built program."""
from pathlib import Path

import ship

TITLE = "*** STABCALC 2.1 ***"
NO_SHIP = "*** NO SHIP FILE, USING THE SAMPLE HULL"


def run_opening_with(lines, after_weight=":"):
    """Runs two cases, each on a fresh calculator."""
    opening = "; ".join(f"echo '{line}'" for line in lines)
    banner = ["*** STABCALC {} ***", "*** DEMONSTRATION COPY ***"]
    ship.write([900, 1650], {"W": f"{ship.CHOICES['W']}; {after_weight}"}, opening, banner=banner, clear=[])
    ship.remove_results()
    return ship.run("sh", "calc.sh")


batch = run_opening_with([TITLE])
assert (batch.returncode, batch.stdout) == (0, "2 finished, 0 set aside\n"), batch

# The banner is only excused in the opening.
batch = run_opening_with([TITLE], f"if [ $t -gt 1500 ]; then echo '{TITLE}'; fi")
assert (batch.returncode, batch.stdout) == (1, "1 finished, 1 set aside\n"), batch
assert f"c1: set aside: the calculator complained: {TITLE}" in ship.logged(batch), batch

batch = run_opening_with([TITLE, NO_SHIP])
assert batch.returncode == 3 and f"never got ready: the calculator complained: {NO_SHIP}" in batch.stderr, batch
assert f"| {NO_SHIP}" in Path("out/failed-start.txt").read_text().splitlines()
assert ship.column("status") == ["pending", "pending"]
