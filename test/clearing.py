#!/usr/bin/env python3
"""Tries calculators that fail to clear, through the built program."""
from pathlib import Path

import ship

COUNT = 'echo "ITEMS $items"'
RELOAD = "if [ -f scratch ]; then . ./scratch; fi"


def outcome(shows, clearing, opening=""):
    """Runs two cases on a calculator that's cleared by the script `clearing`. Returns their
    displacements, the exit code and how many calculators were started."""
    weigh = ship.CHOICES["W"] + '; items=$((items + 1)); echo "items=$items s=$s" > scratch'
    ship.write([12, 5], {"Z": clearing, "W": weigh}, f"items=0; {opening}", clear=[ship.step("menu", "Z", shows)])
    ship.remove_results()
    Path("scratch").unlink(missing_ok=True)
    batch = ship.run("sh", "calc.sh")
    return ship.column("d") if Path("out/results.csv").exists() else [], batch.returncode, ship.starts()


assert outcome("ITEMS {}", f"items=0 s=0; {COUNT}") == (["2012", "2005"], 0, 1)
assert outcome("ITEMS {}", COUNT) == (["2012", "2005"], 0, 2)
assert outcome("ITEMS {:text}", COUNT) == ([], 2, 0)
assert outcome("ITEMS 0", f"echo 'ITEMS 0'; {COUNT}") == (["2012", "2005"], 0, 2)
assert outcome("ITEMS {}", r'printf "ITEMS 0\033[D$items\n"') == (["2012", "2005"], 0, 2)

# Even a fresh one isn't clear if it reloads the last one's weights, so the batch has to stop.
assert outcome("ITEMS {}", COUNT, RELOAD) == (["2012", ""], 3, 6)
assert outcome("ITEMS 0", f"echo 'ITEMS 0'; {COUNT}", RELOAD) == (["2012", ""], 3, 6)

# A text hole couldn't notice that, so it's refused.
assert outcome("ITEMS {:text}", COUNT, RELOAD) == ([], 2, 0)
