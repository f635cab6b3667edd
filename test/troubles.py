#!/usr/bin/env python3
"""Tries each kind of trouble once, from the command line to results.csv, on a real terminal."""
from pathlib import Path

import ship
from ship import CHOICES, PROMPTS, expect, resume, write

SH = ["sh", "calc.sh"]

# One case crashes once and another hangs. --retry types just the one that was set aside.
write([700, 1650, 900], {"W": CHOICES["W"] + """
  if grep -qxF "$t" closed; then echo "*** $t T WAS TYPED AGAIN"; fi
  if [ "$t" = 700 ] && [ ! -e crashed ]; then : > crashed; exit 1; fi
  if grep -qxF "$t" hangs; then sleep 30; fi"""})
Path("closed").write_text("")
Path("hangs").write_text("1650\n")
expect(["2700", "the calculator hung (no question within 2s)", "2900"], *SH, timeout="2s")
Path("closed").write_text("700\n900\n")
Path("hangs").write_text("")
assert resume("--retry", *SH) == ["2700", "3650", "2900"]

# The second escape key leads to another menu, which is left by its own keys.
write([1650, 900], {"W": CHOICES["W"] + """
  if [ "$t" -gt 1500 ]; then
    while printf 'OVERRIDE CODE? '; read -r x && [ "$x" != X ]; do :; done
    while printf 'TANK MENU? '; read -r x && [ "$x" != 0 ]; do :; done
  fi"""}, prompts=PROMPTS | {"tanks": "TANK MENU?"}, escape_keys=["Q<enter>", "X<enter>"], menus={"tanks": "0<enter>"})
expect(["unfamiliar question in place of menu: OVERRIDE CODE?", "2900"], *SH)
assert ship.starts() == 1

# The second time, the question goes on after a pause.
write([900, 1650], {"W": """printf 'WEIGHT? '
  if [ "$asked" ]; then sleep 1; printf 'IN POUNDS? '; fi
  asked=yes; read -r t; [ "$t" = Q ] || s=$((s + t))"""})
expect(["2900", "unfamiliar question in place of weight: WEIGHT? IN POUNDS?"], *SH)

# A complaint's figure fills its field, which is set to the left.
write([1650, 900], {"W": r"""printf 'WEIGHT? '; read -r t
  if [ "$t" -gt 1500 ]; then printf 'WEIGHT %-4dT IGNORED\n' "$t"; else s=$((s + t)); fi"""},
      complaints=["WEIGHT {} T IGNORED"])
expect([ship.complained("WEIGHT 1650T IGNORED"), "2900"], *SH)

# The menu takes a single key, and the weight a whole line.
write([1650, 900], clear=[{"at": "menu", "type": "Z", "shows": ["ITEMS 0"]}],
      case=[{"at": "menu", "type": "W"}, ship.step("weight", "{t}"), ship.REPORT | {"type": "R"}])
by_line = Path("calc.sh").read_text()
assert "read -r c;" in by_line
Path("calc.sh").write_text(by_line.replace("read -r c;", "read -r -n1 c && echo;"))
expect(["3650", "2900"])

# No step types this column.
write([])
Path("cases.csv").write_text("case,t,ice_t\nWinter,900,40\n")
batch = ship.run(*SH)
assert (batch.returncode, batch.stdout) == (2, "") and "ice_t" in batch.stderr, batch

# The calculator isn't there.
write([1650, 900])
batch = ship.run("./no-such-calculator")
assert (batch.returncode, batch.stdout) == (3, "") and "no-such-calculator" in batch.stderr, batch
assert ship.column("status") == ["pending", "pending"]
