#!/usr/bin/env python3
"""Tries calculators that rewrite their lines, through the built program."""
from ship import expect, write

IGNORED = "the calculator complained: *** WEIGHT IGNORED"
UNSHOWN = "the calculator didn't show DISPLACEMENT {d} T"

# A figure is written over, a complaint takes the place of other text, and a confirmation is erased.
write([700, 700, 1650, 700], {
    "Z": r"printf '\033[sITEMS 0'; [ $s = 0 ] || printf '\033[u\033[K\nLOCKED'; echo",
    "W": r"""printf 'WEIGHT? '; read -r t
       if [ "$t" -gt 1500 ]; then printf '\0337CHECKING\0338\033[K*** WEIGHT IGNORED\n'; else s=$((s + t)); fi""",
    "R": r"printf 'DISPLACEMENT \033[s2000\033[u%d T\n' $((2000 + s))",
})
expect(["2700", "2700", IGNORED, "2700"], "sh", "calc.sh")

for printed, outcome in [
    (r"DISPLACEMENT 2000\e[14`2700 T", "2700"),
    (r"DISPLACEMENT 12700 T\e[7D\e[P", "2700"),
    (r"DISPLACEMENT 700 T\e[5D\e[@2", "2700"),
    (r"DISPLACEMENT 270\e[1b T", "2700"),
    (r"DISPLACEMENT \e[1;32m2700\e[0m T", "2700"),
    (r"DISPLACEMENT 2000 T\r\e[40X", UNSHOWN),
    (r"DISPLACEMENT 2000 T\e[1;1;24;80$z", UNSHOWN),
    (r"DISPLACEMENT 2000 T\nCHECKING\eE*** WEIGHT IGNORED", IGNORED),
]:
    write([700], {"R": rf"printf '{printed}\n'"})
    expect([outcome])

# With no echo, a reply goes on along its question's row, so its columns count from there.
write([700], {"W": "printf 'WEIGHT? '; read -r t; stty -echo", "R": r"printf 'DISPLACEMENT 2000 T\e[20`2700 T\n'"})
expect(["2700"])
