#!/usr/bin/env python3
"""Tries calculators that rewrite their lines, through the built program."""
from ship import complained, expect, expect_reply, unshown, write

IGNORED = complained("*** WEIGHT IGNORED")
ENDLESS = "the calculator printed without end"

# A figure is written over, a complaint takes the place of other text, and a confirmation is erased.
write([700, 700, 1650, 700], {
    "Z": r"printf '\033[sITEMS 0'; [ $s = 0 ] || printf '\033[u\033[K\nLOCKED'; echo",
    "W": r"""printf 'WEIGHT? '; read -r t
       if [ "$t" -gt 1500 ]; then printf '\0337CHECKING\0338\033[K*** WEIGHT IGNORED\n'; else s=$((s + t)); fi""",
    "R": r"printf 'DISPLACEMENT \033[s2000\033[u%d T\n' $((2000 + s))",
})
expect(["2700", "2700", IGNORED, "2700"], "sh", "calc.sh")

for printed, outcome in [
    (r"DISPLACEMENT 2000\e[14`2700 T", "2700"),
    (r"DISPLACEMENT 12700 T\e[7D\e[P", "2700"),
    (r"DISPLACEMENT 700 T\e[5D\e[@2", "2700"),
    (r"DISPLACEMENT 270\e[1b T", "2700"),
    (r"DISPLACEMENT \e[1;32m2700\e[0m T", "2700"),
    (r"DISPLACEMENT 2000 T\r\e[40X", unshown()),
    (r"DISPLACEMENT 2000 T\e[1;1;24;80$z", unshown()),
    (r"DISPLACEMENT 2000 T\nCHECKING\eE*** WEIGHT IGNORED", IGNORED),
]:
    write([700], {"R": rf"printf '{printed}\n'"})
    expect([outcome])

# With no echo, a reply goes on along its question's row, so its columns count from there.
write([700], {"W": "printf 'WEIGHT? '; read -r t; stty -echo", "R": r"printf 'DISPLACEMENT 2000 T\e[20`2700 T\n'"})
expect(["2700"])

# What's rubbed out or written over may be a complaint, but isn't the result.
expect_reply(complained("ERROR"), r"printf 'ERROR\b\b\b\b\b     \b\b\b\b\b'", complaint="ERROR")
expect_reply(unshown(), r"printf 'DISPLACEMENT 10 T\r\033[K'", shown="NO CONVERGENCE")
expect_reply("3650", r"printf 'DISPLACEMENT 10 T\r'")
expect_reply("1.25", r"printf 'GM 0.00\033[4D'", shows="GM {d}", shown="1.25")
expect_reply(unshown("GM {d}"), r"printf 'GM 1.25\b\b\b\b'", shows="GM {d}", shown="2")


def repeated(sequence, size):
    return rf"""yes "$(printf '{sequence}')" | tr -d '\n' | head -c {size}; echo"""


# A spinner may take up a whole reply at the end of a full line, but not of an endless one.
SPIN = r"\b/\b-"
expect_reply("3650", "printf %080d 1; " + repeated(SPIN, 1048000))
expect_reply(ENDLESS, "printf %0500000d 1; " + repeated(SPIN, 500000))

# Nor may the whole of an endless line be shifted again and again.
SHIFT = r"\033[@\033[P"
expect_reply("3650", r"printf '%060d\r' 1; " + repeated(SHIFT, 1047996))
expect_reply(ENDLESS, r"printf '%0500000d\r' 1; " + repeated(SHIFT, 499998))
