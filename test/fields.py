#!/usr/bin/env python3
"""Tries calculators that take their keys one at a time, on a real terminal."""
import time
from pathlib import Path

from ship import REPORT, expect, step, write

LIMIT = "OVER THE LIMIT. KEEP IT (Y/N)?"


def early(question, keys="1650<enter>"):
    return f"the calculator asked a question before it had taken all of {keys}: {question}"


def weigh(reading, asking=rf"\n{LIMIT} "):
    return {"W": f"""printf 'WEIGHT? '; {reading}
      if [ "$t" -gt 1500 ]; then printf '{asking}'; read -r a; echo "$a" >> answers; [ "$a" = Y ] || t=0; fi
      s=$((s + t))"""}


def answers():
    typed = Path("answers").read_text()
    Path("answers").unlink()
    return typed


# The field moves on by itself after four characters, with or without an echo.
for reading in ["read -r -n4 t", "read -r -s -n4 t; echo", "read -r -n4 t; sleep 0.3"]:
    write([700, 1650, 900], weigh(reading))
    expect(["2700", early(LIMIT), "2900"])
    assert answers() == "Q\n"

# The question may come on the answer's own row, or be a known one.
for asking, question in [(f" {LIMIT}", f"1650 {LIMIT}"), (rf"\r\e[K{LIMIT}", LIMIT), (r"\nWEIGHT? ", "WEIGHT?")]:
    write([1650, 900], weigh("read -r -n4 t", asking))
    expect([early(question), "2900"])
    assert answers() == "Q\n"

# Each key waits for the silence, and has all of the timeout.
write([700, 1650], weigh("read -r -n4 t"))
expect(["2700", early(LIMIT)], "--silence", "1s", "bash", "calc.sh", timeout="2500ms")
assert answers() == "Q\n"

# Neither readline's echo, even of an answer that it has to scroll, nor a redrawn field is a question.
redraw = r"""t=; while read -r -s -n1 k; [ -n "$k" ]; do t=$t$k; printf '\r\e[KWEIGHT? [%6s]\b' $t; done; echo"""
write([700, 1650], {"W": f"printf 'WEIGHT? '; {redraw}; s=$t"})
expect(["2700", "3650"])
write([700, "0" * 150 + "1650"], {"W": "read -r -e -p 'WEIGHT? ' t; s=$((10#$t))"})
expect(["2700", "3650"])
write([700], {"W": "read -r -e -p 'WEIGHT? ' t; s=${t##* }"},
      case=[step("menu", "W"), step("weight", "Grain in hold 1? " * 10 + "{t}"), REPORT])
expect(["2700"])

# A calculator that takes whole lines gets them at once. One key at a time, these would take minutes.
write(["0" * 4000 + "700"] * 3, {"W": "printf 'WEIGHT? '; read -r t; s=$((10#$t))"})
began = time.monotonic()
expect(["2700"] * 3)
assert time.monotonic() - began < 30
