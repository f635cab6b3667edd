#!/usr/bin/env python3
"""Tries calculators that take their keys one at a time, on a real terminal."""
from pathlib import Path

from ship import expect, step, write

LIMIT = "OVER THE LIMIT. KEEP IT (Y/N)?"


def early(question, keys="1650<enter>"):
    return f"the calculator asked a question before it had taken all of {keys}: {question}"


def weigh(reading, asking=rf"\n{LIMIT} "):
    return {"W": f"""printf 'WEIGHT? '; {reading}
      if [ "$t" -gt 1500 ]; then printf '{asking}'; read -r a; echo "$a" >> answers; [ "$a" = Y ] || t=0; fi
      s=$((s + t))"""}


def answers():
    typed = Path("answers").read_text()
    Path("answers").unlink()
    return typed


# The field moves on by itself after four characters, with or without an echo.
for reading in ["read -r -n4 t", "read -r -s -n4 t; echo", "read -r -n4 t; sleep 0.3"]:
    write([700, 1650, 900], weigh(reading))
    expect(["2700", early(LIMIT), "2900"])
    assert answers() == "Q\n"
