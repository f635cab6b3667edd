#!/usr/bin/env python3
"""Runs a batch again with --silence, or after an edit is undone, on a real terminal."""
from pathlib import Path

from ship import PROMPTS, REPORT, WEIGH, complained, expect, resume, step, write

# It listens while it pauses, so only silence shows that its question isn't over.
write([700], {"W": "printf 'WEIGHT? '; read -r -t 1 t; printf 'IN POUNDS? '; [ $t ] || read -r t; echo"})
expect(["2000"])
assert resume("--silence", "2s", "bash", "calc.sh", timeout="5s") == [
    "unfamiliar question in place of weight: WEIGHT? IN POUNDS?"
]


def voyage(tank, closed):
    """Only the third case fills a tank, by the choice `tank`. The closed weights draw a complaint."""
    write([], {
        "W": """printf 'WEIGHT? '; read -r t
           if grep -qxF "$t" closed; then echo "*** $t T IS CLOSED"; else s=$((s + t)); fi""",
        "T|TANK": "printf 'PERCENT? '; read -r p; s=$((s + 3 * p))",
    }, prompts=PROMPTS | {"percent": "PERCENT?"}, case=[
        *WEIGH,
        step("menu", tank) | {"if": "fuel"},
        step("percent", "{fuel}") | {"if": "fuel"},
        REPORT,
    ])
    Path("cases.csv").write_text("case,t,fuel\nLight,100,\nGrain,700,\nVoyage,900,98\n")
    Path("closed").write_text("".join(f"{t}\n" for t in closed))


def closed(t):
    return complained(f"*** {t} T IS CLOSED")


voyage("T", [900])
expect(["2100", "2700", closed(900)], "sh", "calc.sh")
voyage("TANK", [100, 700])
assert resume("sh", "calc.sh") == ["2100", "2700", "3194"]
voyage("T", [100, 700])
assert resume("--silence", "200ms", "sh", "calc.sh") == [closed(100), closed(700), "3194"]
