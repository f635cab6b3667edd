"""What several scripts share: a small calculator for a ship that weighs 2000 t empty."""
import csv
import json
import os
import shutil
import subprocess
from pathlib import Path

CHOICES = {
    "Z": "s=0; echo 'ITEMS 0'",
    "W": "printf 'WEIGHT? '; read -r t; s=$((s + t))",
    "R": 'echo "DISPLACEMENT $((2000 + s)) T"',
}


def step(at, keys, *shows):
    return {"at": at, "type": keys + "<enter>", "shows": shows}


def write(weights, choices={}, **described):
    """Writes a case for each weight, with calc.sh and its description."""
    Path("cases.csv").write_text("case,t\n" + "".join(f"c{at},{t}\n" for at, t in enumerate(weights)))
    arms = "".join(f"  {choice}) {script};;\n" for choice, script in (CHOICES | choices).items())
    Path("calc.sh").write_text(f"s=0\nwhile printf '\\nMENU? '; read -r c; do case $c in\n{arms}esac; done\n")
    Path("prompts.json").write_text(json.dumps({
        "prompts": {"menu": "MENU?", "weight": "WEIGHT?"},
        "home": "menu",
        "escape_keys": ["Q<enter>"],
        "complaints": ["*** {:text}"],
        "clear": [step("menu", "Z", "ITEMS 0")],
        "case": [step("menu", "W"), step("weight", "{t}"), step("menu", "R", "DISPLACEMENT {d} T")],
    } | described))


def resume(*command, timeout="20s"):
    """Returns each case's displacement, or why it was set aside."""
    options = f"run --cases cases.csv --prompts prompts.json --out out --timeout {timeout}".split()
    batch = subprocess.run([os.environ["PROGRAM"], *options, *command], capture_output=True, text=True)
    assert batch.returncode < 2, batch
    with open("out/results.csv") as results:
        rows = list(csv.DictReader(results))
    assert batch.returncode == any(row["reason"] for row in rows), batch
    return [row["d"] or row["reason"] for row in rows]


def expect(outcomes, *command, **options):
    """Runs the batch in a new output folder."""
    shutil.rmtree("out", ignore_errors=True)
    got = resume(*(command or ["bash", "calc.sh"]), **options)
    assert got == outcomes, (got, outcomes, command, Path("calc.sh").read_text())
