#!/usr/bin/env python3
"""Edits the description between runs, with a calculator that complains if a closed case is typed."""
import csv
import json
import os
import shutil
import subprocess
from pathlib import Path

Path("calc.sh").write_text(r"""s=0
: > started
while printf 'MENU? '; read -r c; do
  case $c in
    Z|ZERO) s=0; echo 'ITEMS 0';;
    N) printf 'NAME? '; read -r name
       if grep -qxF "$name" closed; then echo "*** $name WAS TYPED AGAIN"; fi;;
    W) printf 'WEIGHT? '; read -r t
       if [ "$t" -gt 1500 ]; then printf 'OVERRIDE CODE? '; read -r x; [ "$x" = 77 ] || continue; fi
       s=$((s + t)); echo "ADDED $t T";;
    T|TANK) printf 'PERCENT? '; read -r p; s=$((s + 3 * p)); echo "HOLDS $((3 * p)) T";;
    R) if [ "$name" = Timber ]; then printf 'MORE? '; read -r x; fi
       echo "DISPLACEMENT $((2000 + s)) T";;
  esac
done
""")


def step(at, keys, *shows):
    return {"at": at, "type": keys + "<enter>", "shows": shows}


OVERRIDE = {**step("override", "{code}"), "if": "code"}
NAME = [step("menu", "N"), step("name", "{case:text}")]
REPORT = step("menu", "R", "DISPLACEMENT {d} T")


def described(*steps):
    return {
        "prompts": {"menu": "MENU?", "name": "NAME?", "weight": "WEIGHT?", "pct": "PERCENT?"},
        "home": "menu",
        "escape_keys": ["Q<enter>"],
        "complaints": ["*** {:text}"],
        "clear": [step("menu", "Z", "ITEMS 0")],
        "case": [*NAME, *steps, REPORT],
    }


def run(description, closed, finished, set_aside, options="", **layout):
    """Returns the names of the cases that were typed."""
    Path("prompts.json").write_text(json.dumps(description, **layout))
    Path("closed").write_text("".join(name + "\n" for name in closed))
    Path("started").unlink(missing_ok=True)
    arguments = f"run --cases cases.csv {options} --prompts prompts.json --out out sh calc.sh".split()
    batch = subprocess.run([os.environ["PROGRAM"], *arguments], capture_output=True, text=True)
    assert batch.stdout == f"{finished} finished, {set_aside} set aside\n", batch
    assert batch.returncode == (1 if set_aside else 0), batch
    typed = [line.split(" ", 1)[1].split(":")[0] for line in batch.stderr.splitlines()]
    assert Path("started").exists() == bool(typed)
    return typed


def column(name, table="results.csv"):
    with open(f"out/{table}") as results:
        return [row[name] for row in csv.DictReader(results)]


Path("cases.csv").write_text("case,t\nLight,100\nHeavy,1650\nGrain,700\n")
description = described(step("menu", "W"), step("weight", "{t}"))
assert run(description, [], 2, 1) == ["Light", "Heavy", "Grain"]
transcripts = {name: Path("out", name).read_text() for name in column("transcript")[::2]}

# The layout, and an escape key.
description["escape_keys"].append("<esc><enter>")
assert run(description, ["Light", "Grain"], 2, 1, indent=1, sort_keys=True) == ["Heavy"]
assert "OVERRIDE" in column("reason")[1]

# A step that brings a new column.
description["prompts"]["override"] = "OVERRIDE CODE?"
description["case"].insert(-1, OVERRIDE)
Path("cases.csv").write_text("case,t,code\nLight,100,\nHeavy,1650,77\nGrain,700,\n")
assert run(description, ["Light", "Grain"], 3, 0) == ["Heavy"]

# A new standing answer.
description["prompts"]["more"] = "MORE?"
description["standing_answers"] = {"more": "<enter>"}
Path("cases.csv").write_text("case,t,code\nLight,100,\nHeavy,1650,77\nGrain,700,\nTimber,150,\n")
assert run(description, ["Light", "Heavy", "Grain"], 4, 0) == ["Timber"]
assert column("d") == ["2100", "3650", "2700", "2150"]
assert {name: Path("out", name).read_text() for name in column("transcript")[::2]} == transcripts

# A new result is read from the saved replies, and a new complaint only reruns the case that drew it.
description["case"][-1] = step("menu", "R", "DISPLACEMENT {tonnes} {unit:text}")
assert run(description, [], 4, 0) == []
assert column("tonnes") == ["2100", "3650", "2700", "2150"] and column("unit") == ["T"] * 4
assert run({**description, "complaints": ["*** {:text}", "ADDED 700 T"]}, [], 3, 1) == ["Grain"]
assert run(description, [], 4, 0) == ["Grain"]

# The keys of `clear`, and then those of a standing answer.
everything = ["Light", "Heavy", "Grain", "Timber"]
description["clear"] = [step("menu", "ZERO", "ITEMS 0")]
assert run(description, ["Light", "Heavy"], 2, 2) == everything
description["standing_answers"] = {"more": "Y<enter>"}
assert run(description, everything, 0, 4) == everything

shutil.rmtree("out")
Path("cases.csv").write_text("case,loads\nLightship,\nIn port,Grain\nDeparture,Grain; Bunkers\nHeavy lift,Project\n")
Path("items.csv").write_text("""load,kind,item,t,pct
Grain,weight,Hold 1,700,
Grain,weight,Hold 2,650,
Bunkers,tank,FO1,,98
Project,weight,Transformer,1650,
""")
weights = {"each": "weight", "steps": [step("menu", "W"), step("weight", "{t}")]}
tanks = {"each": "tank", "steps": [step("menu", "T"), step("pct", "{pct}", "HOLDS {tonnes} T")]}
description = described(weights, tanks)
assert len(run(description, [], 3, 1, "--items items.csv")) == 4
assert "Transformer" in column("reason")[3]

# One block gets a step that brings a new column, and the other gets other keys.
description["prompts"]["override"] = "OVERRIDE CODE?"
weights["steps"].append(OVERRIDE)
tanks["steps"][0] = step("menu", "TANK")
Path("items.csv").write_text("""load,kind,item,t,pct,code
Grain,weight,Hold 1,700,,
Grain,weight,Hold 2,650,,
Bunkers,tank,FO1,,98,
Project,weight,Transformer,1650,,77
""")
closed = ["Lightship", "In port", "Departure"]
assert run(description, closed, 3, 1, "--items items.csv") == ["Departure", "Heavy lift"]
assert column("item", "item-results.csv") == ["Hold 1", "Hold 2", "Transformer"]
