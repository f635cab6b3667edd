#!/usr/bin/env python3
"""Builds cases from loads, for a calculator that complains unless it was typed just what's expected."""
import csv
import json
import os
import shutil
import subprocess
import sys
from pathlib import Path

# The size of the last batch.
CASES, ITEMS = map(int, sys.argv[1:]) if len(sys.argv) > 1 else (2, 150)

Path("calc.sh").write_text(r"""s=0; log=
: > started
while printf 'MENU? '; read -r c; do
  case $c in
    Z) s=0; log=; echo 'ITEMS 0';;
    W) printf 'WEIGHT? '; read -r t
       s=$((s + t))
       if [ "$t" -gt 1500 ]; then printf 'OVERRIDE CODE? '; read -r x; continue; fi
       printf 'VCG? '; read -r v; log="$log W$t/$v"; echo "ADDED $t T, MOMENT $((t * v))";;
    T) printf 'TANK? '; read -r n; printf 'PERCENT? '; read -r p
       if [ "$p" -gt 100 ]; then echo '*** OUT OF RANGE'; continue; fi
       if [ "$p" = 13 ] && [ ! -e crashed ]; then : > crashed; exit 1; fi
       s=$((s + 3 * p)); log="$log $n=$p"; echo "HOLDS $((3 * p)) T";;
    D) printf 'TANK, DENSITY? '; read -r n; log="$log D$n";;
    R) grep -qxF "typed:$log" expected || echo "*** NOT EXPECTED:$log"
       echo "DISPLACEMENT $((2000 + s)) T";;
  esac
done
""")


def step(at, keys, *shows):
    return {"at": at, "type": keys + "<enter>", "shows": shows}


def only_if(column, block):
    return {**block, "steps": [{**each, "if": column} for each in block["steps"]]}


WEIGHTS = {"each": "weight", "steps": [
    step("menu", "W"), step("weight", "{t}"), step("vcg", "{vcg}", "ADDED {tonnes} T, MOMENT {moment}")]}
TANKS = {"each": "tank", "steps": [
    step("menu", "T"), step("tank", "{item:text}"), step("pct", "{pct}", "HOLDS {tonnes} T")]}
DENSITIES = {"each": "tank", "steps": [step("menu", "D"), step("density", "{item:text},{density}")]}


def begin(*blocks):
    """Starts afresh, with a description that has these blocks."""
    shutil.rmtree("out", ignore_errors=True)
    Path("started").unlink(missing_ok=True)
    Path("prompts.json").write_text(json.dumps({
        "prompts": {"menu": "MENU?", "weight": "WEIGHT?", "vcg": "VCG?", "tank": "TANK?", "pct": "PERCENT?",
                    "density": "TANK, DENSITY?"},
        "home": "menu",
        "escape_keys": ["Q<enter>"],
        "complaints": ["*** {:text}"],
        "clear": [step("menu", "Z", "ITEMS 0")],
        "case": [*blocks, step("menu", "R", "DISPLACEMENT {d} T")],
        "ignore_columns": ["notes"],
    }))


def run(code, cases, items, typed):
    """Returns the lines that were logged. `typed` has what each case may have on board."""
    Path("cases.csv").write_text(cases)
    Path("items.csv").write_text(items)
    Path("expected").write_text("".join(f"typed: {each}".strip() + "\n" for each in typed))
    options = "--cases cases.csv --items items.csv --prompts prompts.json --out out sh calc.sh"
    batch = subprocess.run([os.environ["PROGRAM"], "run", *options.split()], capture_output=True, text=True)
    assert batch.returncode == code, batch
    print(batch.stderr)
    return [line.split(" ", 1)[1] for line in batch.stderr.splitlines()]


begin(WEIGHTS, TANKS)
cases = """case,loads,notes
Lightship,,
Grain out,Departure; Grain;,
Grain in,Grain;Arrival,
Mixed,Timber ; Grain ; Departure,deck cargo first
"""
assert len(run(0, cases, """load,kind,item,t,vcg,pct,notes
Grain,weight,Hold 2,700,4,,
Departure,tank,FO1,,,98,
Timber,weight,Deck,150,9,,
,,,,,,
Grain,weight,Hold 1,650,3,,
Arrival,tank,FO1,,,10,
Departure,weight,Stores,20,7,,to be weighed
""", ["", "W20/7 W700/4 W650/3 FO1=98", "W700/4 W650/3 FO1=10", "W150/9 W700/4 W650/3 W20/7 FO1=98"])) == 4

# Only the case whose load has changed is run again.
assert run(1, cases, """load,kind,item,t,vcg,pct,notes
Arrival,tank,FO1,,,104,
Timber,weight,Deck,150,9,,
Departure,tank,FO1,,,98,
Departure,weight,Stores,20,7,,weighed
Grain,weight,Hold 2,700,4,,
Grain,weight,Hold 1,650,3,,
""", []) == ["Grain in: set aside: tank FO1 of load Arrival: the calculator complained: *** OUT OF RANGE"]
assert Path("out/item-results.csv").read_text() == """case,load,kind,item,tonnes,moment
Grain out,Departure,tank,FO1,294,
Grain out,Departure,weight,Stores,20,140
Grain out,Grain,weight,Hold 2,700,2800
Grain out,Grain,weight,Hold 1,650,1950
Mixed,Timber,weight,Deck,150,1350
Mixed,Grain,weight,Hold 2,700,2800
Mixed,Grain,weight,Hold 1,650,1950
Mixed,Departure,tank,FO1,294,
Mixed,Departure,weight,Stores,20,140
"""

begin(WEIGHTS, only_if("pct", TANKS))
logged = run(1, """case,loads
No such load,grain
One tank twice,Departure;Arrival
One load twice,Grain;Grain
Not a number,Slip
Stray cell,Stray
All skipped,Unsounded
Good,Grain;Departure
""", """load,kind,item,t,vcg,pct
Grain,weight,No 1,700,4,
Departure,tank,No 1,,,98
Arrival,tank,No 1,,,10
Slip,weight,Coils,"1,200",2,
Stray,tank,Forepeak,45,,50
Unsounded,tank,Aftpeak,,,
""", ["W700/4 No 1=98"])
assert [line.split(": set aside: nothing was typed: ")[-1] for line in logged] == [
    "the load grain has no items",
    "tank No 1 of load Arrival: the case already has it from load Departure",
    "weight No 1 of load Grain: the case already has it from load Grain",
    "weight Coils of load Slip: t isn't a number: 1,200",
    "tank Forepeak of load Stray: t is filled in, but no block of its kind uses it",
    "tank Aftpeak of load Unsounded: blank cells skip all of its steps",
    "Good: finished",
]

begin(WEIGHTS, TANKS, only_if("sea", DENSITIES))
assert run(1, """case,loads,density
Crashes once,Grain;Ballast,1.025
Over the limit,Grain;Project,
In the river,Ballast,1.000
No tank takes the density,Grain,1.025
""", """load,kind,item,t,vcg,pct,sea
Grain,weight,Hold 1,700,4,,
Ballast,tank,WB1,,,100,yes
Ballast,tank,FW1,,,50,
Ballast,tank,WB2,,,13,yes
Project,weight,Transformer,1650,9,,
Project,weight,Cradle,30,8,,
""", ["W700/4 WB1=100 FW1=50 WB2=13 DWB1,1.025 DWB2,1.025", "WB1=100 FW1=50 WB2=13 DWB1,1.000 DWB2,1.000"]) == [
    "Crashes once: finished",
    "Over the limit: set aside: weight Transformer of load Project: unfamiliar question in place of vcg: OVERRIDE CODE?",
    "In the river: finished",
    "No tank takes the density: set aside: nothing was typed: density is filled in, but there's no tank to type it for",
]
assert Path("crashed").exists()

for cases, extra_row, culprit in [
    ("case,loads\nLoaded,Grain", "Grian,weight,Hold 2,650,3,", "Grian"),
    ("case,loads\nLoaded,Grain", "Grain,wieght,Hold 2,650,3,", "wieght"),
    ("case,loads,vcg\nLoaded,Grain,5", "", "vcg"),
]:
    begin(WEIGHTS, TANKS)
    [refusal] = run(2, cases, "load,kind,item,t,vcg,pct\nGrain,weight,Hold 1,700,4,\n" + extra_row, [])
    assert culprit in refusal and not Path("started").exists()

# Each case has a long load of its own, whose rows are spread through the table.
begin(WEIGHTS)
loads = [[(7 * case + item) % 1500 for item in range(ITEMS)] for case in range(CASES)]
tables = (
    "case,loads\n" + "".join(f"c{case},L{case}\n" for case in range(CASES)),
    "load,kind,item,t,vcg\n"
    + "".join(f"L{case},weight,{item},{loads[case][item]},2\n" for item in range(ITEMS) for case in range(CASES)),
)


def expect_weights(column):
    with open("out/item-results.csv") as results:
        assert [int(row[column]) for row in csv.DictReader(results)] == [tonnes for load in loads for tonnes in load]


run(0, *tables, [" ".join(f"W{tonnes}/2" for tonnes in load) for load in loads])
expect_weights("tonnes")

# They're all kept after an edit.
Path("prompts.json").write_text(Path("prompts.json").read_text().replace("{tonnes}", "{added}"))
assert run(0, *tables, []) == []
expect_weights("added")
