#!/usr/bin/env python3
"""Builds cases from loads, for a calculator that complains unless it was typed just what's expected."""
import sys
from pathlib import Path

import ship
from ship import REPORT, step

# The size of the last batch.
CASES, ITEMS = map(int, sys.argv[1:]) if len(sys.argv) > 1 else (2, 150)

ship.write_calculator({
    "Z": "log=; " + ship.CHOICES["Z"],
    "W": """printf 'WEIGHT? '; read -r t
       s=$((s + t))
       if [ "$t" -gt 1500 ]; then printf 'OVERRIDE CODE? '; read -r x; continue; fi
       printf 'VCG? '; read -r v; log="$log W$t/$v"; echo "ADDED $t T, MOMENT $((t * v))" """,
    "T": """printf 'TANK? '; read -r n; printf 'PERCENT? '; read -r p
       if [ "$p" -gt 100 ]; then echo '*** OUT OF RANGE'; continue; fi
       if [ "$p" = 13 ] && [ ! -e crashed ]; then : > crashed; exit 1; fi
       s=$((s + 3 * p)); log="$log $n=$p"; echo "HOLDS $((3 * p)) T" """,
    "D": """printf 'TANK, DENSITY? '; read -r n; log="$log D$n" """,
    "R": """grep -qxF "typed:$log" expected || echo "*** NOT EXPECTED:$log"; """ + ship.CHOICES["R"],
})


def only_if(column, block):
    return {**block, "steps": [{**each, "if": column} for each in block["steps"]]}


WEIGHTS = {"each": "weight", "steps": [
    step("menu", "W"), step("weight", "{t}"), step("vcg", "{vcg}", "ADDED {tonnes} T, MOMENT {moment}")]}
TANKS = {"each": "tank", "steps": [
    step("menu", "T"), step("tank", "{item:text}"), step("pct", "{pct}", "HOLDS {tonnes} T")]}
DENSITIES = {"each": "tank", "steps": [step("menu", "D"), step("density", "{item:text},{density}")]}


def begin(*blocks):
    """Starts afresh, with a description that has these blocks."""
    ship.remove_results()
    prompts = ship.PROMPTS | {"vcg": "VCG?", "tank": "TANK?", "pct": "PERCENT?", "density": "TANK, DENSITY?"}
    ship.write_description(ship.described(prompts=prompts, case=[*blocks, REPORT], ignore_columns=["notes"]))


def log_of(code, cases, items, typed):
    """Runs these tables, and returns what was logged. `typed` has what each case may have on board."""
    Path("cases.csv").write_text(cases)
    Path("items.csv").write_text(items)
    Path("expected").write_text("".join(f"typed: {each}".strip() + "\n" for each in typed))
    batch = ship.run("--items", "items.csv", "sh", "calc.sh")
    assert batch.returncode == code, batch
    print(batch.stderr)
    return ship.logged(batch)


begin(WEIGHTS, TANKS)
cases = """case,loads,notes
Lightship,,
Grain out,Departure; Grain;,
Grain in,Grain;Arrival,
Mixed,Timber ; Grain ; Departure,deck cargo first
"""
assert len(log_of(0, cases, """load,kind,item,t,vcg,pct,notes
Grain,weight,Hold 2,700,4,,
Departure,tank,FO1,,,98,
Timber,weight,Deck,150,9,,
,,,,,,
Grain,weight,Hold 1,650,3,,
Arrival,tank,FO1,,,10,
Departure,weight,Stores,20,7,,to be weighed
""", ["", "W20/7 W700/4 W650/3 FO1=98", "W700/4 W650/3 FO1=10", "W150/9 W700/4 W650/3 W20/7 FO1=98"])) == 4

# Only the case whose load has changed is run again.
assert log_of(1, cases, """load,kind,item,t,vcg,pct,notes
Arrival,tank,FO1,,,104,
Timber,weight,Deck,150,9,,
Departure,tank,FO1,,,98,
Departure,weight,Stores,20,7,,weighed
Grain,weight,Hold 2,700,4,,
Grain,weight,Hold 1,650,3,,
""", []) == ["Grain in: set aside: tank FO1 of load Arrival: the calculator complained: *** OUT OF RANGE"]
assert Path("out/item-results.csv").read_text() == """case,load,kind,item,tonnes,moment
Grain out,Departure,tank,FO1,294,
Grain out,Departure,weight,Stores,20,140
Grain out,Grain,weight,Hold 2,700,2800
Grain out,Grain,weight,Hold 1,650,1950
Mixed,Timber,weight,Deck,150,1350
Mixed,Grain,weight,Hold 2,700,2800
Mixed,Grain,weight,Hold 1,650,1950
Mixed,Departure,tank,FO1,294,
Mixed,Departure,weight,Stores,20,140
"""

begin(WEIGHTS, only_if("pct", TANKS))
logged = log_of(1, """case,loads
No such load,grain
One tank twice,Departure;Arrival
One load twice,Grain;Grain
Not a number,Slip
Stray cell,Stray
All skipped,Unsounded
Good,Grain;Departure
""", """load,kind,item,t,vcg,pct
Grain,weight,No 1,700,4,
Departure,tank,No 1,,,98
Arrival,tank,No 1,,,10
Slip,weight,Coils,"1,200",2,
Stray,tank,Forepeak,45,,50
Unsounded,tank,Aftpeak,,,
""", ["W700/4 No 1=98"])
assert [line.split(": set aside: nothing was typed: ")[-1] for line in logged] == [
    "the load grain has no items",
    "tank No 1 of load Arrival: the case already has it from load Departure",
    "weight No 1 of load Grain: the case already has it from load Grain",
    "weight Coils of load Slip: t isn't a number: 1,200",
    "tank Forepeak of load Stray: t is filled in, but no block of its kind uses it",
    "tank Aftpeak of load Unsounded: blank cells skip all of its steps",
    "Good: finished",
]

begin(WEIGHTS, TANKS, only_if("sea", DENSITIES))
assert log_of(1, """case,loads,density
Crashes once,Grain;Ballast,1.025
Over the limit,Grain;Project,
In the river,Ballast,1.000
No tank takes the density,Grain,1.025
""", """load,kind,item,t,vcg,pct,sea
Grain,weight,Hold 1,700,4,,
Ballast,tank,WB1,,,100,yes
Ballast,tank,FW1,,,50,
Ballast,tank,WB2,,,13,yes
Project,weight,Transformer,1650,9,,
Project,weight,Cradle,30,8,,
""", ["W700/4 WB1=100 FW1=50 WB2=13 DWB1,1.025 DWB2,1.025", "WB1=100 FW1=50 WB2=13 DWB1,1.000 DWB2,1.000"]) == [
    "Crashes once: finished",
    "Over the limit: set aside: weight Transformer of load Project: unfamiliar question in place of vcg: OVERRIDE CODE?",
    "In the river: finished",
    "No tank takes the density: set aside: nothing was typed: density is filled in, but there's no tank to type it for",
]
assert Path("crashed").exists()

for cases, extra_row, culprit in [
    ("case,loads\nLoaded,Grain", "Grian,weight,Hold 2,650,3,", "Grian"),
    ("case,loads\nLoaded,Grain", "Grain,wieght,Hold 2,650,3,", "wieght"),
    ("case,loads,vcg\nLoaded,Grain,5", "", "vcg"),
]:
    begin(WEIGHTS, TANKS)
    [refusal] = log_of(2, cases, "load,kind,item,t,vcg,pct\nGrain,weight,Hold 1,700,4,\n" + extra_row, [])
    assert culprit in refusal and ship.starts() == 0

# Each case has a long load of its own, whose rows are spread through the table.
begin(WEIGHTS)
loads = [[(7 * case + item) % 1500 for item in range(ITEMS)] for case in range(CASES)]
tables = (
    "case,loads\n" + "".join(f"c{case},L{case}\n" for case in range(CASES)),
    "load,kind,item,t,vcg\n"
    + "".join(f"L{case},weight,{item},{loads[case][item]},2\n" for item in range(ITEMS) for case in range(CASES)),
)
weights = [str(tonnes) for load in loads for tonnes in load]
log_of(0, *tables, [" ".join(f"W{tonnes}/2" for tonnes in load) for load in loads])
assert ship.column("tonnes", "item-results.csv") == weights

# They're all kept after an edit.
Path("prompts.json").write_text(Path("prompts.json").read_text().replace("{tonnes}", "{added}"))
assert log_of(0, *tables, []) == []
assert ship.column("added", "item-results.csv") == weights
