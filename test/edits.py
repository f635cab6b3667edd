#!/usr/bin/env python3
"""Edits the description between runs, with a calculator that complains if a closed case is typed."""
from pathlib import Path

import ship
from ship import REPORT, WEIGH, column, step

ship.write_calculator({
    "ZERO": ship.CHOICES["Z"],
    "N": """printf 'NAME? '; read -r name
       if grep -qxF "$name" closed; then echo "*** $name WAS TYPED AGAIN"; fi""",
    "W": """printf 'WEIGHT? '; read -r t
       if [ "$t" -gt 1500 ]; then printf 'OVERRIDE CODE? '; read -r x; [ "$x" = 77 ] || continue; fi
       s=$((s + t)); echo "ADDED $t T" """,
    "T|TANK": """printf 'PERCENT? '; read -r p; s=$((s + 3 * p)); echo "HOLDS $((3 * p)) T" """,
    "R": """if [ "$name" = Timber ]; then printf 'MORE? '; read -r x; fi; """ + ship.CHOICES["R"],
})

OVERRIDE = {**step("override", "{code}"), "if": "code"}
NAME = [step("menu", "N"), step("name", "{case:text}")]


def with_steps(*steps):
    return ship.described(prompts=ship.PROMPTS | {"name": "NAME?", "pct": "PERCENT?"}, case=[*NAME, *steps, REPORT])


def typed_under(description, closed, finished, set_aside, options="", **layout):
    """Resumes the batch, and returns the names of the cases that were typed."""
    ship.write_description(description, **layout)
    Path("closed").write_text("".join(name + "\n" for name in closed))
    batch = ship.run(*options.split(), "sh", "calc.sh")
    assert batch.stdout == f"{finished} finished, {set_aside} set aside\n", batch
    assert batch.returncode == (1 if set_aside else 0), batch
    typed = [line.split(":")[0] for line in ship.logged(batch)]
    assert bool(ship.starts()) == bool(typed)
    return typed


Path("cases.csv").write_text("case,t\nLight,100\nHeavy,1650\nGrain,700\n")
description = with_steps(*WEIGH)
assert typed_under(description, [], 2, 1) == ["Light", "Heavy", "Grain"]
transcripts = {name: Path("out", name).read_text() for name in column("transcript")[::2]}

# The layout, and an escape key.
description["escape_keys"].append("<esc><enter>")
assert typed_under(description, ["Light", "Grain"], 2, 1, indent=1, sort_keys=True) == ["Heavy"]
assert "OVERRIDE" in column("reason")[1]

# A step that brings a new column.
description["prompts"]["override"] = "OVERRIDE CODE?"
description["case"].insert(-1, OVERRIDE)
Path("cases.csv").write_text("case,t,code\nLight,100,\nHeavy,1650,77\nGrain,700,\n")
assert typed_under(description, ["Light", "Grain"], 3, 0) == ["Heavy"]

# A new standing answer.
description["prompts"]["more"] = "MORE?"
description["standing_answers"] = {"more": "<enter>"}
Path("cases.csv").write_text("case,t,code\nLight,100,\nHeavy,1650,77\nGrain,700,\nTimber,150,\n")
assert typed_under(description, ["Light", "Heavy", "Grain"], 4, 0) == ["Timber"]
assert column("d") == ["2100", "3650", "2700", "2150"]
assert {name: Path("out", name).read_text() for name in column("transcript")[::2]} == transcripts

# A new result is read from the saved replies, and a new complaint only reruns the case that drew it.
description["case"][-1] = step("menu", "R", "DISPLACEMENT {tonnes} {unit:text}")
assert typed_under(description, [], 4, 0) == []
assert column("tonnes") == ["2100", "3650", "2700", "2150"] and column("unit") == ["T"] * 4
assert typed_under({**description, "complaints": ["*** {:text}", "ADDED 700 T"]}, [], 3, 1) == ["Grain"]
assert typed_under(description, [], 4, 0) == ["Grain"]

# The keys of `clear`, and then those of a standing answer.
everything = ["Light", "Heavy", "Grain", "Timber"]
description["clear"] = [step("menu", "ZERO", "ITEMS 0")]
assert typed_under(description, ["Light", "Heavy"], 2, 2) == everything
description["standing_answers"] = {"more": "Y<enter>"}
assert typed_under(description, everything, 0, 4) == everything

ship.remove_results()
Path("cases.csv").write_text("case,loads\nLightship,\nIn port,Grain\nDeparture,Grain; Bunkers\nHeavy lift,Project\n")
Path("items.csv").write_text("""load,kind,item,t,pct
Grain,weight,Hold 1,700,
Grain,weight,Hold 2,650,
Bunkers,tank,FO1,,98
Project,weight,Transformer,1650,
""")
weights = {"each": "weight", "steps": [*WEIGH]}
tanks = {"each": "tank", "steps": [step("menu", "T"), step("pct", "{pct}", "HOLDS {tonnes} T")]}
description = with_steps(weights, tanks)
assert len(typed_under(description, [], 3, 1, "--items items.csv")) == 4
assert "Transformer" in column("reason")[3]

# One block gets a step that brings a new column, and the other gets other keys.
description["prompts"]["override"] = "OVERRIDE CODE?"
weights["steps"].append(OVERRIDE)
tanks["steps"][0] = step("menu", "TANK")
Path("items.csv").write_text("""load,kind,item,t,pct,code
Grain,weight,Hold 1,700,,
Grain,weight,Hold 2,650,,
Bunkers,tank,FO1,,98,
Project,weight,Transformer,1650,,77
""")
closed = ["Lightship", "In port", "Departure"]
assert typed_under(description, closed, 3, 1, "--items items.csv") == ["Departure", "Heavy lift"]
assert column("item", "item-results.csv") == ["Hold 1", "Hold 2", "Transformer"]
