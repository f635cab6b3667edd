"""What the scripts share: a small calculator for a ship that weighs 2000 t empty, its description, and
ways to run a batch and read its results."""
import csv
import json
import os
import shutil
import subprocess
from pathlib import Path

# What the calculator does for each choice at its menu. `s` is the weight on board.
CHOICES = {
    "Z": "s=0; echo 'ITEMS 0'",
    "W": "printf 'WEIGHT? '; read -r t; s=$((s + t))",
    "R": 'echo "DISPLACEMENT $((2000 + s)) T"',
}
PROMPTS = {"menu": "MENU?", "weight": "WEIGHT?"}


def step(at, keys, *shows):
    return {"at": at, "type": keys + "<enter>", "shows": shows}


WEIGH = [step("menu", "W"), step("weight", "{t}")]
REPORT = step("menu", "R", "DISPLACEMENT {d} T")


def described(**fields):
    """Returns the calculator's description, with these fields in place of the usual ones."""
    return {
        "prompts": dict(PROMPTS),
        "home": "menu",
        "escape_keys": ["Q<enter>"],
        "complaints": ["*** {:text}"],
        "clear": [step("menu", "Z", "ITEMS 0")],
        "case": [*WEIGH, REPORT],
    } | fields


def write_description(description, **layout):
    Path("prompts.json").write_text(json.dumps(description, **layout))


def write_calculator(choices={}, opening=""):
    """Writes calc.sh, which runs the script `opening` and then has these choices too."""
    arms = "".join(f"  {choice}) {script};;\n" for choice, script in (CHOICES | choices).items())
    menu = f"while printf '\\nMENU? '; read -r c; do case $c in\n{arms}esac; done\n"
    Path("calc.sh").write_text(f"echo >> starts\ns=0\n{opening}\n{menu}")


def write(weights, choices={}, opening="", **fields):
    """Writes a case for each weight, with calc.sh and its description."""
    Path("cases.csv").write_text("case,t\n" + "".join(f"c{at},{t}\n" for at, t in enumerate(weights)))
    write_calculator(choices, opening)
    write_description(described(**fields))


def remove_results():
    shutil.rmtree("out", ignore_errors=True)


def run(*command, timeout="20s", max_seconds=None):
    """Runs the batch or resumes it. `command` is the calculator's, after any further options."""
    Path("starts").write_text("")
    options = f"run --cases cases.csv --prompts prompts.json --out out --timeout {timeout}".split()
    arguments = [os.environ["PROGRAM"], *options, *(command or ["bash", "calc.sh"])]
    return subprocess.run(arguments, capture_output=True, text=True, timeout=max_seconds)


def starts():
    """How many calculators the latest run started."""
    return Path("starts").read_text().count("\n")


def logged(batch):
    """What a run printed on standard error, without the first word of each line."""
    return [line.split(" ", 1)[1] for line in batch.stderr.splitlines()]


def rows(table="results.csv"):
    csv.field_size_limit(2 << 20)  # A reason may quote a line of 1 MiB.
    with open(f"out/{table}") as results:
        return list(csv.DictReader(results))


def column(name, table="results.csv"):
    return [row[name] for row in rows(table)]


def resume(*command, **options):
    """Returns each case's displacement, or why it was set aside."""
    batch = run(*command, **options)
    assert batch.returncode < 2, batch
    assert batch.returncode == any(column("reason")), batch
    for row in rows():
        assert (row["status"], bool(row["d"])) == (("set aside", False) if row["reason"] else ("finished", True)), row
    return [row["d"] or row["reason"] for row in rows()]


def expect(outcomes, *command, **options):
    """Runs the batch in a new output folder."""
    remove_results()
    got = resume(*command, **options)
    assert got == outcomes, (got, outcomes, command, Path("calc.sh").read_text())


def expect_reply(outcome, script="", *, shown="DISPLACEMENT 3650 T", shows="DISPLACEMENT {d} T",
                 asked="WEIGHT?", prompt="WEIGHT?", complaint="ERROR: {:text}.", opening=""):
    """Runs one case of 1650 t. The calculator prints `asked` for its weight, and replies with `script` and
    then the line `shown`. `prompt`, `shows` and `complaint` are the description's patterns."""
    write([1650], {"W": f"printf '{asked} '; read -r t\n{script}\necho '{shown}'"}, opening,
          prompts=PROMPTS | {"weight": prompt}, complaints=[complaint], escape_keys=[], clear=[],
          case=[step("menu", "W"), step("weight", "{t}", shows)])
    expect([outcome], "sh", "calc.sh", max_seconds=60)


def complained(line):
    return f"the calculator complained: {line}"


def unshown(pattern="DISPLACEMENT {d} T"):
    return f"the calculator didn't show {pattern}"
