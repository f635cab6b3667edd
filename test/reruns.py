#!/usr/bin/env python3
"""Runs a batch again with --silence, on a real terminal."""
from ship import expect, resume, write

# It listens while it pauses, so only silence shows that its question isn't over.
write([700], {"W": "printf 'WEIGHT? '; read -r -t 1 t; printf 'IN POUNDS? '; [ $t ] || read -r t; echo"})
expect(["2000"])
assert resume("--silence", "2s", "bash", "calc.sh", timeout="5s") == [
    "unfamiliar question in place of weight: WEIGHT? IN POUNDS?"
]
