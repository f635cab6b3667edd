#!/usr/bin/env python3
"""Tries patterns on the lines of a small calculator, through the built program."""
from ship import complained, expect_reply, unshown

for complaint, line in [
    ("ERROR: {:text}.", "ERROR: 1650.0 T IS OVER THE LIMIT."),
    ("NO ROOM IN HOLD {}.", "NO ROOM IN HOLD 2."),
    ("*** {:text} ***", "*** WEIGHT ****** REJECTED ***"),
    ("{:text} {} IS FULL", "HOLD NO 2 IS FULL"),
    ("ERROR: {:text}", "ERROR:"),
    ("WEIGHT {} T IGNORED", "WEIGHT1650 T IGNORED"),
    ("WEIGHT {} T IGNORED", "WEIGHT**** T IGNORED"),
    ("WEIGHT {} T IGNORED", "WEIGHT 1650T IGNORED"),
]:
    expect_reply(complained(line), f"echo '{line}'", complaint=complaint)

expect_reply("3650", "echo 'NO ERROR: ALL IS WELL.'; echo 'ERROR: 0.0 T LOST. NONE'", complaint="ERROR: {:text}.")
expect_reply(complained("ERROR TOO HEAVY"), "echo ERROR; echo 'TOO HEAVY'", complaint="ERROR\nTOO HEAVY")

# This terminal doesn't echo, so the complaint comes where an echo would.
expect_reply(complained("1650 T IS TOO MUCH"), 'echo "$t T IS TOO MUCH"',
             complaint="{} T IS TOO MUCH", opening="stty -echo", prompt="LOAD?", asked="LOAD?")

# And here the prompt could be the echo of W, with more after it.
expect_reply("unfamiliar question in place of weight: WEIGHT? (passed over as a possible echo)", opening="stty -echo")

# A full stop after a number may be the pattern's own, but a number or a question isn't cut short.
expect_reply("2900", prompt="WEIGHT FOR HOLD {}.", asked="WEIGHT FOR HOLD 2.",
             shows="TONNES ON BOARD: {d}.", shown="TONNES ON BOARD: 2900.")
expect_reply(unshown("GM {d}.{:text}"), shows="GM {d}.{:text}", shown="GM 1.25 M")
LASHINGS = "WEIGHT (T)? WITH LASHINGS (Y/N)?"
expect_reply(f"unfamiliar question in place of weight: {LASHINGS}", prompt="WEIGHT {:text}?", asked=LASHINGS)

# A line of nearly 1 MiB, the most that a reply can have, with countless ways to fill the holes.
ONES = r"head -c 1048000 /dev/zero | tr '\0' 1"
MANY_HOLES = "{:text}1{}1{:text}1{}1{:text}1{}1{:text}1{}1{} IS FULL"
expect_reply("3650", f"{ONES}; echo 'X IS FULL'", complaint=MANY_HOLES)
expect_reply(complained("1" * 1048000 + " IS FULL"), f"{ONES}; echo ' IS FULL'", complaint=MANY_HOLES)
