#!/bin/sh
# Runs the demo against the pretend calculator, on a real pseudo-terminal.
set -eu
demo=$(dirname "$0")/../demo

code=0
"$PROGRAM" run --cases "$demo/cases.csv" --prompts "$demo/stabcalc.json" --out out --timeout 5s \
  "$PROGRAM" pretend --temper 0 > summary || code=$?
test "$code" = 1
test "$(cat summary)" = "5 finished, 5 set aside"

sed 's/,[^,]*$//' out/results.csv > got
diff - got <<'END'
case,status,displacement_t,draft_m,kg_m,gm_m,criteria,reason
Ballast departure,finished,2894.0,3.22,4.46,2.84,MET,
Ballast arrival,finished,2630.0,2.92,4.76,2.95,MET,
Grain departure,finished,3694.0,4.10,4.81,1.75,MET,
Heavy lift,set aside,,,,,,unfamiliar question in place of height: OVER THE DECK LIMIT. OVERRIDE CODE?
Timber on deck,finished,3615.0,4.02,5.08,1.53,MET,
Overfilled,set aside,,,,,,the calculator complained: *** LEVEL OUT OF RANGE. IGNORED
Crane at full reach,set aside,,,,,,the calculator hung (no question within 5s)
Top heavy,set aside,,,,,,unfamiliar question in place of main: NEGATIVE GM. FIND ANGLE OF LOLL (Y/N)?
Typing slip,set aside,,,,,,"nothing was typed: hold_t isn't a number: 1,200"
Grain arrival,finished,3610.0,4.01,4.85,1.76,MET,
END

test "$(ls out/transcripts | wc -l)" = 10
grep -qx '> <esc><enter>' out/transcripts/Heavy_lift-*.txt

code=0
"$PROGRAM" run --cases "$demo/loads/cases.csv" --items "$demo/loads/items.csv" \
  --prompts "$demo/loads/stabcalc.json" --out loads "$PROGRAM" pretend --temper 0 > summary || code=$?
test "$code" = 1
test "$(cat summary)" = "3 finished, 2 set aside"

cut -d, -f1,3,8 loads/results.csv > got
diff - got <<'END'
case,displacement_t,reason
Lightship,2000.0,
Grain departure,3764.0,
Grain arrival,3560.0,
Heavy lift,,weight Transformer of load Project: unfamiliar question in place of height: OVER THE DECK LIMIT. OVERRIDE CODE?
Both ends,,nothing was typed: tank Fuel of load Arrival: the case already has it from load Departure
END

cut -d, -f1-5 loads/item-results.csv > got
diff - got <<'END'
case,load,kind,item,running_t
Grain departure,Grain,weight,Hold 1,3094.0
Grain departure,Grain,weight,Hold 2,3744.0
Grain departure,Departure,tank,Fuel,2294.0
Grain departure,Departure,tank,Fresh water,2394.0
Grain departure,Departure,weight,Stores,3764.0
Grain arrival,Grain,weight,Hold 1,2910.0
Grain arrival,Grain,weight,Hold 2,3560.0
Grain arrival,Arrival,tank,Fuel,2030.0
Grain arrival,Arrival,tank,Ballast,2210.0
END
