#!/bin/sh
# Tries patterns on the lines of a small calculator, through the built program.
set -eu
printf 'case,t\nHeavy,1650\n' > cases.csv

# A try uses these, and then puts them back.
defaults() {
  prompt='WEIGHT?' asked='WEIGHT?'
  shows='DISPLACEMENT {d} T' shown='DISPLACEMENT 3650 T'
  complaint='ERROR: {:text}.' setup=''
}

# try EXPECTED [SCRIPT] runs one case, whose weight is answered by the script and then by $shown.
# It compares the case's status, result and reason, and checks the exit code.
try() {
  cat > prompts.json <<END
{
  "prompts": { "menu": "MENU?", "weight": "$prompt" },
  "home": "menu",
  "complaints": ["$complaint"],
  "case": [
    { "at": "menu", "type": "W<enter>" },
    { "at": "weight", "type": "{t}<enter>", "shows": ["$shows"] }
  ]
}
END
  cat > calc.sh <<END
$setup
while printf 'MENU? '; read -r c; do
  printf '$asked '; read -r t
  ${2:-}
  echo '$shown'
done
END
  rm -rf out
  code=0
  timeout 60 "$PROGRAM" run --cases cases.csv --prompts prompts.json --out out --timeout 20s \
    sh calc.sh > /dev/null 2>&1 || code=$?
  got=$(sed '1d; s/^[^,]*,//; s/,[^,]*$//' out/results.csv)
  case $1 in finished,*) wanted=0 ;; *) wanted=1 ;; esac
  if [ "$got" != "$1" ] || [ $code != $wanted ]; then
    printf "expected '%.200s', but got '%.200s' and exit code %s\n" "$1" "$got" $code
    exit 1
  fi
  defaults
}

complained='set aside,,the calculator complained:'

# complains PATTERN LINE
complains() {
  complaint=$1
  try "$complained $2" "echo '$2'"
}

defaults
complains 'ERROR: {:text}.' 'ERROR: 1650.0 T IS OVER THE LIMIT.'
complains 'NO ROOM IN HOLD {}.' 'NO ROOM IN HOLD 2.'
complains '*** {:text} ***' '*** WEIGHT ****** REJECTED ***'
complains '{:text} {} IS FULL' 'HOLD NO 2 IS FULL'
complains 'ERROR: {:text}' 'ERROR:'
complains 'WEIGHT {} T IGNORED' 'WEIGHT1650 T IGNORED'
complains 'WEIGHT {} T IGNORED' 'WEIGHT**** T IGNORED'
try finished,3650, "echo 'NO ERROR: ALL IS WELL.'; echo 'ERROR: 0.0 T LOST. NONE'"

complaint='ERROR\nTOO HEAVY'
try "$complained ERROR TOO HEAVY" "echo ERROR; echo 'TOO HEAVY'"

complaint=ERROR
try "$complained ERROR" "printf 'ERROR\\b\\b\\b\\b\\b     \\b\\b\\b\\b\\b'"

# A figure that's rubbed out or written over isn't the result.
shown='NO CONVERGENCE'
try "set aside,,the calculator didn't show $shows" "printf 'DISPLACEMENT 10 T\\r\\033[K'"
try finished,3650, "printf 'DISPLACEMENT 10 T\\r'"
shows='GM {gm}' shown='1.25'
try finished,1.25, "printf 'GM 0.00\\033[4D'"
shows='GM {gm}' shown='2'
try "set aside,,the calculator didn't show $shows" "printf 'GM 1.25\\b\\b\\b\\b'"

# This terminal doesn't echo, so the complaint comes where an echo would.
complaint='{} T IS TOO MUCH' setup='stty -echo' prompt='LOAD?' asked='LOAD?'
try "$complained 1650 T IS TOO MUCH" 'echo "$t T IS TOO MUCH"'

# And here the prompt could be the echo of W, with more after it.
setup='stty -echo'
try 'set aside,,unfamiliar question in place of weight: WEIGHT? (passed over as a possible echo)'

prompt='WEIGHT FOR HOLD {}.' asked='WEIGHT FOR HOLD 2.'
shows='TONNES ON BOARD: {d}.' shown='TONNES ON BOARD: 2900.'
try finished,2900,

shows='GM {gm}.{:text}' shown='GM 1.25 M'
try "set aside,,the calculator didn't show $shows"

prompt='WEIGHT {:text}?' asked='WEIGHT (T)? WITH LASHINGS (Y/N)?'
try "set aside,,unfamiliar question in place of weight: $asked"

# A line of nearly 1 MiB, the most that a reply can have, with countless ways to fill the holes.
ones="head -c 1048000 /dev/zero | tr '\\0' 1"
many_holes='{:text}1{}1{:text}1{}1{:text}1{}1{:text}1{}1{} IS FULL'
complaint=$many_holes
try finished,3650, "$ones; echo 'X IS FULL'"
complaint=$many_holes
try "$complained $(eval "$ones") IS FULL" "$ones; echo ' IS FULL'"

# A spinner may take up a whole reply at the end of a full line, but not of an endless one.
spin="yes \"\$(printf '\\b/\\b-')\" | tr -d '\\n' | head -c"
try finished,3650, "printf %080d 1; $spin 1048000; echo"
try 'set aside,,the calculator printed without end' "printf %0500000d 1; $spin 500000; echo"

# Nor may the whole of an endless line be shifted again and again.
shift="yes \"\$(printf '\\033[@\\033[P')\" | tr -d '\\n' | head -c"
try finished,3650, "printf '%060d\\r' 1; $shift 1047996; echo"
try 'set aside,,the calculator printed without end' "printf '%0500000d\\r' 1; $shift 499998; echo"
