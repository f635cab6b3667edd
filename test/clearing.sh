#!/bin/sh
# Tries calculators that fail to clear, through the built program.
set -eu
printf 'case,t\nA,12\nB,5\n' > cases.csv

# try EXPECTED SHOWS CLEAR [SETUP] runs both cases on a calculator that's cleared by the script
# CLEAR. It compares their totals, the exit code and how many calculators were started.
try() {
  cat > prompts.json <<END
{
  "prompts": { "menu": "MENU?", "weight": "WEIGHT?" },
  "home": "menu",
  "clear": [{ "at": "menu", "type": "C<enter>", "shows": ["$2"] }],
  "case": [
    { "at": "menu", "type": "W<enter>" },
    { "at": "weight", "type": "{t}<enter>", "shows": ["TOTAL {total}"] }
  ]
}
END
  cat > calc.sh <<END
echo >> starts
items=0 total=0
${4:-}
while printf 'MENU? '; read -r choice; do
  if [ "\$choice" = C ]; then $3; continue; fi
  printf 'WEIGHT? '; read -r t
  items=\$((items + 1)) total=\$((total + t))
  echo "items=\$items total=\$total" > scratch
  echo "TOTAL \$total"
done
END
  rm -rf out scratch
  mkdir out
  : > out/results.csv
  : > starts
  code=0
  "$PROGRAM" run --cases cases.csv --prompts prompts.json --out out --timeout 20s sh calc.sh \
    > /dev/null 2>&1 || code=$?
  got="$(sed 1d out/results.csv | cut -d, -f3 | paste -sd,) exit $code, $(wc -l < starts) started"
  [ "$got" = "$1" ] || { echo "$2 after $3: expected '$1', but got '$got'"; exit 1; }
}

count='echo "ITEMS $items"'
try '12,5 exit 0, 1 started' 'ITEMS {}' "items=0 total=0; $count"
try '12,5 exit 0, 2 started' 'ITEMS {}' "$count"
try ' exit 2, 0 started' 'ITEMS {:text}' "$count"
try '12,5 exit 0, 2 started' 'ITEMS 0' "echo 'ITEMS 0'; $count"
try '12,5 exit 0, 2 started' 'ITEMS {}' 'printf "ITEMS 0\033[D$items\n"'

# Even a fresh one isn't clear if it reloads the last one's weights, so the batch has to stop.
reload='if [ -f scratch ]; then . ./scratch; fi'
try '12, exit 3, 6 started' 'ITEMS {}' "$count" "$reload"
try '12, exit 3, 6 started' 'ITEMS 0' "echo 'ITEMS 0'; $count" "$reload"

# A text hole couldn't notice that, so it's refused.
try ' exit 2, 0 started' 'ITEMS {:text}' "$count" "$reload"
