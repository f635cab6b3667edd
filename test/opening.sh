#!/bin/sh
# Tries calculators that print stars before their first question, through the built program.
set -eu
printf 'case,t\nLight,900\nHeavy,1650\n' > cases.csv

# try CODE MESSAGE OPENING [REPLY] runs both cases on a calculator that begins with the script OPENING,
# and answers a weight with REPLY. It checks the exit code, and that MESSAGE is in what's printed.
try() {
  cat > prompts.json <<END
{
  "prompts": { "menu": "MENU?", "weight": "WEIGHT?" },
  "home": "menu",
  "complaints": ["*** {:text}"],
  "banner": ["*** STABCALC {} ***", "*** DEMONSTRATION COPY ***"],
  "case": [
    { "at": "menu", "type": "W<enter>" },
    { "at": "weight", "type": "{t}<enter>", "shows": ["DISPLACEMENT {d} T"] }
  ]
}
END
  cat > calc.sh <<END
$3
while printf 'MENU? '; read -r c; do
  printf 'WEIGHT? '; read -r t
  ${4:-}
  echo "DISPLACEMENT \$((2000 + t)) T"
done
END
  rm -rf out
  code=0
  "$PROGRAM" run --cases cases.csv --prompts prompts.json --out out --timeout 20s sh calc.sh \
    > printed 2>&1 || code=$?
  if [ $code != "$1" ] || ! grep -qF "$2" printed; then
    echo "expected $1 and '$2', but got $code and '$(tail -n 1 printed)'"
    exit 1
  fi
}

title="echo '*** STABCALC 2.1 ***'"
try 0 '2 finished, 0 set aside' "$title"
try 1 '1 finished, 1 set aside' "$title" "if [ \$t -gt 1500 ]; then $title; fi"
grep -qF 'Heavy: set aside: the calculator complained: *** STABCALC 2.1 ***' printed

no_ship='*** NO SHIP FILE, USING THE SAMPLE HULL'
try 3 "never got ready: the calculator complained: $no_ship" "$title; echo '$no_ship'"
grep -qxF "| $no_ship" out/failed-start.txt
test "$(grep -c ,pending, out/results.csv)" = 2
