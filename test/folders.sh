#!/bin/sh
# Runs one command from the folders of several ships, through the built program.
set -eu
top=$PWD

# ship FOLDER LIGHTSHIP makes a folder whose calculator reads the ship's weight from it.
ship() {
  mkdir -p "$1"
  echo "$2" > "$1/lightship"
  printf 'case,t\nLight,900\n' > "$1/cases.csv"
  cat > "$1/prompts.json" <<'END'
{
  "prompts": { "menu": "MENU?" },
  "home": "menu",
  "case": [{ "at": "menu", "type": "{t}<enter>", "shows": ["DISPLACEMENT {d} T"] }]
}
END
  cat > "$1/calc.sh" <<'END'
while printf 'MENU? '; read -r t; do echo "DISPLACEMENT $(($(cat lightship) + t)) T"; done
END
}

# try EXPECTED FOLDER OUT runs the batch from a folder. It compares the displacement, and how many
# cases were run.
try() {
  cd "$2"
  "$PROGRAM" run --cases cases.csv --prompts prompts.json --out "$3" --timeout 20s sh calc.sh \
    > /dev/null 2> "$top/progress"
  got="$(sed 1d "$3/results.csv" | cut -d, -f3), $(wc -l < "$top/progress") run"
  [ "$got" = "$1" ] || { echo "from $2: expected '$1', but got '$got'"; exit 1; }
  cd "$top"
}

ship first 2000
try '2900, 1 run' first out
cp -R first sister
echo 2100 > sister/lightship
try '3000, 1 run' sister out

# However alike their paths are, each folder gets its own ship's result from a shared output folder,
# and keeps it. The last two names aren't UTF-8.
set -- a/ship b/ship a/ship/ship a/ship2 a/Ship 'a/ship ' "a/$(printf '\350')" "a/$(printf '\351')"
for runs in 1 0; do
  weight=2000
  for folder; do
    weight=$((weight + 100))
    ship "$folder" $weight
    try "$((weight + 900)), $runs run" "$folder" "$top/shared"
  done
done

# A link counts as the folder that it leads to now.
ln -s a/ship current
try '3000, 0 run' current "$top/shared"
ship c/ship 5000
ln -sfn c/ship current
try '5900, 1 run' current "$top/shared"

# Moving only the output folder reruns nothing, even if a link is left in its place.
mv first/out moved
try '2900, 0 run' first "$top/moved"
ln -s ../moved first/out
try '2900, 0 run' first out

# However it's reached, a table in the transcripts or the records is refused. One from a pipe isn't.
cd first
code_for() {
  "$PROGRAM" run --cases "$1" --prompts prompts.json --out out sh calc.sh > /dev/null 2>&1 || echo $?
}
cp cases.csv out/transcripts/cases.csv
ln -s out/transcripts/cases.csv inward.csv
ln -s "$PWD/cases.csv" out/records/outward.csv
for table in ../moved/records/../transcripts/cases.csv inward.csv out/records/outward.csv; do
  [ "$(code_for $table)" = 2 ] || { echo "$table wasn't refused"; exit 1; }
done
[ -z "$(cat cases.csv | code_for /dev/stdin)" ] || { echo "a table from a pipe was refused"; exit 1; }
