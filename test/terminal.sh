#!/bin/sh
# Tries awkward calculators, written as shell scripts, on real terminals and the real /proc.
set -eu

cat > prompts.json <<'END'
{
  "prompts": { "menu": "MENU?", "weight": "WEIGHT?" },
  "home": "menu",
  "escape_keys": ["<ctrl-c>"],
  "case": [
    { "at": "menu", "type": "{case:text}<enter>" },
    { "at": "weight", "type": "{t}<enter>", "shows": ["TOTAL {total}"] }
  ]
}
END

# try NAME EXPECTED SCRIPT [OPTION...] runs one case, and compares its status, total and reason.
try() {
  printf 'case,t\n%s,12\n' "$1" > cases.csv
  name=$1 expected=$2 script=$3
  shift 3
  rm -rf out
  "$PROGRAM" run --cases cases.csv --prompts prompts.json --out out --timeout 4s --attempts 1 "$@" \
    bash -c "$script" > /dev/null 2>&1 || true
  got=$(sed -n '2s/^[^,]*,\(.*\),[^,]*$/\1/p' out/results.csv)
  [ "$got" = "$expected" ] || { echo "$name: expected '$expected', but got '$got'"; exit 1; }
}

menu='printf "MENU? "; read -r name'
weigh='printf "WEIGHT? "; read -r t; echo "TOTAL $t"'
plain="$menu; $weigh; $menu"
unfamiliar='set aside,,unfamiliar question in place of weight:'

try plain finished,12, "$plain"
try wrapped finished,12, "bash -c '$plain'; true"
try reopened finished,12, "exec < /dev/null; { $plain; } < /dev/tty"
try unechoed finished,12, "stty -echo; $plain"
try selecting finished,12, "$menu; read -e -p 'WEIGHT? ' t; echo TOTAL \$t; $menu"

# The line stalls while the calculator sleeps, and then while it reads something else.
for stall in 'sleep 1' 'sleep 1 | cat'; do
  try stalled "$unfamiliar WEIGHT? IN POUNDS?" \
    "$menu; printf 'WEIGHT? '; $stall; printf 'IN POUNDS? '; read -r t"
done

# Here cat is always reading the terminal, so the calculator behind it has to be waiting too.
stalling="$menu"'; printf "WEIGHT? "; sleep 1; printf "IN POUNDS? "; read -r t'
mkfifo fifo
for front in 'cat |' 'cat | cat |' 'cat < /dev/tty > fifo & exec < fifo;'; do
  try relayed finished,12, "$front { $plain; }"
  try relayed "$unfamiliar WEIGHT? IN POUNDS?" "$front { $stalling; }"
done

# So it does behind a named pipe that isn't its standard input, a socket or a second terminal.
cat > relay.py <<'END'
import os, pty, socket, sys, threading, tty

def pass_on(source, target):
    while data := os.read(source, 1024):
        os.write(target, data)

if sys.argv[1] == "socket":
    ours, theirs = (end.detach() for end in socket.socketpair())
    if (child := os.fork()) == 0:
        os.dup2(theirs, 0)
        os.dup2(theirs, 1)
else:
    tty.setraw(0)
    child, ours = pty.fork()

if child == 0:
    os.execvp("bash", ["bash", "-c", sys.argv[2]])
threading.Thread(target=pass_on, args=(ours, 1), daemon=True).start()
pass_on(0, ours)
END
by_name() { printf '%s' "cat < /dev/tty > fifo & exec 3< fifo; read() { builtin read -u 3 \"\$@\"; }; $1"; }
by_socket() { printf '%s' "python3 relay.py socket '$1'"; }
by_terminal() { printf '%s' "python3 relay.py terminal '$1'"; }
for relay in by_name by_socket by_terminal; do
  try $relay finished,12, "$($relay "$plain")"
  try $relay "$unfamiliar WEIGHT? IN POUNDS?" "$($relay "$stalling")"
done

# Other pipes and helpers don't keep it from being seen to wait.
try logged finished,12, "{ $plain; } | tee log"
try captured finished,12, "$menu; printf 'WEIGHT? '; t=\$(head -n 1); echo TOTAL \$t; $menu"
try helped finished,12, "sleep 300 | sleep 300 & sleep 300 & exec 2> /dev/null; $plain"

try 'WEIGHT?' "$unfamiliar (nothing was printed)" "$menu; read -r t"

try interrupted "$unfamiliar SURE?" "trap '$menu' INT; $menu; printf 'SURE? '; head -n 1"
test "$(tail -n 1 out/transcripts/*)" = '| ^CMENU?'

try crashed 'set aside,,the calculator was killed by signal 9' "$menu; kill -KILL \$\$"
try flooding 'set aside,,the calculator printed without end' "$menu; cat /dev/zero" --timeout 60s

# A hung calculator is ended along with all that it started, even if they ignore signals.
try stuck 'set aside,,the calculator hung (no question within 4s)' \
  "trap '' HUP TERM; setsid sleep 300 & echo \$! \$\$ > pids; $menu; kill -STOP \$\$"
for pid in $(cat pids); do
  if kill -0 "$pid" 2> /dev/null; then echo "process $pid was left running"; exit 1; fi
done

# This one only polls its terminal, so the system never sees it wait.
polling="$menu; printf 'WEIGHT? '; until read -t 0; do sleep 0.05; done; read -r t; echo TOTAL \$t; $menu"
unseen="showed the prompt weight, but wasn't seen to wait for an answer within 4s"
try polling "set aside,,\"the calculator $unseen (if it always does that, see --silence)\"" "$polling"
try polling finished,12, "$polling" --silence 300ms
