#!/usr/bin/env python3
"""Tries wrappers that pass on what the calculator prints slowly, on real pipes and sockets."""
from pathlib import Path

from ship import expect, write

# The complaint is passed on after the menu, and so comes on its row.
IGNORED = "unfamiliar question in place of menu: MENU? *** WEIGHT IGNORED"
write([700, 1650], {"W": """printf 'WEIGHT? '; read -r t
  if [ "$t" -gt 1500 ]; then echo '*** WEIGHT IGNORED' >&2; else s=$((s + t)); fi"""})
Path("wrap.sh").write_text(r"""exec 3>&1
sh calc.sh 2>&1 >&3 | {
  exec 4<&0 </dev/null
  while IFS= read -r line <&4; do sleep 0.5; printf '%s\n' "$line" >&2; done
}
""")
expect(["2700", IGNORED], "sh", "wrap.sh")

# Its arguments are the kind of link, how it waits, and the streams that it passes on.
Path("wrap.py").write_text("""
import os, select, selectors, socket, subprocess, sys, threading, time
link, way, *streams = sys.argv[1:]
pairs = [os.pipe() if link == "pipe" else [end.detach() for end in socket.socketpair()] for _ in streams]
calc = subprocess.Popen(["bash", "calc.sh"], **{name: pair[1] for name, pair in zip(streams, pairs)})
ends = [pair[0] for pair in pairs]

def pass_on(part):
    os.write(1, part)
    time.sleep(0.05)

def follow(end):
    receive = socket.socket(fileno=end).recv if way == "recv" else lambda size: os.read(end, size)
    while part := receive(8):
        pass_on(part)

if way in ["read", "recv"]:
    for end in ends:
        threading.Thread(target=follow, args=[end]).start()
elif way != "never":
    selector = getattr(selectors, way + "Selector")()
    for end in ends:
        selector.register(end, selectors.EVENT_READ)
    while True:
        for key, _ in selector.select():
            pass_on(os.read(key.fd, 8))
calc.wait()
""")

# The second case's question comes in one piece, but the wrapper passes on just WEIGHT? at first.
POUNDS = "unfamiliar question in place of weight: WEIGHT? IN POUNDS?"
for link, way, *streams in [
    ("pipe", "read", "stderr"),
    ("pipe", "Select", "stdout", "stderr"),
    ("pipe", "Poll", "stderr", "stdout"),
    ("socket", "read", "stdout"),
    ("socket", "recv", "stderr"),
    ("socket", "read", "stderr", "stdout"),
    ("socket", "Epoll", "stdout", "stderr"),
]:
    stream = 2 if streams[-1] == "stderr" else 1
    write([700, 700], {"W": f"""printf "WEIGHT? $units" >&{stream}; read -r t; s=$t units='IN POUNDS? '"""})
    expect(["2700", POUNDS], "python3", "wrap.py", link, way, *streams)

# One that never reads its pipe has nothing to pass on.
write([700])
expect(["2700"], "python3", "wrap.py", "pipe", "never", "stderr")
