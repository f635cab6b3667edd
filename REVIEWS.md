# Reviews

Each review describes the program as it was then. Bugs 1 to 3 have since been fixed. README.md lists the limits
that remain of them, and bug 4, under "What can still give a wrong result".

## 2027-01-06, at 543a7f7

Two bugs were found. Both give a wrong result for a `finished` case, with exit code 0 and no warning.

**Tried, with nothing wrong:**

- Sixty random edits in a row to a description and its tables. Each gave the same results as a new output folder.
- 200 cases at `--temper 20`, with 15 kills and some edits. All 152 that finished matched a calm run.
- Five signals, including SIGKILL, with a calculator that ignores SIGHUP and starts a daemon. Nothing was left
  running, and the batch resumed. Also `nohup`, two runs at once, links, and a .grounds file that was cut short.
- Odd and broken CSV and JSON, odd case names, and a case of 2,000 items (49 s to type, under 0.1 s to keep).

The examples change one line of this calc.sh:

```bash
s=0
while printf '\nMENU? '; read -r c; do case $c in
  Z) s=0; echo 'ITEMS 0';;
  W) printf 'WEIGHT? '; read -r t; s=$((s+t));;
  R) echo "DISPLACEMENT $((2000+s)) T";;
esac; done
```

They use this p.json:

```json
{ "prompts": { "menu": "MENU?", "weight": "WEIGHT?" }, "home": "menu",
  "escape_keys": ["Q<enter>"], "complaints": ["*** {:text}"],
  "clear": [{ "at": "menu", "type": "Z<enter>", "shows": ["ITEMS 0"] }],
  "case": [{ "at": "menu", "type": "W<enter>" }, { "at": "weight", "type": "{t}<enter>" },
           { "at": "menu", "type": "R<enter>", "shows": ["DISPLACEMENT {d} T"] }] }
```

c.csv has the lines `case,t`, `A,700` and `B,1650`. With a new output folder each time, run
`loadrun run --cases c.csv --prompts p.json --out out bash calc.sh`. Unchanged, it gives 2700 and 3650.

### Bug 1: keys that are left over from one answer go on to answer an unfamiliar question

**Input.** The weight's field is four characters wide, and moves on by itself once it's full:

```bash
  W) printf 'WEIGHT? '; read -r -n4 t; if [ $t -gt 1500 ]; then printf '\nOVER THE LIMIT. KEEP IT (Y/N)? '; read -r a; [ "$a" = Y ] || t=0; fi; s=$((s+t));;
```

**Right answer.** B is set aside at `OVER THE LIMIT. KEEP IT (Y/N)?`, as it is without `-n4`. SPEC.md says that it
never guesses an answer, and rule 1 of NOTES.md that only escape keys are typed at an undescribed question.

**What it did.** The Enter of `1650<enter>` answered that question, and the weight was dropped. B is `finished`
with **2000**, the empty ship's displacement. The question is in its transcript.

The same happened on an ordinary line-by-line terminal, with a C calculator that reads by `scanf("%s")` and a
step that types `{case:text}<enter>` at `NAME?`, after the weight. A name's second word became a choice at the
menu. So with 700 t each, `Hold A` finished with 2700, while `Hold Z` cleared the ship and finished with **2000**.

### Bug 2: some ways of rewriting a line give a false figure, hide a complaint or leak a weight

**Input.** The calculator saves the cursor with `ESC [ s`, and goes back to it with `ESC [ u`, on the same row.
Try each of these by itself:

```bash
  R) printf 'DISPLACEMENT \e[s2000\e[u%d T\n' $((2000+s));;
  W) printf 'WEIGHT? '; read -r t; printf '\e[sCHECKING\e[u\e[K*** WEIGHT IGNORED\n';;
  Z) printf '\e[sITEMS 0'; [ $s = 0 ] || printf '\e[u\e[K\nLOCKED'; echo;;
```

| Line | Right answer | What it did |
|-|-|-|
| R | A has 2700, which is what the screen shows (rule 5) | A finished with **20002700** |
| W | A is set aside for the complaint (rule 7) | It read `CHECKING*** WEIGHT IGNORED`, and A finished with **2000** |
| Z | `ITEMS 0` was erased, so B gets a fresh calculator and has 3650 (rule 3) | B finished with **4350**, which includes A's weight |

NOTES.md says that what's erased or written over is rubbed out, and README.md only leaves out moves between rows.
With `ESC [ 4 D` or a carriage return in place of the saved cursor, all three come out right.

These went wrong too:

- `ESC 7` with `ESC 8`, and the move to a column ``ESC [ 14 ` ``, also gave 20002700.
- A result that was erased by `\r\e[40X` still counted.
- `DISPLACEMENT 12700 T\e[7D\e[P` gave 12700, and `DISPLACEMENT 270\e[1b T` gave 270. Both show 2700.
- The complaint in `CHECKING\eE*** WEIGHT IGNORED` was missed, though NOTES.md says that a move to another row
  begins a new line.

### For the owner to decide

These aren't counted as bugs, but each was seen and could hurt a user.

**Not in README.md's list of what can still give a wrong result:**

- **An overflowed result loses to an earlier figure.** `DISPLACEMENT 2000 T` and then `DISPLACEMENT ****** T`, or
  `NaN`, in one reply finishes with 2000. Two different numbers would set the case aside.
- **The environment isn't part of the command.** With a calculator that reads `$SHIP`, a run with `SHIP=5000`
  reported the 2700 that was saved with `SHIP=2000`. A new output folder gives 5700.
- **A new prompt keeps a case that answered that very question as another.** `WEIGHT {:text}?` had tonnes typed
  at `WEIGHT (LB)?`. After `WEIGHT (LB)?` gets a prompt of its own, the case is still finished, as the ticket
  asks. In a new output folder it's set aside.

**In that list, and still so:**

| What was tried | What it gave |
|-|-|
| The ship's data changed in the same folder | The old 2700, for 5700 |
| `WEIGHT?`, a wait for keys with a time limit, and then `IN POUNDS?` | The half line was answered, and the case finished. `--silence 1s` set it aside |
| A result erased by moving up to it, or by clearing the screen | The erased figure |
| A complaint 0.1 s after the case's last question | The case finished |
| A bare result of 700 after 700 was typed, and then a line `1` | 1 |
| `ITEMS 0` and `ITEMS ***` from a calculator that didn't clear | 2800, for 2100 |
| No `clear`, and a calculator that reloads its weights | 2800, for 2100 |
| One tank as `FO1` and as `FO 1` | It was loaded twice |
| A second block with its kind misspelled | The case finished without it |

Resuming after an upgrade wasn't tried.

**Work that's lost or put off, with no wrong figure:**

- A typo in `shows` reruns a finished case, sets it aside and replaces its result and transcript. Mending the
  typo types it once more. That would go for every case in a batch.
- A case that crashed, and then finished after an edit to its keys, is set aside again without a try when the edit
  is undone. README.md says so, but the ticket has such a case run again after any edit.
- Adding a step that types `{notes:text}` only `if` a new column is filled sets aside each finished case that has
  a note and skips the step. The ticket keeps a case that skips a new step, but the rule on untyped cells wins.
- Time that loadrun spends suspended counts toward `--timeout`. With `--attempts 1`, a sound case was set aside,
  with a hint about `--silence` that didn't apply.

## 2027-01-07, at b43f1c8

The code is unchanged, so bugs 1 and 2 are still open. Two more were found. In both, a half-printed line is
answered, and the case is `finished` with no warning. Both need an unusual calculator or wrapper.

**Tried, with nothing wrong:**

- Resuming a folder that was saved by 25181f1, and then `--retry`, an edit, its undoing and a changed row.
- 2,400 cases in 24 batches at once on four cores, with lines that stall, alone and behind `cat` and `tee`.
- 1,500 replies of random bytes and escape sequences, which were then kept after an edit. 300 complaints that came
  just before a crash. 1,200 fresh calculators with 256 descriptors. Planning 1,000 cases of 300 items (1 s).
- sqlite3, ed, Python and Node as the calculator. Arguments that look like loadrun's own, folders and arguments that
  differ only in bytes that aren't UTF-8, and inputs from pipes.
- SIGKILL and SIGQUIT to the whole process group, starting with signals ignored, and moving the output folder mid-run.

The examples use the calc.sh, p.json and c.csv above, and a new output folder each time.

### Bug 3: a wrapper that passes on the calculator's output isn't always waited for

**Input.** calc.sh asks its question on standard error, where bash's `read -p` does, and all in one piece:

```bash
  W) printf 'WEIGHT? IN POUNDS? ' >&2; read -r t; s=$((s+t/2205));;
```

The command is `python3 wrap.py`, which passes that on at about the speed of a 1200-baud line:

```python
import os, subprocess, time
calc = subprocess.Popen(["bash", "calc.sh"], stderr=subprocess.PIPE)
while part := os.read(calc.stderr.fileno(), 8):
    os.write(2, part)
    time.sleep(0.07)
```

**Right answer.** A is set aside at `WEIGHT? IN POUNDS?`, as it is when the question and the wrapper both use
standard output. That's rule 2, and NOTES.md says that a helper that reads the calculator's output has to be seen to
wait too. README.md's warning about a relay that holds output back is given for one that the calculator runs behind,
but here it reads loadrun's own terminal.

**What it did.** It typed 700 at `WEIGHT?`, and A finished with **2000**. `IN POUNDS?` isn't in A's transcript. It
turned up in B's, and B was set aside.

These finished with 2000 too:

- The same question on standard output, with a Node wrapper that paces it alike and starts the calculator by
  `spawn("bash", ["calc.sh"], { stdio: ["inherit", "pipe", "inherit"] })`.
- `*** WEIGHT IGNORED` on standard error, printed before `MENU?`, with a Python wrapper that takes 0.1 s to pass
  on each line. The complaint was missed (rule 7). Without the wrapper, A is set aside for it.

### Bug 4: a Go calculator that opens /dev/tty counts as waiting while it sleeps

**Input.** The calculator is built from this:

```go
package main

import ("fmt"; "os"; "time")

func main() {
	in, _ := os.Open("/dev/tty")
	for c, s, t := "", 0, 0; ; {
		fmt.Print("\nMENU? ")
		if _, err := fmt.Fscanln(in, &c); err != nil { return }
		switch c {
		case "Z": s = 0; fmt.Println("ITEMS 0")
		case "W":
			fmt.Print("WEIGHT? "); time.Sleep(200 * time.Millisecond); fmt.Print("IN POUNDS? ")
			fmt.Fscanln(in, &t); s += t / 2205
		case "R": fmt.Println("DISPLACEMENT", 2000+s, "T")
		}
	}
}
```

**Right answer.** Both cases are set aside at `WEIGHT? IN POUNDS?` (rule 2), as they are with `os.Stdin` for `in`.
README.md says that it doesn't matter how long a line stalls. It leaves out a calculator that polls its keyboard or
listens to it while it pauses, but nothing in this one's source or behavior would tell a user that it does.

**What it did.** It typed the tonnes during the pause, and both cases finished with **2000**. With a pause of a
second it typed the weight and then an escape key, before the question was complete. `--silence 500ms` avoids it.

### For the owner to decide

These aren't counted as bugs, but each was seen and could hurt a user. None of the first five is in
README.md's list of what can still give a wrong result.

- **Adding `--silence` reruns nothing.** It's that list's cure for a half-printed line and a late complaint, but the
  cases that finished wrongly without it are still reported. Only a new output folder set them aside.
- **A complaint can be missed just when the weight is large.** `WEIGHT {} T IGNORED` finds `WEIGHT 700 T IGNORED`,
  but not `WEIGHT1650 T IGNORED` from a full field, or `WEIGHT ***** T IGNORED`. B finished with 2000.
- **A figure can be read with the wrong size.** `DISPLACEMENT......{d}` reads `DISPLACEMENT......12700` rightly, but
  gives **.2700** for the next case's `DISPLACEMENT.......2700`. `DISPLACEMENT {d} {:text}` gives **12** for
  `DISPLACEMENT 12 700 T`.
- **Words to the right of the cursor are dropped, though they're still on the screen.** `WEIGHT? ______ LB`, with
  backspaces to the start of the field, had tonnes typed at it as `WEIGHT?`. The transcript doesn't show the `LB`.
- **A complaint that isn't in UTF-8 is missed if it's listed as it's spelled.** `ÜBERLAST` didn't match that word in
  Latin-1, and the case finished without its weight.
- **A calculator that sleeps in poll(2), with no time limit, is never seen to wait.** Nor is gdb. The batch stops
  after five timeouts, which is two and a half minutes by default, with the hint about `--silence`.
