# loadrun

loadrun is for a naval architect who has hundreds of loading cases, and an old stability calculator that
only takes answers at a terminal. You give it the calculator's command, a table of the cases and a
description of the calculator's questions. It waits for each question, types the answer from your table,
and collects the results in a CSV file.

It never guesses. If the calculator asks something that you haven't described, loadrun backs out, sets that
case aside with a transcript, and goes on to the next. It also restarts a calculator that hangs, and resumes
a batch that was interrupted. It needs Linux 5.14 or later.

## Try it

A pretend calculator with made-up figures is built in. From this folder, these commands build loadrun and
type the ten cases of demo/cases.csv into it. The calculator's command comes last.

    stet build -o tmp/loadrun
    tmp/loadrun run --cases demo/cases.csv --prompts demo/stabcalc.json --out tmp/demo --timeout 3s \
      tmp/loadrun pretend --temper 0

The batch takes about ten seconds, and prints this:

    [1/10] Ballast departure: finished
    [2/10] Ballast arrival: finished
    [3/10] Grain departure: finished
    [4/10] Heavy lift: set aside: unfamiliar question in place of height: OVER THE DECK LIMIT. OVERRIDE CODE?
    [5/10] Timber on deck: finished
    [6/10] Overfilled: set aside: the calculator complained: *** LEVEL OUT OF RANGE. IGNORED
    [7/10] Crane at full reach: set aside: the calculator hung (no question within 3s)
    [8/10] Top heavy: set aside: unfamiliar question in place of main: NEGATIVE GM. FIND ANGLE OF LOLL (Y/N)?
    [9/10] Typing slip: set aside: nothing was typed: hold_t isn't a number: 1,200
    [10/10] Grain arrival: finished
    5 finished, 5 set aside

That means that it worked. Five of the cases are meant to go wrong, each in its own way, so the exit code
is 1. The results are in tmp/demo/results.csv, and `cut -d, -f1-7 tmp/demo/results.csv | head -n 5` shows the
first of them:

    case,status,displacement_t,draft_m,kg_m,gm_m,criteria
    Ballast departure,finished,2894.0,3.22,4.46,2.84,MET
    Ballast arrival,finished,2630.0,2.92,4.76,2.95,MET
    Grain departure,finished,3694.0,4.10,4.81,1.75,MET
    Heavy lift,set aside,,,,,

Two more columns give the reason for setting a case aside, and the path of its transcript.

You can try the calculator by hand with `tmp/loadrun pretend`. Without `--temper 0` it adds trouble at random,
and `--temper 30` adds a great deal. It stalls on half a line, asks odd questions, hangs, crashes, and says
CLEARED while it keeps a weight.

## Running your own batch

Write [a table of your cases](#the-table) and [a description of your calculator](#describing-a-calculator).
Then run the same command with your own files, and with your calculator's command at its end. Before you
trust the figures, read [what can still give a wrong result](#what-can-still-give-a-wrong-result).

The folder that `--out` names gets these files:

- `results.csv` has a row for each case. It says `finished` and has the results, or `set aside` and has the
  reason, or `pending` if the batch was stopped. It's written when a run starts and when it ends.
- `item-results.csv` is there too if the cases are [built from items](#building-cases-from-items).
- `transcripts/` has a transcript for each case. `|` marks what the calculator printed, `>` what was typed
  and `#` a remark.
- `records/` tells the next run what's done, and what each finished case's replies were.

**To resume, run the same command again.** A case is only run again if its row or its items have
changed, or after [some edits to the description](#editing-the-description). A change to the
calculator's command runs them all again, and `--retry` reruns those that were set aside. `--silence`
reruns each finished case that was typed without it, or with a shorter time, even if it has been kept after
an edit since. Those that a version without this rule saved count as typed without it. The working
folder counts as part of the command, by its full path with links resolved, but the output folder can
be moved. If the ship's data changes, use a new output folder.

The exit code is 0 if every case finished, 1 if some were set aside, 2 for a mistake in the input,
and 3 if the batch had to stop. `loadrun run --help` lists the options.

## The table

It's a CSV file with a header row, and a column `case` that gives each row a different name. Every
other column has to be used by a step or listed in `ignore_columns`, so that no weight is left out
unnoticed. A case is set aside, untyped, if a cell that it needs is blank or isn't a number.

## Describing a calculator

[demo/stabcalc.json](demo/stabcalc.json) is a complete description. Only `prompts`, `home` and
`case` are required.

| Field | What it says |
|-|-|
| `prompts` | A name and a pattern for each question. It's the last line that isn't blank, or the last few with `\n` between them |
| `home` | The main menu's prompt. `start`, `clear` and `case` all have to end there |
| `start` | The steps from starting the calculator to the main menu |
| `clear` | The steps that empty it before each case. The last has to `show` a line that confirms it, as described below. Without these, each case gets a fresh calculator |
| `case` | The steps that type a case, and any blocks for its items |
| `escape_keys` | What to try, in order, to get from anything unexpected to a menu |
| `menus` | The keys that leave each of the other menus |
| `standing_answers` | The keys for prompts that can come at any time, such as a pager's |
| `complaints` | Patterns for lines that mean that an answer was rejected, which sets the case aside. One may have several lines, with `\n` between them |
| `banner` | One-line patterns for what a healthy calculator opens with, such as `*** STABCALC {} ***`, as described below |
| `ignore_columns` | Columns of either table that aren't typed |

**A step** is `{ "at": "weight", "type": "{hold_t}<enter>" }`. With `"if": "hold_t"` it's skipped
when that cell is blank. With `"shows": ["GM {gm_m} M"]` the calculator has to print such a line in
its reply, and each named hole becomes a column of the results.

**A pattern** matches a whole line, and any run of spaces counts as one. `{name}` stands for a
number, `{name:text}` for any text, and `{{` for a brace. The name can be left out, and can't have a
colon, so a misspelled `{:txt}` is refused. A number may have a space before it, so `GM ={gm}` reads
both `GM = 1.20` and `GM =-11.20`. There are two readings of a pattern:

- **Prompts, `shows` and `banner` are read strictly,** so that no answer or result is a guess. No
  hole is empty. A text hole ends where the words after it first appear, so `WEIGHT {:text}?` doesn't
  match `WEIGHT (T)? WITH LASHINGS (Y/N)?`. A number isn't cut short, so `GM {gm}.{:text}` doesn't
  match `GM 1.25 M`.
- **Complaints are read generously,** so that none is missed. A line is a complaint if there's any
  way to fill the holes that gives the whole line. So `ERROR: {:text}.` matches
  `ERROR: 1650.0 T IS OVER THE LIMIT.`, and `{:text} {} IS FULL` matches `HOLD NO 2 IS FULL`.
  A text hole may be empty, so `TANK {:text} IS FULL` matches `TANK IS FULL`, and `*** {:text}`
  matches `***` but not `*****`. A number hole also takes a run of asterisks, and the spaces beside it
  may be missing, so `WEIGHT {} T IGNORED` matches `WEIGHT1650 T IGNORED` and `WEIGHT**** T IGNORED`.
  A line counts even if it's then rubbed out or written over.

In both, a full stop that follows a whole number, with no digit after it, may be the pattern's own.
So `TONNES ON BOARD: {d}.` reads `TONNES ON BOARD: 2900.` as `2900`. If the line also matches with
the full stop in the number, that comes first, so `TONNES ON BOARD: {d}` reads it as `2900.`.

**A calculator that opens with a complaint is replaced,** and after five in a row the batch stops.
Before the first step's keys, a line that fits a pattern in `banner` isn't a complaint or part of one.
It needn't appear, and later it excuses nothing.

**A clearing step's `shows` are the evidence that nothing is left on board,** so more is asked of
them. If the evidence is in doubt, the calculator is replaced.

- A number hole has to hold zero, so `ITEMS {}` is confirmed by `ITEMS 0` and not by `ITEMS 1`. Write
  out any other figure, as in `DISPLACEMENT 2000.0 T`.
- No other line of the reply may have the same words with other figures, as `ITEMS 1` does beside
  `ITEMS 0`. If such a line is normal, as `TANK 2: 0` is beside `TANK 1: 0`, list it too.
- A text hole could hold anything, so it's refused. For a line such as `CLEARED AT {:text}`, move the
  steps to `start` and leave out `clear`. Each case then gets a fresh calculator.

**Keys** are typed as written, with `{column}` for a number from the table and `{column:text}` for
other text. The special keys are `<enter>`, `<esc>`, `<tab>`, `<ctrl-a>` to `<ctrl-z>`, and `<lt>`
for `<`.

**A calculator that takes keys one at a time gets them so.** If it asks another question before a step's
keys are used up, as when a full field moves on by itself, the rest aren't typed and the case is set aside.
So leave `<enter>` off a choice that takes a single key. Echoing or redrawing the answer is no question,
but other words are, such as a running total. With `--silence`, each key takes that long. A calculator that
takes whole lines gets each answer at once, unless it's behind a relay that takes single keys, such as ssh.

## Building cases from items

With `--items`, you list each load once, and the cases name their loads:

    tmp/loadrun run --cases demo/loads/cases.csv --items demo/loads/items.csv \
      --prompts demo/loads/stabcalc.json --out tmp/loads tmp/loadrun pretend --temper 0

Three of this demo's cases finish. Another has a weight that's over the deck limit, and the last fills
one tank twice. It computes after each item, so tmp/loads/item-results.csv has the displacement so far.

**The table of items** is read as that of the cases is. It needs the columns `load`, `kind` and `item`,
never blank, and the rest are your own:

    load,kind,item,t,vcg,tank_no,pct
    Grain,weight,Hold 1,700,3.8,,
    Departure,tank,Fuel,,,1,98

The cases then need a column `loads`, such as `Grain; Departure`. Its names are trimmed and matched
exactly, and empty ones are skipped. A case's items are those loads' rows: load by load as it names
them, and within a load in the table's order. It may have none.

**A block** goes among the steps of `case`, as `{ "each": "weight", "steps": [...] }`. Each of the
case's items of that kind goes through all of its steps before the next begins. Several blocks may
share a kind. Their keys and `if` may name either table's columns, and other steps only the cases'. A
block without items counts as skipped.

**Named holes in a block's `shows`** are results of the item. `item-results.csv` has the columns `case`,
`load`, `kind` and `item`, and then those names. Kinds may share a name, and so a column. It has a row
for each item of each finished case, with a blank for a result that the item lacks. It's written along
with results.csv, and a run without `--items` removes it.

**Correcting a load reruns just the cases that name it,** and so does reordering its rows. Editing an
ignored column or moving other loads' rows reruns nothing.

**The batch is refused** for any of these:

- `--items` without a block, or the reverse.
- A block that's empty, nested, or in `start` or `clear`.
- An item whose kind no block has, or whose load no case names.
- A column of your own that no block uses, unless it's in `ignore_columns`.
- A column that a step uses and both tables have.
- A result that one kind has twice, or that's called `case`, `load`, `kind` or `item`.

**A case is set aside, untyped,** if:

- it names a load that has no rows;
- two of its items have the same kind and name;
- an item breaks the rules for a row's cells, or has all its steps skipped;
- an item has a filled cell of your own, not ignored, that no block of its kind uses.

The reason names the load, and any item. So does the reason for trouble in the reply to an item's keys.

## Editing the description

When a case is set aside at a question that you hadn't described, describe it and run the batch again.
Any edit reruns the cases that were set aside. A finished case is kept if `start`, `clear` and its own
steps still give the same keys in the same order, and the description still accepts the replies that it
got. It keeps its transcript, and if every case is kept, the calculator isn't started.

| The edit | The finished cases that run again |
|-|-|
| The layout, the escape keys or the menus, or a new prompt or standing answer | None |
| Adding or removing a step of `case`, or changing its keys | Those that it's typed for. It may bring a new column to either table, if the others' cells in it are blank |
| Changing the keys of `start` or `clear`, or changing or removing a standing answer | All |
| `shows` | Those whose replies lack a line, or leave a doubt that the calculator was clear. The others' results are read again from their saved replies |
| `complaints` or `banner` | Those that drew what's now a complaint, on any try, or ran on a calculator that opened with one |
| A prompt's pattern, a step's `at`, or `home` | Those with a question that no longer fits its prompt |

Undoing an edit, to the description or to a row, is an edit too: a case that's set aside is tried again. But a
case that had finished with the earlier keys gets that result back.
Cases that were saved by a version that kept no replies still resume, but run once more after the first edit.

## How it knows that a question is complete

`WEIGHT (T)?` may be a prompt, or the first half of `WEIGHT (T)? WITH LASHINGS (Y/N)?`. So loadrun
asks Linux, through /proc, whether the calculator is asleep waiting for its terminal, and only then
looks at the text. It doesn't matter how long the line stalls. In a pipeline such as `cat | calc` or
`calc | tee log`, each program has to be waiting for the one before it. So does one that the command
starts behind a socket or a second terminal, and a wrapper that reads the calculator's standard output
or error, by a pipe or a socket.

That doesn't work if the calculator runs elsewhere, as through ssh, a container or an emulator, or if
it polls its keyboard or listens to it while it prints or pauses. Nor does it if the calculator, or a
program in its pipeline, waits for standard input by poll(2). Those seem to wait either always or
never. One that never does fails with a hint, but nothing warns of one that always does. For both, pass
`--silence 2s`, with a time that's longer than any pause in the middle of a line. A known prompt
then counts after that much silence, which is only as safe as the time that you chose.

## What can still give a wrong result

Nothing warns of these, so check them for each calculator.

| What happens | What you can do |
|-|-|
| **The ship's data changes** in the same folder, or the calculator does. The saved results are still reported | Use a new output folder |
| **A changed environment variable reruns nothing,** even if the calculator reads it | Use a new output folder, or set it in the command, as in `env SHIP=2 calc` |
| **A new prompt keeps a case that answered that very question as another.** If `WEIGHT {:text}?` had tonnes typed at `WEIGHT (LB)?`, giving that question its own prompt doesn't rerun the case | Use a new output folder |
| **A saved case is only checked again after an edit to the description,** and its lines aren't read afresh, even by a later version that reads the calculator better | Use a new output folder after an upgrade |
| **A wait with a time limit counts as waiting.** A calculator that listens for a key while it pauses in the middle of a line has that half answered. So may one behind ssh, a container or an emulator, or a Go program that opens /dev/tty | Pass `--silence`, with a time that's longer than any pause |
| **A wrapper that listens while it pauses can't be told from one that waits.** So half a question can be answered, or a complaint missed, if it holds output back by a timer, as Node, Go and asyncio programs do, or in a thread that doesn't do the reading, or while it calls select or poll on anything. The same goes for one that reads by a second terminal, or that reads by a socket and waits on a spare one too | Pass `--silence`, with a time that's longer than any pause |
| **A calculator that takes whole lines may use part of one as its next answer,** such as the `Z` of the name `Hold Z`. So may one that takes single keys from behind `cat` or another relay that reads whole lines | Use names of one word, and keep each cell within its field |
| **A field that moves on, or drops keys, without printing a question isn't noticed.** Nor is a question that looks like the answer in its field, or a polling calculator that takes whole lines between its looks for a key | Keep each cell within its field, and have the step `show` the figure that was taken |
| **Moves between rows aren't followed.** A result or a confirmation still counts if it's erased after the cursor has left its row, or after a move to a row by its number. Columns are miscounted after a wide character, or once a line has wrapped | Use the calculator's plain or teletype mode, or list what it prints in the result's place as a complaint |
| **Words to the right of a cursor that has backspaced are dropped,** so `WEIGHT? ____ LB` can be taken for `WEIGHT?` | Check such a question on the calculator's own screen |
| **A figure that overflows as anything but asterisks,** such as `####` or `NaN`, doesn't fit a complaint's number hole | Use a text hole, as in `WEIGHT{:text}T IGNORED` |
| **A complaint needs the spaces beside a text hole.** `ERROR: {:text} {} T` finds `ERROR: 900 T`, but not `ERROR:1650 T` | Leave the space out, as in `ERROR:{:text}` |
| **A complaint that's listed as `ÜBERLAST` is missed if it isn't printed in UTF-8** | Put a text hole in place of such a letter, as in `{:text}BERLAST` |
| **A result that overflows loses to an earlier figure.** `DISPLACEMENT ****** T` after `DISPLACEMENT 2000 T` gives 2000 | List the overflow as a complaint, as in `DISPLACEMENT *{:text} T` |
| **A figure can be read with the wrong size.** A dot leader can turn 2700 into .2700, and `DISPLACEMENT {d} {:text}` reads `12 700 T` as 12 | Read it with a text hole, as in `DISPLACEMENT {d:text} T`, and check it against the transcript |
| **No time is allowed for a late complaint.** One that comes after a case's last question has been accepted doesn't count against that case | Pass `--silence`, with a time that's longer than the delay |
| **A line that's like an answer is passed over.** If a result is a bare number that the case also typed, for any of its items, another bare number in that reply is taken for it | Read the result from a line that has words too, or else check it in the transcript |
| **`ITEMS ***` doesn't contradict `ITEMS 0`,** since it has no figure. So a calculator that prints both counts as clear | List `ITEMS ***` as a complaint |
| **Without `clear`, a fresh calculator is taken to be empty,** even one that reloads its weights. A hole in a `start` step accepts any count | Write the line out, as in `ITEMS 0`, or have the command remove the calculator's scratch file |
| **Items are only told apart by their kinds and names.** If two loads call one tank `FO1` and `FO 1`, it's filled twice | Give a tank one name in every load, or have the block type `{item:text}` |
| **A block whose kind is misspelled has no items,** so it's skipped. If the kind has another block, its items may finish without those steps | Give each block a result, and look for a blank column in item-results.csv |

## What can cost you time

- A slip in `shows` replaces finished results, since those cases are run again and set aside. Mending it
  then retypes them once more. So try such an edit on a copy of the output folder.
- Time that loadrun spends suspended, as by Ctrl-Z, counts toward `--timeout`, so a sound case can seem to
  hang. To pause a batch, stop it with Ctrl-C and resume it later.

## What's proved, and what's tested

Within the limits above, you can rely on these five things:

1. A step's keys are only typed at the question that you gave for them.
2. A case is only typed into a calculator that has just confirmed that it's clear, or into a fresh one if you
   gave no way to clear it. Each of its items then goes through each of its blocks once.
3. A case doesn't finish if the calculator answered it with one of your complaints.
4. A finished case's results were read from the replies to that case.
5. A batch that runs to its end leaves every case finished or set aside. A later run only reuses a result if
   the inputs are the same, or if an edit has left that case's keys as they were.

The decisions behind each are proved, which means that the compiler has checked them for every input.
**How loadrun reads the world is only tested,** on examples and generated inputs. That covers:

- reading your description and tables;
- asking Linux whether the calculator is waiting, timing `--silence` and noticing a hang;
- turning the calculator's output into lines, and marking which are echoes, prompts, rubbed out or garbled;
- matching a line against a prompt, `shows` or `banner`;
- filing the saved cases, and finding them again.

The rest of this section takes the five in turn. What it says is proved, unless it says otherwise.

### 1. Typing

A case's steps are typed in order, each only once its prompt is showing. All else that's typed is the steps
that start and clear the calculator, a standing answer at its own prompt, a menu's way out at that menu, or
an escape key.

A prompt only counts once the calculator is reported to be waiting for keys, unless you pass `--silence`. Its
lines fit that prompt and no other, and none is marked as an echo or as garbled. Nothing is typed if the
calculator has printed more since.

If the terminal is reported to take keys one at a time, each key is only typed once all that was printed for
its answer's earlier ones is judged to be their echo. Escape keys are the exception. A case only finishes if all
of its steps' keys were typed. A cell that fills a hole is unchanged, isn't blank and has no control key in it.

*Only tested:* that report on the terminal, splitting an answer into keys, telling an echo from a question,
and the rest of filling in a step.

### 2. Clearing and items

Each try at a case comes straight after the clearing steps went as described, on the same calculator. If there
are none, it was started for that try. In their replies every count was zero, and no unlisted line was like an
expected one, leaving out an echo and what was rubbed out. A description is refused if their `shows` have a
text hole. It's up to you to choose lines that really mean that the calculator is empty.

A case's items are the rows of its loads, in order, and no others. The steps that are planned for it take each
item through each block of its kind once, in order, leaving out just those whose `if` is blank. That's proved of
each step's prompt and item. Every item has a step, no step is for any other item, and no two items have the
same kind and name.

*Only tested:* reading a number as zero, telling that two lines differ only in their figures, and splitting
`loads` into names. So is that an item's steps have its own cells and the block's `shows`, that a sound case gets
a plan at all, and the other reasons for setting one aside untyped.

### 3. Complaints

All that's received in reply to a case's steps is searched, up to the next question, hang or crash. So is what
comes after a question, if it's there before the next answer is typed. If a complaint is in it on any try, the
case doesn't finish in that run. What comes after a case's last question has been accepted isn't counted
against it.

All that a fresh calculator prints up to its first question is searched too, on every page, and if it has a
complaint, no step is typed into that calculator. Before the first step's keys, the lines that fit `banner` are
excused, and no others. After them, none is.

A line fits a complaint's pattern exactly when there's a way to fill its holes, and a complaint is found exactly
when its lines come one after another. Rubbed-out text, a prompt or the latest answer's echo may come between
them, and a line that's only text holes may be missing.

*Only tested:* that a banner may follow the echo of a pager's key.

### 4. Results

A case that's typed only finishes if each reply showed the lines that it should, and it ended at the home menu.
Its results are the values that were read from those lines on its last try, and each is kept for the item whose
step drew the reply. No line of the same reply fitted with other values, unless it was marked as an echo or as
rubbed out.

*Only tested:* writing results.csv and item-results.csv, which includes finding each item's values for its row.

### 5. Saving and resuming

A pending case whose row can be typed is tried, and no more often in one run than `--attempts` allows. It's
saved with its own outcome, and with the transcript that was taken while it ran, which is saved first. A batch
that runs to its end leaves every case with an outcome, and changes none that it resumed.

A resumed case only gets an outcome from the record that's filed for it. The record has to have the same hash
of the inputs, or else be of a finished case that's kept after an edit. With the same hash, a case is only run
again if it finished with too little silence, or if it was set aside and either you pass `--retry` or the last
run is found to have had other inputs for it.

With `--silence`, a finished case is only resumed if it was typed with at least that silence, even if it has been
kept after an edit since. It's only kept if `start`, `clear` and its own steps give the keys that were saved for
it, in order, and if its saved replies and its calculator's opening are free of complaints.

*Only tested:* what a transcript says, and the format of the files. So is keeping different cases, commands and
working folders apart, noting and comparing the last run's inputs, and changing the hash when the row, the items
or the description change. So is the rest of keeping a case: recording its keys and replies, checking its row,
standing answers, prompts and `shows`, reading its results again, and that any case is kept at all.

### How the rest is tested

Resuming is tried after simulated kills, power cuts and disk errors, also just after an edit, and from other
folders. For two dozen edits, a kept case's results are compared with typing it again. Both readings of a pattern
are compared with slow models, and edited lines with a model of the screen.

The scripts in test/ use real terminals, signals, pipelines, relays, slow wrappers, fields that move on by
themselves, calculators that fail to clear and lines of 1 MiB. They check that no process is left running, and
that no weight leaks among hundreds of cases. Only x86-64 has been tried, though the system calls of ARM64 and
RISC-V are listed too.

The proofs don't rule out a panic. Indexes and sizes that aren't proved are checked at run time, and a
failed check would stop the batch, with its saved cases kept.

To check all this yourself, run `stet prove --thorough` and then `stet test --thorough --scripts`.
