# Notes

No question about the spec is open.

## Rules that must always hold
1. **It never guesses an answer.** A value is typed only at the prompt that my description gives
   for it, exactly as my table has it. At a question that I didn't describe, it types only my
   escape keys.
2. **An echo or a half-printed line is never taken for a prompt.**
3. **No weight leaks from one case into the next.** A case is typed only into a calculator that has
   just confirmed that it's clear, or into a fresh one if it has no way to confirm that.
4. **Every case ends up finished, or set aside with its transcript,** however the calculator
   hangs, crashes or rambles. Even a very long line doesn't hold up the batch.
5. **A result is what the calculator printed for that case or item,** on the case's last try, as my
   tables now have it. A figure that was erased or written over within its row is never a result, and
   never confirms a clearing.
6. **A case never finishes if the calculator answered it, or opened, with one of my complaints,** unless
   I listed that opening line as its banner. A complaint is found however its figure fills its field,
   even if that leaves no space before the figure or after it.
7. **A case only finishes if each of its items, and no other, went through each block of its kind**
   exactly once, in order, since the calculator was last clear.
8. **An interrupted batch resumes where it stopped.** No saved case is lost or run again, and no
   calculator is left running.
9. **A saved result is never reported once it's out of date.** It is if its steps would now type other
   keys, if the edited description rejects its replies, if it was saved from another working folder, or
   if it was read with less silence than I now ask for.

## Other rules
These are the ones that neither SPEC.md nor README.md gives.

### Setting a case aside
- A known prompt out of turn, and an expected line that's missing or has two different values, set the
  case aside as an unfamiliar question does. So does a question after the results.
- A case that hangs or crashes is tried once more by default. One that met an unfamiliar question
  isn't, and nor is one that drew a complaint, or whose keys were cut short by a question.
- While backing out, each escape key is tried once and each menu is left once. If that doesn't reach
  the home menu, the calculator is replaced.
- If an unfamiliar reply's last line was passed over as a possible echo, and isn't just the latest
  answer, the reason quotes it and says so. With `--silence`, so does the reason for a hang.

### Starting and ending a calculator
- If the description says how to clear the calculator, a fresh one is cleared too, and has to
  confirm it, since some old programs reload a scratch file.
- A surprise while starting or clearing gets a fresh calculator and no escape keys, since they could
  skip a step that every case depends on.
- After five fresh calculators in a row fail to get ready, the batch stops with its cases pending,
  and the transcript is in failed-start.txt.
- A calculator is ended by SIGHUP, and a second later by SIGKILL, along with all that it started.

### Waiting
- `--timeout` runs from an answer to the next prompt that has no standing answer, even while the
  calculator prints. With `--silence`, a question is only called unfamiliar once that has run out.
- More than 1 MiB of output in that time counts as a hang. So do lines of over 80 columns that are
  rubbed out and redrawn, once their versions add up to 40 MiB.
- Output that arrives after a question was accepted, and before it's answered, counts as a hang too. It's
  first heard to its end, and a complaint in it counts against the step that was about to be typed, and
  its item. So after a case's last question, it only gets the calculator replaced.
- If a helper's input is a socket or a second terminal, the calculator only counts as waiting while no
  helper is running. A wrapper that leaves a pipe unread while it just waits for the calculator to end is
  let off. A helper that keeps looking, and never sleeps until there's input, needs `--silence`.

### Typing one key at a time
- A calculator takes keys one at a time if its terminal isn't in canonical mode when an answer begins. Each key
  then waits until it's reading again, or for `--silence`, and has all of `--timeout`. One with no echo waits
  200 ms. An escape sequence such as `<esc>[A` is one key, and an escape key is always sent whole.
- Anything but the answer in its field counts as another question, even the expected prompt or the same one
  again. The field may be padded, starred, scrolled or redrawn, along with its question and that one's page.
- The rest of a standing answer or of a menu's way out isn't typed at another question either. A standing
  answer then sets the case aside, unless only its Enter was left.

### Prompts, echoes and complaints
- A reply that fits two prompts is unfamiliar, as `HOLD 2.` is with both `HOLD {}` and `HOLD {}.`.
  So is a line that repeats one of this case's answers, and with echoes off, one that opens the reply
  and begins as the latest answer does, such as `WEIGHT?` after `W<enter>`.
- In a prompt or a result, the full stop in `2.E+03` is always the number's, as that in `2.5` is.
- A reply's first line is an echo, and no complaint, if it's just the latest answer. If it only
  begins with that answer, it's tried as a complaint both with and without it. No other echo is excused, so a
  case whose name fits a complaint is set aside if the calculator prints it again, as in a title.
- A complaint of several lines also counts on one line, or with a pager's prompt, rubbed-out text or the
  latest answer's echo between its lines. One of them that's only text holes may be blank, and so needn't
  come at all.
- A banner's line parts the lines around it, as any other does, so they don't make one complaint.

### The screen
- The terminal is 80 by 24, with TERM=dumb and tab stops eight columns apart. Colors are ignored, and a move
  to another row begins a new line, so full-screen forms aren't supported. A move to a numbered row counts
  as one, unless the line was begun by a move to that number.
- Text is rubbed out once it's backspaced over, erased or written over, and so is the rest of its line. It's
  then no prompt, and isn't in the transcript. But a figure that's only partly written over is no number, and
  has U+FFFD where the two parts meet. The whole row, as the screen shows it, is still searched for complaints.
- Going back along a row by `\e[u`, `\e8` or ``\e[14` `` counts as backspacing. Characters that are erased,
  deleted, inserted or repeated are followed as on the screen, and clearing the screen erases the cursor's row.
- An unknown escape sequence garbles any text that's already on its row. So does a repeat of over 80, or
  shifting a row that's longer than that. A garbled line is never a prompt, a result or a confirmation. It
  can still be a complaint, contradict a result, or leave a doubt that the calculator is clear.

### The tables
- Cells are trimmed, and rows with only blank cells are skipped. A case is set aside if a cell has a
  control character, or if an answer is over the 4,095 bytes that a terminal's line holds.
- So it is if a cell is filled in but its step is skipped, other than in `case`, `loads`, `load`, `kind` or
  `item`. A case's cell that only blocks type has to be typed for at least one item. An item's steps are
  counted over all the blocks of its kind, so it may skip the whole of one.
- A block with a blank `each` is refused. Kinds and items' names are matched exactly, as loads are, and a
  case that names a load twice has each of its items twice.
- A column that's in `ignore_columns` still counts where a step uses it, so editing it there reruns the
  case. In an item whose kind's blocks don't use it, it's ignored.
- Results are copied as printed, except that a `'` goes before a cell that a spreadsheet would run
  as a formula. A result whose step was skipped is blank. An item's result may have the name of a column
  of results.csv, other than `case`.

### The output folder
- Only one run can use an output folder at a time, and the calculator can't be kept inside it.
- A table or a description is refused if it's that folder's results.csv, item-results.csv or
  failed-start.txt, with or without `--items`, or is anywhere in its transcripts/ or records/. So is a
  link that's there, or leads there.
- A case's transcript and record are replaced when it's run again with the same keys. Those from other
  keys stay there.
- Cases that were saved by a version that didn't count the working folder are run again.

### Edits
- A setting aside stands until a run of the same command, from the same folder, has other inputs for that
  case, even if that run is stopped before it. Runs by a version that didn't note them don't count.
- Keys are compared step by step, so splitting a step, or moving one from `start` to `clear`, changes them.
- A standing answer is unchanged if it has the same keys, and its prompt the same name or the same pattern.
  Once a run has kept a case with a new standing answer, changing or removing that answer reruns it.
- Moving a column into or out of use doesn't change a row. Filling in a new column that's used, or
  dropping or renaming a filled one that was, does. So does any change to `loads`, even to its spaces.
