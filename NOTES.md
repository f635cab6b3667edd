# Notes

## Open questions
- **May the space after a complaint's number hole be missing too?** The ticket only names the one before
  it. But a figure that's set to the left fills its field as in `WEIGHT 1650T IGNORED`, so by rule 13 it may.

README.md lists the settled limits that can give a wrong result.

## Rules that must always hold
1. **It never guesses an answer.** A value is typed only at the prompt that my description gives
   for it, exactly as my table has it. At a question that I didn't describe, it types only my
   escape keys.
2. **An echo or a half-printed line is never taken for a prompt.**
3. **No weight leaks from one case into the next.** A case is typed only into a calculator that has
   just confirmed that it's clear, or into a fresh one if it has no way to confirm that.
4. **Every case ends up finished, or set aside with its transcript,** however the calculator
   hangs, crashes or rambles.
5. **A result is what the calculator printed for that case, as my table now has it.**
6. **An interrupted batch resumes where it stopped.** No saved case is lost or run again, and no
   calculator is left running.
7. **A case never finishes if the calculator answered it with a line that fits one of my
   complaints.** Even a very long line doesn't hold up the batch.
8. **A result that was saved from one working folder is never reported from another.**
9. **A case never finishes on a calculator that opened with one of my complaints,** unless I listed
   that line as its banner.
10. **A case only finishes if each of its items, and no other, went through each block of its kind**
    exactly once, in order, since the calculator was last clear.
11. **An item's results are what the calculator printed for that item,** on its case's last try, as
    my tables now have it.
12. **A case is never kept if its steps would now type other keys.** Nor is it if the edited
    description rejects its replies.
13. **A complaint is found however its figure fills its field.**
14. **A figure that was erased or written over within its row is never a result,** and never confirms
    a clearing.
15. **A result that was read with less silence than I now ask for is never reported.**

## Other rules
- A known prompt out of turn, a complaint, and an expected line that's missing or has two different
  values all set the case aside, as an unfamiliar question does. So does one after the results.
- A calculator takes keys one at a time if its terminal isn't in canonical mode when an answer begins. Each key
  then waits until it's reading again, or for `--silence`, and has all of `--timeout`. One with no echo waits
  200 ms. An escape sequence such as `<esc>[A` is one key, and an escape key is always sent whole.
- Anything but the answer in its field counts as another question, even the expected prompt or the same one
  again. The field may be padded, starred, scrolled or redrawn, along with its question and that one's page.
- The rest of a standing answer or of a menu's way out isn't typed at another question either. A standing
  answer then sets the case aside, unless only its Enter was left. Such a case isn't tried again in that run.
- A reply that fits two prompts is unfamiliar, as `HOLD 2.` is with both `HOLD {}` and `HOLD {}.`.
  So is a line that repeats one of this case's answers, and with echoes off, one that opens the reply
  and begins as the latest answer does, such as `WEIGHT?` after `W<enter>`.
- In a prompt or a result, the full stop in `2.E+03` is always the number's, as that in `2.5` is.
- A reply's first line is an echo, and no complaint, if it's just the latest answer. If it only
  begins with that answer, it's tried as a complaint both with and without it.
- A complaint of several lines also counts on one line, or with a pager's prompt or rubbed-out text
  between its lines. One of them that's only text holes may be blank, and so needn't come at all.
- A case whose name fits a complaint is set aside if the calculator prints it again, as in a title.
- A complaint that comes once a question has been accepted counts against the step that was about to be
  typed, and its item. So after a case's last question, it only gets the calculator replaced.
- What's rubbed out is never a prompt or a result, and isn't in the transcript.
- A banner's line parts the lines around it, as any other does, so they don't make one complaint. A
  `banner` pattern of several lines is refused.
- If an unfamiliar reply's last line was passed over as a possible echo, and isn't just the latest
  answer, the reason quotes it and says so. With `--silence`, so does the reason for a hang.
- While backing out, each escape key is tried once and each menu is left once. If that doesn't reach
  the home menu, the calculator is replaced.
- If the description says how to clear the calculator, a fresh one is cleared too, and has to
  confirm it, since some old programs reload a scratch file. Without that, it's taken to be empty.
- A clearing step that shows `DISPLACEMENT {} T` stops the batch until its figure is written out.
- A case that hangs or crashes is tried once more by default. One that met an unfamiliar question
  isn't, and nor is one that drew a complaint before the hang or the crash.
- A surprise while starting or clearing gets a fresh calculator and no escape keys, since they could
  skip a step that every case depends on. So does a complaint before the first step's keys.
- After five fresh calculators in a row fail to get ready, the batch stops with its cases pending,
  and the transcript is in failed-start.txt.
- `--timeout` runs from an answer to the next prompt that has no standing answer, even while the
  calculator prints. More than 1 MiB of output in that time counts as a hang, and so does output
  that arrives after a question was accepted and before it's answered. That's first heard to its
  end, in case it's a complaint. Lines of over 80 columns that are rubbed out and redrawn count as a
  hang once their versions add up to 40 MiB.
- A calculator only counts as waiting if these helpers are seen to wait too: one whose input it writes
  by a pipe, one that reads its standard output or error, and one whose input is a socket or a second
  terminal. With that last kind, no helper may be running at that moment. A wrapper that leaves a pipe
  unread while it just waits for the calculator to end is let off. If such a helper keeps looking, and never
  sleeps until there's input, it needs `--silence`.
- With `--silence`, a question is only called unfamiliar once `--timeout` has run out.
- A calculator is ended by SIGHUP, and a second later by SIGKILL, along with all that it started.
- Its terminal is 80 by 24, with TERM=dumb. Colors are ignored, and a move to another row begins a new
  line, so full-screen forms aren't supported. A move to a numbered row counts as one, unless the line
  was begun by a move to that number. Tab stops are eight columns apart.
- Text is rubbed out once it's backspaced over, erased or written over, and so is the rest of its line.
  But a figure that's only partly written over is no number, and has U+FFFD where the two parts meet.
  The whole row, as the screen shows it, is still searched for complaints.
- Going back along a row by `\e[u`, `\e8` or ``\e[14` `` counts as backspacing. Characters that are erased,
  deleted, inserted or repeated are followed as on the screen, and clearing the screen erases the cursor's row.
- An unknown escape sequence garbles any text that's already on its row. So does a repeat of over 80, or
  shifting a row that's longer than that. A garbled line is never a prompt, a result or a confirmation. It
  can still be a complaint, contradict a result, or leave a doubt that the calculator is clear.
- Cells are trimmed, and rows with only blank cells are skipped. A case is set aside if a cell has a
  control character, if a cell is filled in but its step is skipped, or if an answer is over the
  4,095 bytes that a terminal's line holds.
- Results are copied as printed, except that a `'` goes before a cell that a spreadsheet would run
  as a formula. A result whose step was skipped is blank.
- Only one run can use an output folder at a time, and the calculator can't be kept inside it.
  A case's transcript and record are replaced when it's run again with the same keys. Those from other
  keys stay there, so undoing an edit to the keys brings back an earlier result.
- A setting aside stands until a run of the same command, from the same folder, has other inputs for that
  case, even if that run is stopped before it. Runs by a version that didn't note them don't count.
- A table or a description is refused if it's that folder's results.csv, item-results.csv or
  failed-start.txt, with or without `--items`, or is anywhere in its transcripts/ or records/. So is a
  link that's there, or leads there.
- Cases that were saved by a version that didn't count the working folder are run again.
- An item with a blank `load`, `kind` or `item` is refused, and so is a block with a blank `each`.
  Kinds and items' names are matched exactly, as loads are.
- A case that names a load twice has each of its items twice, so it's set aside.
- `case`, `loads`, `load`, `kind` and `item` may be filled in though the step that types them is skipped.
- A case's cell that only blocks type has to be typed for at least one item. An item's steps are
  counted over all the blocks of its kind, so it may skip the whole of one.
- A column that's in `ignore_columns` still counts where a step uses it, so editing it there reruns the
  case. In an item whose kind's blocks don't use it, it's ignored.
- `loads` is part of a case's row, so even a change to the spaces between its names reruns the case.
- An item's result may have the name of a column of results.csv, other than `case`.
- Keys are compared step by step, so splitting a step, or moving one from `start` to `clear`, changes them.
- A kept case's results are read again from its saved replies, so a result can be added or renamed.
- A standing answer is unchanged if it has the same keys, and its prompt the same name or the same pattern.
  Once a run has kept a case with a new standing answer, changing or removing that answer reruns it.
- A new prompt keeps a case even if one of its questions now fits two prompts.
- Moving a column into or out of use doesn't change a row. Filling in a new column that's used, or
  dropping or renaming a filled one that was, does.
