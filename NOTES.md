# Notes

## Open questions
- **Is a fresh calculator always empty?** SPEC.md takes it to be, but some old programs reload a
  scratch file. So if the description says how to clear the calculator, a fresh one is cleared too,
  and has to confirm it. Without that, a fresh one is taken to be empty.
- **Should a case be tried again after a hang or a crash?** SPEC.md only says to restart the
  calculator. It's tried once more by default. A case that met an unfamiliar question isn't.

## Rules that must always hold
1. **It never guesses an answer.** A value is typed only at the prompt that my description gives
   for it, exactly as my table has it. At a question that I didn't describe, it types only my
   escape keys.
2. **An echo or a half-printed line is never taken for a prompt.**
3. **No weight leaks from one case into the next.** A case is typed only into a calculator that has
   just confirmed that it's clear, or into a fresh one if it has no way to confirm that.
4. **Every case ends up finished, or set aside with its transcript,** however the calculator
   hangs, crashes or rambles.
5. **A result is what the calculator printed for that case, as my table now has it.**
6. **An interrupted batch resumes where it stopped.** No saved case is lost or run again, and no
   calculator is left running.
