// Runs the cases that an earlier run hasn't, and saves each outcome as it comes.
import system
import ./archive { Archive, Setup }
import ./cases { Case }
import ./operator { Attempts, NeverReady }
import ./results { Entry }
import ./session { Session }

// Returns the cases with their saved outcomes. With `retry`, those that were set aside lose theirs.
pub fn resume(saved: Archive, table: [Case], setup: Setup, retry: Bool) -> List<Entry> {
  var entries = List<Entry>()
  for case in table {
    key = archive.key_of(case, setup)
    var outcome = saved.load(key)
    if retry and outcome is some(:set_aside(_)) {
      saved.forget(key)
      outcome = none
    }

    entries.push(Entry { case, key, outcome })
  }

  entries
}

pub fn run(saved: Archive, edit talk: Session, edit entries: List<Entry>, attempts: Attempts) {
  // Even a run that's killed mustn't leave results that belong to an older table.
  result_names = talk.description.result_names()
  saved.save_results(results.to_csv(entries, result_names))
  saved.set_failed_start(none)

  run_pending(saved, edit talk, edit entries, attempts) catch e {
    talk.stop()
    as_cleanup(() => {
      saved.save_results(results.to_csv(entries, result_names))
      if e is NeverReady(_) { saved.set_failed_start(talk.take_transcript()) }
    })

    fail e
  }

  talk.stop()
  as_cleanup(() => saved.save_results(results.to_csv(entries, result_names)))
}

fn run_pending(saved: Archive, edit talk: Session, edit entries: List<Entry>, attempts: Attempts) {
  // Unless the batch is stopped, every case ends with an outcome, and each new one has been saved.
  claim entries.size == old entries.size
  claim if succeeds {
    every entry in entries { entry.outcome is not none }
  }

  claim if succeeds {
    Archive.save.calls.size == (old entries).count(entry => entry.outcome is none)
  }

  // A case that already has an outcome keeps it.
  claim every at in 0..entries.size {
    if (old entries)[at].outcome is not none { identical(entries[at], (old entries)[at]) }
  }

  total = entries.size
  for at, edit entry in entries {
    if entry.outcome is not none { continue }
    outcome = operator.run_case(edit talk, entry.case, attempts)
    saved.save(entry.key, entry.case, outcome, talk.take_transcript())
    entry.outcome = outcome

    why = if outcome is :set_aside(reason) { ": {reason}" } else { "" }
    progress = "[{at + 1}/{total}] {entry.case.name}: {results.status(outcome)}{why}"
    Log.line(system.unquoted_line(progress))
  }
}
