// Runs the cases that an earlier run hasn't, and saves each outcome as it comes.
import system
import ./archive { Archive, Key, LastRun, Record, Setup }
import ./cases { Case }
import ./description { Description }
import ./grounds { Grounds }
import ./operator { Attempts, NeverReady, Outcome }
import ./results { Entry }
import ./session { Session }

// Returns the cases with their saved outcomes. Those that were set aside lose theirs with `retry`,
// or if the last run had other inputs for them.
pub fn resume(
  saved: Archive,
  table: [Case],
  setup: Setup,
  description: Description,
  retry: Bool,
  silence: Duration?,
) -> List<Entry> {
  // There's an entry for each row, with no outcome but the one that was found for that row.
  claim if succeeds {
    result.size == table.size and every at, entry in result {
      identical(entry.case, table[at]) and is_resumed(entry, setup, description, retry)
    }
  }

  claim before find(_, _, _, _, asked) { asked == silence }
  claim before Archive.forget(_, key) {
    last find returned found
      and found.key == key
      and found.outcome is some(:set_aside(_))
      and (retry
        or last LastRun.had_other_inputs(_, case, _) returned true and identical(case, found.case))
  }

  // An edit is only noted once it has had its effect, so that a kill can't lose that.
  claim after Archive.note_run(_, _, _, _) returned _ { Archive.forget never called }

  last_run = saved.load_last_run(setup)
  var entries = List<Entry>()
  for case in table {
    var entry = find(saved, case, setup, description, silence)
    if entry.outcome is some(:set_aside(_)) and (retry or last_run.had_other_inputs(case, setup)) {
      saved.forget(entry.key)
      entry = Entry { case, key: archive.key_of(case, setup), outcome: none }
    }

    entries.push(entry)
  }

  saved.note_run(last_run, table, setup)
  entries
}

spec fn is_judged(case: Case, setup: Setup, is_edited: Bool) -> Bool {
  any LastRun.had_other_inputs(_, judged, from) returned answer {
    identical(judged, case) and from == setup and answer == is_edited
  }
}

spec fn is_resumed(entry: Entry, setup: Setup, description: Description, retry: Bool) -> Bool {
  any find(_, case, from, described) returned found {
    identical(case, entry.case)
      and from == setup
      and identical(described, description)
      and if found.outcome is not some(:set_aside(_)) {
        identical(entry, found)
      } else if entry.outcome is none {
        (retry or is_judged(case, setup, true)) and is_key_of(entry.key, entry.case, setup)
      } else {
        not retry and is_judged(case, setup, false) and identical(entry, found)
      }
  }
}

spec fn is_key_of(key: Key, case: Case, setup: Setup) -> Bool {
  any archive.key_of(keyed, from) returned made {
    identical(keyed, case) and from == setup and made == key
  }
}

spec fn is_earlier_key_of(key: Key, case: Case, setup: Setup) -> Bool {
  any archive.earlier_key_of(keyed, from) returned made {
    identical(keyed, case) and from == setup and made == key
  }
}

spec fn has_stamp_of(record: Record, case: Case, setup: Setup) -> Bool {
  any archive.stamp_of(stamped, from) returned made {
    identical(stamped, case) and from == setup and record.stamp == made
  }
}

// Its outcome was saved for the very same inputs, by an earlier version or by this one.
spec fn is_unedited(entry: Entry, setup: Setup) -> Bool {
  any Archive.load(_, key) returned some(record) {
    key == entry.key
      and entry.outcome == record.outcome
      and (is_earlier_key_of(key, entry.case, setup) or has_stamp_of(record, entry.case, setup))
  }
}

fn find(
  saved: Archive,
  case: Case,
  setup: Setup,
  description: Description,
  silence: Duration?,
) -> Entry {
  claim if succeeds {
    identical(result.case, case)
      and (is_key_of(result.key, case, setup)
        or (is_earlier_key_of(result.key, case, setup) and result.outcome is not none))
  }

  // It only gets an outcome from its own record, and after an edit, only by being kept.
  claim if succeeds and result.outcome is not none {
    is_unedited(result, setup) or last try_to_keep(key: result.key) returned result.outcome
  }

  // A result that was read with less silence than is now asked for is never reported.
  claim if succeeds and result.outcome is some(:finished(_)) and silence is some(asked) {
    last Archive.load(_, key) returned some(record)
      and key == result.key
      and record.silence is some(had)
      and had >= asked
  }

  claim before try_to_keep(_, key, kept, from, described, typed_with) {
    identical(kept, case)
      and from == setup
      and identical(described, description)
      and last Archive.load(_, key) returned some(record)
      and record.outcome is :finished(_)
      and record.silence == typed_with
  }

  // A record that's for these very inputs always gives its outcome, unless it lacks the silence.
  claim if succeeds {
    every Archive.load(_, key) returned loaded {
      if loaded is some(record)
          and not lacks_silence(record, silence)
          and (has_stamp_of(record, case, setup) or is_earlier_key_of(key, case, setup)) {
        result.key == key and result.outcome == record.outcome
      }
    }
  }

  key = archive.key_of(case, setup)
  record = saved.load(key) else {
    return find_earlier(saved, case, setup, silence) else Entry { case, key, outcome: none }
  }

  outcome: Outcome? = match record.outcome {
    _ if lacks_silence(record, silence) => none
    _ if record.stamp == archive.stamp_of(case, setup) => record.outcome
    :set_aside(_) => none
    :finished(_) => try_to_keep(saved, key, case, setup, description, record.silence)
  }

  Entry { case, key, outcome }
}

// Looks for what an earlier version saved. It kept no replies, so that can't outlast an edit.
fn find_earlier(saved: Archive, case: Case, setup: Setup, silence: Duration?) -> Entry? {
  key = archive.earlier_key_of(case, setup)
  record = try saved.load(key)
  if lacks_silence(record, silence) { none } else { Entry { case, key, outcome: record.outcome } }
}

fn lacks_silence(record: Record, silence: Duration?) -> Bool {
  claim if result { record.outcome is :finished(_) and silence is not none }
  claim if silence is some(asked) and record.silence is some(had) and had >= asked { not result }

  asked = silence else return false
  record.outcome is :finished(_) and (record.silence is not some(had) or had < asked)
}

// Returns the outcome of a case that finished before an edit, unless it has to be run again.
fn try_to_keep(
  saved: Archive,
  key: Key,
  case: Case,
  setup: Setup,
  description: Description,
  silence: Duration?,
) -> Outcome? {
  // The results are those that its own grounds give for it, and they're what's saved.
  claim if succeeds and result is some(outcome) {
    last Archive.load_grounds(_, key) returned some(loaded)
      and last Grounds.results_for(judged, kept, described) returned some(results)
      and identical(judged, loaded)
      and identical(kept, case)
      and identical(described, description)
      and outcome == :finished(results)
  }

  claim before Archive.keep(_, under, kept, results, from, grounds, typed_with) {
    under == key
      and typed_with == silence
      and identical(kept, case)
      and from == setup
      and last Grounds.results_for(judged, _, _) returned some(results)
      and identical(grounds.evidence, judged.evidence)
  }

  earlier = try saved.load_grounds(key)
  findings = try earlier.results_for(case, description)

  // The next edit is compared with this description, which may have more standing answers.
  saved.keep(key, case, findings, setup, Grounds.of(case, description, earlier.evidence), silence)
  :finished(findings)
}

pub fn run(
  saved: Archive,
  setup: Setup,
  edit talk: Session,
  edit entries: List<Entry>,
  attempts: Attempts,
) {
  proved require talk.transcript.is_empty()

  // Even a run that's killed mustn't leave results that belong to an older table.
  save_tables(saved, entries, talk.description)
  saved.set_failed_start(none)

  run_pending(saved, setup, edit talk, edit entries, attempts) catch e {
    talk.stop()
    as_cleanup(() => {
      save_tables(saved, entries, talk.description)
      if e is NeverReady(_) { saved.set_failed_start(talk.take_transcript()) }
    })

    fail e
  }

  talk.stop()
  as_cleanup(() => save_tables(saved, entries, talk.description))
}

// The items' table goes first, so that a kill can't leave an old one beside a new results.csv.
fn save_tables(saved: Archive, entries: [Entry], description: Description) {
  if description.has_blocks() {
    saved.set_item_results(results.items_to_csv(entries, description.item_result_names()))
  } else {
    saved.set_item_results(none)
  }

  saved.save_results(results.to_csv(entries, description.result_names()))
}

spec fn is_kept_or_saved(entry: Entry, was: Entry) -> Bool {
  identical(entry.case, was.case)
    and entry.key == was.key
    and (entry.outcome == was.outcome
      or any Archive.save(_, key, case, outcome, _, _, _, _) returned _ {
        key == entry.key and identical(case, entry.case) and entry.outcome == outcome
      })
}

fn run_pending(
  saved: Archive,
  setup: Setup,
  edit talk: Session,
  edit entries: List<Entry>,
  attempts: Attempts,
) {
  proved require talk.transcript.is_empty()

  // Only a case with no outcome is run, and it starts with an empty transcript.
  claim before operator.run_case(running, case, _) {
    running.transcript.is_empty()
      and any entry in old entries { identical(entry.case, case) and entry.outcome is none }
  }

  // What's saved under a key is the outcome, the transcript and the replies of that key's case,
  // just after it ran.
  claim before Archive.save(_, key, case, outcome, transcript, from, grounds, silence) {
    from == setup
      and any entry in old entries { entry.key == key and identical(entry.case, case) }
      and last operator.run_case(ran, typed, _) returned outcome
      and identical(typed, case)
      and ran.transcript == transcript
      and ran.patience.silence == silence
      and identical(ran.recorder.evidence, grounds.evidence)
  }

  // Each entry keeps its case and its key, and the only outcome that it gets is the one saved for
  // it.
  claim every at, entry in entries { is_kept_or_saved(entry, (old entries)[at]) }

  // Unless the batch is stopped, every case ends with an outcome, and each new one has been saved.
  claim entries.size == old entries.size
  claim if succeeds {
    every entry in entries { entry.outcome is not none }
  }

  claim if succeeds {
    Archive.save.calls.size == (old entries).count(entry => entry.outcome is none)
  }

  // A case that already has an outcome keeps it.
  claim every at in 0..entries.size {
    if (old entries)[at].outcome is not none { identical(entries[at], (old entries)[at]) }
  }

  total = entries.size
  for at, edit entry in entries {
    if entry.outcome is not none { continue }
    outcome = operator.run_case(edit talk, entry.case, attempts)
    grounds = Grounds.of(entry.case, talk.description, copy talk.recorder.evidence)
    transcript = talk.take_transcript()
    saved.save(entry.key, entry.case, outcome, transcript, setup, grounds, talk.patience.silence)
    entry.outcome = outcome

    why = if outcome is :set_aside(reason) { ": {reason}" } else { "" }
    progress = "[{at + 1}/{total}] {entry.case.name}: {results.status(outcome)}{why}"
    Log.line(system.unquoted_line(progress))
  }
}
