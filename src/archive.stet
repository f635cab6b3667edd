// The output folder. Each case that's over has a transcript and a record, and those are all that a
// later run needs in order to resume. One that finished has its grounds too, which are only read
// after an edit.
import bytes
import codec
import io
import json { Json }
import sha256
import time
import ./cases { Case }
import ./description { Description, Step }
import ./grounds { Grounds }
import ./operator { Outcome }
import ./steps { Finding }

// The name of a case's files.
pub type Key = distinct Text

// A hash of all of a case's inputs, which shows whether any has been edited.
pub type Stamp = distinct Text

// Hashes of what all of a batch's cases have in common. `place` covers the command and the working
// folder. `typing` adds the keys of `start` and `clear`, and `exact` the whole description.
pub type Setup { place: Text, typing: Text, exact: Text }

// `folder` is the full path that the command is run from, since the ship's data may be there.
pub fn setup_of(source: [u8], description: Description, folder: Str, command: [Text]) -> Setup {
  place = "{json.quote(folder)}{json.encode(command)}"
  Setup {
    place: hash(place),
    typing: hash("{place}{encode_keys(description.start)}{encode_keys(description.clear)}"),
    exact: hash(concat([place, source])),
  }
}

// It only changes with the case's name, what's typed for it, the command and the working folder. So
// its record is still found after an edit that could keep it.
pub fn key_of(case: Case, setup: Setup) -> Key {
  typed = if case.plan is :steps(planned) { encode_keys(planned) } else { "" }
  Key(named(case, hash("{setup.typing}{json.quote(case.name)}{typed}")))
}

// It changes with the case's row, its items, the command, the working folder or any byte of the
// description.
pub fn stamp_of(case: Case, setup: Setup) -> Stamp {
  items = case.items.map(item => encode_cells(item.cells)).join("")
  Stamp(named(case, hash("{setup.exact}{encode_cells(case.row)}{items}")))
}

// Earlier versions named a case's files by its stamp.
pub fn earlier_key_of(case: Case, setup: Setup) -> Key { Key(Text(stamp_of(case, setup))) }

fn named(case: Case, digest: Str) -> Text {
  var readable = ""
  for byte in case.name.bytes.first_items(40) {
    readable.push_char(if byte.is_letter() or byte.is_digit() { Char(byte) } else { '_' })
  }

  "{readable}-{digest.first_bytes(16)}"
}

fn encode_keys(steps: [Step]) -> Text { json.encode(steps.map(step => step.keys)) }

fn encode_cells(row: Map<Text, Text>) -> Text {
  json.encode(row.map((column, cell) => [column, cell].join("=")).sorted())
}

fn hash(bytes: [u8]) -> Text { codec.hex(sha256.sha256(bytes)) }

// The outcome holds for the inputs that have this stamp, and the case was typed with
// this --silence. Earlier versions saved neither.
pub data Record {
  case: Text,
  outcome: Outcome,
  stamp: Stamp? = none,
  silence: time.Seconds? = none,
}

Record is Json { is_saved = true }

// Each case's stamp on the last run from one place. A record's own stamp can't show that an edit
// was made and undone.
pub type LastRun { stamps: Map<Text, Stamp> = Map() }
LastRun is Json { is_saved = true }

pub fn LastRun.had_other_inputs(self, case: Case, setup: Setup) -> Bool {
  @stamps.get(case.name) is some(stamp) and stamp != stamp_of(case, setup)
}

pub data DamagedRecord { path: Text }

pub type Archive { folder: Path, lock: io.Lock }

// Fails with `:busy` while another run has the folder.
pub fn Archive.open(folder: Path) -> Archive {
  io.make_folders("{folder}/records")
  io.make_folders("{folder}/transcripts")
  Archive { folder, lock: io.lock("{folder}/", 0s) }
}

// Where a case's transcript is, from the output folder.
pub fn transcript_name(key: Key) -> Text { "transcripts/{Text(key)}.txt" }

fn Archive.transcript_path(self, key: Key) -> Path {
  @folder.inside(transcript_name(key)) else panic("a key is a plain name")
}

fn Archive.record_path(self, key: Key) -> Path { "{@folder}/records/{Text(key)}.json" }
fn Archive.grounds_path(self, key: Key) -> Path { "{@folder}/records/{Text(key)}.grounds" }

fn Archive.last_run_path(self, setup: Setup) -> Path {
  "{@folder}/records/{setup.place.first_bytes(16)}.run"
}

pub fn Archive.load(self, key: Key) -> Record? {
  load_file(@record_path(key), saved => json.decode_saved<Record>(saved) catch _ { none })
}

pub fn Archive.load_grounds(self, key: Key) -> Grounds? {
  load_file(@grounds_path(key), saved => bytes.try_decode<Grounds>(saved))
}

pub fn Archive.load_last_run(self, setup: Setup) -> LastRun {
  path = @last_run_path(setup)
  load_file(path, saved => json.decode_saved<LastRun>(saved) catch _ { none }) else LastRun {}
}

// Returns none if the file is missing. One that can't be decoded is damaged.
fn load_file<T: Owned>(path: Path, decode: fn([u8]) -> T?) -> T? {
  saved = io.read(path) catch io.Error { reason: :missing, .. } { return none }
  value = decode(saved) else fail DamagedRecord { path: path.display() }
  value
}

// Cases that aren't in the table keep their stamps.
pub fn Archive.note_run(self, earlier: LastRun, table: [Case], setup: Setup) {
  var stamps = earlier.stamps
  for case in table { stamps[case.name] = stamp_of(case, setup) }
  if stamps != earlier.stamps {
    io.save(@last_run_path(setup), "{json.encode(LastRun { stamps })}\n")
  }
}

pub fn Archive.save(
  self,
  key: Key,
  case: Case,
  outcome: Outcome,
  transcript: Str,
  setup: Setup,
  grounds: Grounds,
  silence: Duration?,
) {
  // A case only counts as over once its transcript is safely on the disk.
  claim before Archive.save_record(_, recorded, _) {
    Archive.save_transcript(key: recorded, text: transcript) returned _
  }

  claim before Archive.save_record(_, recorded, record) {
    recorded == key
      and record.case == case.name
      and record.outcome == outcome
      and record.silence == silence
  }

  // Nor is an earlier run's record ever left with this run's transcript.
  claim before Archive.save_transcript(_, under, text) {
    under == key and text == transcript and Archive.forget(key: key) returned _
  }

  // A finished case's record never stands beside an earlier run's grounds.
  claim before Archive.save_record(_, _, _) {
    outcome is :set_aside(_)
      or any Archive.save_grounds(_, under, saved) returned _ {
        under == key and identical(saved, grounds)
      }
  }

  claim if succeeds { Archive.save_record(key: key) returned _ }

  @forget(key)
  @save_transcript(key, transcript)
  if outcome is :finished(_) { @save_grounds(key, grounds) }
  @save_record(key, record_of(case, outcome, setup, silence))
}

// Brings a finished case's files up to date with an edited description. Its transcript stays, and
// so does the silence that it was typed with.
pub fn Archive.keep(
  self,
  key: Key,
  case: Case,
  results: List<Finding>,
  setup: Setup,
  grounds: Grounds,
  silence: Duration?,
) {
  claim before Archive.save_grounds(_, under, saved) { under == key and identical(saved, grounds) }
  claim before Archive.save_record(_, recorded, record) {
    recorded == key
      and record.case == case.name
      and record.outcome == :finished(results)
      and record.silence == silence
  }

  @save_grounds(key, grounds)
  @save_record(key, record_of(case, :finished(results), setup, silence))
}

fn record_of(case: Case, outcome: Outcome, setup: Setup, silence: Duration?) -> Record {
  Record { case: case.name, outcome, stamp: stamp_of(case, setup), silence }
}

fn Archive.save_grounds(self, key: Key, grounds: Grounds) {
  io.save(@grounds_path(key), bytes.encode(grounds))
}

fn Archive.save_transcript(self, key: Key, text: Str) {
  claim before io.save(_, saved, _) { saved == text.bytes }
  claim if succeeds { io.save returned _ }

  io.save(@transcript_path(key), text)
}

fn Archive.save_record(self, key: Key, record: Record) {
  claim if succeeds { io.save returned _ }

  io.save(@record_path(key), "{json.encode(record)}\n")
}

// Makes a case pending again.
pub fn Archive.forget(self, key: Key) { io.remove(@record_path(key)) }

fn Archive.results_path(self) -> Path { "{@folder}/results.csv" }
pub fn Archive.save_results(self, table: Str) { io.save(@results_path(), table) }

fn Archive.item_results_path(self) -> Path { "{@folder}/item-results.csv" }

// With none, it removes those of an earlier run.
pub fn Archive.set_item_results(self, table: Str?) { save_or_remove(@item_results_path(), table) }

fn Archive.failed_start_path(self) -> Path { "{@folder}/failed-start.txt" }

// Keeps the transcript of a calculator that never got ready, or with none, removes an old one.
pub fn Archive.set_failed_start(self, transcript: Str?) {
  save_or_remove(@failed_start_path(), transcript)
}

fn save_or_remove(path: Path, contents: Str?) {
  if contents is some(text) { io.save(path, text) } else { io.remove(path) }
}

pub fn Archive.would_replace(self, input: Path) -> Bool {
  outputs = [@results_path(), @item_results_path(), @failed_start_path()]
  outputs.any(output => io.is_same_file(input, output))
    or holds("{@folder}/transcripts", input)
    or holds("{@folder}/records", input)
}

// Whether a file is anywhere in a folder, or has a link to it there.
fn holds(folder: Path, file: Path) -> Bool {
  io.is_within(file, folder) or io.list(folder).any(entry => {
    // We may follow a link to an input, so one that's denied leads somewhere else.
    entry.stat.kind is :link
      and (io.is_same_file(file, "{folder}/{entry.name}") catch io.Error { reason: :denied, .. } {
        false
      })
  })
}
