import system { FakeDisk }
import ./description { Label }
import ./evidence { Evidence, Page, Reply }
import ./reply { Line }
import ./samples { case_of, demo }
import ./steps { Finding }

with Fs, Disk, FileInfo, FileControl = FakeDisk.new()

fn stamp_for(
  row: Str,
  description: Str = "\{}",
  folder: Str = "/ship",
  command: List<Text> = ["calc", "a"],
) -> Stamp {
  stamp_of(case_of(row), setup_of(description, demo(), folder, command))
}

fn usual_setup() -> Setup { setup_of("\{}", demo(), "/ship", ["calc", "a"]) }

fn with_columns_reversed(case: Case) -> Case {
  Case { ..case, row: Map.of(case.row.entry_list().reversed(), entry => (entry.key, entry.value)) }
}

test "a stamp changes with anything that could change the results" {
  stamp = stamp_for("A,1,2,,,3,")
  expect stamp == stamp_for("A, 1,2,,,3,")
  expect stamp == stamp_of(with_columns_reversed(case_of("A,1,2,,,3,")), usual_setup())
  expect stamp != stamp_for(each("a,1,2,,,3,", "A,1,2,,,4,", "A,,,1,2,3,", "A,1,2,,,3,0"))
  expect stamp != stamp_for("A,1,2,,,3,", description: "[]")
  expect stamp != stamp_for("A,1,2,,,3,", command: ["calc a"])
  expect stamp != stamp_for("A,1,2,,,3,", folder: "/sister")
  expect stamp != stamp_for("A,1,2,,,3,", folder: "/shipcalc", command: ["a"])
}

test "a key changes with what's typed and where, but not with how that's described" {
  case = case_of("A,1,2,,,3,")
  key = key_of(case, usual_setup())
  expect key == key_of(case, setup_of("[]", Description { ..demo(), complaints: [] }, "/ship", [
    "calc", "a",
  ]))
  expect key != key_of(case_of(each("a,1,2,,,3,", "A,1,2,,,4,", "A,1,2,,,,")), usual_setup())
  expect key != key_of(
    case,
    each(
      setup_of("\{}", Description { ..demo(), start: [] }, "/ship", ["calc", "a"]),
      setup_of("\{}", Description { ..demo(), clear: [] }, "/ship", ["calc", "a"]),
      setup_of("\{}", demo(), "/sister", ["calc", "a"]),
      setup_of("\{}", demo(), "/ship", ["calc a"]),
    ),
  )
}

test "any case name makes a harmless file name" {
  expect Text(key_of(case_of("../Å 50%,,,,,3,"), usual_setup())).starts_with("______50_-")
  expect Text(key_of(case_of("{"x".repeat(300)},,,,,3,"), usual_setup())).size == 57
}

test "an outcome is kept, with its transcript, until it's forgotten" {
  outcome = each<Outcome>(:finished([Finding { name: "gm", text: "1.50" }]), :set_aside("hung"))
  archive = Archive.open("out")
  key = key_of(case_of("A,,,,,3,"), usual_setup())
  expect archive.load(key) is none

  grounds = Grounds.of(case_of("A,,,,,3,"), demo(), Evidence {})
  archive.save(key, case_of("A,,,,,3,"), outcome, "> 4<enter>\n", usual_setup(), grounds, none)
  expect archive.load_grounds(key) == if outcome is :finished(_) { grounds } else { none }
  expect archive.load(key) == Record { case: "A", outcome, stamp: stamp_for("A,,,,,3,") }
  expect Fs.files["out/{transcript_name(key)}"] == "> 4<enter>\n"

  archive.forget(key)
  expect archive.load(key) is none
}

// If any of the next three fails, an upgrade would lose the cases in the user's output folders.
test "a record and the last run are still found and read as they're saved today" {
  Fs.files["out/records/A-bb8f31a1e0dda2d9.json"] =
    `{"case":"A","outcome":{"set_aside":"hung"},"stamp":"A-c7846f3291bc792b","silence":0.25}`.bytes
  Fs.files["out/records/c5247587a1877657.run"] = `{"stamps":{"A":"A-c7846f3291bc792b"}}`.bytes

  (archive, case) = (Archive.open("out"), case_of("A,1,2,,,3,"))
  expect archive.load(key_of(case, usual_setup())) == Record {
    case: "A",
    outcome: :set_aside("hung"),
    stamp: stamp_for("A,1,2,,,3,"),
    silence: 250ms,
  }

  last_run = archive.load_last_run(usual_setup())
  expect not last_run.had_other_inputs(case, usual_setup())
  expect last_run.had_other_inputs(case_of("A,1,2,,,4,"), usual_setup())
}

test "so are a finished case's grounds" {
  lines: List<Line> = [
    Line { text: "4", may_be_echo: true, echo_size: 1 },
    Line { text: "GM 1", may_be_echo: false, echo_size: 0, is_rubbed_out: true },
    Line { text: "GM 2", may_be_echo: false, echo_size: 0, is_garbled: true },
  ]
  evidence = Evidence { case: [Reply { pages: [Page { keys: "4\r", lines }] }] }
  saved = "830879af993be26060844c4ef46194a320d06060a1012f3ea102d8c787f1a3069035c44a02abf4bf12d8d8"
    + "f301000100004134000000000144474d2031000100000044474d203242340d60"
  Fs.files["out/records/A.grounds"] = codec.from_hex(saved) else panic("it's in hex")
  expect Archive.open("out").load_grounds(Key("A"))
    == Grounds { rows: [], standing_answers: [], evidence }
}

test "an earlier version's record, which has its stamp for a name, is still found and read" {
  (saved, outcome) = each<(Str, Outcome)>(
    (
      `{"finished":[{"name":"gm_m","text":"2.32"}]}`,
      :finished([Finding { name: "gm_m", text: "2.32" }]),
    ),
    (
      `{"finished":[{"name":"t","text":"294","item":{"load":"L","kind":"tank","name":"FO1"}}]}`,
      :finished([
        Finding { name: "t", text: "294", item: Label { load: "L", kind: "tank", name: "FO1" } },
      ]),
    ),
    (`{"set_aside":"hung"}`, :set_aside("hung")),
  )
  Fs.files["out/records/A-c7846f3291bc792b.json"] = "\{\"case\":\"A\",\"outcome\":{saved}}\n".bytes
  expect Archive.open("out").load(earlier_key_of(case_of("A,1,2,,,3,"), usual_setup()))?.outcome
    == outcome
}

test "a record from before the working folder counted isn't found" {
  Fs.files["out/records/A-e36561de918e6977.json"] = `{"case":"A","outcome":{"finished":[]}}`.bytes
  expect Archive.open("out").load(earlier_key_of(case_of("A,1,2,,,3,"), usual_setup())) is none
}

test "a damaged record isn't taken for a missing one" {
  archive = Archive.open("out")
  key = key_of(case_of("A,,,,,3,"), usual_setup())
  Fs.files["out/records/{Text(key)}.json"] = copy "\{".bytes
  expect archive.load(key) fails DamagedRecord { .. }

  Fs.files["out/records/{Text(key)}.grounds"] = []
  expect archive.load_grounds(key) fails DamagedRecord { .. }

  Fs.files["out/records/c5247587a1877657.run"] = []
  expect archive.load_last_run(usual_setup()) fails DamagedRecord { .. }
}

test "two runs can't share a folder" {
  _first = Archive.open("out")
  expect Archive.open("out") fails io.Error { reason: :busy, .. }
}
