import system { FakeDisk, FakeLog }
import tasks
import ./calculator { Calculator }
import ./fake_calculator { FakeCalculator }
import ./items
import ./listener { Interrupted, Patience }
import ./samples { demo, demo_source, header, items_header, loads_demo, loads_source, new_session }
import ./session { CannotRun }
import ./stabcalc { Action }

with Calculator = FakeCalculator.new(),
  Fs, Disk, FileInfo, FileControl = FakeDisk.new(),
  Log = FakeLog.new()

const rows = "A,700,3,,,100,\nB,1600,3,,,0,\nC,10,31,,,0,\nD,,,,,0,\n"

fn run_table(table: Str, retry: Bool = false, silence: Duration? = none) {
  saved = Archive.open("out")
  setup = archive.setup_of(demo_source, demo(), "/ship", ["calc"])
  var entries = resume(saved, cases.parse("{header}{table}", demo()), setup, demo(), retry, silence)
  var talk = Session.new(demo(), Patience { timeout: 10s, silence })
  run(saved, setup, edit talk, edit entries, 1)
}

fn file(name: Str) -> Text { Fs.files["out/{name}"].utf8_lossy() }

// The rows of results.csv, without their transcripts' names.
fn result_rows() -> List<Text> {
  file("results.csv").lines().map(line => copy line.cut_last(',').0)
}

fn names_typed() -> Text {
  asked = Calculator.exchanges.filter(each => each.question == "CONDITION NAME?")
  asked.map(each => each.answer.trim()).join("")
}

test "every case is finished, or set aside with its transcript" {
  run_table(rows)
  expect result_rows() == [
    "case,status,displacement_t,draft_m,kg_m,gm_m,criteria,reason",
    "A,finished,3000.0,3.33,4.85,2.32,MET,",
    "B,set aside,,,,,,unfamiliar question in place of height: OVER THE DECK LIMIT. OVERRIDE CODE?",
    "C,set aside,,,,,,the calculator hung (no question within 10s)",
    "D,finished,2000.0,2.22,6.00,3.28,MET,",
  ]

  transcript = file(file("results.csv").lines()[2].cut_last(',').1 else "")
  expect transcript.starts_with("# case B\n") and transcript.contains("> <esc><enter>\n")
  expect Calculator.running is none
}

test "an interrupted batch resumes with the case that it was in" {
  expect tasks.limit_waits(6s, () => run_table(rows)) fails Interrupted {}
  expect result_rows()[3..] == ["C,pending,,,,,,", "D,pending,,,,,,"] and Calculator.running is none
  run_table(rows)
  expect names_typed() == "ABCCD" and result_rows()[4].starts_with("D,finished")
}

test "a finished batch doesn't start the calculator again" {
  run_table(rows)
  (results_before, starts_before) = (file("results.csv"), Calculator.starts)
  run_table(rows)
  expect file("results.csv") == results_before and Calculator.starts == starts_before
}

test "only new and edited rows are run again, wherever the others have moved" {
  run_table(rows)
  run_table("E,,,,,0,\nD,,,,,0,\nA,800,3,,,100,\n")
  expect names_typed() == "ABCDEA"
  expect result_rows().size == 4 and result_rows()[3].starts_with("A,finished,3100.0")
}

test "--retry runs only the cases that were set aside" {
  run_table(rows)
  run_table(rows, retry: true)
  expect names_typed() == "ABCDBC"
}

test "what an earlier version saved is resumed, with its transcript, until it's retried" {
  setup = archive.setup_of(demo_source, demo(), "/ship", ["calc"])
  [a, b] = cases.parse("{header}{rows}", demo())[..2]
      .map(case => Text(archive.earlier_key_of(case, setup)))
    else panic("there are two")
  Fs.files["out/records/{a}.json"] = `{"case":"A","outcome":{"finished":[]}}`.bytes
  Fs.files["out/records/{b}.json"] = `{"case":"B","outcome":{"set_aside":"hung"}}`.bytes
  run_table(rows)
  expect names_typed() == "CD"
    and file("results.csv").lines()[1..3]
      == ["A,finished,,,,,,,transcripts/{a}.txt", "B,set aside,,,,,,hung,transcripts/{b}.txt"]

  run_table(rows, retry: true)
  run_table(rows)
  expect names_typed() == "CDBC" and result_rows()[2].contains("OVERRIDE CODE?")
}

test "what any earlier version finished counts as typed without --silence" {
  (setup, case) =
    (archive.setup_of(demo_source, demo(), "/ship", ["calc"]), samples.case_of("A,,,,,0,"))
  stamp = Text(archive.stamp_of(case, setup))
  (name, extra) = each<(Text, Text)>(
    (copy stamp, ""),
    (Text(archive.key_of(case, setup)), ",\"stamp\":\"{stamp}\""),
  )
  Fs.files["out/records/{name}.json"] =
    concat([`{"case":"A","outcome":{"finished":[]}`, extra, "}"])
  run_table("A,,,,,0,\n")
  expect names_typed() == ""

  run_table("A,,,,,0,\n", silence: 20ms)
  run_table("A,,,,,0,\n", silence: 20ms)
  expect names_typed() == "A"
}

test "a result that lacks the silence is gone, even if the calculator can't be run" {
  run_table("A,700,3,,,100,\n")
  Calculator.is_missing = true
  expect run_table("A,700,3,,,100,\n", silence: 20ms) fails CannotRun { .. }
  expect result_rows()[1] == "A,pending,,,,,,"
}

test "if the calculator never gets ready, the cases stay pending" {
  Calculator.next_replies = List.filled(5, [Action.print("LICENSE KEY?")])
  expect run_table(rows) fails NeverReady { .. }
  expect file("failed-start.txt").contains("| LICENSE KEY?")
  expect result_rows()[1] == "A,pending,,,,,,"

  run_table(rows)
  expect not Fs.files.has("out/failed-start.txt")
}

test "an edit that's undone counts even if it was never typed, and a missing row doesn't" {
  run_table("B,1600,3,,,0,\n")
  run_table("")
  run_table("B,1600,3,,,0,\n")
  expect names_typed() == "B"

  Calculator.is_missing = true
  expect run_table("B,160,3,,,0,\n") fails CannotRun { .. }
  expect run_table("B,1600,3,,,0,\n") fails CannotRun { .. }
  Calculator.is_missing = false
  run_table("B,1600,3,,,0,\n")
  expect names_typed() == "BB"
}

test "a case that --retry didn't get to stays pending" {
  run_table(rows)
  Calculator.is_missing = true
  expect run_table(rows, retry: true) fails CannotRun { .. }
  Calculator.is_missing = false
  run_table(rows)
  expect names_typed() == "ABCDBC"
}

test "an edited row's old result is gone before the calculator is started" {
  run_table("A,700,3,,,100,\n")
  (_, early_rows) = tasks.all(
    () => run_table("A,800,3,,,100,\n"),
    () => {
      while Calculator.start.calls.size == 1 { _ = tasks.sleep(100us) }
      result_rows()
    },
  )

  expect early_rows[1] == "A,pending,,,,,,"
}

test "one case's name isn't taken for an echo in the next" {
  run_table("LEVEL OF TANK 1 (%)?,,,,,0,\nD,,,,,0,\n")
  expect result_rows()[2].starts_with("D,finished")
}

// Case A has the load Grain, and B has Coal.
fn run_loads(grain: Str, coal: Str) {
  saved = Archive.open("out")
  listed = items.parse(
    "{items_header}Grain,weight,Hold,{grain},,\nCoal,weight,Hold,{coal},,",
    loads_demo(),
  )
  table = cases.parse("case,loads\nA,Grain\nB,Coal", loads_demo(), listed)
  setup = archive.setup_of(loads_source, loads_demo(), "/ship", ["calc"])
  var entries = resume(saved, table, setup, loads_demo(), false, none)
  var talk = new_session(loads_demo(), 10s)
  run(saved, setup, edit talk, edit entries, 1)
}

test "the items' results are written when a run starts, and when it's interrupted" {
  run_loads("700,3", "500,3")
  _ = tasks.all(
    () => {
      expect tasks.limit_waits(6s, () => run_loads("800,3", "500,31")) fails Interrupted {}
    },
    () => {
      while Calculator.start.calls.size == 1 { _ = tasks.sleep(100us) }
      expect file("item-results.csv").lines().size == 1
    },
  )

  expect file("item-results.csv").lines() is [_, row]
    and row.starts_with("A,Grain,weight,Hold,2800.0,")
}
