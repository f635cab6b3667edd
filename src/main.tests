// These tests run the program on a simulated machine.
import sim
import server/scenarios { CommandResult, check_concurrent, read_file, run_command, write_file }
import ./fake_calculator { FakeCalculator, Field }
import ./samples { demo_source, header, items_header, loads_source }
import ./stabcalc { Action }

const rows = "A,700,3,,,100,\nB,,,,,101,\nC,,,,,0,\n"
const run = "run --cases cases.csv --prompts calc.json --out out calc"

const loads_run = run.replace("--prompts", "--items items.csv --prompts")
const loads_cases = "case,loads\nA,Grain;Departure\nB,Arrival;Grain\nC,\n"
const loads_items = """
  load,kind,item,t,vcg,tank_no,pct,notes
  Grain,weight,Hold 1,700,4,,,
  Grain,weight,Hold 2,650,3,,,
  Departure,tank,Fuel,,,1,98,sounded
  Arrival,tank,Fuel,,,1,10,

  """

const item_results = """
  case,load,kind,item,running_t,running_gm_m
  A,Grain,weight,Hold 1,2994.0,2.08
  A,Grain,weight,Hold 2,3644.0,1.87
  A,Departure,tank,Fuel,2294.0,
  B,Arrival,tank,Fuel,2030.0,
  B,Grain,weight,Hold 1,2730.0,2.10
  B,Grain,weight,Hold 2,3380.0,1.81

  """

// The same as main, but with the pretend calculator in place of a child process.
fn main_with_fake() -> u8 {
  command = cli.read<Subcommand>("loadrun") catch e { return cli.report(e) }
  :run(options) = command else panic("only batches are run")
  var fake = FakeCalculator.new()
  match options.program.text() {
    "missing" => fake.is_missing = true
    "keyed" => fake.field = Field { width: 9, showing: :redrawn }
    "broken" => fake.next_replies = List.filled(5, [Action.pause(1s), :exit(127)])
    else => {}
  }

  with Calculator = edit fake { run_and_report(options) }
}

fn with_inputs(has_items: Bool, scene: fn()) {
  table = "{header}{rows}"
  plain: [(Str, [u8])] = [("cases.csv", table), ("calc.json", demo_source)]
  loads: [(Str, [u8])] = [
    ("cases.csv", loads_cases),
    ("items.csv", loads_items),
    ("calc.json", loads_source),
  ]
  scenarios.run(
    main_with_fake,
    autostart: false,
    files: if has_items { loads } else { plain },
    scene,
  )
}

fn with_batch(scene: fn()) { with_inputs(false, scene) }
fn with_loads(scene: fn()) { with_inputs(true, scene) }

fn refusal(message: Str) -> CommandResult {
  CommandResult { exit_code: 2, stderr: "loadrun: {message}\n" }
}

// The names of the cases that a command runs.
fn cases_run(command: Str) -> Text {
  run_command(command).stderr.lines().map(line => copy line.words().get(1) else "?").join("")
}

fn with_silence(silence: Str) -> Text { run.replace("--out", "--silence {silence} --out") }

fn items_in_order(order: [Int]) -> Text { order.map(at => copy loads_items.lines()[at]).join("\n") }

// The path of the last case's transcript, from an output folder.
fn last_transcript_name(folder: Str) -> Text {
  (read_file("{folder}/results.csv") else "").trim().cut_last(',').1 else ""
}

// Expects each case to have a transcript that agrees with its status.
fn expect_fitting_transcripts() {
  for row in (read_file("out/results.csv") else "").lines()[1..] {
    transcript = read_file("out/{row.cut_last(',').1 else ""}") else ""
    expect transcript.starts_with("# case {row.cut(',').0}\n")
    expect transcript.contains("# set aside") == row.contains(",set aside,")
  }
}

// --- The commands, their options and their exit codes ---

test "the pretend calculator talks on standard input and output" with scenarios {
  scenarios.run(main, autostart: false, () => {
    played = run_command("pretend --temper 0", input: "\n4\n\n9\n")
    expect played.exit_code == 0 and played.stdout.contains("DISPLACEMENT   2000.0 T")
    expect run_command("pretend --temper 101").exit_code == 2
  })
}

test "the exit code says whether any case was set aside" with scenarios {
  with_batch(() => {
    first = run_command(run)
    expect first.exit_code == 1 and first.stdout == "2 finished, 1 set aside\n"
    expect first.stderr.starts_with(
      "[1/3] A: finished\n[2/3] B: set aside: the calculator complained"
    )

    write_file("cases.csv", "{header}{rows.replace("101", "99")}")
    expect run_command(run)
      == CommandResult { stdout: "3 finished, 0 set aside\n", stderr: "[2/3] B: finished\n" }

    write_file("cases.csv", header)
    expect run_command(run) == CommandResult { stdout: "0 finished, 0 set aside\n" }
  })
}

test "a case that hangs gets as many tries as were asked for" with scenarios {
  (option, retries) = each(("", 1), ("--attempts 1", 0), ("--attempts 3", 2))
  with_batch(() => {
    write_file("cases.csv", "{header}A,10,31,,,0,\n")
    expect run_command(run.replace("--out", "{option} --timeout 1s --out")).exit_code == 1
    name = last_transcript_name("out")
    expect (read_file("out/{name}") else "").count("so the case is tried again") == retries
  })
}

test "a calculator that won't run stops the batch" with scenarios {
  with_batch(() => {
    expect run_command(run.replace("out calc", "out missing")) == CommandResult {
      exit_code: 3,
      stderr: "loadrun: can't run missing: no such file or folder\n",
    }

    broken = run_command(run.replace("out calc", "out broken"))
    expect broken.exit_code == 3
      and broken.stderr.contains("exited with code 127. See failed-start.txt")
  })
}

// --- Inputs that are refused ---

test "bad input is refused before anything is typed" with scenarios {
  with_batch(() => {
    expect run_command(run.replace("calc.json", "x")) == refusal("x: no such file or folder")
    expect run_command(run.replace("--out", "--silence 1m --out")).exit_code == 2
    expect run_command(run.replace("--out", "--attempts 0 --out")).exit_code == 2

    write_file("cases.csv", "case\n")
    expect run_command(run) == refusal("cases.csv: the table needs one column called hold_t")
  })
}

test "--items and blocks are refused without each other" with scenarios {
  with_loads(() => {
    expect run_command(run) == refusal(`calc.json has a block with "each", which needs --items`)

    write_file("items.csv", "{items_header},tank,Fuel,,,1,98")
    expect run_command(loads_run) == refusal("items.csv: row 2 has no load")

    write_file("calc.json", demo_source)
    expect run_command(loads_run) == refusal(`--items needs a block with "each" in calc.json`)
  })
}

test "wherever an input is kept in the output folder, it's left as it was" with scenarios {
  (has_items, input) = each((false, "cases.csv"), (false, "calc.json"), (true, "items.csv"))
  place = each<Text?>(
    "results.csv",
    "item-results.csv",
    "failed-start.txt",
    "input",
    "records-input",
    "records/input",
    "transcripts/input",
    "transcripts/old/input",
    none,  // This stands for the transcript of one of its own cases.
  )
  program = each("calc", "broken")
  with_inputs(has_items, () => {
    command = if has_items { copy loads_run } else { copy run }
    _ = run_command(command.replace("--out out", "--out trial"))
    path = "out/{place else last_transcript_name("trial")}"
    contents = read_file(input) else panic("the batch has it")
    write_file(path, contents)

    ran = run_command(command.replace("out calc", "out {program}").replace(input, path))
    expect read_file(path) == contents
    if place is some("input" | "records-input") {
      expect ran.exit_code != 2
    } else {
      expect ran == refusal("{path} would be replaced by the results")
    }
  })
}

// --- Which cases are run again ---

test "a saved case is only run again after a change that could alter it" with scenarios {
  with_batch(() => {
    expect cases_run(run) == "A:B:C:"
    expect cases_run(run.replace("--out", "--timeout 9s --out")) == ""
    expect cases_run(run.replace("--out", "--retry --out")) == "B:"
    expect cases_run("{run}2") == "A:B:C:"
    expect cases_run("{run} other-ship") == "A:B:C:"

    write_file("calc.json", demo_source.replace("gm_m", "gm"))
    expect cases_run(run) == "B:"
    expect (read_file("out/results.csv") else "").contains(
      ",gm,criteria,reason,transcript\nA,finished,3000.0,3.33,4.85,2.32,MET,"
    )
  })
}

test "a case is run again just if its items or their order change" with scenarios {
  (edited, rerun) = each<(Text, Str)>(
    (loads_items.replace("98", "97"), "A:"),
    (loads_items.replace("Hold 2", "Hold 3"), "A:B:"),
    ("{loads_items}Arrival,tank,Ballast,,,3,50,", "B:"),
    (items_in_order([0, 1, 3, 4]), "A:B:"),
    (items_in_order([0, 1, 2, 3]), "B:"),
    (items_in_order([0, 2, 1, 3, 4]), "A:B:"),
    (items_in_order([0, 4, 1, 3, 2]), ""),
    (loads_items.replace("sounded", "guessed"), ""),
  )
  with_loads(() => {
    expect run_command(loads_run).stdout == "3 finished, 0 set aside\n"
    write_file("items.csv", edited)
    expect cases_run(loads_run) == rerun
  })
}

test "a case that couldn't be typed is run once its load is corrected" with scenarios {
  faulty =
    each<Text>(loads_items.replace("Fuel,,,1,10", "Fuel,30,,1,10"), items_in_order([0, 1, 2, 3]))
  with_loads(() => {
    write_file("items.csv", faulty)
    expect run_command(loads_run).stdout == "2 finished, 1 set aside\n"
    write_file("items.csv", loads_items)
    expect run_command(loads_run).stderr == "[2/3] B: finished\n"
  })
}

test "item-results.csv has resumed cases too, and nothing from an older table" with scenarios {
  with_loads(() => {
    expect cases_run(loads_run) == "A:B:C:" and read_file("out/item-results.csv") == item_results

    write_file("items.csv", items_in_order([0, 4, 1, 3, 2]).replace(",10,", ",101,"))
    expect cases_run(loads_run) == "B:"
    expect read_file("out/item-results.csv") == item_results.cut_text("B,").0

    write_file("cases.csv", header)
    write_file("calc.json", demo_source)
    expect run_command(run).exit_code == 0 and read_file("out/item-results.csv") is none
  })
}

test "--silence reruns the finished cases that were typed with less" with scenarios {
  with_batch(() => {
    expect cases_run(run) == "A:B:C:"
    expect cases_run(with_silence("50ms")) == "A:C:"
    expect cases_run(each(with_silence("50ms"), with_silence("49ms"), copy run)) == ""
    expect cases_run(with_silence("50001us")) == "A:C:"
    expect cases_run(with_silence("50001us")) == ""
  })
}

type Silence = Int where 0 <= it <= 2
data Rerun { silence: Silence, is_edited: Bool }
type Reruns = List<Rerun> where it.size <= 4

test "whatever edits it's kept through, a result is reported just if it had the silence asked for" (
  reruns: Reruns,
) with scenarios {
  with_batch(() => {
    write_file("cases.csv", "{header}A,,,,,0,\n")
    var typed_with: Int = -1
    for rerun in reruns {
      write_file("calc.json", concat([demo_source, if rerun.is_edited { " " } else { "" }]))
      command = if rerun.silence == 0 { copy run } else { with_silence("{rerun.silence}0ms") }
      expect cases_run(command) == if rerun.silence > typed_with { "A:" } else { "" }
      typed_with = max(typed_with, rerun.silence)
    }
  })
}

// --- Edits to the description ---

test "an edit reruns the case that was set aside, and just those that it bears on" with scenarios {
  (from, to, rerun) = each(
    ("\n", "\n\n", "B:"),
    (`"prompts": {`, `"prompts": { "code": "OVERRIDE CODE?",`, "B:"),
    (`"Q<enter>", `, `"Q<enter>", "N<enter>", `, "B:"),
    (`{hold_t}<enter>`, `{hold_t}.0<enter>`, "A:B:"),
    (`{deck_t}<enter>`, `{deck_t}.0<enter>`, "B:"),
    (`"case": [`, `"case": [{ "at": "main", "type": "4<enter>", "if": "hold_t" },`, "A:B:"),
    (`"welcome", "type": "<enter>"`, `"welcome", "type": " <enter>"`, "A:B:C:"),
    (`Y<enter>`, `Y <enter>`, "A:B:C:"),
    (`"more": "<enter>"`, `"more": " <enter>"`, "A:B:C:"),
    (`"*** {:text}"`, `"*** {:text}", "DISPLACEMENT 2000.0 T"`, "B:C:"),
  )
  with_batch(() => {
    _ = run_command(run)
    write_file("calc.json", demo_source.replace(from, to))
    expect cases_run(run) == rerun and cases_run(run) == ""

    _ = run_command(run.replace("--out out", "--out afresh"))
    expect read_file("out/results.csv") == read_file("afresh/results.csv")
  })
}

test "if every case is kept, it has all its results" with scenarios {
  with_loads(() => {
    _ = run_command(loads_run)
    results = read_file("out/results.csv")
    write_file("calc.json", loads_source.replace("running_t", "so_far_t"))
    expect run_command(loads_run) == CommandResult { stdout: "3 finished, 0 set aside\n" }
    expect read_file("out/results.csv") == results
    expect read_file("out/item-results.csv") == item_results.replace("running_t", "so_far_t")
    expect_fitting_transcripts()
  })
}

test "a standing answer that a case was kept with reruns it once it's changed or removed"
    with scenarios {
  added = demo_source
    .replace(`"prompts": {`, `"prompts": { "sure": "SURE?",`)
    .replace(`"standing_answers": {`, `"standing_answers": { "sure": "Y<enter>",`)
  with_batch(() => {
    _ = run_command(run)
    write_file("calc.json", added)
    expect cases_run(run) == "B:"

    write_file("calc.json", added.replace(`"sure": "Y<enter>",`, each(`"sure": "N<enter>",`, "")))
    expect cases_run(run) == "A:B:C:"
  })
}

test "a case that was set aside is tried again when an edit that finished it is undone"
    with scenarios {
  with_batch(() => {
    _ = run_command(run)
    write_file("calc.json", demo_source.replace(`{fuel_pct}<enter>`, `{fuel_pct}e-1<enter>`))
    expect run_command(run).stdout == "3 finished, 0 set aside\n"

    write_file("calc.json", demo_source)
    expect cases_run(run) == "B:" and cases_run(run) == ""
  })
}

// The level is too high in the first three, and the last types a tenth of it.
table Version | level: Str      | suffix: Str | cell: Str {
  usual       | `{fuel_pct}`    | ""          | "101"
  relaid      | `{fuel_pct}`    | " "         | "101"
  other_row   | `{fuel_pct}`    | ""          | "102"
  other_keys  | `{fuel_pct}e-1` | ""          | "101"
}

data Visit { version: Version, has_other_command: Bool }
type Visits = List<Visit> where it.size <= 5

test "however edits are made and undone, a setting aside only stands until the next" (
  visits: Visits,
) with scenarios {
  with_batch(() => {
    // For each command, the version that it last ran with.
    var latest = Map<Bool, Version>()
    for visit in visits {
      version = visit.version
      write_file("calc.json", concat([
        demo_source.replace(`{fuel_pct}`, version.level),
        version.suffix,
      ]))
      write_file("cases.csv", "{header}B,,,,,{version.cell},\n")
      typed = cases_run(if visit.has_other_command { "{run}2" } else { copy run })
      if version is not :other_keys {
        expect typed == if latest.get(visit.has_other_command) == version { "" } else { "B:" }
      }

      latest[visit.has_other_command] = version
    }
  })
}

// --- Faults, and two runs at once ---

test "whatever fails, the next run completes the batch" with scenarios {
  with_batch(() => {
    _ = run_command(run.replace("--out out", "--out undisturbed"))

    // The faults hit the calculator too, and mustn't use up a case's attempts.
    first = simulate(() => run_command(run.replace("--out", "--attempts 1000 --out")))
    second = run_command(run)
    expect second.stdout == "2 finished, 1 set aside\n"

    // No case that was reported is run again.
    expect first.stderr.lines()
      .all(line => not line.starts_with("[") or not second.stderr.contains(line))

    table = read_file("out/results.csv") else ""
    expect table == read_file("undisturbed/results.csv")
    for row in table.lines()[1..] {
      transcript = read_file("out/{row.cut_last(',').1 else ""}") else ""
      verdict = if row.starts_with("B,") {
        "# set aside: the calculator complained"
      } else {
        "| CRITERIA: MET"
      }

      expect transcript.starts_with("# case {row.cut(',').0}\n") and transcript.contains(verdict)
    }
  })
}

test "whatever fails, the next run gives each item its own results" with scenarios {
  with_loads(() => {
    _ = simulate(() => run_command(loads_run.replace("--out", "--attempts 1000 --out")))
    expect run_command(loads_run).exit_code == 0
    expect read_file("out/item-results.csv") == item_results
  })
}

test "whatever fails, a calculator that takes keys one at a time gives the same results"
    with scenarios {
  keyed = run.replace("out calc", "out keyed")
  with_batch(() => {
    write_file("cases.csv", "{header}C,,,,,50,\n")
    _ = simulate(() => run_command(keyed.replace("--out", "--attempts 1000 --out")))
    expect run_command(keyed).stdout == "1 finished, 0 set aside\n"
    expect (read_file("out/results.csv") else "").contains("C,finished,2150.0,")
  })
}

test "whatever fails after an edit, the next run is right for either description" with scenarios {
  // This keeps A with a new name for a result, and sets C aside.
  edited = demo_source
    .replace("gm_m", "gm")
    .replace(`*** {:text}"`, `*** {:text}", "DISPLACEMENT 2000.0 T"`)
  is_undone = each(false, true)
  with_batch(() => {
    _ = run_command(run)
    write_file("calc.json", edited)
    _ = simulate(() => run_command(run.replace("--out", "--attempts 1000 --out")))
    if is_undone { write_file("calc.json", demo_source) }
    expect not cases_run(run).contains("A:")
    expect_fitting_transcripts()

    _ = run_command(run.replace("--out out", "--out afresh"))
    expect read_file("out/results.csv") == read_file("afresh/results.csv")
  })
}

test "two runs at once don't share a folder" with scenarios {
  with_batch(() => check_concurrent(run, run, busy: ["another run is using"]))
}
