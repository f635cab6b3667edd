// The user's description of the calculator: its prompts, its menus and what to type at them.
import json { Json }
import ./keys { Keys }
import ./pattern { Pattern }
import ./template { Mistake }

// The last lines that the calculator prints before it waits for an answer.
pub data Prompt { name: Text, lines: List<Pattern> }

// Lines, one after another, which mean that the calculator has rejected something.
pub data Complaint { lines: List<Pattern> }

// Which item of which load something is about.
pub data Label { load: Text, kind: Text, name: Text }

pub fn Label.describe(self) -> Text { "{@kind} {@name} of load {@load}" }

// At the prompt named `at`, type `keys`. The reply has to have a line for each of `shows`.
// A step of a block says which item it's for.
pub data Step { at: Text, keys: Text, shows: List<Pattern>, item: Label? = none }

// A step that still needs a row of the table. It's skipped if the column `only_if` is blank.
pub data CaseStep { at: Text, keys: Keys, shows: List<Pattern>, only_if: Text? }

// An entry of `case`. It's a block if it's for `each` item of a kind, and otherwise a single step.
pub data Stage { each: Text?, steps: List<CaseStep> }

pub data Description {
  prompts: List<Prompt>,
  // The menu at which `start`, `clear` and `case` all end, and the last two begin.
  home: Text,
  // The keys that leave each of the other menus.
  menus: Map<Text, Text>,
  // The keys for prompts that may come at any time, such as a pager's.
  standing_answers: Map<Text, Text>,
  escape_keys: List<Text>,
  complaints: List<Complaint>,
  // Lines that aren't complaints if they come before the first step's keys.
  banner: List<Pattern>,
  start: List<Step>,
  clear: List<Step>,
  case: List<Stage>,
  ignore_columns: List<Text>,
}

data Written is Json {
  prompts: Map<Text, Text>,
  home: Text,
  menus: Map<Text, Text> = Map(),
  standing_answers: Map<Text, Text> = Map(),
  escape_keys: List<Text> = [],
  complaints: List<Text> = [],
  banner: List<Text> = [],
  start: List<WrittenStep> = [],
  clear: List<WrittenStep> = [],
  case: List<WrittenStep>,
  ignore_columns: List<Text> = [],
}

// A step has the first four of these, and a block the last two.
data WrittenStep {
  at: Text?,
  keys: Text?,
  shows: List<Text> = [],
  only_if: Text?,
  each: Text?,
  steps: List<WrittenStep>?,
}

WrittenStep is Json {
  keys as "type"
  only_if as "if"
}

pub const name_column = "case"
pub const loads_column = "loads"

// The columns that say which item a row is, in the table of items and in item-results.csv.
pub const label_columns: List<Text> = ["load", "kind", "item"]

// The columns of results.csv that aren't results.
pub const reserved_columns: List<Text> = ["case", "status", "reason", "transcript"]

const text_hole_advice =
  "a text hole can't confirm that it's clear. Use a number hole or write the line"
    + " out, or else move the steps to \"start\" and leave out \"clear\""

spec fn accepts_any_text(steps: [Step]) -> Bool {
  any step in steps {
    any line in step.shows {
      any part in line.parts { part is :hole(hole) and hole.kind is :text }
    }
  }
}

pub fn parse(source: [u8]) -> Description {
  // Without a line to confirm it, nothing could tell that clearing had worked.
  claim if succeeds and result.clear.last() is some(step) { not step.shows.is_empty() }

  // Nor could a line with a text hole, which may hold a count or the word NOT.
  claim if succeeds { not accepts_any_text(result.clear) }

  written = json.decode_strict<Written>(source) catch e { fail Mistake { message: "{e}" } }
  check_fields("start", written.start)
  check_fields("clear", written.clear)
  check_fields("case", written.case)

  description = Description {
    prompts: written.prompts.map((name, lines) => inside(name, () => parse_prompt(name, lines))),
    home: written.home,
    menus: inside("menus", () => fixed_answers(written.menus)),
    standing_answers: inside("standing_answers", () => fixed_answers(written.standing_answers)),
    escape_keys: inside("escape_keys", () => written.escape_keys.map(each => fixed_keys(each))),
    complaints: inside(
      "complaints",
      () => written.complaints.flat_map(each => parse_complaint(each)),
    ),
    banner: inside("banner", () => parse_banner(written.banner)),
    start: inside("start", () => written.start.map(step => fixed_step(step))),
    clear: inside("clear", () => written.clear.map(step => fixed_step(step))),
    case: inside("case", () => written.case.map(entry => parse_stage(entry))),
    ignore_columns: written.ignore_columns,
  }

  description.check_prompt_names()
  description.check_results()
  if description.clear.last() is some(step) and step.shows.is_empty() {
    fail Mistake { message: "clear: its last step needs a line in \"shows\" to confirm it" }
  }

  for step in description.clear {
    for line in step.shows {
      if line.has_text_hole() {
        fail Mistake { message: "clear: {json.quote(line.source)}: {text_hole_advice}" }
      }
    }
  }

  description
}

// Says where a mistake is.
fn inside<T: Owned>(place: Str, read_it: fn() -> T fails Mistake) -> T {
  read_it() catch e { fail Mistake { message: "{place}: {e.message}" } }
}

fn parse_patterns(sources: [Text]) -> List<Pattern> {
  sources.map(source => inside(json.quote(source), () => Pattern.parse(source)))
}

fn parse_keys(source: Str) -> Keys { inside(json.quote(source), () => Keys.parse(source)) }

fn parse_lines(source: Str) -> List<Pattern> {
  parse_patterns(source.lines().filter(line => not line.is_blank()).map(line => copy line))
}

// One that's written over several lines also counts if it's printed on one.
pub fn parse_complaint(source: Str) -> List<Complaint> {
  on_one_line = Complaint { lines: parse_patterns([copy source]) }
  lines = parse_lines(source)
  if lines.size > 1 { [Complaint { lines }, on_one_line] } else { [on_one_line] }
}

fn parse_banner(sources: [Text]) -> List<Pattern> {
  if sources.first_where(source => source.trim().has('\n')) is some(source) {
    fail Mistake { message: "{json.quote(source)}: each line needs a pattern of its own" }
  }

  parse_patterns(sources)
}

fn parse_prompt(name: Str, source: Str) -> Prompt {
  lines = parse_lines(source)
  if not lines.any(line => line.has_words()) {
    fail Mistake { message: "a prompt needs some words of its own" }
  }

  Prompt { name, lines }
}

fn fixed_keys(source: Str) -> Text {
  parsed = parse_keys(source)
  if not parsed.columns().is_empty() {
    fail Mistake { message: "only the steps of \"case\" can type a column" }
  }

  parsed.fill(Map())
}

fn fixed_answers(written: Map<Text, Text>) -> Map<Text, Text> {
  var answers = Map<Text, Text>()
  for prompt, source in written { answers[prompt] = fixed_keys(source) }
  answers
}

fn WrittenStep.is_block(self) -> Bool { @each is not none or @steps is not none }

// The JSON reader can't ask for a step's fields, since a block has none of them.
fn check_fields(path: Str, entries: [WrittenStep]) {
  for at, entry in entries {
    if entry.is_block() {
      check_fields("{path}[{at}].steps", entry.steps else [])
    } else if entry.at is none or entry.keys is none {
      field = if entry.at is none { "at" } else { "type" }
      fail Mistake { message: "\"{path}[{at}].{field}\": is needed" }
    }
  }
}

fn checked(field: Text?) -> Text { field else panic("check_fields has found it") }

fn fixed_step(step: WrittenStep) -> Step {
  if step.is_block() {
    fail Mistake { message: "only \"case\" can have a block, with \"each\" and \"steps\"" }
  }

  if step.only_if is not none {
    fail Mistake { message: "only the steps of \"case\" have \"if\"" }
  }

  Step {
    at: checked(step.at),
    keys: fixed_keys(checked(step.keys)),
    shows: parse_patterns(step.shows),
  }
}

fn case_step(step: WrittenStep) -> CaseStep {
  if step.is_block() {
    fail Mistake { message: "a block can't be nested in another" }
  }

  shows = parse_patterns(step.shows)
  CaseStep {
    at: checked(step.at),
    keys: parse_keys(checked(step.keys)),
    shows,
    only_if: step.only_if,
  }
}

fn parse_stage(entry: WrittenStep) -> Stage {
  if not entry.is_block() { return Stage { each: none, steps: [case_step(entry)] } }

  kind = entry.each else ""
  if kind.is_blank() {
    fail Mistake { message: "a block needs a kind of item in \"each\"" }
  }

  Stage { each: kind, steps: inside("each {kind}", () => block_steps(entry)) }
}

fn block_steps(block: WrittenStep) -> List<CaseStep> {
  if (block.at else block.keys else block.only_if) is not none or not block.shows.is_empty() {
    fail Mistake { message: "a block only has \"each\" and \"steps\"" }
  }

  steps = block.steps else []
  if steps.is_empty() {
    fail Mistake { message: "a block's \"steps\" can't be empty" }
  }

  steps.map(step => case_step(step))
}

fn Description.check_prompt_names(self) {
  expected = [@home]
    + @menus.keys()
    + (@start + @clear).map(step => step.at)
    + @case_steps().map(step => step.at)
  for name in expected + @standing_answers.keys() {
    if not @prompts.any(prompt => prompt.name == name) {
      fail Mistake { message: "there's no prompt called {json.quote(name)}" }
    }
  }

  if expected.first_where(name => @standing_answers.has(name)) is some(name) {
    fail Mistake { message: "{name} has a standing answer, so it can't be a menu or have a step" }
  }

  if @case_steps().first()?.at != @home or (@clear.first() is some(step) and step.at != @home) {
    fail Mistake { message: "\"case\" and \"clear\" have to begin at the home menu" }
  }
}

fn Description.check_results(self) {
  var taken = Set.of(reserved_columns)
  for name in @result_names() {
    if not taken.add(name) {
      fail Mistake { message: "the results would have two columns called {name}" }
    }
  }

  for kind in @kinds() {
    taken = Set.of([copy name_column] + copy label_columns)
    for name in shown_names(@steps_of(kind)) {
      if not taken.add(name) {
        fail Mistake { message: "the results of each {kind} would have two columns called {name}" }
      }
    }
  }
}

// The kinds of item that have a block.
pub fn Description.kinds(self) -> Set<Text> { Set.of(@case.filter_map(stage => stage.each)) }

pub fn Description.has_blocks(self) -> Bool { @case.any(stage => stage.each is not none) }

// The columns that the table of cases needs, even if no step uses them.
pub fn Description.case_columns(self) -> List<Text> {
  if @has_blocks() { [name_column, loads_column] } else { [name_column] }
}

pub fn Description.case_steps(self) -> List<CaseStep> { @case.flat_map(stage => stage.steps) }

// The steps of all of a kind's blocks, or with none, those that are in no block.
pub fn Description.steps_of(self, kind: Text?) -> List<CaseStep> {
  claim every step in result {
    any stage in @case { stage.each == kind and stage.steps.has(step) }
  }

  @case.filter(stage => stage.each == kind).flat_map(stage => stage.steps)
}

pub fn Description.item_steps(self) -> List<CaseStep> {
  @case.filter(stage => stage.each is not none).flat_map(stage => stage.steps)
}

// The columns that some steps type or test.
pub fn columns_of(steps: [CaseStep]) -> Set<Text> {
  var used = Set<Text>()
  for step in steps {
    used.extend(step.keys.columns())
    if step.only_if is some(column) { used.add(column) }
  }

  used
}

// The named holes in the lines that some steps show.
fn shown_names(steps: [CaseStep]) -> List<Text> {
  steps.flat_map(step => step.shows.flat_map(line => line.names()))
}

pub fn Description.result_names(self) -> List<Text> { shown_names(@steps_of(none)) }

// Kinds that share a name share its column.
pub fn Description.item_result_names(self) -> List<Text> {
  Set.of(shown_names(@item_steps())).keys()
}
