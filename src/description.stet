// The user's description of the calculator: its prompts, its menus and what to type at them.
import json { Json }
import ./keys { Keys }
import ./pattern { Pattern }
import ./template { Mistake }

// The last lines that the calculator prints before it waits for an answer.
pub data Prompt { name: Text, lines: List<Pattern> }

// Lines, one after another, which mean that the calculator has rejected something.
pub data Complaint { lines: List<Pattern> }

// At the prompt named `at`, type `keys`. The reply has to have a line for each of `shows`.
pub data Step { at: Text, keys: Text, shows: List<Pattern> }

// A step that still needs a row of the table. It's skipped if the column `only_if` is blank.
pub data CaseStep { at: Text, keys: Keys, shows: List<Pattern>, only_if: Text? }

pub data Description {
  prompts: List<Prompt>,
  // The menu at which `start`, `clear` and `case` all end, and the last two begin.
  home: Text,
  // The keys that leave each of the other menus.
  menus: Map<Text, Text>,
  // The keys for prompts that may come at any time, such as a pager's.
  standing_answers: Map<Text, Text>,
  escape_keys: List<Text>,
  complaints: List<Complaint>,
  // Lines that aren't complaints if they come before the first step's keys.
  banner: List<Pattern>,
  start: List<Step>,
  clear: List<Step>,
  case: List<CaseStep>,
  ignore_columns: List<Text>,
}

data Written is Json {
  prompts: Map<Text, Text>,
  home: Text,
  menus: Map<Text, Text> = Map(),
  standing_answers: Map<Text, Text> = Map(),
  escape_keys: List<Text> = [],
  complaints: List<Text> = [],
  banner: List<Text> = [],
  start: List<WrittenStep> = [],
  clear: List<WrittenStep> = [],
  case: List<WrittenStep>,
  ignore_columns: List<Text> = [],
}

data WrittenStep { at: Text, keys: Text, shows: List<Text> = [], only_if: Text? }

WrittenStep is Json {
  keys as "type"
  only_if as "if"
}

pub const name_column = "case"

// The columns of results.csv that aren't results.
pub const reserved_columns: List<Text> = ["case", "status", "reason", "transcript"]

const text_hole_advice =
  "a text hole can't confirm that it's clear. Use a number hole or write the line"
    + " out, or else move the steps to \"start\" and leave out \"clear\""

spec fn accepts_any_text(steps: [Step]) -> Bool {
  any step in steps {
    any line in step.shows {
      any part in line.parts { part is :hole(hole) and hole.kind is :text }
    }
  }
}

pub fn parse(source: [u8]) -> Description {
  // Without a line to confirm it, nothing could tell that clearing had worked.
  claim if succeeds and result.clear.last() is some(step) { not step.shows.is_empty() }

  // Nor could a line with a text hole, which may hold a count or the word NOT.
  claim if succeeds { not accepts_any_text(result.clear) }

  written = json.decode_strict<Written>(source) catch e { fail Mistake { message: "{e}" } }
  description = Description {
    prompts: written.prompts.map((name, lines) => inside(name, () => parse_prompt(name, lines))),
    home: written.home,
    menus: inside("menus", () => fixed_answers(written.menus)),
    standing_answers: inside("standing_answers", () => fixed_answers(written.standing_answers)),
    escape_keys: inside("escape_keys", () => written.escape_keys.map(each => fixed_keys(each))),
    complaints: inside(
      "complaints",
      () => written.complaints.flat_map(each => parse_complaint(each)),
    ),
    banner: inside("banner", () => parse_banner(written.banner)),
    start: inside("start", () => written.start.map(step => fixed_step(step))),
    clear: inside("clear", () => written.clear.map(step => fixed_step(step))),
    case: inside("case", () => written.case.map(step => case_step(step))),
    ignore_columns: written.ignore_columns,
  }

  description.check_prompt_names()
  description.check_results()
  if description.clear.last() is some(step) and step.shows.is_empty() {
    fail Mistake { message: "clear: its last step needs a line in \"shows\" to confirm it" }
  }

  for step in description.clear {
    for line in step.shows {
      if line.has_text_hole() {
        fail Mistake { message: "clear: {json.quote(line.source)}: {text_hole_advice}" }
      }
    }
  }

  description
}

// Says where a mistake is.
fn inside<T: Owned>(place: Str, read_it: fn() -> T fails Mistake) -> T {
  read_it() catch e { fail Mistake { message: "{place}: {e.message}" } }
}

fn parse_patterns(sources: [Text]) -> List<Pattern> {
  sources.map(source => inside(json.quote(source), () => Pattern.parse(source)))
}

fn parse_keys(source: Str) -> Keys { inside(json.quote(source), () => Keys.parse(source)) }

fn parse_lines(source: Str) -> List<Pattern> {
  parse_patterns(source.lines().filter(line => not line.is_blank()).map(line => copy line))
}

// One that's written over several lines also counts if it's printed on one.
pub fn parse_complaint(source: Str) -> List<Complaint> {
  on_one_line = Complaint { lines: parse_patterns([copy source]) }
  lines = parse_lines(source)
  if lines.size > 1 { [Complaint { lines }, on_one_line] } else { [on_one_line] }
}

fn parse_banner(sources: [Text]) -> List<Pattern> {
  if sources.first_where(source => source.trim().has('\n')) is some(source) {
    fail Mistake { message: "{json.quote(source)}: each line needs a pattern of its own" }
  }

  parse_patterns(sources)
}

fn parse_prompt(name: Str, source: Str) -> Prompt {
  lines = parse_lines(source)
  if not lines.any(line => line.has_words()) {
    fail Mistake { message: "a prompt needs some words of its own" }
  }

  Prompt { name, lines }
}

fn fixed_keys(source: Str) -> Text {
  parsed = parse_keys(source)
  if not parsed.columns().is_empty() {
    fail Mistake { message: "only the steps of \"case\" can type a column" }
  }

  parsed.fill(Map())
}

fn fixed_answers(written: Map<Text, Text>) -> Map<Text, Text> {
  var answers = Map<Text, Text>()
  for prompt, source in written { answers[prompt] = fixed_keys(source) }
  answers
}

fn fixed_step(step: WrittenStep) -> Step {
  if step.only_if is not none {
    fail Mistake { message: "only the steps of \"case\" have \"if\"" }
  }

  Step { at: step.at, keys: fixed_keys(step.keys), shows: parse_patterns(step.shows) }
}

fn case_step(step: WrittenStep) -> CaseStep {
  shows = parse_patterns(step.shows)
  CaseStep { at: step.at, keys: parse_keys(step.keys), shows, only_if: step.only_if }
}

fn Description.check_prompt_names(self) {
  expected =
    [@home] + @menus.keys() + (@start + @clear).map(step => step.at) + @case.map(step => step.at)
  for name in expected + @standing_answers.keys() {
    if not @prompts.any(prompt => prompt.name == name) {
      fail Mistake { message: "there's no prompt called {json.quote(name)}" }
    }
  }

  if expected.first_where(name => @standing_answers.has(name)) is some(name) {
    fail Mistake { message: "{name} has a standing answer, so it can't be a menu or have a step" }
  }

  if @case.first()?.at != @home or (@clear.first() is some(step) and step.at != @home) {
    fail Mistake { message: "\"case\" and \"clear\" have to begin at the home menu" }
  }
}

fn Description.check_results(self) {
  var taken = Set.of(reserved_columns)
  for name in @result_names() {
    if not taken.add(name) {
      fail Mistake { message: "the results would have two columns called {name}" }
    }
  }
}

// The named holes in the lines that a case's steps show.
pub fn Description.result_names(self) -> List<Text> {
  @case.flat_map(step => step.shows.flat_map(line => line.names()))
}
