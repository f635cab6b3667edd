import ./calculator { Calculator }
import ./cases { Case }
import ./fake_calculator { FakeCalculator }
import ./operator { NeverReady, Outcome }
import ./samples { case_with, demo_source, header, loads_demo, main_menu, new_session }
import ./stabcalc { Action, Percent }

with Calculator = FakeCalculator.new()

const row = "A,700,3,,,100,"

fn case_under(described: Description) -> Case { cases.parse("{header}{row}", described)[0] }

// Returns the results of a case that finishes, and its evidence.
fn type_case(case: Case, described: Description) -> (List<Finding>?, Evidence) {
  var talk = new_session(described)
  outcome = operator.run_case(edit talk, case, 2) catch NeverReady(e) {
    Outcome.set_aside(e.reason)
  }

  talk.stop()
  (if outcome is :finished(found) { found } else { none }, talk.recorder.evidence)
}

fn evidence_under(source: [u8]) -> Evidence {
  described = description.parse(source)
  (found, evidence) = type_case(case_under(described), described)
  expect found is not none
  evidence
}

fn results_under(source: [u8], evidence: Evidence) -> List<Finding>? {
  described = description.parse(source)
  :steps(planned) = case_under(described).plan else panic("the row can be typed")
  results(evidence, planned, described)
}

fn edited(from: Str, to: Str) -> List<u8> {
  expect demo_source.contains(from)
  demo_source.replace(from, to)
}

fn with_complaint(added: Str) -> List<u8> {
  edited(`"*** {:text}"`, "\"*** \{:text}\", \"{added}\"")
}

test "with the same keys, the saved replies give just what typing the case again does" {
  (from, to, is_kept) = each(
    ("\n", "\n\n", true),
    (`"height"`, `"vcg"`, true),
    (`WEIGHT (T)?`, `WEIGHT ({:text})?`, true),
    (`WEIGHT (T)?`, `WEIGHT (KG)?`, false),
    (`PRESS RETURN TO BEGIN`, `PRESS RETURN`, false),
    (`"-- MORE --"`, `"-- {:text} --"`, true),
    (`"-- MORE --"`, `"-- LESS --"`, false),
    (`"at": "height"`, `"at": "weight"`, false),
    (`"at": "confirm"`, `"at": "name"`, false),
    (
      `{ "at": "main", "type": "1<enter>" }`,
      `{ "at": "main", "type": "2<enter>", "if": "deck_t" }, { "at": "name", "type": "1<enter>" }`,
      false,
    ),
    (`gm_m`, `gm`, true),
    (`{draft_m} M KG {kg_m}`, `{kg_m} M KG {draft_m}`, true),
    (`"GM {gm_m} M",`, "", true),
    (`"GM {gm_m} M"`, `"GM {gm_m} M", "TRIM {trim_m} M"`, false),
    (`CRITERIA: {criteria:text}`, `CRITERIA: NOT MET`, false),
    (`0 WEIGHTS, 0 TANKS`, `{} WEIGHTS, {} TANKS`, true),
    (`0 WEIGHTS, 0 TANKS"`, `0 WEIGHTS, 0 TANKS", "NO ICE"`, false),
    (`"ON BOARD: 0`, `"{} COMPUTE 5 CLEAR 9 EXIT", "ON BOARD: 0`, false),
    (`"welcome", "type": "<enter>"`, `"welcome", "type": "<enter>", "shows": ["SHIP OK"]`, false),
    (`"*** {:text}"`, "", true),
    (`*** {:text}`, `NO ROOM`, true),
    (`*** {:text}`, `CRITERIA: {:text}`, false),
    (`*** {:text}`, `ON BOARD: 0 {:text}`, false),
    (`*** {:text}`, `{:text}STABCALC{:text}`, false),
  )
  source = edited(from, to)
  kept = results_under(source, evidence_under(demo_source))
  described = description.parse(source)
  expect kept == type_case(case_under(described), described).0 and (kept is not none) == is_kept
}

test "a case isn't kept if any of the keys differ" {
  (from, to) = each(
    (`"welcome", "type": "<enter>"`, `"welcome", "type": " <enter>"`),
    (`Y<enter>`, `y<enter>`),
    (`{fuel_pct}<enter>`, `{fuel_pct}.0<enter>`),
    (`"more": "<enter>"`, `"more": " <enter>"`),
    (`"more": "<enter>"`, ""),
    (`"case": [`, `"case": [{ "at": "main", "type": "<enter>" },`),
    ("]\n    }\n  ],", `] }, { "at": "main", "type": "<enter>" }],`),
  )
  expect results_under(edited(from, to), evidence_under(demo_source)) is none
}

test "a new prompt keeps a case, even if it fits one of its questions too" {
  source = edited(`"prompts": {`, `"prompts": { "any": "{:text}?",`)
  expect results_under(source, evidence_under(demo_source)) is not none
}

test "a new complaint counts if it was rubbed out, ran over a page, or came on an earlier try" {
  replies = each<List<List<Action>>>(
    [[:print("NO ROOM\r       \r{main_menu}")]],
    [[:print("NO\n-- MORE --")], [:print("ROOM\n{main_menu}")]],
    [[:print("NO ROOM\n"), :exit(1)]],
    [[:print("NO ROOM\n"), :hang]],
  )

  Calculator.reply_to(["1", "A"], replies)
  evidence = evidence_under(demo_source)
  expect results_under(with_complaint(`NO\nROOM`), evidence) is none
  expect results_under(with_complaint(`NO\nSHIP`), evidence) is not none
}

test "an echo isn't a new complaint" {
  expect results_under(with_complaint("700"), evidence_under(demo_source)) is not none
}

test "an opening is only excused while it's listed as the banner, and a later line never is" {
  listed = edited(`"complaints":`, `"banner": ["*** STABCALC ***"], "complaints":`)
  Calculator.next_replies = [[:print("*** STABCALC ***\nPRESS RETURN TO BEGIN")]]
  evidence = evidence_under(listed)
  expect results_under(listed, evidence) is not none
    and results_under(demo_source, evidence) is none

  late = with_complaint("CRITERIA: MET")
    .replace(`"complaints":`, `"banner": ["CRITERIA: MET"], "complaints":`)
  expect results_under(late, evidence_under(demo_source)) is none
}

test "whatever its temper, the same description reads the same results from the saved replies" (
  temper: Percent,
  seed: u16,
) with Calculator = FakeCalculator.new(temper, seed) {
  case = case_with("L,weight,Hold,700,4,,\nL,tank,Fuel,,,1,100\nL,weight,Deck,20,7,,")
  :steps(planned) = case.plan else panic("the case can be typed")
  var talk = new_session(loads_demo())
  for _ in 0..3 {
    outcome = operator.run_case(edit talk, case, 3)
    _ = talk.take_transcript()
    if outcome is :finished(found) {
      expect results(talk.recorder.evidence, planned, loads_demo()) == found
    }
  }
}
