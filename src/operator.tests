import ./description { Description }
import ./fake_calculator { FakeCalculator, Field, Showing }
import ./samples { case_of, case_with, demo, demo_source, loads_demo, main_menu, new_session }
import ./session { CannotRun }
import ./stabcalc { Action, Percent }

with Calculator = FakeCalculator.new()

const light = "light,,,,,0,"

// Returns the case's displacement, or why it was set aside.
fn run_row(edit talk: Session, row: Str) -> Text {
  outcome = run_case(edit talk, case_of(row), 2)
  _ = talk.take_transcript()
  match outcome {
    :finished(results) => results[0].text
    :set_aside(reason) => reason
  }
}

fn answers_to(question: Str) -> List<Text> {
  Calculator.exchanges.filter(each => each.question.contains(question)).map(each => each.answer)
}

test "one calculator serves case after case" {
  var talk = new_session()
  expect run_row(edit talk, "A,700,3,,,100,50") == "3300.0"
    and run_row(edit talk, light) == "2000.0"
  expect Calculator.starts == 1
}

test "it escapes from an unfamiliar question, and the abandoned weights don't leak" {
  var talk = new_session()
  expect run_row(edit talk, "A,700,3,1600,9,100,").starts_with("unfamiliar question")
  expect answers_to("OVERRIDE") == ["Q\r", "\u{1b}\r"]
  expect run_row(edit talk, light) == "2000.0" and Calculator.starts == 1
}

test "it leaves another menu by that menu's own keys" {
  var talk = new_session()
  expect run_row(edit talk, "A,700,3,,,101,").contains("complained")
  expect Calculator.exchanges.last()?.answer == "0\r" and is_at_home(talk)
}

test "if no escape key works, the next case gets a fresh calculator" {
  var talk = new_session()
  expect run_row(edit talk, "A,1400,12,,,0,").contains("ANGLE OF LOLL")
  expect answers_to("LOLL") == ["Q\r", "\u{1b}\r"]
  expect run_row(edit talk, light) == "2000.0" and Calculator.starts == 2
}

test "a menu that won't be left is given up on" {
  var talk = new_session(Description { ..demo(), menus: Map.of_pairs([("tanks", "7\r")]) })
  expect run_row(edit talk, "A,700,3,,,101,").contains("complained")
  expect talk.position == :stopped
}

test "a calculator that doesn't confirm that it's clear is replaced" {
  var talk = new_session()
  _ = run_row(edit talk, "A,700,3,,,100,")
  trouble = each<Action>(:print(main_menu), :print("SURE?"), :hang, :exit(1))
  Calculator.reply_to(["5", "Y"], [[trouble]])
  expect run_row(edit talk, light) == "2000.0" and Calculator.starts == 2
}

test "a question that comes up between two cases isn't answered" {
  var talk = new_session()
  _ = run_row(edit talk, "A,700,3,,,100,")
  Calculator.pending.push(:print("IDLE. SAVE OVER THE MASTER FILE (1-9)?"))
  expect run_row(edit talk, light) == "2000.0" and Calculator.starts == 2
  expect answers_to("IDLE").is_empty()
}

test "a calculator that ends between two cases is replaced" {
  var talk = new_session()
  _ = run_row(edit talk, "A,700,3,,,100,")
  Calculator.pending.push(:exit(0))
  expect run_row(edit talk, light) == "2000.0" and Calculator.starts == 2
}

test "with no way to clear, each case gets a fresh calculator" {
  var talk = new_session(Description { ..demo(), clear: [] })
  expect run_row(edit talk, "A,700,3,,,100,") == "3000.0" and run_row(edit talk, light) == "2000.0"
  expect Calculator.starts == 2
}

test "after a hang or a crash, the case is tried again on a fresh calculator" {
  var talk = new_session()
  Calculator.reply_to(["700", "3"], [[each<Action>(:hang, :exit(1))]])
  expect run_row(edit talk, "A,700,3,,,100,") == "3000.0" and Calculator.starts == 2
}

test "a case that drew a complaint isn't tried again, though a hang or a crash follows" {
  var talk = new_session()
  trouble = each<Action>(:hang, :exit(1))
  Calculator.reply_to(["700", "3"], [[Action.print("*** NO ROOM\n"), trouble]])
  expect run_row(edit talk, "A,700,3,,,100,") == "the calculator complained: *** NO ROOM"
  expect Calculator.starts == 1 and run_row(edit talk, light) == "2000.0"
}

test "a complaint sets a case aside, whichever answer it's to and whatever follows it" {
  answers: List<Text> = ["1", "A", "2", "700", "3", "3", "1", "100", "0", "4", ""]
  reached = answers[..each(1..=answers.size)]
  complaint = Action.print("*** NO ROOM\n")
  sequel = each<Action>(:print("SURE?"), :print("WEIGHT (T)?"), :hang, :exit(1))
  replies = each<List<List<Action>>>(
    [[complaint, sequel]],
    [[complaint, :print("-- MORE --")], [sequel]],
    [[:print("-- MORE --")], [complaint, sequel]],
  )

  var talk = new_session()
  Calculator.reply_to(reached, replies)
  expect run_row(edit talk, "A,700,3,,,100,") == "the calculator complained: *** NO ROOM"
}

test "a case that always hangs is set aside" {
  var talk = new_session()
  expect run_row(edit talk, "A,10,31,,,0,") == "the calculator hung (no question within 2s)"
  expect Calculator.starts == 2 and run_row(edit talk, light) == "2000.0"
}

test "a row that can't be typed never reaches the calculator" {
  var talk = new_session()
  expect run_row(edit talk, "A,10,,,,0,") == "nothing was typed: hold_vcg is blank"
  expect Calculator.starts == 0
}

test "no calculator is started while the last one may be running" {
  var talk = new_session()
  Calculator.stop.answer_next(:malformed)
  expect run_row(edit talk, light) fails CannotRun { .. }
  expect Calculator.starts == 0
}

test "a calculator that never gets ready stops the batch" {
  var talk = new_session()
  Calculator.next_replies = List.filled(5, [Action.print("LICENSE KEY?")])
  expect run_row(edit talk, light) fails NeverReady {
    reason: "unfamiliar question in place of welcome: LICENSE KEY?",
  }

  expect Calculator.exchanges.is_empty()

  Calculator.is_missing = true
  expect run_row(edit talk, light) fails CannotRun { .. }
}

test "a calculator that opens with a complaint is replaced, whatever comes before or after it" {
  (complaint, pager) = (Action.print("*** NO SHIP\n"), Action.print("-- MORE --"))
  sequel = each<Action>(:print("PRESS RETURN TO BEGIN"), :print("SURE?"), :hang, :exit(1))
  opening = each<List<List<Action>>>(
    [[complaint, sequel]],
    [[complaint, pager], [sequel]],
    [[pager], [complaint, sequel]],
  )

  var talk = new_session()
  Calculator.next_replies = List.filled(5, opening).flat_map(pages => copy pages[..]) + opening
  expect run_row(edit talk, light) fails NeverReady {
    reason: "the calculator complained: *** NO SHIP",
  }

  expect Calculator.exchanges.all(each => each.question == "-- MORE --")
  expect run_row(edit talk, light) == "2000.0" and Calculator.starts == 7
}

test "so is one whose complaint is like the last answer that another was given" {
  var talk = new_session(Description { ..demo(), complaints: description.parse_complaint("1") })

  // The first crashes at the case's first answer.
  Calculator.reply_to(["1"], [[:exit(1)], [:print("1\nPRESS RETURN TO BEGIN")]])
  expect run_row(edit talk, light) == "2000.0" and Calculator.starts == 3
}

const two_items = "L,weight,Hold,700,4,,\nL,tank,Fuel,,,1,100"

// What's typed for that case, in order. The blank answers are the pager's.
table Part | answers: List<Text> {
  name     | ["1", "A"]
  tank     | ["3", "1", "100", "0", "4", ""]
  weight   | ["2", "700", "4", "4", ""]
  report   | ["4", ""]
}

// The case's answers, up to each of a part's in turn.
fn answers_into(part: Part) -> List<Text> {
  earlier = Part.all[..Int(part)].flat_map(before => copy before.answers[..])
  earlier + part.answers[..each(1..=part.answers.size)]
}

test "trouble in the reply to an item's keys names that item, and other trouble names none" {
  part = each(Part.all)
  trouble = each<Action>(:print("*** NO ROOM\n"), :print("SURE?"), :hang, :exit(1))
  var talk = new_session(loads_demo())
  Calculator.reply_to(answers_into(part), [[trouble]])
  :set_aside(reason) = run_case(edit talk, case_with(two_items), 1) else panic("it can't finish")

  match part {
    :tank => expect reason.starts_with("tank Fuel of load L: ")
    :weight => expect reason.starts_with("weight Hold of load L: ")
    :name | :report => expect not reason.contains("load")
  }
}

test "so does a line that the reply lacks" {
  var talk = new_session(loads_demo())
  Calculator.reply_to(["100", "0", "4"], [[:print("-- MORE --")]])
  expect run_case(edit talk, case_with(two_items), 1)
    == :set_aside(`tank Fuel of load L: the calculator didn't show DISPLACEMENT {running_t} T`)
}

// These are low enough, and light enough, never to upset the calculator by themselves.
data Load { hold: u8?, deck: u8?, fuel: Percent, ballast: Percent? }

fn cell(value: Int?) -> Text {
  if value is some(number) { "{number}" } else { "" }
}

fn Load.row(self) -> Text {
  weights = [@hold, @deck].map(tonnes => if tonnes is some(t) { "{t},2" } else { "," })
  "A,{weights.join(",")},{@fuel},{cell(@ballast)}"
}

fn Load.displacement(self) -> Int {
  2000 + Int(@hold else 0) + Int(@deck else 0) + 3 * @fuel + 6 * (@ballast else 0)
}

table Confirmation | shows: Str {
  exact            | "ON BOARD: 0 WEIGHTS, 0 TANKS"
  counts           | `ON BOARD: {} WEIGHTS, {tanks} TANKS`
  vague            | `ON BOARD: {:text}`  // This one's steps have to be moved to `start`.
}

test "whatever its temper, a result has its own case's weights and no others" (
  loads: [Load; 5],
  temper: Percent,
  seed: u16,
  confirmation: Confirmation,
) with Calculator = FakeCalculator.new(temper, seed) {
  var source = demo_source.replace(Confirmation.exact.shows, confirmation.shows)
  if confirmation is :vague { source = source.replace("],\n  \"clear\": [", ",") }
  var talk = new_session(description.parse(source))
  for load in loads {
    outcome = run_row(edit talk, load.row())
    is_set_aside =
      outcome.contains("LASHINGS") or outcome.contains("hung") or outcome.contains("136")
    expect outcome == "{load.displacement()}.0" or (temper > 0 and is_set_aside)
  }

  expect answers_to("LASHINGS").all(answer => answer is "Q\r" | "\u{1b}\r")
}

test "whatever its temper, each item is on board once, and its results are from the last try" (
  loads: [[u8; 3]; 3],
  temper: Percent,
  seed: u16,
) with Calculator = FakeCalculator.new(temper, seed) {
  var talk = new_session(loads_demo())
  for weights in loads {
    case = case_with(List.filled_by(3, at => "L,weight,No {at},{weights[at]},2,,").join("\n"))
    outcome = run_case(edit talk, case, 3)
    _ = talk.take_transcript()
    match outcome {
      :set_aside(reason) =>
        expect temper > 0 and ["LASHINGS", "hung", "136"].any(trouble => reason.contains(trouble))
      :finished(results) => expect results.filter(found => found.name == "running_t")
        == List.filled_by(3, at => Finding {
          name: "running_t",
          text: "{2000 + weights[..at + 1].sum(tonnes => Int(tonnes))}.0",
          item: case.items[at].label,
        })
    }
  }
}

test "wherever it crashes, another try begins the whole case again" {
  var talk = new_session(loads_demo())
  Calculator.reply_to(answers_into(each(Part.all)), [[:exit(1)]])
  outcome = run_case(edit talk, case_with(two_items), 2)
  expect outcome is :finished(_) and Calculator.starts == 2
  expect outcome == run_case(edit talk, case_with(two_items), 1)
}

type Width = Int where 2 <= it <= 5
type Tonnes = Int where 0 <= it <= 2000

test "however wide its fields are, no key answers a question that it wasn't meant for" (
  weights: [Tonnes; 2],
  width: Width,
  showing: Showing,
) {
  Calculator.field = Field { width, showing }
  var talk = new_session()
  for tonnes in weights {
    outcome = run_row(edit talk, "A,{tonnes},2,,,0,")
    expect answers_to("not yet shown").is_empty()
    if showing is :star and min("{tonnes}".size, width) == 3 {
      // That line fits the demo's complaint.
      expect outcome == "the calculator complained: ***"
    } else if "{tonnes}".size >= width {
      next = if tonnes > 1500 and width >= 4 { "OVERRIDE CODE?" } else { "KEEL (M)" }
      expect outcome.contains("all of {tonnes}<enter>") and outcome.ends_with(next)
    } else if tonnes > 1500 {
      expect outcome.starts_with("unfamiliar question")
    } else {
      expect outcome == "{2000 + tonnes}.0"
    }
  }

  // Only escape keys are typed where a case is set aside.
  expect answers_to("OVERRIDE").all(answer => answer is "Q\r" | "\u{1b}\r")
  expect answers_to("KEEL").all(answer => answer is "2\r" | "Q\r")
}
