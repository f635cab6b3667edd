// Follows a list of steps, and stops at the first thing that isn't as the description says.
import ./clearing
import ./complaint { has_complaint }
import ./description { Label, Step }
import ./keys
import ./pattern { Pattern, Value }
import ./reply { Line }
import ./session { Lost, Position, Session, heard_no_complaint }

// The steps can't go on, and another try wouldn't help. The calculator is waiting for an answer,
// unless it was lost after it had complained.
pub data Surprise { reason: Text }

// A value that a reply showed. It's a result of the item that its step was for, or else of the
// case.
pub data Finding { name: Text, text: Text, item: Label? = none }

pub spec fn is_content(session: Session) -> Bool {
  not has_complaint(session.seen, session.description.complaints)
}

// Types each step's keys at its prompt, and returns the values that the replies showed. With
// `is_clearing`, no reply may leave a doubt that the calculator is clear.
pub fn follow(edit session: Session, steps: [Step], is_clearing: Bool = false) -> List<Finding> {
  // The answers are the steps', in order, and each is typed at its own prompt.
  claim before Session.answer(asking, typed, purpose) {
    steps.get(Session.answer.calls.size) is some(step)
      and asking.position == :prompt(step.at)
      and typed == step.keys
      and purpose is :answer
  }

  claim if succeeds { Session.answer.calls.size == steps.size }

  // A question after the last step, even one that follows the results, isn't overlooked.
  claim if succeeds { session.position == :prompt(session.description.home) }

  // It only succeeds if every reply had the lines that its step should show.
  claim if succeeds {
    read_values.calls.size == steps.size and read_values never failed
  }

  // Each reply is read for its own step, and for that step's item.
  claim before read_values(lines, shows, item) {
    last Session.answer returned replied
      and replied == lines
      and steps.get(read_values.calls.size) is some(step)
      and identical(shows, step.shows)
      and item == step.item
  }

  // The values are those of these replies, and no others.
  claim if succeeds {
    result
      == read_values.calls.flat_map(call => if call.result is some(found) { found } else { [] })
  }

  // When it's clearing, it only succeeds if every reply has left no doubt.
  claim if succeeds and is_clearing {
    expect_no_doubt.calls.size == steps.size and expect_no_doubt never failed
  }

  claim before expect_no_doubt(lines, shows) {
    last Session.answer returned replied
      and replied == lines
      and steps.get(expect_no_doubt.calls.size) is some(step)
      and identical(shows, step.shows)
  }

  // After a complaint it neither succeeds, nor fails in the way that earns another try.
  claim if succeeds or fails Lost(_) { heard_no_complaint((old session).description.complaints) }

  // The same goes for one that runs from one page of a reply to the next.
  claim if succeeds or fails Lost(_) {
    every Session.answer(asked, _, _) returned _ { is_content(asked) }
      and every Session.answer(asked, _, _) failed _ { is_content(asked) }
  }

  // And for a question that came before all of a step's keys had been typed.
  claim if succeeds or fails Lost(_) {
    every Session.answer(asked, _, _) returned _ { asked.cut_short is none }
      and every Session.answer(asked, _, _) failed _ { asked.cut_short is none }
  }

  var findings = List<Finding>()
  expect_prompt(session.position, prompt_before(steps, 0, session.description.home))
  for at, step in steps {
    next = prompt_before(steps, at + 1, session.description.home)
    shown = take_step(edit session, step, next, is_clearing) catch e {
      match e {
        Surprise(surprise) => fail Surprise { reason: with_item(step, surprise.reason) }
        Lost(lost) => fail Lost { reason: with_item(step, lost.reason) }
        else => fail e
      }
    }

    findings.append(shown)
  }

  findings
}

// Types a step's keys, and reads its reply, which has to end at the prompt `next`.
fn take_step(edit session: Session, step: Step, next: Str, is_clearing: Bool) -> List<Finding> {
  lines = session.answer(step.keys) catch Lost(lost) {
    expect_no_complaint(session)
    expect_keys_taken(session)
    fail lost
  }

  expect_no_complaint(session)
  expect_keys_taken(session)
  expect_prompt(session.position, next)
  findings = read_values(lines, step.shows, step.item)
  if is_clearing { expect_no_doubt(lines, step.shows) }
  findings
}

fn with_item(step: Step, reason: Text) -> Text {
  if step.item is some(item) { "{item.describe()}: {reason}" } else { reason }
}

// The home menu comes after the last step.
pub fn prompt_before(steps: [Step], at: Int, home: Str) -> Text {
  if steps.get(at) is some(step) { step.at } else { home }
}

pub fn expect_no_complaint(session: Session) {
  claim succeeds == is_content(session)

  if complaint.find(session.seen, session.description.complaints) is some(words) {
    fail Surprise { reason: "the calculator complained: {words}" }
  }
}

pub fn expect_keys_taken(session: Session) {
  cut = session.cut_short else return
  fail Surprise {
    reason: "the calculator asked a question before it had taken all of {keys.show(cut.keys)}: {cut.question}",
  }
}

fn expect_no_doubt(lines: [Line], shows: [Pattern]) {
  claim succeeds == clearing.leaves_no_doubt(lines, shows)

  if clearing.find_doubt(lines, shows) is some(line) {
    fail Surprise { reason: "the calculator showed {line} when it should have been clear" }
  }
}

fn expect_prompt(position: Position, wanted: Str) {
  claim succeeds == (position is :prompt(name) and name == wanted)

  reason = match position {
    :prompt(name) if name == wanted => return
    :prompt(name) => "expected the prompt {wanted}, but got {name}"
    :unfamiliar(question) => "unfamiliar question in place of {wanted}: {question}"
    :stopped => "no calculator is running"
  }

  fail Surprise { reason }
}

fn finding_of(value: Value, item: Label?) -> Finding {
  claim result.name == value.name and result.text == value.text and result.item == item

  Finding { name: value.name, text: value.text, item }
}

pub fn read_values(lines: [Line], shows: [Pattern], item: Label?) -> List<Finding> {
  claim succeeds == shows.all(expected => reply.read_line(lines, expected) is :values(_))
  claim if succeeds {
    result == shows.flat_map(expected => if reply.read_line(lines, expected) is :values(found) {
      found.map(value => finding_of(value, item))
    } else {
      []
    })
  }

  var values = List<Finding>()
  for expected in shows {
    match reply.read_line(lines, expected) {
      :values(found) => values.append(found.map(value => finding_of(value, item)))
      :missing => fail Surprise { reason: "the calculator didn't show {expected.source}" }
      :conflicting => fail Surprise {
        reason: "the calculator showed different values for {expected.source}",
      }
    }
  }

  values
}
