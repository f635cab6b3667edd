import ./calculator { Calculator }
import ./fake_calculator { FakeCalculator }
import ./operator
import ./samples { case_of, new_session }
import ./session { Session }

with Calculator = FakeCalculator.new()

fn finish(edit talk: Session, row: Str) -> Evidence {
  expect operator.run_case(edit talk, case_of(row), 2) is :finished(_)
  _ = talk.take_transcript()
  talk.recorder.evidence
}

// The keys before each page, with / for Enter and | between the replies.
fn keys_of(replies: [Reply]) -> Text {
  replies.map(reply => reply.pages.map(page => page.keys.replace("\r", "/")).join("")).join("|")
}

test "a case has its own replies, those that cleared for it, and its calculator's opening" {
  var talk = new_session()
  first = finish(edit talk, "A,700,3,,,100,")
  second = finish(edit talk, "B,,,,,50,")
  expect keys_of(second.start) == "|/" and second.start == first.start
  expect second.start[0].pages[0].lines.last()?.text == "PRESS RETURN TO BEGIN"
  expect keys_of(second.clear) == "5/|Y/"
  expect keys_of(second.case) == "1/|B/|3/|1/|50/|0/|4//" and second.earlier_tries.is_empty()
}

test "a try that crashed is kept apart, and only for its own case" {
  var talk = new_session()
  Calculator.reply_to(["1", "A"], [[:print("OUCH\n"), :exit(1)]])
  crashed = finish(edit talk, "A,,,,,50,")
  expect keys_of(crashed.case) == "1/|A/|3/|1/|50/|0/|4//"
  expect keys_of(crashed.earlier_tries) == "1/|A/"
  expect crashed.earlier_tries[1].pages[0].lines.last()?.text == "OUCH"
  expect finish(edit talk, "B,,,,,50,").earlier_tries.is_empty()
}

test "nothing is kept from a calculator that was replaced before the case was typed" {
  var talk = new_session()
  usual = finish(edit talk, "A,,,,,50,")
  talk = new_session()

  // The trouble comes in the opening, or in reply to one of the answers that start and clear it.
  readying: List<Text> = ["", "5", "Y"]
  Calculator.reply_to(readying[..each(0..=readying.size)], [[:print("*** NO SHIP\nSURE?")]])
  expect finish(edit talk, "A,,,,,50,") == usual and Calculator.starts == 3
}
