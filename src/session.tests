import ./fake_calculator { FakeCalculator, Field }
import ./samples { at_main_menu, demo, main_menu, new_session, with_banner }
import ./stabcalc { Action }

with Calculator = FakeCalculator.new()

// Returns the complaint in an opening whose pages are turned by the key Y.
fn complaint_in_opening(pages: [Str], source: Str = `*** {:text}`) -> Text? {
  standing_answers: Map<Text, Text> = Map.of_pairs([("more", "Y")])
  described = Description { ..with_banner(source), standing_answers }
  var talk = new_session(described, 30s)
  with Calculator = FakeCalculator.scripted(pages.map(page => [Action.print(page)])) {
    talk.restart()
  }

  complaint.find(talk.seen, talk.description.complaints)
}

test "a line that's listed as the banner isn't a complaint, but another beside it is" {
  listed = each("", "*** STABCALC 2.1 ***\n", "***  TRIAL COPY\n", "*** STABCALC 2 ***\r\u{1b}[K")
  expect complaint_in_opening(["{listed}-- MORE --", "{listed}READY?"]) is none
  expect complaint_in_opening(["{listed}*** NO SHIP\n{listed}READY?"]) == "*** NO SHIP"
}

test "the banner is read strictly" {
  line = each("*** COPY", "*** NO COPY OF THE COPY", "*** STABCALC FAILED ***")
  expect complaint_in_opening(["{line}\nREADY?"]) == line
}

test "it's no part of a longer complaint, and doesn't join the lines around it" {
  expect complaint_in_opening(["*** TRIAL COPY\nNO\nREADY?"], "*** \{:text}\nNO") is none
  expect complaint_in_opening(["NO\n*** TRIAL COPY\nSHIP\nREADY?"], "NO\nSHIP") is none
}

test "whatever was typed and printed, the reason has the last line, unless that's the latest answer" {
  (earlier, latest) = (each("A", "WEIGHT?"), each("W", "w", "WEIGHT?", "5"))
  (opening, last) = (each("", "{latest}\n", "NOTE\n"), each("W", "WEIGHT?", "A", "5 T?"))
  silence = each<Duration?>(none, 1s)

  var talk = Session.new(demo(), Patience { timeout: 3s, silence })
  talk.restart()
  Calculator.has_echo = false
  Calculator.next_replies = [[:print("SURE?")], [:print("{opening}{last}")]]
  _ = talk.answer("{earlier}\r")
  reason = {
    _ = talk.answer("{latest}\r")
    :unfamiliar(question) = talk.position else panic("no prompt was printed")
    question
  } catch Lost(lost) {
    lost.reason
  }

  is_passed_over = last == earlier or (opening == "" and last.starts_with(latest.upper_ascii()))
  if last == latest.upper_ascii() {
    expect not reason.contains("echo")
  } else if is_passed_over {
    expect reason.ends_with("{last} (passed over as a possible echo)")
  } else {
    expect reason == last
  }
}

test "a key that has no echo is given time to arrive" {
  var talk = at_main_menu()
  Calculator.field = Field { width: 9, showing: :nothing }
  began = Clock.monotonic()
  _ = talk.answer("22\r")
  expect Clock.monotonic() - began >= 400ms
}

test "if --timeout runs out before it could have, that's a hang" {
  var talk = Session.new(demo(), Patience { timeout: 150ms, silence: 50ms })
  talk.restart()
  Calculator.field = Field { width: 9, showing: :padded }
  expect talk.answer("2\u{1b}\r") fails Lost {
    reason: "the calculator hung (no question within 150ms)",
  }
}

test "a standing answer may lose its Enter to the next question, but no other key" {
  answer = each("Y\r", "YES\r")
  var talk =
    at_main_menu(Description { ..demo(), standing_answers: Map.of_pairs([("more", answer)]) })
  Calculator.field = Field { width: 1, showing: :key }
  Calculator.next_replies = [[:print("-- MORE --")], [:print(main_menu)]]
  _ = talk.answer("4")
  expect Calculator.exchanges.last()?.answer == "Y" and talk.position == :prompt("main")
  expect (talk.cut_short is none) == (answer == "Y\r")
  expect talk.take_transcript().contains("> 4\n| 4\n| -- MORE --\n> Y\n")
}

test "the transcript says who said what" {
  var talk = at_main_menu()
  expect talk.take_transcript() == """
    # starting a fresh calculator
    | STABCALC 2.1 (1987)   M.V. IMAGINARY
    | PRESS RETURN TO BEGIN
    > <enter>
    |
    |
    |  1 NAME      2 ADD WEIGHT   3 TANKS
    |  4 COMPUTE   5 CLEAR        9 EXIT
    | CHOICE?

    """
}
