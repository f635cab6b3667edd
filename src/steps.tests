import ./calculator { Calculator }
import ./description { Description }
import ./fake_calculator { FakeCalculator, Field }
import ./samples { at_main_menu, case_of, demo, main_menu, new_session, with_banner }
import ./session { Lost }
import ./stabcalc { Action }

with Calculator = FakeCalculator.new()

// Returns a row's results, or why it has none.
fn outcome_of(row: Str) -> Text {
  :steps(steps) = case_of(row).plan else panic("the row can be typed")
  var talk = at_main_menu()
  values = follow(edit talk, steps) catch Surprise(e) { return e.reason }
  values.map(value => value.text).join(" ")
}

test "a case is typed, and its results are read from both pages" {
  expect outcome_of("A,700,3,,,100,") == "3000.0 3.33 4.85 2.32 MET"
}

test "nothing is typed at an unfamiliar question" {
  expect outcome_of("A,1600,3,,,100,")
    == "unfamiliar question in place of height: OVER THE DECK LIMIT. OVERRIDE CODE?"
  expect Calculator.exchanges.last()?.answer == "1600\r"
}

test "a complaint ends a case, even if the right prompt follows it" {
  expect outcome_of("A,,,,,101,") == "the calculator complained: *** LEVEL OUT OF RANGE. IGNORED"
}

test "a complaint that comes after the next question is still heard" {
  var talk = at_main_menu()
  Calculator.pending = each<List<Action>>(
    [:print("\n*** NO ROOM\n")],
    [:print("\n"), :print("*** NO ROOM\n")],
    [:print("\n**"), :pause(3s), :print("* NO ROOM\n"), :hang],
    [:print("\nSORRY\n"), :print("*** NO ROOM\n"), :exit(1)],
  )
  expect follow(edit talk, demo().clear) fails Surprise {
    reason: "the calculator complained: *** NO ROOM",
  }
}

test "a complaint is heard across a pager's prompt" {
  complaints = description.parse_complaint("ERROR\nTOO HEAVY")
  var talk = at_main_menu(Description { ..demo(), complaints })
  Calculator.next_replies = [[:print("ERROR\n-- MORE --")], [:print("TOO HEAVY\n{main_menu}")]]
  expect follow(edit talk, demo().clear) fails Surprise {
    reason: "the calculator complained: ERROR TOO HEAVY",
  }
}

test "what's rubbed out may be a complaint, but isn't a line that was shown" {
  (line, reason) = each(
    ("*** NO ROOM", "the calculator complained: *** NO ROOM"),
    ("ON BOARD: 0 WEIGHTS, 0 TANKS", "the calculator didn't show ON BOARD: 0 WEIGHTS, 0 TANKS"),
  )
  var talk = at_main_menu()
  Calculator.reply_to(["5", "Y"], [[:print("{line}{"\u{8}".repeat(line.size)}{main_menu}")]])
  expect follow(edit talk, demo().clear) fails Surprise { reason }
}

test "the banner excuses a line until the first step's keys, and not after them" {
  line = Action.print("\n*** TRIAL COPY\n")
  var talk = new_session(with_banner(`*** {:text}`), 30s)
  talk.restart()
  Calculator.pending.push(line)
  expect follow(edit talk, demo().start) fails Lost { .. }

  talk.restart()
  Calculator.next_replies = [[line, :print(main_menu)]]
  expect follow(edit talk, demo().start) fails Surprise {
    reason: "the calculator complained: *** TRIAL COPY",
  }
}

test "a case that's named like a result doesn't change the result" {
  expect outcome_of("GM 9.99 M,700,3,,,100,") == "3000.0 3.33 4.85 2.32 MET"
}

test "a familiar prompt isn't answered out of turn" {
  var talk = at_main_menu()
  Calculator.next_replies = [[:print("WEIGHT (T)? ")]]
  expect follow(edit talk, demo().clear) fails Surprise {
    reason: "expected the prompt confirm, but got weight",
  }
}

test "the prompt that was just answered isn't taken for the next one" {
  var talk = at_main_menu()
  Calculator.next_replies = [[:pause(1s)]]
  twice = List.filled(2, Step { at: "main", keys: "0\r", shows: [] })
  expect follow(edit talk, twice) fails Surprise {
    reason: "unfamiliar question in place of main: (nothing was printed)",
  }
}

// Types 1650 at a weight's field of four characters, which then gives these replies.
fn fill_field(replies: List<List<Action>>) {
  var fake = FakeCalculator.new()
  fake.reply_to(["1650"], replies)
  fake.field = Field { width: 4, showing: :key }
  with Calculator = edit fake {
    var talk = at_main_menu()
    _ = talk.answer("2\r")
    _ = follow(edit talk, [Step { at: "weight", keys: "1650\r", shows: [] }])
  }
}

test "a question before the last key is a surprise, even a known one, and even if a hang follows" {
  (question, sequel) = each<(Str, List<Action>)>(
    ("SURE?", []),
    (main_menu, []),
    ("-- MORE --", [:print(main_menu)]),
    ("-- MORE --", [:hang]),
  )
  quoted = question.trim().lines().last() else ""
  expect fill_field([[:print(question)], sequel]) fails Surprise {
    reason: "the calculator asked a question before it had taken all of 1650<enter>: {quoted}",
  }
}

test "a complaint before the last key is heard, whatever follows it" {
  sequel = each<Action>(:print("WEIGHT (T)? 1650"), :print(main_menu), :hang, :exit(1))
  expect fill_field([[:print("*** NO ROOM\n"), sequel]]) fails Surprise {
    reason: "the calculator complained: *** NO ROOM",
  }
}

test "a hang or a crash before the last key is just that" {
  expect fill_field([[each<Action>(:hang, :exit(1))]]) fails Lost { .. }
}

test "a line that should be shown has to be" {
  var talk = at_main_menu()
  Calculator.reply_to(["5", "Y"], [[:print("CLEARED.\n{main_menu}")]])
  expect follow(edit talk, demo().clear) fails Surprise {
    reason: "the calculator didn't show ON BOARD: 0 WEIGHTS, 0 TANKS",
  }
}

test "a pager that never ends counts as a hang" {
  var talk = at_main_menu()
  Calculator.next_replies = List.filled(100, [Action.pause(1s), :print("-- MORE --")])
  expect follow(edit talk, demo().clear) fails Lost { .. }
  expect talk.position == :stopped and Calculator.running is none
}

test "a calculator that ends while it waits is stopped, and sent nothing" {
  var talk = at_main_menu()
  Calculator.pending.push(:exit(0))
  expect follow(edit talk, demo().clear) fails Lost { reason: "the calculator exited with code 0" }
  expect talk.position == :stopped and Calculator.running is none and Calculator.exchanges.size == 1
}
