// Returns what the calculator does in reply to the last of some answers.
fn reply_to(answers: [Str], temper: Percent = 0) -> Text {
  var calculator = Stabcalc.new(1, temper)
  var actions = calculator.greet()
  for answer in answers { actions = calculator.answer(answer) }
  actions.map(action => if action is :print(text) { text } else { "[{action}]" }).join("")
}

test "it adds up the weights and the tanks" {
  report = reply_to(["", "2", "700", "3", "3", "1", "100", "0", "4"])
  expect report.contains("DISPLACEMENT   3000.0 T") and report.contains("KG     4.85 M")
  expect reply_to(["", "4", ""]).starts_with("GM               3.28 M\nCRITERIA: MET")
}

test "some inputs always upset it" {
  expect reply_to(["", "2", "1501"]).contains("OVERRIDE CODE?")
  expect reply_to(["", "2", "10", "31"]).contains("hang")
  expect reply_to(["", "3", "1", "101"]).contains("*** LEVEL OUT OF RANGE")
  expect reply_to(["", "2", "1400", "12", "4", "", "\u{1b}"]).contains("ANGLE OF LOLL")
}

test "in a temper it says that it has cleared, and keeps a weight" {
  var calculator = Stabcalc.new(1, 100)
  calculator.weights.push(Weight { tonnes: 1.0, vcg: 1.0 })
  _ = calculator.clear(true)
  expect calculator.actions == [:print("CLEARED.\n"), :print("ON BOARD: 1 WEIGHTS, 0 TANKS\n")]
}

test "in a temper it stalls on a line that looks like a prompt" {
  expect reply_to(["", "2"], 100).ends_with("pause(300ms)] WITH LASHINGS (Y/N)? ")
}

test "it takes any answers" (answers: List<Text>, temper: Percent) {
  _ = reply_to(answers.map(answer => answer[..]), temper)
}
