import ./samples { decoded }

fn question_in(page: Str, typed: Str, output: Str) -> Text? {
  shown = printout.read(decoded(page))
  asked = Question { lines: shown.lines, row: shown.last_row }
  other_question(printout.read(decoded(output), shown.cursor), asked, typed)
}

expect visible("\u{1b}Q é\r") == "Q é"

test "an echo or a redrawing of the answer isn't a question" {
  output = each(
    "",
    "\u{7}",
    "1650",
    "1650\r\n",
    "165",
    "****",
    "1<16<<165<<<1650",
    "^[u1^[u16^[u165^[u1650",
    "^[9G^[1m1,650^[0m^[K",
    "\rWEIGHT? 1\rWEIGHT? 1650",
    "^[2K\rWEIGHT? [  1650]<",
    "\rWEIGHT? 001650.00",
    "\rWEIGHT? 1650__<<",
    "\rWEIGHT? ****",
    "\nWEIGHT? 165\nWEIGHT? 1650",
    "^[H^[2JHOLD 1\nWEIGHT? 1650",
  )
  expect question_in("HOLD 1\nWEIGHT? ^[s", "1650", output) is none
}

test "nor is one in a field that has a default, or words after it" {
  (page, typed, output) = each(
    ("WEIGHT? ____ T<<<<<<", "16", "\rWEIGHT? 16__ T<<<<"),
    ("WEIGHT? ____ T<<<<<<", "16", "16__ T<<<<"),
    ("WEIGHT? 700<<<", "7", "\rWEIGHT? 700<<"),
    ("WEIGHT? 700", "\u{15}", "\r^[KWEIGHT? "),
    ("WEIGHT? 700", "16", "\r^[KWEIGHT? 16"),
    ("WEIGHT?    0", "0", "\rWEIGHT?    0"),
    ("WEIGHT?    0", "16", "\rWEIGHT?   16"),
    ("ENTER VCG\n", "-.5", "-.5"),
    ("NAME? ", "Hold é?", "HOLD é?"),
  )
  expect question_in(page, typed, output) is none
}

test "nor is a terminal's echo of special keys, or an answer that has scrolled" {
  (typed, output) = each(("\u{1b}A\tB\u{1}", "^[A\tB^A"), ("Hold 2", "Hold\r<ME? Hold 2"))
  asked = Question { row: printout.read("NAME? ").last_row }
  expect other_question(printout.read(output), asked, typed) is none
}

test "anything else is, wherever it's printed" {
  (output, question) = each(
    ("1650\nKEEP IT? ", "KEEP IT?"),
    ("1650 KEEP IT? ", "1650 KEEP IT?"),
    ("1650?", "1650?"),
    ("1650\r^[KKEEP 1650", "KEEP 1650"),
    ("\rWEIGHT? 1650 LB? ", "WEIGHT? 1650 LB?"),
    ("1650^[s  KEEP IT?^[u", "1650 KEEP IT?"),
    ("1650^[s\nKEEP IT?^[u", "KEEP IT?"),
    ("1650\nTOO HEAVY. CONFIRM\nWEIGHT? 1650", "TOO HEAVY. CONFIRM"),
    ("1650\n*", "*"),
    ("1650\n.", "."),
  )
  expect question_in("WEIGHT? ", "1650", output) == question
}

test "so is the same question, or the next of its kind, with an empty field" {
  (asked, next) = each(
    ("WEIGHT? ", "WEIGHT?"),
    ("CHOICE (0-9)? ", "CHOICE (0-9)?"),
    ("HOLD 1? ", "HOLD 2?"),
    ("HOLD 3 ", "HOLD 1"),
    ("TANK? ", "TANK 1?"),
    ("WEIGHT (T)? ", "WEIGHT?"),
    ("WEIGHT? ____ T<<<<<<", "WEIGHT? ____ T"),
  )
  typed = each("0", "1", "1250")
  expect question_in(asked, typed, "{each("", typed)}{each("\n", "\r^[K")}{next}") == next
}
