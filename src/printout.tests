fn lines(output: [u8]) -> List<Text> { read(output).lines }

expect lines("A\r\n\r\n B? ") == ["A", "", " B?"]
expect lines("ENTER VCG\r\n") == ["ENTER VCG", ""]
expect lines("10%\r20%\u{c}DONE") == ["10%", "20%", "DONE"]
expect lines("\u{1b}[1;33mW\u{8}WEIGHT\u{1b}[0m\u{1b}(B?\u{7}\u{0}") == ["WEIGHT?"]
expect lines("A\u{1b}[5;1HB\u{1b}[2CC\tD\u{1b}[3") == ["A", "B C D"]
expect lines("\u{1b}]0;CHOICE?\u{7}A\u{1b}]0;title\u{1b}\\B") == ["AB"]
expect lines([0xc9, 'A', 0xc2, 0x9b]) == ["\u{fffd}A\u{fffd}"]

test "no line has a control character" (output: List<u8>) {
  texts = lines(output) + read(output).drafts.map(draft => draft.text)
  expect texts.all(line => line.bytes.all(byte => byte >= ' ' and byte != 127))
}

// Here < stands for a backspace.
fn drafts(output: Str) -> List<Text> {
  read(output.replace("<", "\u{8}")).drafts.map(draft => "{draft.row}:{draft.text}")
}

test "a line is kept as it was before each rubbing out" {
  expect drafts(each("A\nBAD<<<OK", "A\nBAD< << << <", "A\nBAD<<<   <<<")) == ["1:BAD"]
  expect drafts("1%<<2%<<3%\n<") == ["0:1%", "0:2%"]
}

expect drafts("B<BO<OLD").is_empty() and lines("B\u{8}BO\u{8}OLD") == ["BOLD"]

test "a backspace rubs out a whole character" {
  expect lines("A{each("é", "€", "🚢")}\u{8}B") == ["AB"] and lines(['A', 0xb0, 8]) == ["A"]
}

test "drafts beyond the limit are known to be missing" {
  output = "ABC\u{8}D\u{8}"
  expect not read(output, 6).lacks_drafts and read(output, 5).lacks_drafts
}
