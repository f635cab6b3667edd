fn typed(source: Str, cell: Str = "") -> Text {
  Keys.parse(source).fill(Map.of_pairs([("a", copy cell)]))
}

expect typed("<esc><ctrl-c><tab><lt>é<enter>") == "\u{1b}\u{3}\t<é\r"
expect show("\u{1b}\u{3}\t<é\r") == "<esc><ctrl-c><tab><lt>é<enter>"
expect typed(`W {a}<enter>`, "-1.50") == "W -1.50\r"

// A cell is data, so it has no key names or holes.
expect typed(`{a:text}`, `<enter>{a}`) == `<enter>{a}`

expect Keys.parse(each("", "<entr>", "<esc", "<ctrl-1>", `{}`)) fails Mistake { .. }

// Nothing is typed ahead.
expect Keys.parse(each("1<enter>2", `<enter>{a}`, "<ctrl-j><enter>")) fails Mistake { .. }
expect typed(`{a:text}<enter>`, each("", "a\nb", "a\r", "\u{3}", "\u{7f}")) fails Mistake { .. }

expect typed(`{a}<enter>`, each("1,200", "12O", "12 t")) fails Mistake { .. }
expect typed(`{a}<enter>`, "1".repeat(4094)).size == 4095
expect typed(`{a}<enter>`, "1".repeat(4095)) fails Mistake { .. }

test "a key is a whole character, or a whole escape sequence" {
  key = each("1", "é", "\r", "\u{1b}", "\u{1b}[A", "\u{1b}OP", "\u{1b}[15~")
  expect first_size("{key}{each("", "\r", "5A")}") == key.size
}
