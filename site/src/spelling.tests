test "a message is cut in capitals, with single spaces" {
  expect spell("  Dear\u{a0}Zoë,\n\n grüße ❤️ ").words() == "DEAR ZOË, GRÜSSE ❤"
  expect spell(" \n").letters.is_empty()
}

test "an accent may be typed with its letter or after it" {
  spelling = spell("caf\u{e9} cafe\u{301}")
  expect spelling.words() == "CAFÉ CAFÉ"
  expect spelling.left_out.is_empty() and spelling.simplified.is_empty()
}

test "what can't be cut is reported once" {
  spelling = spell("🍎 Việt 🍎 愛 Việt")
  expect spelling.words() == "VIÊT VIÊT"
  expect spelling.left_out == ["🍎", "愛"]
  expect spelling.simplified == ["Ệ"]
}

test "a message is limited by characters, and not by bytes" {
  expect message_from("é".repeat(300)) == "é".repeat(240)
}

test "whatever is typed, what's cut can be cut again unchanged" (typed: Text) {
  words = spell(message_from(typed)).words()
  expect spell(words).words() == words
}
