test "a message is cut in capitals, with single spaces" {
  expect spell("  Dear\u{a0}Zoë,\n\n grüße ❤️ ").words() == "DEAR ZOË, GRÜSSE ❤"
  expect spell(" \n").letters.is_empty()
}

test "an accent may be typed with its letter or after it" {
  spelling = spell("caf\u{e9} cafe\u{301}")
  expect spelling.words() == "CAFÉ CAFÉ"
  expect spelling.left_out.is_empty() and spelling.simplified.is_empty()
}

test "what can't be cut is reported once" {
  spelling = spell("🍎 Việt 🍎 愛 Việt")
  expect spelling.words() == "VIÊT VIÊT"
  expect spelling.left_out == ["🍎", "愛"]
  expect spelling.simplified == ["Ệ"]
}

test "a message is limited by characters, and not by bytes" {
  expect message_from("é".repeat(300)) == "é".repeat(240)
}

test "whatever is typed, what's cut can be cut again unchanged" (typed: Text) {
  words = spell(message_from(typed)).words()
  expect spell(words).words() == words
}

fn length_of(typed: Str) -> Int {
  spell(typed).letters.sum(letter => letter.gap() + letter.shape.width)
}

// After an I, which is the narrowest letter, an accent adds the most that it can.
test "no character of Unicode takes more than its share of the longest peel" {
  set_time_limit(120s)
  var widest: (Text, Int) = ("", 0)
  for code in 0..0x110000 {
    character = "{Char.of(code) else continue}"
    parts = unicode.nfd(unicode.upper(character)).chars.list()
    is_cut = parts.any(part => alphabet.has_accent(part) or alphabet.letter(part) is not none)
    if not is_cut and not unicode.trim(character).is_empty() { continue }
    added = length_of("I{character}I") - length_of("II")
    if added > widest.1 { widest = (character, added) }
  }

  expect widest.0 == "ﬄ" and widest.1 * longest_message <= most_words
}

test "letters that no peel has room for are reported" {
  expect length_of("W") == 79 and length_of("I") <= 32_500 - 411 * 79
  spelling = spell("W".repeat(500) + "I")
  expect spelling.words() == "W".repeat(411) + "I"
  expect spelling.left_out == ["W"]
}

test "a stray accent after a space doesn't join two words" {
  expect spell("my \u{301}love").words() == "MY LOVE"
}

test "a sign that's struck through isn't cut as its opposite" {
  spelling = spell("far ≠ gone")
  expect spelling.words() == "FAR GONE" and spelling.left_out == ["≠"]
}

test "no character of Unicode takes a space with it, and only a letter can lose an accent" {
  set_time_limit(120s)
  for code in 0..0x110000 {
    character = Char.of(code) else continue
    spaced = "{character} {character}"
    is_plain = unicode.grapheme_count(spaced) == 3 and unicode.nfd(spaced) == spaced
    if is_plain { continue }
    expect spell("..{spaced}..").words().contains(" ")
    expect unicode.is_letter(character) or spell("{character}").simplified.is_empty()
  }
}

test "letters that could be mistaken for each other are cut differently" {
  [one, other] = spell(each("ÅȦ", "ǦĞ", "đd", "ðd", "þp")).letters else panic("both are cut")
  expect one.shape.holes != other.shape.holes
}
