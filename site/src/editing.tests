test "the new text keeps as much of its start as there's room for" (new: Text, room: u8, at: u8) {
  old_words = "🍎 ab".repeat(60).chars.list()[room % 16..]
  cut = min(Int(at), old_words.size)
  gap = Gap { before: text_of(old_words[..cut]), after: text_of(old_words[cut..]) }
  start = text_of(new.chars.list()[..min(Int(room % 16), new.char_count())])
  expect gap.trim(gap.before + new + gap.after) == Message.of(gap.before + start + gap.after)
}

fn text_of(characters: [Char]) -> Text { characters.map(character => "{character}").join("") }

test "text that's too long is turned down if it wasn't put in the gap" {
  gap = Gap { before: "Dear ", after: " Mum".repeat(58) }
  expect gap.trim("Oh, Dear old{gap.after}") is none
  expect gap.trim("Dear old{gap.after}!") is none
}

const nearly_full = "a".repeat(228) + " love Mum"

test "a key that's pressed elsewhere erases no old words to make room for an open word" {
  var edits = Editing()
  edits.start_word(nearly_full, 0, 0)
  expect edits.decide("darling{nearly_full}", 1, true) == :part("dar{nearly_full}", "dar")
  expect edits.decide("darling{nearly_full}!", 245, false) == :nothing

  // The field has now been put right, so the caret says where an edit is.
  expect edits.decide("dar!{nearly_full}", 4, false) == :part("dar{nearly_full}", "dar")
  expect edits.decide("da{nearly_full}!", 240, false) == :all("da{nearly_full}!")
}

test count_erased {
  "For Zoë", "For Zo"       => 1
  "For Zoë", "For dear Zoë" => 0
  "For Zoë!", "For Ada!"    => 3
  "aaa", "a"                => 2
  "", "a"                   => 0
}
