// Turns what someone typed into the letters that the knife can cut.
import unicode
import ./alphabet
import ./shape { Shape }
import ./spiral { most_words }

pub const longest_message = 240
pub type Message = Text where it.char_count() <= longest_message

// As much of the start of what was typed as leaves room for `reserved` more characters.
pub fn message_from(typed: Str, reserved: Size = 0) -> Message {
  var message = ""
  for character in typed.chars {
    if message.char_count() + reserved >= longest_message { break }
    message.push_char(character)
  }

  message
}

pub data Letter { text: Text, shape: Frozen<Shape>, follows_space: Bool = false }

// These are in the stencil's squares. There's room for a leaf between two words.
const letter_gap = 7
pub const word_gap = 52

pub fn Letter.gap(self) -> Size {
  if @follows_space { word_gap } else { letter_gap }
}

// The length of strip that these letters need.
pub spec fn room_for(letters: [Letter]) -> Int {
  letters.sum(letter => letter.gap() + letter.shape.width)
}

pub type Spelling {
  pub readonly letters: List<Letter>,
  // Characters that the alphabet lacks, or that no peel has room for, each listed once.
  pub readonly left_out: List<Text>,
  // Characters that lost an accent, each listed once.
  pub readonly simplified: List<Text>,
}
  claim room_for(@letters) <= most_words

// No Message runs out of room, as a test shows. But that depends on the alphabet's widths and on
// Unicode's capitals, which no proof can see, so the room is counted here too.
pub fn spell(message: Str) -> Spelling {
  var letters = List<Letter>(), left_out = Set<Text>(), simplified = List<Text>()
  var follows_space = false, length = 0
  var known = Map<Text, Letter?>()
  for capital in unicode.graphemes(unicode.nfc(unicode.upper(visible(message)))) {
    invariant length == room_for(letters) and length <= most_words

    // A stray mark makes one grapheme with the space that's beside it.
    if capital.chars.list().any(part => unicode.trim("{part}").is_empty()) {
      follows_space = not letters.is_empty()
      if not unicode.trim(capital).is_empty() { left_out.add(capital) }
      continue
    }

    is_new = not known.has(capital)
    if is_new { known[capital] = letter_for(capital) }
    found = known[capital].map(letter => Letter { ..letter, follows_space })
    if found is some(letter) and length + letter.gap() + letter.shape.width <= most_words {
      if is_new and letter.text != capital { simplified.push(capital) }
      length += letter.gap() + letter.shape.width
      letters.push(letter)
      follows_space = false
    } else {
      left_out.add(capital)
    }
  }

  Spelling { letters, left_out: left_out.keys(), simplified }
}

// Drops such things as soft hyphens, and the selector that makes a heart an emoji.
fn visible(text: Str) -> Text {
  var kept = ""
  for character in text.chars {
    if not unicode.is_default_ignorable(character) { kept.push_char(character) }
  }

  kept
}

fn letter_for(capital: Str) -> Letter? {
  parts = unicode.nfd(capital).chars.list()

  // Without its stroke, a sign such as ≠ would say the opposite.
  if parts.has('\u{338}') and not unicode.is_letter(parts[0]) { return none }
  accent = parts[1..].first_where(alphabet.has_accent)
  shape = try alphabet.letter(parts[0], accent)
  text = if accent is some(mark) { unicode.nfc("{parts[0]}{mark}") } else { "{parts[0]}" }
  Letter { text, shape: Frozen.of(shape) }
}

// The message as it's cut.
pub fn Spelling.words(self) -> Text {
  @letters.map(letter => if letter.follows_space { " {letter.text}" } else { letter.text }).join("")
}
