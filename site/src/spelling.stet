// Turns what someone typed into the letters that the knife can cut.
import unicode
import ./alphabet
import ./shape { Shape }

pub const longest_message = 240
pub type Message = Text where it.char_count() <= longest_message

pub fn message_from(typed: Str) -> Message {
  var message = ""
  for character in typed.chars {
    if message.char_count() == longest_message { break }
    message.push_char(character)
  }

  message
}

pub data Letter { text: Text, shape: Frozen<Shape>, follows_space: Bool = false }

pub data Spelling {
  letters: List<Letter> = [],
  // Characters that the alphabet lacks, each listed once.
  left_out: List<Text> = [],
  // Characters that lost an accent, each listed once.
  simplified: List<Text> = [],
}

pub fn spell(message: Str) -> Spelling {
  var spelling = Spelling {}, follows_space = false
  var known = Map<Text, Letter?>()
  for capital in unicode.graphemes(unicode.nfc(unicode.upper(visible(message)))) {
    if unicode.trim(capital).is_empty() {
      follows_space = not spelling.letters.is_empty()
      continue
    }

    is_new = not known.has(capital)
    if is_new { known[capital] = letter_for(capital) }
    if known[capital] is some(letter) {
      if is_new and letter.text != capital { spelling.simplified.push(capital) }
      spelling.letters.push(Letter { ..letter, follows_space })
      follows_space = false
    } else if is_new {
      spelling.left_out.push(capital)
    }
  }

  spelling
}

// Drops such things as soft hyphens, and the selector that makes a heart an emoji.
fn visible(text: Str) -> Text {
  var kept = ""
  for character in text.chars {
    if not unicode.is_default_ignorable(character) { kept.push_char(character) }
  }

  kept
}

fn letter_for(capital: Str) -> Letter? {
  parts = unicode.nfd(capital).chars.list()
  accent = parts[1..].first_where(alphabet.has_accent)
  shape = try alphabet.letter(parts[0], accent)
  text = if accent is some(mark) { unicode.nfc("{parts[0]}{mark}") } else { "{parts[0]}" }
  Letter { text, shape: Frozen.of(shape) }
}

// The message as it's cut.
pub fn Spelling.words(self) -> Text {
  @letters.map(letter => if letter.follows_space { " {letter.text}" } else { letter.text }).join("")
}
