// How much of an edit the field takes. This does the job of maxlength, which counts most emoji as
// two.
import ./spelling { Message, message_from }

// What the field takes of an edit. With a `part`, `through_edit` is the message as far as the end
// of what was put in.
pub type Taken = all(Message) | part(message: Message, through_edit: Text) | nothing

// What has to be remembered between edits, since an input method makes one word by several.
pub type Editing {
  // Where an input method last began a word.
  composing_at: Gap = Gap {},
  // Whether the field has more of that word than fits. It can't be put right while it's composing.
  is_overfull: Bool = false,
}

pub fn Editing.new() -> Editing { Editing {} }

// The word will replace the text from `start` to `end`.
pub fn Editing.start_word(edit self, text: Str, start: Int, end: Int) {
  @composing_at = Gap { before: text[..start], after: text[end..] }
}

pub fn Editing.end_word(edit self) { @is_overfull = false }

// `typed` is all that's in the field after the edit.
pub fn Editing.decide(edit self, typed: Str, caret: Int, is_composing: Bool) -> Taken {
  taken = @gap_of(typed, caret, is_composing).admit(typed)
  @is_overfull = is_composing and taken is not :all(_)
  taken
}

// What's typed or pasted ends at the caret, but an input method can put the caret anywhere.
//
// A key that's pressed elsewhere while a word is open isn't composing, yet the word's excess is
// still in the field. Trimming at the caret would then erase old words to make room for it.
fn Editing.gap_of(self, typed: Str, caret: Int, is_composing: Bool) -> Gap {
  if is_composing or @is_overfull { @composing_at } else { Gap { after: typed[caret..] } }
}

// Where new text goes: the words that come before it, and those that come after.
data Gap { before: Text = "", after: Text = "" }

fn Gap.admit(self, typed: Str) -> Taken {
  if Message.of(typed) is some(message) { return :all(message) }
  message = @trim(typed) else return :nothing
  :part(message, message[..message.size - @after.size])
}

// The field's text, with what's in the gap trimmed from its end to fit. This is none if it can't be
// done without losing some of the words on either side.
fn Gap.trim(self, typed: Str) -> Message? {
  claim if result is some(message) {
    message.size >= @before.size + @after.size
      and message.starts_with(@before)
      and message.ends_with(@after)
  }

  kept = message_from(try typed.strip_suffix(@after), reserved: @after.char_count())
  if kept.starts_with(@before) { Message.of(kept + @after) } else { none }
}

// An edit replaces one run of characters, and keeps those on each side of it.
pub fn count_erased(before: Str, after: Str) -> Int {
  (was, now) = (before.chars.list(), after.chars.list())
  start = shared_start(was, now)
  was.size - start - shared_start(was[start..].reversed(), now[start..].reversed())
}

fn shared_start(a: [Char], b: [Char]) -> Size {
  var count: Size = 0
  while count < min(a.size, b.size) and a[count] == b[count] { count += 1 }
  count
}
