// How much of an edit the field takes. This does the job of maxlength, which counts most emoji as
// two.
import ./spelling { Message, message_from }

// Where new text goes: the words that come before it, and those that come after.
pub data Gap { before: Text = "", after: Text = "" }

// The field's text, with what's in the gap trimmed from its end to fit. This is none if it can't be
// done without losing some of the words on either side.
pub fn Gap.trim(self, typed: Str) -> Message? {
  claim if result is some(message) {
    message.size >= @before.size + @after.size
      and message.starts_with(@before)
      and message.ends_with(@after)
  }

  kept = message_from(try typed.strip_suffix(@after), reserved: @after.char_count())
  if kept.starts_with(@before) { Message.of(kept + @after) } else { none }
}

// An edit replaces one run of characters, and keeps those on each side of it.
pub fn count_erased(before: Str, after: Str) -> Int {
  (was, now) = (before.chars.list(), after.chars.list())
  start = shared_start(was, now)
  was.size - start - shared_start(was[start..].reversed(), now[start..].reversed())
}

fn shared_start(a: [Char], b: [Char]) -> Size {
  var count: Size = 0
  while count < min(a.size, b.size) and a[count] == b[count] { count += 1 }
  count
}
