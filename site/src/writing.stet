// The controls for the message and the paper.
import ./editing { Gap }
import ./spelling { longest_message }
import ./studio
import ./undoing
import ./variety { Variety }

// Where an input method last began a word, and whether the field still has more of it than fits.
var word_gap = Gap {}
var is_overfull = false

pub view Writing() {
  <section class="writing">
    <h2><label for="message">"Write them a sentence"</label></h2>
    <textarea
      id="message"
      rows="2"
      placeholder="Who would you peel an apple for?"
      value={studio.design.message[..]}
      on.beforeinput={if undoing.is_browsers_own(event) { event.prevent_default() }}
      on.compositionstart={start_word(value, event.selection)}
      on.compositionend={@is_overfull = false}
      on.input={hear_edit(value, event)}
    ></textarea>
    <div class="row">
      <Papers/>
      <small class="end count">"{studio.design.message.char_count()} of {longest_message}"</small>
    </div>
    <div class="notes" aria-live="polite">
      if not studio.spelling.left_out.is_empty() {
        <p>
          "The stencil can’t cut these, so they’re left out: {studio.spelling.left_out.join(" ")}"
        </p>
      }
      if not studio.spelling.simplified.is_empty() {
        <p>"These lose an accent: {studio.spelling.simplified.join(" ")}"</p>
      }
    </div>
  </section>
}

fn start_word(text: Str, selection: (Int, Int)?) {
  (start, end) = selection else (text.size, text.size)
  @word_gap = Gap { before: text[..start], after: text[end..] }
}

// What's typed or pasted ends at the caret, but an input method can put the caret anywhere.
fn hear_edit(typed: Str, event: TextEvent) {
  caret = event.selection.map(((_, end)) => end) else typed.size
  gap = if event.is_composing or @is_overfull { @word_gap } else { Gap { after: typed[caret..] } }
  fits = typed.char_count() <= longest_message
  @is_overfull = event.is_composing and not fits

  // An edit that isn't written is taken out of the field again.
  if undoing.is_browsers_own(event) { return }
  if fits { return studio.write(typed) }
  message = gap.trim(typed) else return

  studio.write(message, was_trimmed: true)

  // An input method has the field to itself until its word is finished.
  if not event.is_composing {
    Window.place_caret("message", message[..message.size - gap.after.size])
  }
}

view Papers() {
  <div class="papers" role="group" aria-label="Paper">
    for variety in Variety.all {
      <button
        class="plain"
        aria-label="{variety.label} paper"
        aria-pressed={studio.design.variety == variety}
        style.background-color={variety.skin}
        on.click={studio.choose_variety(variety)}
      ></button>
    }
  </div>
}
