// The controls for the message and the paper.
import ./spelling { longest_message, message_from }
import ./studio
import ./undoing
import ./variety { Variety }

pub view Writing() {
  <section class="writing">
    <h2><label for="message">"Write them a sentence"</label></h2>
    <textarea
      id="message"
      rows="2"
      placeholder="Who would you peel an apple for?"
      value={studio.design.message[..]}
      on.beforeinput={if undoing.is_browsers_own(event) { event.prevent_default() }}
      on.input={hear_edit(value, event)}
    ></textarea>
    <div class="row">
      <Papers/>
      <small class="end count">"{studio.design.message.char_count()} of {longest_message}"</small>
    </div>
    <div class="notes" aria-live="polite">
      if not studio.spelling.left_out.is_empty() {
        <p>
          "The stencil can’t cut these, so they’re left out: {studio.spelling.left_out.join(" ")}"
        </p>
      }
      if not studio.spelling.simplified.is_empty() {
        <p>"These lose an accent: {studio.spelling.simplified.join(" ")}"</p>
      }
    </div>
  </section>
}

// This does the job of maxlength, which counts most emoji as two. What was just put in ends at the
// caret, so that's where any characters that don't fit are taken from.
fn hear_edit(typed: Str, event: TextEvent) {
  // An Undo that comes with no warning can't be prevented, but the field is then put back.
  if undoing.is_browsers_own(event) { return }

  caret = event.selection.map(((_, end)) => end) else typed.size
  (before, after) = (typed[..caret], typed[caret..])
  kept = message_from(before, reserved: after.char_count())
  if kept == before { return studio.write(typed) }

  studio.end_step()
  studio.write(kept + after)

  // An input method has the field to itself until its word is finished.
  if not event.is_composing { Window.place_caret("message", kept) }
}

view Papers() {
  <div class="papers" role="group" aria-label="Paper">
    for variety in Variety.all {
      <button
        class="plain"
        aria-label="{variety.label} paper"
        aria-pressed={studio.design.variety == variety}
        style.background-color={variety.skin}
        on.click={studio.choose_variety(variety)}
      ></button>
    }
  </div>
}
