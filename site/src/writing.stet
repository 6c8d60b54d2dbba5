// The controls for the message and the paper.
import ./editing { Editing, Taken }
import ./spelling { longest_message }
import ./studio
import ./variety { Variety }

var edits = Editing()

pub view Writing() {
  <section class="writing">
    <h2><label for="message">"Write them a sentence"</label></h2>
    <textarea
      id="message"
      rows="2"
      placeholder="Who would you peel an apple for?"
      value={studio.design.message[..]}
      on.beforeinput={if is_browsers_undo(event) { event.prevent_default() }}
      on.compositionstart={start_word(value, event.selection)}
      on.compositionend={@edits.end_word()}
      on.input={hear_edit(value, event)}
    ></textarea>
    <div class="row">
      <Papers/>
      <small class="end count">"{studio.design.message.char_count()} of {longest_message}"</small>
    </div>
    <div class="notes" aria-live="polite">
      if not studio.spelling.left_out.is_empty() {
        <p>
          "The stencil can’t cut these, so they’re left out: {studio.spelling.left_out.join(" ")}"
        </p>
      }
      if not studio.spelling.simplified.is_empty() {
        <p>"These lose an accent: {studio.spelling.simplified.join(" ")}"</p>
      }
    </div>
  </section>
}

fn start_word(text: Str, selection: (Int, Int)?) {
  (start, end) = selection else (text.size, text.size)
  @edits.start_word(text, start, end)
}

// The browser keeps a history of the field too, which knows nothing of the page's. Its menu's Undo
// and Redo are prevented before they act. A script's give no warning, and are ignored afterwards.
fn is_browsers_undo(event: TextEvent) -> Bool { event.input_type is "historyUndo" | "historyRedo" }

// The field shows the design's message, so an edit that isn't written is taken out of it again.
fn hear_edit(typed: Str, event: TextEvent) {
  caret = event.selection.map(((_, end)) => end) else typed.size
  taken = @edits.decide(typed, caret, event.is_composing)
  if not is_browsers_undo(event) { carry_out(taken, event.is_composing) }
}

fn carry_out(taken: Taken, is_composing: Bool) {
  match taken {
    :all(message) => studio.write(message)
    :part(message, through_edit) => {
      studio.write(message, was_trimmed: true)

      // An input method has the caret to itself until its word is finished.
      if not is_composing { Window.place_caret("message", through_edit) }
    }
    :nothing => {}
  }
}

view Papers() {
  <div class="papers" role="group" aria-label="Paper">
    for variety in Variety.all {
      <button
        class="plain"
        aria-label="{variety.label} paper"
        aria-pressed={studio.design.variety == variety}
        style.background-color={variety.skin}
        on.click={studio.choose_variety(variety)}
      ></button>
    }
  </div>
}
