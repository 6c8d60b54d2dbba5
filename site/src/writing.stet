// The controls for the message and the paper.
import ./spelling { longest_message }
import ./studio
import ./variety { Variety }

pub view Writing() {
  <section class="writing">
    <h2><label for="message">"Write them a sentence"</label></h2>
    <textarea
      id="message"
      rows="2"
      maxlength={longest_message}
      placeholder="Who would you peel an apple for?"
      value={studio.design.message[..]}
      on.input={studio.write(value)}
    ></textarea>
    <div class="row">
      <Papers/>
      <small class="end count">"{studio.design.message.char_count()} of {longest_message}"</small>
    </div>
    <div class="notes" aria-live="polite">
      if not studio.spelling.left_out.is_empty() {
        <p>
          "The stencil can’t cut these, so they’re left out: {studio.spelling.left_out.join(" ")}"
        </p>
      }
      if not studio.spelling.simplified.is_empty() {
        <p>"These lose an accent: {studio.spelling.simplified.join(" ")}"</p>
      }
    </div>
  </section>
}

view Papers() {
  <div class="papers" role="group" aria-label="Paper">
    for variety in Variety.all {
      <button
        class="plain"
        aria-label="{variety.label} paper"
        aria-pressed={studio.design.variety == variety}
        style.background-color={variety.skin}
        on.click={studio.choose_variety(variety)}
      ></button>
    }
  </div>
}
