// The controls for saving and printing.
import icons { Icon }
import widgets/toasts
import ./easel
import ./keepsake
import ./printout
import ./sizing { Outcome, Sizing }
import ./studio
import ./svg_file { svg_file }
import ./viewing

pub view Keeping() {
  <section class="keeping">
    <h2>"Keep it"</h2>
    <Sizing choice={studio.print_choice}/>
    <div class="row">
      <button on.click={save()}><Icon name={icons.download}/>"Save the picture"</button>
      <button on.click={await print()}><Icon name={icons.printer}/>"Print"</button>
    </div>
    <label>
      <input type="checkbox" checked={viewing.is_outline} on.change={easel.show_outline(checked)}/>
      "Outline only, to cut from your own paper"
    </label>
    <label>
      <input
        type="checkbox"
        checked={studio.wants_eyelet}
        on.change={easel.ask_for_eyelet(checked)}
      />
      "A hole to hang it by"
    </label>
    <div class="outcome">
      if keepsake.is_measured { <Outcome/> } else { <p>"Measuring…"</p> }
    </div>
  </section>
}

fn save() {
  easel.show_keepsake()
  name = "one-long-peel-{keepsake.name}.svg"
  text = svg_file(keepsake.pieces, keepsake.layout, keepsake.caption, viewing.is_outline)
  Files.download(Files.from_bytes(name, "image/svg+xml", text))
  toasts.show("Saved as {name}", kind: :success)
}

fn print() {
  easel.show_keepsake()
  await printout.print_pages()
}
