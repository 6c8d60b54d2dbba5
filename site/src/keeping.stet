// The controls for saving and printing.
import icons { Icon }
import widgets/toasts
import ./easel
import ./sizing { Outcome, Sizing }
import ./studio
import ./svg_file { svg_file }

pub view Keeping() {
  <section class="keeping">
    <h2>"Keep it"</h2>
    <Sizing choice={studio.print_choice}/>
    <div class="row">
      <button on.click={save()}><Icon name={icons.download}/>"Save the picture"</button>
      <button on.click={await print_sheet()}><Icon name={icons.printer}/>"Print"</button>
    </div>
    <label>
      <input type="checkbox" checked={easel.is_outline} on.change={easel.show_outline(checked)}/>
      "Outline only, to cut from your own paper"
    </label>
    <div class="outcome">
      if easel.is_measured {
        <Outcome layout={easel.plan} label={if easel.is_wreath { "wreath" } else { "ornament" }}/>
      } else {
        <p>"Measuring…"</p>
      }
    </div>
  </section>
}

fn save() {
  easel.show_keepsake()
  name = "one-long-peel-{easel.picture.name}.svg"
  text = svg_file(easel.pieces, easel.plan, easel.caption(), easel.is_outline)
  Files.download(Files.from_bytes(name, "image/svg+xml", text))
  toasts.show("Saved as {name}", kind: :success)
}

fn print_sheet() {
  easel.show_keepsake()
  await next_draw()
  Window.print()
}
