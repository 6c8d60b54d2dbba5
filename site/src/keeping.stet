// The controls for saving and printing.
import browser
import icons { Icon }
import widgets/toasts
import ./easel
import ./printout { Printout }
import ./sizing { Outcome, Sizing }
import ./studio
import ./svg_file { svg_file }
import ./viewing

pub view Keeping() {
  <section class="keeping">
    <h2>"Keep it"</h2>
    <Sizing choice={studio.print_choice}/>
    <div class="row">
      <button on.click={save()}><Icon name={icons.download}/>"Save the picture"</button>
      <button on.click={await print_sheet()}><Icon name={icons.printer}/>"Print"</button>
    </div>
    <label>
      <input type="checkbox" checked={viewing.is_outline} on.change={easel.show_outline(checked)}/>
      "Outline only, to cut from your own paper"
    </label>
    <label>
      <input
        type="checkbox"
        checked={studio.wants_eyelet}
        on.change={easel.ask_for_eyelet(checked)}
      />
      "A hole to hang it by"
    </label>
    <div class="outcome">
      if easel.is_measured {
        if easel.is_eyelet_left_out {
          <p class="caution">
            "There's no room for a hole to hang it by. Try a larger Print size, or fewer cutouts."
          </p>
        }
        <Outcome
          layout={easel.plan}
          eyelet={easel.eyelet}
          label={if easel.is_wreath { "wreath" } else { "ornament" }}
        />
      } else {
        <p>"Measuring…"</p>
      }
    </div>
  </section>
}

fn save() {
  easel.show_keepsake()
  name = "one-long-peel-{viewing.picture.name}.svg"
  text = svg_file(easel.pieces, easel.plan, easel.caption(), viewing.is_outline)
  Files.download(Files.from_bytes(name, "image/svg+xml", text))
  toasts.show("Saved as {name}", kind: :success)
}

fn print_sheet() {
  easel.show_keepsake()
  set_printing(true)
  await next_draw()
  Window.print()
}

// Keeping many pages up to date would slow typing, so they're drawn only while they're wanted.
var is_printing = false
var has_print_styles = false
live are_pages_wanted = (@is_printing or @has_print_styles) and viewing.picture != :apple

fn set_printing(has_begun: Bool) {
  easel.measure()
  @is_printing = has_begun
}

// The browser's own Print is announced in one or both of these ways.
fn listen_for_printing() {
  window.on_beforeprint(_ => set_printing(true))
  window.on_afterprint(_ => set_printing(false))
  window.match_media("print").on_change(change => {
    easel.measure()
    @has_print_styles = change.matches
  })
}

pub view Pages() {
  <div class="pages" class.lines-only={viewing.is_outline} on.mount={listen_for_printing()}>
    if @are_pages_wanted and easel.is_measured and easel.plan.is_tiled() {
      <Printout pieces={easel.pieces} edges={easel.survey.edges} layout={easel.plan}/>
    }
  </div>
}
