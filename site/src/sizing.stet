// The choices of Sheet and Print size, and what they'll give.
import ./keepsake
import ./layout { Layout }
import ./printing { PrintSize, Printing, Stock, largest_cm, mm, smallest_cm }
import ./studio

pub view Sizing(choice: Printing) {
  <div class="dials">
    <label>
      "Sheet"
      <select
        value={choice.stock}
        on.change={studio.choose_printing(Printing { ..choice, stock: value })}
      >
        for stock in Stock.all { <option value={stock.name}>{stock.label}</option> }
      </select>
    </label>
    <label>
      "Print size"
      <select
        value={choice.size}
        on.change={studio.choose_printing(Printing { ..choice, size: value })}
      >
        for size in PrintSize.all { <option value={size.name}>{size.label}</option> }
      </select>
    </label>
  </div>
  if choice.size == :my_own {
    <div class="slider">
      <label for="across">"Across"</label>
      <input
        id="across"
        type="range"
        min={smallest_cm}
        max={largest_cm}
        aria-valuetext="{choice.own} cm"
        value={choice.own}
        on.input={studio.set_own_size(value)}
      />
      <span>"{choice.own} cm"</span>
    </div>
  }
}

// The figures of the picture to keep, and all the cautions about it.
pub view Outcome() {
  (layout, finish) = (keepsake.layout, keepsake.finish)
  size = "{centimetres(finish.width)} by {centimetres(finish.height)} cm"

  if keepsake.is_eyelet_left_out {
    <p class="caution">
      "There's no room for a hole to hang it by. Try a larger Print size, or fewer cutouts."
    </p>
  }
  <p>"The {keepsake.name} is {size}, on {sheets_of(layout)}."</p>
  if finish.tie is some(tie) {
    <p>"Its thinnest tie is {tie / 100}.{(tie % 100).zero_pad(2)} mm."</p>
  }
  if finish.is_too_fine() {
    <p class="caution">"The holes are too fine to snip by hand."</p>
  }
  if finish.fell_short {
    <p class="caution">"This size fell short, since nothing is over {largest_cm} cm across."</p>
  }

  if layout.is_tiled() {
    <small>
      "Print at 100%, and join the sheets before cutting: along each row, then row to row."
    </small>
  } else {
    <small>"Print at 100%."</small>
  }
}

fn centimetres(length: Int) -> Text {
  millimetres = (length + mm / 2) / mm
  "{millimetres / 10}.{millimetres % 10}"
}

fn sheets_of(layout: Layout) -> Text {
  if layout.tiles.size == 1 { return "one sheet" }
  (rows, columns) = (
    layout.rows.count.with_noun("row", "rows"),
    layout.columns.count.with_noun("column", "columns"),
  )
  "{layout.tiles.size} sheets out of {rows} and {columns}"
}
