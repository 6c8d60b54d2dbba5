// Printing, and the pages of a picture that takes several sheets. Each page is drawn in fortieths
// of a millimetre.
import browser
import ./drawings { Pens, Piece }
import ./keepsake
import ./keepsake_view { Pieces }
import ./layout { Layout, Tile, join }
import ./point { Outline }
import ./printing { margin, mm }
import ./viewing

// What's printed in a margin lies along the middle of the 10 mm between the picture and the 5 mm
// that a printer can't reach.
const track = 10 * mm

// Keeping many pages up to date would slow typing, so they're drawn only while they're wanted.
var is_printing = false
var has_print_styles = false
live are_pages_wanted = (@is_printing or @has_print_styles) and viewing.picture != :apple

pub fn print_pages() {
  set_printing(true)
  await next_draw()
  Window.print()
}

fn set_printing(has_begun: Bool) {
  keepsake.measure()
  @is_printing = has_begun
}

// The browser's own Print is announced in one or both of these ways.
fn listen_for_printing() {
  window.on_beforeprint(_ => set_printing(true))
  window.on_afterprint(_ => set_printing(false))
  window.match_media("print").on_change(change => {
    keepsake.measure()
    @has_print_styles = change.matches
  })
}

pub view Pages() {
  <div class="pages" class.lines-only={viewing.is_outline} on.mount={listen_for_printing()}>
    if @are_pages_wanted and keepsake.is_measured and keepsake.layout.is_tiled() {
      <Printout pieces={keepsake.pieces} edges={keepsake.survey.edges} layout={keepsake.layout}/>
    }
  </div>
}

// `edges` has the edge of each piece.
view Printout(pieces: [Piece], edges: [Outline], layout: Layout) {
  stock = layout.stock

  <div class="printout">
    for i, tile in layout.tiles key tile.name() {
      <div class="page">
        <svg viewBox="0 0 {stock.width} {stock.height}" role="img" aria-label="Sheet {tile.name()}">
          <svg
            class="window"
            x={margin}
            y={margin}
            width={stock.room_across()}
            height={stock.room_down()}
            viewBox={layout.window_of(tile).view_box()}
          >
            <Pieces
              pieces={pieces_on(tile, pieces, edges, layout)}
              pens={Pens(layout.scale)}
              page={i + 1}
            />
          </svg>
          <Margins tile={tile} layout={layout}/>
        </svg>
      </div>
    }
  </div>
}

// A large wreath would take long to print if every page had all its copies.
fn pieces_on(tile: Tile, pieces: [Piece], edges: [Outline], layout: Layout) -> List<Piece> {
  var carried = List<Piece>()
  for i, piece in pieces {
    if layout.carries(tile, edges[i]) { carried.push(piece) }
  }

  carried
}

// The names, the bar and the diamonds that a sheet is joined by.
view Margins(tile: Tile, layout: Layout) {
  (width, height) = (layout.stock.width, layout.stock.height)
  (left, right) = (layout.neighbour(tile, 0, -1), layout.neighbour(tile, 0, 1))

  <g class="margins">
    <text class="name" x={30 * mm} y={track}>"Sheet {tile.name()}"</text>
    <text class="advice" x={width - 30 * mm} y={track}>
      "Trim and line up by the diamonds: the left side first, then the top."
    </text>
    <rect class="bar" x={30 * mm} y={height - track - mm} width={50 * mm} height={2 * mm}/>
    <text class="bar-label" x={82 * mm} y={height - track}>"50 mm"</text>

    <Neighbour tile={layout.neighbour(tile, -1, 0)} side="Above" x={width / 2} y={track}/>
    <Neighbour tile={left} side="Left" x={track} y={height / 2} turn={-90}/>
    <Neighbour tile={right} side="Right" x={width - track} y={height / 2} turn={90}/>
    <Neighbour tile={layout.neighbour(tile, 1, 0)} side="Below" x={width / 2} y={height - track}/>

    // A row is trimmed along its whole length, or a blank corner could hide part of the row above.
    // Its ends are left alone, since their margins have the diamonds that line it up.
    for y in [track, height - track] {
      if left is not none { <Diamond x={join} y={y} turn={90}/> }
      if right is not none { <Diamond x={width - join} y={y} turn={90}/> }
    }
    for x in [track, width - track] {
      if tile.row > 0 { <Diamond x={x} y={join}/> }
      if tile.row < layout.rows.count - 1 { <Diamond x={x} y={height - join}/> }
    }
  </g>
}

view Neighbour(tile: Tile?, side: Str, x: Int, y: Int, turn: Int = 0) {
  if tile is some(printed) {
    <text class="neighbour" transform="translate({x} {y}) rotate({turn})">
      "{side}: {printed.name()}"
    </text>
  }
}

// It's 8 mm long, and points along the line to trim. It's solid, so nobody takes it for a cut.
view Diamond(x: Int, y: Int, turn: Int = 0) {
  <polygon points="-160,0 0,-80 160,0 0,80" transform="translate({x} {y}) rotate({turn})"/>
}
