import ./drawings { Pens, Piece, cream, ink, sage }
import ./layout { Layout }
import ./variety { Variety }

// The whole picture, however many sheets it takes. If that's one, this is also what's printed.
pub view KeepsakeView(pieces: [Piece], layout: Layout, label: Str) {
  // The lines of a larger picture would be too fine to see on the screen.
  pens = Pens(if layout.is_tiled() { 1.0 } else { layout.scale })

  <svg class="keepsake" viewBox={layout.all_sheets().view_box()} role="img" aria-label={label}>
    <Pieces pieces={pieces} pens={pens}/>
    if layout.is_tiled() { <Joins layout={layout}/> }
  </svg>
}

// Each page has gradients of its own, since a picture that's hidden lends none.
pub view Pieces(pieces: [Piece], pens: Pens, page: Int = 0) {
  first_id = page * Variety.all.size

  <g style.--edge-pen="{pens.edge}" style.--hole-pen="{pens.hole}">
    for paper in Variety.all {
      gradient = paper.gradient()
      <linearGradient id="paper-{first_id + Int(paper)}" x2={gradient.x2} y2={gradient.y2}>
        for stop in gradient.stops key stop.offset {
          <stop offset={stop.offset} stop-color={stop.color}/>
        }
      </linearGradient>
    }
    for i, piece in pieces key i {
      if piece.paper is some(paper) {
        <g class="piece">
          <path
            class="paper"
            d={piece.outline}
            fill="url(#paper-{first_id + Int(paper)})"
            stroke={ink}
            stroke-width={pens.edge}
          />
          <path class="holes" d={piece.holes} fill={cream}/>
        </g>
      } else {
        <path class="leaf" d={piece.outline} fill={sage} stroke={cream} stroke-width={pens.leaf}/>
      }
    }
  </g>
}

// Each sheet that's printed, out to the lines where it would join its neighbours.
view Joins(layout: Layout) {
  <g class="joins">
    for tile in layout.tiles key tile.name() {
      box = layout.joins_of(tile)
      <rect x={box.low.x} y={box.low.y} width={box.extent().x} height={box.extent().y}/>
      <text x={box.low.x} y={box.low.y} dx="70" dy="230">{tile.name()}</text>
    }
  </g>
}
