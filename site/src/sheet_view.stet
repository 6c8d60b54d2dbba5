import ./sheet { Piece, cream, height, ink, sage, width }
import ./variety { Variety }

pub view Sheet(pieces: [Piece], label: Str) {
  <svg class="sheet" viewBox="0 0 {width} {height}" role="img" aria-label={label}>
    for paper in Variety.all {
      <linearGradient id="paper-{Int(paper)}" x2="1" y2="1">
        <stop offset="0" stop-color={paper.blush}/>
        <stop offset="0.45" stop-color={paper.skin}/>
        <stop offset="1" stop-color={paper.deep}/>
      </linearGradient>
    }
    for i, piece in pieces key i {
      if piece.paper is some(paper) {
        <g class="piece">
          <path
            class="paper"
            d={piece.outline}
            fill="url(#paper-{Int(paper)})"
            stroke={ink}
            stroke-width="6"
          />
          <path class="holes" d={piece.holes} fill={cream}/>
        </g>
      } else {
        <path class="leaf" d={piece.outline} fill={sage} stroke={cream} stroke-width="16"/>
      }
    }
  </svg>
}
