// Writes a picture as an SVG file, which prints at its finished size.
import markup
import ./drawings { Pens, Piece, cream, ink, sage }
import ./layout { Layout }
import ./point { brief }
import ./printing { mm }
import ./variety { Stop, Variety }

// With `is_outline`, it has just the lines to cut along, for printing on colored paper.
pub fn svg_file(pieces: [Piece], layout: Layout, title: Str, is_outline: Bool) -> Text {
  gradients = Variety.all.map(paper => gradient_of(paper))
  pens = Pens(layout.scale)
  shapes =
    pieces.map(piece => if is_outline { outlined(piece, pens) } else { colored(piece, pens) })
  (width, height) = layout.file_size()
  view_box = layout.centred_on(width, height).view_box()
  file: Html = """
    <svg xmlns="http://www.w3.org/2000/svg" width="{in_mm(width)}" height="{in_mm(height)}" viewBox="{view_box}">
    <title>{title}</title>
    <defs>{gradients}</defs>
    {shapes}
    </svg>
    """

  file.xml()
}

fn in_mm(length: Int) -> Text { "{brief(F64(length) / F64(mm))}mm" }

fn gradient_of(paper: Variety) -> Html {
  gradient = paper.gradient()
  stops = gradient.stops.map(stop => line_for(stop))
  """
    <linearGradient id="paper-{Int(paper)}" x2="{gradient.x2}" y2="{gradient.y2}">
    {stops}</linearGradient>
    """
}

fn line_for(stop: Stop) -> Html {
  "<stop offset=\"{stop.offset}\" stop-color=\"{stop.color}\"/>\n"
}

fn colored(piece: Piece, pens: Pens) -> Html {
  paper = piece.paper
    else return "<path d='{piece.outline}' fill='{sage}' stroke='{cream}' stroke-width='{brief(pens.leaf)}'/>"

  """
    <path d='{piece.outline}' fill='url(#paper-{Int(paper)})' stroke='{ink}' stroke-width='{brief(pens.edge)}'/>
    <path d='{piece.holes}' fill='{cream}'/>
    """
}

fn outlined(piece: Piece, pens: Pens) -> Html {
  """
    <path d='{piece.outline}' fill='white' stroke='black' stroke-width='{brief(pens.edge)}'/>
    <path d='{piece.holes}' fill='none' stroke='black' stroke-width='{brief(pens.hole)}'/>
    """
}
