// Writes a sheet as an SVG file, which prints at the size of A4.
import markup
import ./sheet { Piece, cream, height, ink, sage, width }
import ./variety { Variety }

// With `is_outline`, it has just the lines to cut along, for printing on colored paper.
pub fn svg_file(pieces: [Piece], title: Str, is_outline: Bool) -> Text {
  gradients = Variety.all.map(paper => gradient(paper))
  shapes = pieces.map(piece => if is_outline { outlined(piece) } else { colored(piece) })
  view_box = "0 0 {width.to_fixed(0)} {height.to_fixed(0)}"
  file: Html = """
    <svg xmlns="http://www.w3.org/2000/svg" width="297mm" height="210mm" viewBox="{view_box}">
    <title>{title}</title>
    <defs>{gradients}</defs>
    {shapes}
    </svg>
    """

  file.xml()
}

fn gradient(paper: Variety) -> Html {
  """
    <linearGradient id="paper-{Int(paper)}" x2="1" y2="1">
    <stop offset="0" stop-color="{paper.blush}"/>
    <stop offset="0.45" stop-color="{paper.skin}"/>
    <stop offset="1" stop-color="{paper.deep}"/>
    </linearGradient>
    """
}

fn colored(piece: Piece) -> Html {
  paper = piece.paper
    else return "<path d='{piece.outline}' fill='{sage}' stroke='{cream}' stroke-width='16'/>"

  """
    <path d='{piece.outline}' fill='url(#paper-{Int(paper)})' stroke='{ink}' stroke-width='6'/>
    <path d='{piece.holes}' fill='{cream}'/>
    """
}

fn outlined(piece: Piece) -> Html {
  """
    <path d='{piece.outline}' fill='white' stroke='black' stroke-width='6'/>
    <path d='{piece.holes}' fill='none' stroke='black' stroke-width='4'/>
    """
}
