import json { Json }

// The papers that an apple can be made of. Each shades from its blush, through its skin, to deep.
pub table Variety | label: Str | blush: Literal | skin: Literal | deep: Literal {
  scarlet         | "Scarlet"  | "#e2593a"      | "#c4262b"     | "#981a26"
  damson          | "Damson"   | "#b03a4a"      | "#84203f"     | "#591636"
  russet          | "Russet"   | "#d6902c"      | "#c0641d"     | "#9a4218"
  green           | "Green"    | "#93a832"      | "#5f8a2b"     | "#3c6a2b"
}

Variety is Json

// A paper's shading, in SVG's terms. It runs from a piece's top left corner to `x2` and `y2`.
pub data Gradient { x2: Int, y2: Int, stops: List<Stop> }
pub data Stop { offset: Literal, color: Literal }

pub fn Variety.gradient(self) -> Gradient {
  Gradient {
    x2: 1,
    y2: 1,
    stops: [
      Stop { offset: "0", color: @blush },
      Stop { offset: "0.45", color: @skin },
      Stop { offset: "1", color: @deep },
    ],
  }
}
