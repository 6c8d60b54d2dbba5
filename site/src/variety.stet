import json { Json }

// The papers that an apple can be made of. Each shades from its blush, through its skin, to deep.
pub table Variety | label: Str | blush: Literal | skin: Literal | deep: Literal {
  scarlet         | "Scarlet"  | "#e2593a"      | "#c4262b"     | "#981a26"
  damson          | "Damson"   | "#b03a4a"      | "#84203f"     | "#591636"
  russet          | "Russet"   | "#d6902c"      | "#c0641d"     | "#9a4218"
  green           | "Green"    | "#93a832"      | "#5f8a2b"     | "#3c6a2b"
}

Variety is Json
