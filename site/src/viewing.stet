// Which picture is showing, and how. None of this is kept with the design.

pub table Picture | label: Str {
  apple           | "Apple"
  ornament        | "Ornament"
  wreath          | "Wreath"
}

pub var picture = Picture.apple
pub var is_outline = false

// The controls go by way of easel.stet, which also tidies up what's being left.
pub fn set_picture(picture: Picture) { @picture = picture }
pub fn set_outline(is_outline: Bool) { @is_outline = is_outline }
