// Checks that each mark looks like itself, against the pictures in site/specimens.
//
// Those were drawn by this code, and then read by eye. So if you change a mark on purpose, look at
// its new picture before you paste it in.
import unicode
import ./alphabet
import ./geometry { encloses }
import ./motifs { Motif, Punch }
import ./point { Point }
import ./shape { Shape }
import ./spelling { spell }
import ./stencil { breadth }

const letters: [u8] = embed "../specimens/letters.txt"
const cutouts: [u8] = embed "../specimens/cutouts.txt"

// The side of a picture's dot, in the stencil's squares. A character has one dot above another.
const dot = 3

data Specimen { label: Text, picture: Text }

fn specimens_in(file: [u8]) -> List<Specimen> {
  text = file.utf8_lossy()
  text.split('#').list()[1..].map(entry => {
    (label, some(picture)) = entry.cut('\n') else panic("a label has no picture")
    Specimen { label: label.trim(), picture: picture.trim() }
  })
}

// A shape, with its corner on the strip.
data Placed { shape: Shape, left: Int, top: Int }

fn is_cut(marks: [Placed], column: Int, row: Int) -> Bool {
  middle = Point(F64(column) + 0.5, F64(row) + 0.5).times(F64(dot))
  marks.any(mark => {
    point = middle.minus(Point(F64(mark.left), F64(mark.top)))
    mark.shape.holes.any(hole => encloses(hole, point))
  })
}

// It starts at the strip's top edge, so it also shows how high each mark is.
fn picture_of(marks: [Placed]) -> Text {
  last = marks[marks.size - 1]
  var lines = List<Text>()
  for row in 0..breadth / dot by 2 {
    var line = "|"
    for column in 0..=(last.left + last.shape.width) / dot {
      line.add(block(is_cut(marks, column, row), is_cut(marks, column, row + 1)))
    }

    lines.push(line.trim())
  }

  while lines.last() == some("|") { _ = lines.pop() }
  lines.join("\n")
}

table block(is_upper_cut: Bool, is_lower_cut: Bool) -> Str {
  true  | true  => "█"
  true  | false => "▀"
  false | true  => "▄"
  false | false => " "
}

fn picture_of_text(typed: Str) -> Text {
  var marks = List<Placed>(), left = dot
  for letter in spell(typed).letters {
    marks.push(Placed { shape: letter.shape.value, left, top: letter.shape.top })
    left += letter.shape.width.round_up(dot) + 3 * dot
  }

  picture_of(marks)
}

fn picture_of_motif(motif: Motif) -> Text {
  picture_of([Placed { shape: Punch { motif, scale: 130 }.shape(), left: dot, top: 0 }])
}

test "each letter looks like the character that was typed" {
  for specimen in specimens_in(letters) {
    expect picture_of_text(specimen.label) == specimen.picture
    expect picture_of_text(unicode.lower(specimen.label)) == specimen.picture
  }
}

test "every character and accent of the alphabet has a picture" {
  pictured = unicode.nfd(specimens_in(letters).map(specimen => specimen.label).join(""))
  for code in 0..0x3000 {
    character = Char(code)
    if alphabet.letter(character) is not none or alphabet.has_accent(character) {
      expect pictured.contains("{character}")
    }
  }
}

test "each cutout looks like its name" {
  drawn = Motif.all.map(motif => Specimen { label: motif.label, picture: picture_of_motif(motif) })
  expect drawn == specimens_in(cutouts)
}
