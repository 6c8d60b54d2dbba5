// The pen strokes of the stencil's capitals, in the notation of strokes.stet.
//
// A capital runs from 0 at its head to 50 at its foot. Its first stroke is cut whole, and the later
// ones stop short of it. No stroke may meet itself, so an O is written as two halves.
import math { pi }
import ./point { Outline, Point, heading, mix, shares }
import ./shape { Shape }
import ./strokes { Accent, slots, tie }

// How far the heads of the capitals are from the ribbon's top edge.
const headline = 26.0

// An accent that the alphabet lacks is left off.
pub fn letter(capital: Char, accent: Char? = none) -> Shape? {
  drawn_accent = if accent is some(mark) { accent_for(mark) } else { none }
  drawing = slots(try strokes_of(capital), drawn_accent)
  Shape(drawing.map(slot => slot.map(point => Point(point.x, point.y + headline))))
}

pub fn has_accent(accent: Char) -> Bool { accent_for(accent) is not none }

table strokes_of(character: Char) -> Str? {
  'A'                => "22,0 42,50; 0,50 16,6; 6,37 36,37"
  'B'                => "0,0 0,50; 0,24 32,22 32,37 32,52 0,50; 0,0 29,-2 29,10 29,18 20,21"
  'C'                => "36,6 31,0 22,0 0,0 0,25 0,50 22,50 31,50 37,43"
  'D'                => "0,0 0,50; 0,0 36,-2 36,25 36,52 0,50"
  'E'                => "0,0 0,50; 0,0 29,0; 0,24 26,24; 0,50 30,50"
  'F'                => "0,0 0,50; 0,0 29,0; 0,25 26,25"
  'G'                => "37,29 37,50; 36,6 31,0 22,0 0,0 0,25 0,50 21,50 30,50 37,46; 19,28 37,28"
  'H'                => "0,0 0,50; 35,0 35,50; 0,25 35,25"
  'I'                => "0,0 0,50"
  'J'                => "21,0 21,17 21,33 21,50 9,50 3,50 0,44"
  'K'                => "0,0 0,50; 13,24 33,50; 10,23 31,0"
  'L'                => "0,0 0,50; 0,50 28,50"
  'M'                => "10,0 28,46; 55,0 56,50; 0,50 0,0; 31,46 46,0"
  'N'                => "9,0 33,50; 0,50 0,0; 42,50 42,0"
  'O'                => "16,0 0,3 0,25 0,47 16,50; 26,0 42,3 42,25 42,47 26,50"
  'P'                => "0,0 0,50; 0,0 31,-2 31,15 31,31 0,29"
  'Q'                => "16,0 0,3 0,25 0,47 16,50; 22,38 40,58; 26,0 42,3 42,25 42,47 26,50"
  'R'                => "0,0 0,50; 0,0 30,-2 30,13 30,27 0,26; 15,27 33,50"
  'S'                => "28,5 24,0 15,0 2,0 2,11 2,19 15,24 30,29 30,38 30,50 15,50 5,50 0,43"
  'T'                => "0,0 38,0; 19,0 19,50"
  'U'                => "35,0 35,50; 0,0 0,16 0,31 0,50 16,50 28,50 35,40"
  'V'                => "0,0 18,50; 23,50 40,0"
  'W'                => "0,0 13,50; 34,2 47,50; 19,50 28,6; 53,50 65,0"
  'X'                => "1,0 36,50; 0,50 36,0"
  'Y'                => "0,0 8,12 14,21 18,27 18,34 18,42 18,50; 20,27 37,0"
  'Z'                => "33,0 0,50; 2,0 33,0; 0,50 33,50"
  '0'                => "11,0 0,3 0,25 0,47 11,50; 21,0 32,3 32,25 32,47 21,50"
  '1'                => "16,0 16,50; 0,12 16,0"
  '2'                => "0,50 30,50; 1,8 5,0 15,0 28,0 28,13 28,25 0,48"
  '3'                => "11,23 30,23 30,36 30,50 14,50 5,50 0,44; 2,5 7,0 15,0 28,0 28,10 28,18 16,22"
  '4'                => "30,0 30,50; 0,36 45,36; 0,34 22,0"
  '5'                => "4,23 30,16 30,35 30,50 14,50 5,50 0,44; 4,22 5,0; 6,0 29,0"
  '6'                => "25,0 0,5 0,32 0,48 12,50; 11,22 32,18 32,35 32,48 21,50"
  '7'                => "0,0 31,0; 31,0 11,50"
  '8'                => "12,0 2,2 2,11 2,18 16,24 31,30 31,39 31,48 21,50; 21,0 30,2 30,10 30,18 16,24 0,30 0,39 0,48 11,50"
  '9'                => "20,0 32,2 32,18 32,45 7,50; 11,0 0,2 0,15 0,32 21,28"
  '.'                => "0,48"
  ','                => "5,46 6,54 0,60"
  ':'                => "0,18; 0,48"
  ';'                => "5,18; 5,46 6,54 0,60"
  '!'                => "0,0 0,33; 0,48"
  '¡'                => "0,17 0,50; 0,2"
  '?'                => "0,6 4,0 13,0 26,0 26,11 26,18 19,23 12,27 12,34; 12,48"
  '¿'                => "26,44 22,50 13,50 0,50 0,39 0,32 7,27 14,23 14,16; 14,2"
  '…'                => "0,48; 14,48; 28,48"
  '&'                => "17,0 3,3 13,20 24,34 40,50; 26,1 35,13 16,23 0,31 0,39 0,50 14,50 32,50 38,26"
  '('                => "11,-3 -8,25 11,55"
  ')'                => "0,-3 19,25 0,55"
  '/'                => "22,-2 0,52"
  '+'                => "0,26 36,26; 18,46 18,6"
  '='                => "0,19 28,19; 0,33 28,33"
  '<'                => "0,26 28,42; 28,10 0,26"
  '>'                => "0,10 28,26; 28,26 0,42"
  '-'                => "0,28 17,28"
  '–' or '—'         => "0,28 36,28"
  '\'' or '‘' or '’' => "4,-1 5,7 0,13"
  '"' or '“' or '”'  => "4,-1 5,7 0,13; 19,-1 20,7 15,13"
  '♥' or '❤'         => "23,48 0,30 0,15 0,3 10,3 17,3 20,11; 27,48 50,30 50,15 50,3 40,3 33,3 30,11"
  'Æ'                => "34,0 34,50; 0,50 26,0; 34,0 62,0; 34,24 59,24; 34,50 63,50; 8,37 34,37"
  'Œ'                => "30,0 30,50; 30,0 0,-2 0,25 0,52 30,50; 30,0 58,0; 30,24 55,24; 30,50 59,50"
  'Ø'                => "16,0 0,3 0,25 0,47 16,50; 26,0 42,3 42,25 42,47 26,50; -4,56 46,-6"
  'Ł'                => "14,0 14,50; 14,50 42,50; 0,33 33,15"
  'Đ' or 'Ð'         => "0,25 24,25; 10,0 10,50; 10,0 46,-2 46,25 46,52 10,50"
  'Þ'                => "0,0 0,50; 0,11 31,9 31,25 31,41 0,39"
  else               => none
}

// The accents are Unicode's combining marks. Each is centered on 0. Where one comes near its
// capital, the pen lifts to leave a tie.
table accent_for(mark: Char) -> Accent? {
  '\u{300}'              => :penned("-5,-16 4,-11")  // Grave
  '\u{301}'              => :penned("5,-16 -4,-11")  // Acute
  '\u{302}'              => :penned("-9,-10 0,-21 9,-10")  // Circumflex
  '\u{303}'              => :penned("-11,-11 -6,-17 0,-13 6,-9 11,-15")  // Tilde
  '\u{304}'              => :penned("-9,-12 9,-12")  // Macron
  '\u{306}'              => :penned("-9,-16.5 -6,-11 0,-11 6,-11 9,-16.5")  // Breve
  '\u{307}'              => :penned("0,-13")  // Dot
  '\u{308}'              => :penned("-7,-13; 7,-13")  // Diaeresis
  '\u{30a}'              => :outlined([half_ring(pi), half_ring(0.0)])  // Ring
  '\u{30b}'              => :penned("-2,-16 -8,-11; 11,-16 5,-11")  // Double acute
  '\u{30c}'              => :outlined([caron])  // Caron
  '\u{326}' or '\u{327}' => :penned("3,60 -4,64")  // Comma below and cedilla
  '\u{328}'              => :penned("7,61 14,63")  // Ogonek
  else                   => none
}

const caron: Outline = [
  Point(-10.5, -17.5),
  Point(-8.0, -19.5),
  Point(0.0, -13.5),
  Point(8.0, -19.5),
  Point(10.5, -17.5),
  Point(0.0, -6.5),
]

// Like an O, a ring is tied at its head and its foot. It fills the room between a capital and the
// hem.
fn half_ring(facing: F64) -> Outline { arc(7.0, facing) + arc(4.2, facing).reversed() }

fn arc(radius: F64, facing: F64) -> List<Point> {
  reach = (tie / 2.0 / radius).acos()
  shares(8).map(share => {
    Point(0.0, -13.15).plus(heading(facing + mix(-reach, reach, share)).times(radius))
  })
}
