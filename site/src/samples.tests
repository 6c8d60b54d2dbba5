// The sentences, widths, cutouts and peels that the tests try.
import math { pi }
import ./drawings { Drawing, ornament }
import ./motifs { Punch }
import ./peel { Cutout, Peel }
import ./ribbon { Place }
import ./spelling { longest_message, spell }
import ./spiral { Guide, Width, base }
import ./wreath { Wreath }

// What a first visit finds.
pub const sample = "I would peel you an apple every day of my life"

pub const grandma = "Grandma, you always gave me the bigger half, and you never once let the peel break. I still try every autumn, and I still think of your kitchen when I do."

// A sentence with every letter, repeated to this length or until the field is full.
pub fn pangram(length: u8) -> Text {
  sentence = "Pack my box with 5 dozen quince & fig jars, love! "
  sentence.repeat(5).first_bytes(min(length, longest_message))
}

// A hand that holds the knife at each width in turn, for an equal part of the way down.
pub fn guides_for(widths: [Width]) -> List<Guide> {
  List.filled_by(widths.size, i => Guide { depth: base * i / widths.size, width: widths[i] })
}

// Cutouts anywhere on the apple. The two numbers say how far round it and how far down.
pub fn cutouts_for(tries: [(Punch, u8, u8)]) -> List<Cutout> {
  tries.map(((punch, round, down)) => Cutout {
    punch,
    place: Place { round: F64(round), down: F64(down) / 255.0 * pi },
  })
}

pub fn peel_of(message: Str, widths: [Width] = [], cutouts: [Cutout] = []) -> Peel {
  Peel(spell(message).letters, guides_for(widths), cutouts)
}

// Without a wreath, it's the ornament.
pub fn drawing_of(peel: Peel, ring: Wreath?) -> Drawing {
  if ring is some(wreath) { wreath.drawing(peel) } else { ornament(peel) }
}
