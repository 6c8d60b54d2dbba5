// Shares a picture among sheets, in one direction. Each has `room` for it between its margins.
//
// Lengths are in fortieths of a millimetre, and places are measured from the picture's middle.
import ./printing { mm }

// Neighbours both carry a strip this wide.
pub const overlap = 10 * mm

pub type Tiling { pub readonly length: Int, pub readonly room: Int, pub readonly count: Int }
  claim @room > overlap and @room % 2 == 0
  // They're the fewest that hold it.
  claim @count >= 1 and span(@count, @room) >= @length
  claim @count == 1 or span(@count - 1, @room) < @length

spec fn span(count: Int, room: Int) -> Int { count * room - (count - 1) * 10 * mm }

pub fn Tiling.new(length: Int, room: Int) -> Tiling {
  require room > overlap and room % 2 == 0
  claim result.length == length and result.room == room

  var count = 1
  while count * (room - overlap) + overlap < length { count += 1 }

  Tiling { length, room, count }
}

// The part of the picture that a sheet carries.
pub fn Tiling.start(self, index: Int) -> Int { @middle(index) - @room / 2 }
pub fn Tiling.end(self, index: Int) -> Int { @middle(index) + @room / 2 }

fn Tiling.middle(self, index: Int) -> Int { (2 * index + 1 - @count) * ((@room - overlap) / 2) }

pub proof fn is_centred(tiling: Tiling) { claim tiling.start(0) == -tiling.end(tiling.count - 1) }

pub proof fn neighbours_share_a_strip(tiling: Tiling, index: Int) {
  require 0 <= index < tiling.count
  claim tiling.end(index) - tiling.start(index) == tiling.room
  claim tiling.end(index) - tiling.start(index + 1) == 10 * mm
}

// No part of the picture falls between the sheets, or beyond them.
pub proof fn leaves_nothing_out(tiling: Tiling, place: Int) {
  require -tiling.length <= 2 * place <= tiling.length
  claim any index in 0..tiling.count { tiling.start(index) <= place <= tiling.end(index) }

  is_on_a_sheet_up_to(tiling, place, tiling.count - 1)
}

proof fn is_on_a_sheet_up_to(tiling: Tiling, place: Int, last: Int) {
  require 0 <= last < tiling.count and tiling.start(0) <= place <= tiling.end(last)
  claim any index in 0..=last { tiling.start(index) <= place <= tiling.end(index) }
  decreases last

  if place < tiling.start(last) { is_on_a_sheet_up_to(tiling, place, last - 1) }
}
