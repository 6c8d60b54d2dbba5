import ./geometry { encloses }
import ./painting { outlines_in }
import ./samples { guides_for }
import ./spiral { Width }

test "a wreath that's cut round as a whole is one piece" (widths: [Width], wreath: Wreath) {
  set_time_limit(120s)
  pieces = wreath.drawing(Peel([], guides_for(widths), [])).pieces(:scarlet)
  var loose = pieces.flat_map(piece => outlines_in(piece.outline))
  var joined: List<Outline> = [loose.remove(0)]
  while joined.pop() is some(held) {
    for i in reverse 0..loose.size {
      if loose[i].any(corner => encloses(held, corner)) { joined.push(loose.remove(i)) }
    }
  }

  expect loose.is_empty()
}
