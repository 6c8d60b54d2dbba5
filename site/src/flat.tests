import ./geometry { area_of, crosses_itself }
import ./samples { guides_for }
import ./spiral { Spiral, Width, broadest, steps_per_turn, thinnest }

fn flat_of(widths: [Width]) -> Flat { Flat(Ribbon(Spiral(guides_for(widths), broadest))) }

// A thin peel of n turns tends to Euler's spiral, whose measurements are known.
test "ten turns lie flat as Euler's spiral, with the area of the whole skin" {
  flat = flat_of([125])
  expect flat.length().is_near(40.0, 0.5)
  expect area_of(flat.outline).is_near(4.0 * pi * 0.976, 0.2)
  expect flat.ribs[0].top.distance_to(flat.ribs[660].top).is_near(2.0 * (pi * 10.0).sqrt(), 0.2)
}

test "the two ends coil in opposite ways, over three times each" {
  flat = flat_of([125])
  expect flat.heading_at(330.0) - flat.heading_at(0.0) < -6.0 * pi
  expect flat.heading_at(660.0) - flat.heading_at(330.0) > 6.0 * pi
}

test "however it's pared, the flat peel never lies over itself" (widths: [Width]) {
  set_time_limit(120s)
  expect not crosses_itself(flat_of(widths).outline)
}

test "nor does it after one lurch of the knife, anywhere on the way down" {
  set_time_limit(120s)
  for lurch in 0..=24 {
    widths = List.filled_by(24, i => Width(if i < lurch { thinnest } else { broadest }))
    expect not crosses_itself(flat_of(widths).outline)
    expect not crosses_itself(flat_of(widths.reversed()).outline)
  }
}

fn edge_length(flat: Flat, from: Int, across: F64) -> F64 {
  var length = 0.0
  for i in from..from + steps_per_turn {
    length += flat.at(Spot { rib: F64(i), across })
      .distance_to(flat.at(Spot { rib: F64(i + 1), across }))
  }

  length
}

test "the two sides of the cut are equally long, so the paper winds back" (widths: [Width]) {
  flat = flat_of(widths)
  for rib in 0..flat.ribs.size - 2 * steps_per_turn by 20 {
    expect edge_length(flat, rib, 1.0).is_near(edge_length(flat, rib + steps_per_turn, 0.0), 0.01)
  }
}
