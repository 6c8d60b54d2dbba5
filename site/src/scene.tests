import math { tau }
import ./geometry { area_of }
import ./globe { Globe }
import ./painting { outlines_in }
import ./pose { settled }
import ./samples { guides_for }
import ./spelling { spell }
import ./spiral { Width }

fn area_in(path: Str) -> F64 { outlines_in(path).sum(outline => area_of(outline)) }

test "a peel that's wound on covers the apple from any side, but for its cut" (
  width: Width,
  spin: u8,
  tilt: i8,
) {
  peel = Peel([], guides_for([width]), [])
  pose = Pose(peel, 0.0, Globe { spin: F64(spin), tilt: F64(tilt) / 128.0 })
  covered = area_in(on_apple(peel, pose, 0.0, peel.ribbon.last_rib()).outline)
  expect (covered / area_of(globe.rim())).is_near(0.976, 0.005)
}

test "a mark shows on the side of the apple that it's on, and isn't mirrored there" {
  peel = Peel(spell("S").letters, [], [])
  (end, round) = (peel.ribbon.last_rib(), peel.snips[0].from / 60.0 * tau)
  front = on_apple(peel, Pose(peel, 0.0, Globe { spin: round }), 0.0, end)
  back = on_apple(peel, Pose(peel, 0.0, Globe { spin: round + tau / 2.0 }), 0.0, end)
  laid = stretch(peel, Pose(peel, settled), :table, 0.0, end)
  expect area_in(front.holes) > 0.0 and area_in(laid.holes) > 0.0
  expect back.holes == ""
}

test "nothing hangs in the air before the first cut, or once the peel has settled" {
  peel = Peel([], [], [])
  expect in_air(peel, Pose(peel, each(0.0, settled))).is_empty()
  expect in_air(peel, Pose(peel, 0.5)).map(part => part.shows_back) == [false]
}

test "the guideline runs where the peel's edge will be" {
  peel = Peel([], guides_for([200, 90]), [])
  pose = Pose(peel, 0.0)
  edges = outlines_in(on_apple(peel, pose, 0.0, peel.ribbon.last_rib()).outline)
  lines = outlines_in(guideline(peel, pose, 10.0).replace("L", " "))
  expect lines.size > 5
  expect lines.all(
    line => line.all(
      point => edges.any(edge => edge.any(corner => corner.distance_to(point) < 15.0))
    )
  )
}

test "a letter that's partly in one stretch and partly in the next is all drawn" {
  peel = Peel(spell("T").letters, [], [])
  (pose, end, snip) = (Pose(peel, settled), peel.ribbon.last_rib(), peel.snips[0])
  join = 0.75 * snip.from + 0.25 * snip.to
  [whole, before, after] = [(0.0, end), (0.0, join), (join, end)].map(((from, to)) => {
    area_in(stretch(peel, pose, :table, from, to).holes)
  }) else panic("there are three stretches")

  expect 0.0 < before < after and ((before + after) / whole).is_near(1.0, 0.02)
}
