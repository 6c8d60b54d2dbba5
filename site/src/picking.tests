import ./globe { Globe }
import ./pose { globe_for, settled }
import ./samples { guides_for }
import ./spiral { Width }

test "pointing at a spot finds it, on the apple and on the ribbon" (
  widths: [Width],
  along: u8,
  across: u8,
) {
  peel = Peel([], guides_for(widths), [])
  rib = mix(70.3, peel.ribbon.last_rib() - 70.6, F64(along) / 256.1)
  spot = Spot { rib, across: mix(0.061, 0.94, F64(across) / 255.0) }
  (place, held) = (peel.ribbon.place_of(spot), globe_for(peel, settled))
  pose = Pose(peel, settled, Globe { spin: place.round - held.spin + 0.4, tilt: 1.2 - place.down })
  for surface in [Surface.apple, Surface.table] {
    hit = pick(peel, pose, pose.at(peel, surface, spot)) else panic("nothing was found")
    expect hit.surface == surface
    expect peel.ribbon.square_at(hit.spot).distance_to(peel.ribbon.square_at(spot)) < 1.5
  }
}

test "there's nothing to find on the bare table" {
  peel = Peel([], [], [])
  expect pick(peel, Pose(peel, each(0.0, 0.5, settled)), Point(300.0, 8000.0)) is none
}
