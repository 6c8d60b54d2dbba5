// The paths that draw a peel in some pose.
import ./peel { Peel, Snip }
import ./point { path }
import ./pose { Pose, Surface }
import ./ribbon { Spot }
import ./spiral { steps_per_turn }

// Some of the ribbon, and the holes in it.
pub data Stretch { outline: Text = "", holes: Text = "", shows_back: Bool = false }

data Run { from: F64, to: F64, is_facing: Bool }

pub fn stretch(peel: Peel, pose: Pose, surface: Surface, from: F64, to: F64) -> Stretch {
  if from >= to { return Stretch {} }
  border = peel.ribbon.border(from, to, stride(surface))
  var holes = ""
  for snip in peel.snips {
    if snip.to <= from or to <= snip.from { continue }
    for hole in snip.holes {
      trimmed = hole.map(spot => Spot { ..spot, rib: spot.rib.clamp(from, to) })
      holes.add(path(trimmed.map(spot => pose.at(peel, surface, spot))))
    }
  }

  Stretch { outline: path(border.map(spot => pose.at(peel, surface, spot))), holes }
}

pub fn holes_of(snip: Snip, peel: Peel, pose: Pose, surface: Surface) -> Text {
  snip.holes.map(hole => path(hole.map(spot => pose.at(peel, surface, spot)))).join("")
}

// The peel bends most sharply in the air.
fn stride(surface: Surface) -> F64 {
  if surface == :air { 0.25 } else { 1.0 }
}

// The parts of these ribs that are on the front of the apple.
pub fn on_apple(peel: Peel, pose: Pose, from: F64, to: F64) -> Stretch {
  var front = Stretch {}
  for run in runs(from, to, 1.0, rib => is_in_front(peel, pose, rib)) {
    if not run.is_facing { continue }
    part = stretch(peel, pose, :apple, run.from, run.to)
    front.outline.add(part.outline)
    front.holes.add(part.holes)
  }

  front
}

// This reaches a little past the rim, so that no sliver is left bare there.
fn is_in_front(peel: Peel, pose: Pose, rib: F64) -> Bool {
  [0.0, 1.0].any(across => pose.globe.facing(peel.ribbon.place_of(Spot { rib, across })) > -0.11)
}

// The line that the knife has yet to cut, from this rib on, where it's on the front of the apple.
pub fn guideline(peel: Peel, pose: Pose, from: F64) -> Text {
  var text = "", is_drawing = false
  for rib in from.ceil().to_int_clamped()..=peel.ribbon.spiral.last_rib() - steps_per_turn {
    place = peel.ribbon.place_of(Spot { rib: F64(rib), across: 1.0 })
    point = pose.globe.at(place)
    is_seen = pose.globe.facing(place) > 0.0
    if is_seen {
      text.add("{if is_drawing { "L" } else { "M" }}{point.x.round()},{point.y.round()}")
    }

    is_drawing = is_seen
  }

  text
}

// The hanging length, from the table upward, in a piece for each time that it turns over.
pub fn in_air(peel: Peel, pose: Pose) -> List<Stretch> {
  runs(pose.landed, pose.knife, stride(:air), rib => shows_skin(peel, pose, rib)).map(run => {
    Stretch { ..stretch(peel, pose, :air, run.from, run.to), shows_back: not run.is_facing }
  })
}

fn shows_skin(peel: Peel, pose: Pose, rib: F64) -> Bool {
  here = pose.at(peel, :air, Spot { rib, across: 0.5 })
  onward = pose.at(peel, :air, Spot { rib: rib + 0.1, across: 0.5 }).minus(here)
  onward.cross(pose.at(peel, :air, Spot { rib, across: 0.6 }).minus(here)) >= 0.0
}

// Splits the ribs wherever the answer to `is_facing` changes.
fn runs(from: F64, to: F64, step: F64, is_facing: fn(F64) -> Bool) -> List<Run> {
  var found = List<Run>(), rib = from
  while rib < to {
    run = Run { from: rib, to: min(rib + step, to), is_facing: is_facing(rib) }
    if found.last()?.is_facing == some(run.is_facing) {
      found[found.size - 1].to = run.to
    } else {
      found.push(run)
    }

    rib = run.to
  }

  found
}
