// Copies of a peel, arranged on a ring of paper leaves.
import json { Json }
import math { pi, tau }
import ./drawings { Drawing, cuts_of, frame, life_scale }
import ./peel { Peel }
import ./point { Outline, Placement, Point, bounds, fine_corners, fit, heading, shares }

pub const fewest_copies = 4
pub const most_copies = 12
pub type Copies = Int where fewest_copies <= it <= most_copies

// How far each copy leans out of the ring, in degrees.
pub const least_swirl = 0
pub const most_swirl = 60
pub type Swirl = Int where least_swirl <= it <= most_swirl

pub data Wreath { copies: Copies = 8, swirl: Swirl = 48, is_mixed: Bool = false }
Wreath is Json

const leaves_in_ring = 45

pub fn Wreath.drawing(self, peel: Peel) -> Drawing {
  (copies, leaves) = (@placements(peel), ring_of_leaves())
  corners = copies.flat_map(placement => peel.flat.outline.map(point => placement.of(point)))
  into_frame = fit(corners + leaves.flat_map(leaf => leaf), 0.0, frame)

  Drawing {
    kind: :wreath,
    leaves: leaves.map(leaf => fine_corners(leaf.map(point => into_frame.of(point)))),
    peels: copies.map(placement => cuts_of(peel, placement.followed_by(into_frame))),
    life_scale: life_scale(peel, copies[0].followed_by(into_frame)),
  }
}

// The middles of the copies are on a circle of radius 1, and the first is at the top.
fn Wreath.placements(self, peel: Peel) -> List<Placement> {
  level = heading(-peel.flat.axis())
  box = bounds(peel.flat.outline.map(point => point.turned_by(level)))
  scale = (1.1 + 6.0 / F64(@copies)) / box.extent().x
  centered = Placement { turn: level.times(scale), shift: box.middle().times(-scale) }
  List.filled_by(@copies, i => {
    angle = F64(i) * tau / F64(@copies)
    turn = heading(angle + F64(@swirl).to_radians())
    centered.followed_by(Placement { turn, shift: heading(angle - pi / 2.0) })
  })
}

// They point in, out and along by turns, as in a laurel wreath.
fn ring_of_leaves() -> List<Outline> {
  side = shares(12).map(share => Point(0.62 * share, 0.115 * (pi * share).sin()))
  leaf = side + side.reversed().map(point => Point(point.x, -point.y))
  List.filled_by(leaves_in_ring, i => {
    angle = F64(i) * tau / F64(leaves_in_ring)
    stem = Placement {
      turn: heading(angle + pi / 2.0 + [0.85, -0.35, 0.3][i % 3]),
      shift: heading(angle),
    }

    leaf.map(point => stem.of(point))
  })
}
