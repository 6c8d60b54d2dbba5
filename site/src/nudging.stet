// Looks for room for a cutout near where it was wanted. This only proposes: the stencil decides.
import ./stencil { Patch, Stencil, breadth, bridge, has_room, hem }

// Slides a patch in from the hems, and then the shorter way along the strip until it's clear. It's
// none if either slide would be longer than `reach`.
pub fn room_near(strip: Stencil, wish: Patch, reach: Int) -> Patch? {
  claim if result is some(patch) {
    has_room(strip, patch)
      and is_same_size(patch, wish)
      and (patch.left - wish.left).abs() <= reach
      and (patch.top - wish.top).abs() <= reach
  }

  claim if reach >= 0 and has_room(strip, wish) { result == some(wish) }

  down = max(hem - wish.top, 0) + min(breadth - hem - wish.bottom, 0)
  inward = max(hem - wish.left, 0) + min(strip.length - hem - wish.right, 0)
  if down.abs() > reach { return none }
  start = moved(wish, inward, down)
  [true, false]
    .filter_map(is_forward => slide(strip, start, reach - inward.abs(), is_forward))
    .min_by(patch => (patch.left - wish.left).abs())
}

fn slide(strip: Stencil, start: Patch, reach: Int, is_forward: Bool) -> Patch? {
  claim if result is some(patch) {
    has_room(strip, patch)
      and is_same_size(patch, start)
      and (patch.left - start.left).abs() <= reach
      and patch.top == start.top
  }

  claim if reach >= 0 and has_room(strip, start) { result == some(start) }

  var patch = start
  while (patch.left - start.left).abs() <= reach {
    refusal = strip.refusal(patch) else return patch
    :too_near(mark) = refusal else return none
    past = if is_forward {
      mark.patch.right + bridge - patch.left
    } else {
      mark.patch.left - bridge - patch.right
    }

    patch = moved(patch, past, 0)
  }

  none
}

spec fn is_same_size(a: Patch, b: Patch) -> Bool {
  a.right - a.left == b.right - b.left and a.bottom - a.top == b.bottom - b.top
}

fn moved(patch: Patch, along: Int, across: Int) -> Patch {
  Patch {
    left: patch.left + along,
    top: patch.top + across,
    right: patch.right + along,
    bottom: patch.bottom + across,
  }
}
