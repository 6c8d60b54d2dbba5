// The rule that the peel stays in one piece.
//
// Here the peel is a straight strip of tiny squares. It's always `breadth` squares across, however
// wide it was pared, so marks swell and shrink with the ribbon. Each mark is snipped inside a patch
// of its own, and the paper between the patches is never cut.

pub const breadth = 100

// This much paper is left along each edge of the strip.
pub const hem = 6

// This much paper is left between any two patches.
pub const bridge = 4

// The squares from `left` and `top`, up to but not including `right` and `bottom`.
pub data Patch { left: Int, top: Int, right: Int, bottom: Int }

pub fn Patch.has(self, along: Int, across: Int) -> Bool {
  @left <= along < @right and @top <= across < @bottom
}

pub fn Patch.is_within_hems(self, length: Int) -> Bool {
  hem <= @left and @right <= length - hem and hem <= @top and @bottom <= breadth - hem
}

pub fn Patch.is_clear_of(self, other: Patch) -> Bool {
  is_beside = @right + bridge <= other.left or other.right + bridge <= @left
  is_beside or @bottom + bridge <= other.top or other.bottom + bridge <= @top
}

// Which of the message's letters a mark is, or which of the cutouts.
pub type Source = letter(Int) | cutout(Int)

pub data Mark { source: Source, patch: Patch }

pub type Refusal = too_near_edge | too_near(Mark)

pub type Stencil { pub readonly length: Int, pub readonly marks: List<Mark> }
  claim every mark in @marks { mark.patch.is_within_hems(@length) }
  claim every i, a in @marks {
    every j, b in @marks { i == j or a.patch.is_clear_of(b.patch) }
  }

pub fn Stencil.new(length: Int) -> Stencil { Stencil { length, marks: [] } }

// Why the knife won't cut in this patch, or none if it will.
pub fn Stencil.refusal(self, patch: Patch) -> Refusal? {
  claim (result is none) == has_room(self, patch)

  if not patch.is_within_hems(@length) { return :too_near_edge }
  :too_near(try @marks.first_where(mark => not mark.patch.is_clear_of(patch)))
}

pub fn Stencil.snip(edit self, mark: Mark) {
  claim succeeds == has_room(old self, mark.patch)
  claim if fails { identical(self, old self) } else { @marks == old @marks + [mark] }
  claim @length == old @length

  if @refusal(mark.patch) is some(refusal) { fail refusal }
  @marks.push(mark)
}

pub spec fn has_room(stencil: Stencil, patch: Patch) -> Bool {
  patch.is_within_hems(stencil.length) and stencil.marks.all(mark => mark.patch.is_clear_of(patch))
}

spec fn is_paper(stencil: Stencil, along: Int, across: Int) -> Bool {
  is_on_strip = 0 <= along < stencil.length and 0 <= across < breadth
  is_on_strip and every mark in stencil.marks {
    not (mark.patch.left <= along < mark.patch.right
      and mark.patch.top <= across < mark.patch.bottom)
  }
}

// Whether an ant could walk from this square to the strip's first corner, on paper all the way.
spec fn is_attached(stencil: Stencil, along: Int, across: Int) -> Bool {
  decreases max(along + across, 0)

  if along < 0 or across < 0 or not is_paper(stencil, along, across) { return false }
  if along == 0 and across == 0 { return true }
  is_attached(stencil, along - 1, across) or is_attached(stencil, along, across - 1)
}

// No paper outside the patches can fall off. If the squares above it and to its left were both in
// patches, those two would touch at a corner, so the ant always has a way on.
pub proof fn stays_in_one_piece(stencil: Stencil, along: Int, across: Int) {
  require is_paper(stencil, along, across)
  claim is_attached(stencil, along, across)
  decreases along + across

  if is_paper(stencil, along - 1, across) {
    stays_in_one_piece(stencil, along - 1, across)
  } else if is_paper(stencil, along, across - 1) {
    stays_in_one_piece(stencil, along, across - 1)
  }
}

// Both edges run unbroken from one end of the strip to the other.
pub proof fn edges_are_never_nicked(stencil: Stencil, along: Int) {
  require 0 <= along < stencil.length
  claim is_paper(stencil, along, 0) and is_paper(stencil, along, breadth - 1)
}
