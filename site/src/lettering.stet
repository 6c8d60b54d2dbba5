// Sets a row of letters along the strip, so that none is ever refused or left off.
import ./stencil { Mark, Patch, Stencil, breadth, bridge, hem }

// The room that a letter takes. `gap` is the least paper before it, and `wish` is where it would
// like to start.
pub data Block { width: Size, top: Int, bottom: Int, gap: Size, wish: Int = 0 }
  where hem <= top and bottom <= breadth - hem and gap >= bridge

pub fn length_of(blocks: [Block]) -> Size {
  claim result == total(blocks)

  var length: Size = 0
  for block in blocks { length += block.gap + block.width }
  length
}

pub spec fn total(blocks: [Block]) -> Int { blocks.sum(block => block.gap + block.width) }

// Each letter starts as near to its wish as the letters before and after it allow.
pub fn set_letters(blocks: [Block], length: Size) -> Stencil {
  require length_of(blocks) + 2 * hem <= length
  proved require total(blocks) + 2 * hem <= length
  claim never panics except [length_of]
  claim result.length == length and result.marks.size == blocks.size
  claim every i, mark in result.marks { is_set(mark, i, blocks[i]) }
  claim every i in 1..blocks.size {
    result.marks[i - 1].patch.right + blocks[i].gap <= result.marks[i].patch.left
  }

  var strip = Stencil(length), edge: Int = hem, to_come = length_of(blocks)
  for i, block in blocks {
    invariant to_come == total(blocks[i..]) and hem <= edge <= length - hem - to_come
    invariant every mark in strip.marks { mark.patch.right <= edge }

    to_come -= block.gap + block.width
    left = block.wish.clamp(edge + block.gap, length - hem - to_come - block.width)
    edge = left + block.width
    patch = Patch { left, top: block.top, right: edge, bottom: block.bottom }
    strip.snip(Mark { source: :letter(i), patch }) catch _ { panic("room was left for it") }
  }

  strip
}

spec fn is_set(mark: Mark, index: Int, block: Block) -> Bool {
  patch = mark.patch
  is_whole = patch.right - patch.left == block.width
    and patch.top == block.top
    and patch.bottom == block.bottom
  is_whole and mark.source is :letter(letter) and letter == index
}
