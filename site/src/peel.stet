// One whole peel, with its words and cutouts. Every picture of it is drawn from the same snips.
import json { Json }
import ./flat { Flat }
import ./lettering { Block, length_of, set_letters, total }
import ./motifs { Punch }
import ./nudging { room_near }
import ./point { Point }
import ./ribbon { Place, Ribbon, Spot }
import ./shape { Shape }
import ./spelling { Letter, room_for }
import ./spiral { Guide, Spiral, Width, follows, most_words, widest_for }
import ./spreading { wishes_for }
import ./stencil { Mark, Patch, Refusal, Stencil, breadth, has_room }
import ./tape { holds_its_words }

// How far a new cutout may slide to find room, and how far an old one may when the peel changes.
const gentle_reach = 16
const long_reach = 600

// A cutout belongs to the apple, so it stays about where it was put however the apple is pared.
pub data Cutout { punch: Punch, place: Place }
  where place.round.is_finite() and place.down.is_finite()

Cutout is Json

// A mark's holes, which lie between the ribs `from` and `to`.
pub data Snip { mark: Mark, holes: List<List<Spot>>, from: F64, to: F64 }

pub type Peel {
  pub readonly ribbon: Ribbon,
  pub readonly flat: Flat,
  pub readonly snips: List<Snip> = [],
  // How many cutouts found no room.
  pub readonly set_aside: Int = 0,
  strip: Stencil,
}
  // The snips are exactly the marks of the strip, which is proved to stay in one piece.
  claim @snips.size == @strip.marks.size
  claim every i, snip in @snips { snip.mark == @strip.marks[i] }
  claim @strip.length == @ribbon.length()

pub fn Peel.new(letters: [Letter], guides: [Guide], cutouts: [Cutout]) -> Peel {
  proved require room_for(letters) <= most_words
  claim is_pared_for(result.ribbon.spiral, letters, guides)

  // Every letter is cut, and every cutout is either cut once or counted as set aside.
  claim starts_with(result, letters) and ends_with(result, letters.size, cutouts)
  claim result.snips.size + result.set_aside == letters.size + cutouts.size
  claim every cutout in cutouts { keeps_its_home(result, cutout, cutouts) }

  var blocks = letters.map(block_for)
  ribbon = Ribbon(Spiral(guides, widest_for(length_of(blocks))))
  proof holds_its_words(ribbon.length(), length_of(blocks))
  spread_words(edit blocks, letters, guides, ribbon)

  strip = set_letters(blocks, ribbon.length())
  var snips = List<Snip>()
  for i, mark in strip.marks {
    invariant every at, snip in snips { is_letter(snip, at, letters[at], ribbon) }

    snips.push(snip_for(mark, letters[i].shape.value, ribbon))
  }

  var peel = Peel { flat: Flat(ribbon), ribbon, snips, strip }
  peel.add_cutouts(cutouts)
  peel
}

// Those that have room where they were put are cut first, and then the rest look for room.
fn Peel.add_cutouts(edit self, cutouts: [Cutout]) {
  proved require every snip in @snips { snip.mark.source is :letter(_) }

  spec first = old @snips.size
  claim identical(@ribbon, old @ribbon)
  claim @snips.size + @set_aside == first + old @set_aside + cutouts.size
  claim @snips.size >= first and every i, snip in old @snips { identical(@snips[i], snip) }
  claim ends_with(self, first, cutouts)
  claim every cutout in cutouts { keeps_its_home(self, cutout, cutouts) }

  var covered = List<Int>()
  for i, cutout in cutouts {
    invariant @snips.size + covered.size == first + i and ends_with(self, first, cutouts)

    // None will be cut twice, since each is either cut here or listed once.
    invariant every at, index in covered {
      0 <= index < i and every earlier in 0..at { covered[earlier] < index }
    }

    invariant every at in first..@snips.size {
      index_of(@snips[at]) < i and every index in covered { index != index_of(@snips[at]) }
    }

    invariant every snip in @snips { is_at_home(snip.mark, cutouts, @ribbon) }
    invariant every earlier in 0..i { keeps_its_home(self, cutouts[earlier], cutouts) }

    if not @add(i, cutout, 0) { covered.push(i) }
  }

  for done, i in covered {
    invariant @snips.size + @set_aside + covered.size
      == first + old @set_aside + cutouts.size + done
    invariant every at in first..@snips.size {
      every later in done..covered.size { covered[later] != index_of(@snips[at]) }
    }

    if not @add(i, cutouts[i], long_reach) { @set_aside += 1 }
  }
}

spec fn is_pared_for(cut: Spiral, letters: [Letter], guides: [Guide]) -> Bool {
  words = Size.of(room_for(letters)) else return false
  cut.widest == widest_for(words) and follows(cut, guides)
}

spec fn starts_with(peel: Peel, letters: [Letter]) -> Bool {
  peel.snips.size >= letters.size
    and every i, letter in letters { is_letter(peel.snips[i], i, letter, peel.ribbon) }
}

// From `first` on, the snips are some of the cutouts, with none repeated.
spec fn ends_with(peel: Peel, first: Int, cutouts: [Cutout]) -> Bool {
  every i in first..peel.snips.size {
    is_cutout(peel.snips[i], cutouts, peel.ribbon)
      and every earlier in first..i { index_of(peel.snips[earlier]) != index_of(peel.snips[i]) }
  }
}

// A cutout is cut where it was put, unless that's too near an edge, a letter, or another cutout
// that's where it was put. So none gives way to one that has slid there.
spec fn keeps_its_home(peel: Peel, cutout: Cutout, cutouts: [Cutout]) -> Bool {
  home = home_of(cutout, peel.ribbon)
  not home.is_within_hems(peel.ribbon.length()) or any snip in peel.snips {
    (snip.mark.patch == home or not snip.mark.patch.is_clear_of(home))
      and is_at_home(snip.mark, cutouts, peel.ribbon)
  }
}

spec fn is_at_home(mark: Mark, cutouts: [Cutout], ribbon: Ribbon) -> Bool {
  :cutout(index) = mark.source else return true
  0 <= index < cutouts.size and mark.patch == home_of(cutouts[index], ribbon)
}

spec fn home_of(cutout: Cutout, ribbon: Ribbon) -> Patch {
  patch_round(ribbon.spot_at(cutout.place), cutout.punch.shape(), ribbon)
}

spec fn index_of(snip: Snip) -> Int {
  match snip.mark.source {
    :letter(index) | :cutout(index) => index
  }
}

spec fn is_letter(snip: Snip, index: Int, letter: Letter, ribbon: Ribbon) -> Bool {
  snip.mark.source is :letter(_)
    and index_of(snip) == index
    and snip.mark.patch.top == letter.shape.top
    and has_shape(snip, letter.shape.value, ribbon)
}

spec fn is_cutout(snip: Snip, cutouts: [Cutout], ribbon: Ribbon) -> Bool {
  cutout = cutouts.get(index_of(snip)) else return false
  snip.mark.source is :cutout(_) and has_shape(snip, cutout.punch.shape(), ribbon)
}

// Its patch is the shape's size, and its holes are the shape's, laid from the patch's corner.
spec fn has_shape(snip: Snip, shape: Shape, ribbon: Ribbon) -> Bool {
  patch = snip.mark.patch
  is_sized = patch.right - patch.left == shape.width and patch.bottom - patch.top == shape.height
  is_sized and identical(snip, snip_for(snip.mark, shape, ribbon))
}

pub fn Peel.widest(self) -> Width { @ribbon.spiral.widest }

fn block_for(letter: Letter) -> Block {
  shape = letter.shape
  gap = letter.gap()
  Block { width: shape.width, top: shape.top, bottom: shape.top + shape.height, gap }
}

fn spread_words(edit blocks: List<Block>, letters: [Letter], guides: [Guide], ribbon: Ribbon) {
  claim total(blocks) == total(old blocks)

  wishes = wishes_for(letters, blocks, guides, ribbon)
  for i, edit block in blocks { block.wish = wishes[i] }
}

fn snip_for(mark: Mark, shape: Shape, ribbon: Ribbon) -> Snip {
  corner = Point(F64(mark.patch.left), F64(mark.patch.top))
  Snip {
    mark,
    holes: shape.holes.map(hole => hole.map(point => ribbon.spot_of(corner.plus(point)))),
    from: ribbon.spot_of(corner).rib,
    to: ribbon.spot_of(Point(F64(mark.patch.right), 0.0)).rib,
  }
}

// Returns false if there's no room within `reach` of where it was put.
fn Peel.add(edit self, index: Int, cutout: Cutout, reach: Size) -> Bool {
  claim identical(@ribbon, old @ribbon) and @set_aside == old @set_aside
  claim every i, snip in old @snips { identical(@snips[i], snip) }

  spec count = old @snips.size
  claim @snips.size == if result { count + 1 } else { count }
  claim if result {
    @snips[count].mark.source == :cutout(index)
      and has_shape(@snips[count], cutout.punch.shape(), @ribbon)
  }

  // One that has room where it was put is cut just there.
  spec home = home_of(cutout, old @ribbon)
  claim if has_room(old @strip, home) or (result and reach == 0) {
    result and @snips[count].mark.patch == home
  }

  shape = cutout.punch.shape()
  wish = patch_round(@ribbon.spot_at(cutout.place), shape, @ribbon)
  patch = room_near(@strip, wish, reach) else return false
  mark = Mark { source: :cutout(index), patch }
  @strip.snip(mark) catch _ { panic("room was found for it") }
  @snips.push(snip_for(mark, shape, @ribbon))
  true
}

fn patch_round(spot: Spot, shape: Shape, ribbon: Ribbon) -> Patch {
  middle = ribbon.square_at(spot)
  left = (middle.x - F64(shape.width) / 2.0).round().to_int_clamped()
  top = (middle.y - F64(shape.height) / 2.0).round().to_int_clamped()
  Patch { left, top, right: left + shape.width, bottom: top + shape.height }
}

fn Peel.cutout_in(self, patch: Patch, punch: Punch) -> Cutout {
  middle = Point(F64(patch.left + patch.right), F64(patch.top + patch.bottom)).times(0.5)
  Cutout { punch, place: @ribbon.place_of(@ribbon.spot_of(middle)) }
}

// The cutouts that this peel was made from, less one. Each now belongs where it's cut, so that it
// doesn't slide into the room that's freed. Any that were set aside go last, and so push none out.
pub fn Peel.without(self, index: Int, cutouts: [Cutout]) -> List<Cutout> {
  var cut = List<Cutout>(), waiting = List<Cutout>()
  for i, cutout in cutouts {
    if i == index { continue }
    match @strip.marks.first_where(mark => mark.source == :cutout(i)) {
      some(mark) => cut.push(@cutout_in(mark.patch, cutout.punch))
      none => waiting.push(cutout)
    }
  }

  cut + waiting
}

// The cutouts that this peel was made from, less those that are set aside. Those took no room, so
// the rest are cut just as they were.
pub fn Peel.without_set_aside(self, cutouts: [Cutout]) -> List<Cutout> {
  claim every i, cutout in cutouts {
    if @has_cutout(i) {
      any kept in result { identical(kept, cutout) }
    }
  }

  claim every kept in result {
    any i, cutout in cutouts { @has_cutout(i) and identical(kept, cutout) }
  }

  var cut = List<Cutout>()
  for i, cutout in cutouts {
    if @has_cutout(i) { cut.push(cutout) }
  }

  cut
}

fn Peel.has_cutout(self, index: Int) -> Bool {
  @snips.any(snip => snip.mark.source == :cutout(index))
}

// Whether the knife would cut one more patch here.
pub fn Peel.has_room_for(self, patch: Patch) -> Bool {
  claim result
    == (patch.is_within_hems(@ribbon.length())
      and every snip in @snips { snip.mark.patch.is_clear_of(patch) })

  @strip.refusal(patch) is none
}

// What would come of punching a spot: where the cutout would go, and why it can't, if it can't.
pub data Trial { cutout: Cutout, snip: Snip, refusal: Refusal? }

pub fn Peel.try_punch(self, punch: Punch, spot: Spot) -> Trial {
  claim (result.refusal is none) == has_room(@strip, result.snip.mark.patch)
  claim if has_room(@strip, patch_round(spot, punch.shape(), @ribbon)) { result.refusal is none }

  shape = punch.shape()
  wish = patch_round(spot, shape, @ribbon)
  patch = room_near(@strip, wish, gentle_reach) else wish
  next = @strip.marks.count(mark => mark.source is :cutout(_)) + @set_aside
  Trial {
    cutout: @cutout_in(patch, punch),
    snip: snip_for(Mark { source: :cutout(next), patch }, shape, @ribbon),
    refusal: @strip.refusal(patch),
  }
}

// Cutouts that are spaced evenly through each bare length of the ribbon. A gap that one would only
// just fit is left bare, so that the words stay easy to read.
pub fn Peel.fillers(self, punch: Punch) -> List<Cutout> {
  roomy = punch.shape().width + 26
  pitch = max(roomy + 20, @strip.length / 50)
  var cutouts = List<Cutout>()
  for (left, right) in @gaps() {
    if right - left < roomy { continue }
    count = max((right - left) / pitch, 1)
    for i in 0..count {
      along = F64(left) + F64(right - left) * (F64(i) + 0.5) / F64(count)
      trial = @try_punch(punch, @ribbon.spot_of(Point(along, F64(breadth) / 2.0)))
      if trial.refusal is none { cutouts.push(trial.cutout) }
    }
  }

  cutouts
}

fn Peel.gaps(self) -> List<(Int, Int)> {
  var gaps = List<(Int, Int)>(), edge = 0
  for mark in @strip.marks.sorted_by(mark => mark.patch.left) {
    if mark.patch.left > edge { gaps.push((edge, mark.patch.left)) }
    edge = max(edge, mark.patch.right)
  }

  gaps + [(edge, @strip.length)]
}

pub fn Peel.snip_at(self, spot: Spot) -> Snip? {
  square = @ribbon.square_at(spot)
  @snips.first_where(
    snip => snip.mark.patch.has(square.x.to_int_clamped(), square.y.to_int_clamped())
  )
}
