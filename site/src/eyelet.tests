import math { pi }
import ./drawings { ornament }
import ./geometry { area_of, distance_to_edge, encloses, meeting_in }
import ./layout { Survey }
import ./motifs { Punch }
import ./peel { Cutout }
import ./printing { Printing }
import ./samples { cutouts_for, guides_for, pangram, peel_of, sample }
import ./spiral { Width, broadest, thinnest }
import ./wreath { Wreath }

data Hung { peel: Peel, drawing: Drawing, layout: Layout, eyelet: Eyelet? }

fn Hung.new(take peel: Peel, choice: Printing) -> Hung {
  drawing = ornament(peel)
  layout = Layout(Survey(drawing), choice)
  Hung { eyelet: eyelet_for(peel, drawing, layout), peel, drawing, layout }
}

fn Hung.in_mm(self, length: F64) -> F64 { length * @layout.scale / 40.0 }

fn Hung.drawn_at(self, spot: Spot) -> Point {
  :ornament(placement) = @drawing.kind else panic("it's an ornament")
  placement.of(@peel.flat.at(spot))
}

fn Hung.square(self, along: Int, across: Int) -> Point {
  @drawn_at(@peel.ribbon.spot_of(Point(F64(along), F64(across))))
}

// The way round a patch as it's drawn, this many squares outside it.
fn Hung.border_of(self, patch: Patch, slack: Int) -> Outline {
  alongs = List.filled_by(patch.right - patch.left + 2 * slack + 1, i => patch.left - slack + i)
  upper = alongs.map(along => @square(along, patch.top - slack))
  upper + alongs.reversed().map(along => @square(along, patch.bottom + slack))
}

fn Hung.top(self) -> Point { @drawing.peels[0].edge.sorted_by(corner => corner.y)[0] }

// How many millimetres farther it is from the top than the ribbon's middle comes.
fn Hung.detour(self, eyelet: Eyelet) -> F64 {
  top = @top()
  distances = List.filled_by(@peel.ribbon.length(), along => @square(along, 50).distance_to(top))
  @in_mm(eyelet.centre.distance_to(top) - (distances.min() else panic("a ribbon has a length")))
}

// How many millimetres of paper a 4 mm hole would leave here.
fn Hung.paper_round(self, centre: Point) -> F64 {
  cuts = @drawing.peels[0]
  var least = distance_to_edge(cuts.edge, centre)
  for hole in cuts.holes { least = min(least, distance_to_edge(hole, centre)) }
  @in_mm(least) - 2.0
}

// It's round and 4 mm across, lies in the middle of the ribbon, and parts nothing.
fn Hung.expect_sound(self, eyelet: Eyelet) {
  (cuts, outline) = (@drawing.peels[0], eyelet.outline())
  centre = bounds(outline).middle()
  expect outline.all(corner => @in_mm(corner.distance_to(centre)).is_near(2.0, 0.005))
  expect @in_mm(@in_mm(area_of(outline).abs())).is_near(4.0 * pi, 0.05)

  along = (eyelet.patch.left + eyelet.patch.right) / 2
  expect @in_mm(centre.distance_to(@square(along, 50))) < 0.01
  expect encloses(cuts.edge, centre) and not cuts.holes.any(hole => encloses(hole, centre))
  expect meeting_in(cuts.holes + [cuts.edge, outline]) == none

  border = @border_of(eyelet.patch, 1)
  expect outline.all(corner => encloses(border, corner))

  // A thread in the middle of an O would hang the whole peel by that letter's ties.
  expect not @peel.snips.any(snip => snip.mark.patch.has(along, 50))

  paper = @paper_round(centre)
  expect 0.99 * paper - 0.02 < F64(eyelet.tie) / 100.0 <= paper
  expect paper >= 0.8
}

// This tries every fifth square, and asks for a little more room than the eyelet needs.
fn Hung.expect_no_room_within(self, reach: F64) {
  (top, wanted) = (@top(), 0.83)
  for along in 0..@peel.ribbon.length() by 5 {
    centre = @square(along, 50)
    if @in_mm(centre.distance_to(top)) >= reach { continue }
    width = @in_mm(@square(along, 0).distance_to(@square(along, 100)))
    half = (220.0 / width).to_int_clamped() + 2
    patch = Patch { left: along - half, top: 50 - half, right: along + half, bottom: 50 + half }
    if width < 4.0 or not @peel.has_room_for(patch) { continue }
    expect width < 4.0 + 2.0 * wanted
      or @paper_round(centre) < wanted
      or @in_mm(distance_to_edge(@border_of(patch, 0), centre)) < 2.05
  }
}

fn Hung.expect_the_nearest_room(self) {
  eyelet = @eyelet else return @expect_no_room_within(F64.infinity())
  @expect_sound(eyelet)
  @expect_no_room_within(@in_mm(eyelet.centre.distance_to(@top())) - 0.001)
}

test "on a bare coil it's at the very top, on either sheet and at every size" (choice: Printing) {
  set_time_limit(120s)
  hung = Hung(peel_of("I love you", []), choice)
  eyelet = hung.eyelet else panic("there's room")
  hung.expect_sound(eyelet)
  expect hung.detour(eyelet) < 1e-6
}

test "on any ornament it's in the nearest place that has room, and is left out only if none has" (
  widths: [Width],
  length: u8,
  tries: [(Punch, u8, u8)],
  filler: Punch?,
  choice: Printing,
) {
  set_time_limit(120s)
  message = pangram(length)
  var cutouts = cutouts_for(tries)
  if filler is some(punch) { cutouts += peel_of(message, widths, cutouts).fillers(punch) }
  Hung(peel_of(message, widths, cutouts), choice).expect_the_nearest_room()
}

test "it gives way to letters at the top of the coil, and keeps out of their middles" {
  set_time_limit(120s)
  (letters, own) = each((120, 30), (120, 150), (240, 40), (240, 150))
  hung = Hung(peel_of("O".repeat(letters), []), Printing { size: :my_own, own })
  eyelet = hung.eyelet else panic("the end of the ribbon is bare")
  expect hung.detour(eyelet) > 4.0
  hung.expect_the_nearest_room()
}

test "a ribbon under 5.6 mm wide has none, however fine its letters are" {
  hung = Hung(peel_of("O".repeat(240), []), Printing { size: :my_own, own: 30 })
  middle = hung.peel.ribbon.length() / 2
  expect 4.6 < hung.in_mm(hung.square(middle, 0).distance_to(hung.square(middle, 100))) < 5.6
  expect hung.eyelet is none
  hung.expect_the_nearest_room()
}

test "where the top of the coil is too thin, it goes to where the peel is wider" {
  hung = Hung(peel_of("", [thinnest, thinnest, broadest]), Printing {})
  eyelet = hung.eyelet else panic("a third of it is wide")
  expect hung.detour(eyelet) > 20.0
  hung.expect_the_nearest_room()
}

test "a bare ribbon has it from the size at which it leaves 0.8 mm on each side" {
  set_time_limit(120s)
  peel = peel_of("", [thinnest])
  sizes = List.filled_by(12, i => Hung(peel, Printing { size: :my_own, own: 50 + i }))
  expect sizes[0].eyelet is none and sizes[11].eyelet is not none
  for hung in sizes { hung.expect_the_nearest_room() }
}

// There the ribbon tapers, and bends most tightly.
test "a crowd of cutouts pushes it into the heart of the coil, where it's still sound" {
  set_time_limit(120s)
  guides = guides_for([150])
  var cutouts = List<Cutout>()
  for scale in [130, 100, 70] {
    cutouts += Peel([], guides, cutouts).fillers(Punch { motif: :heart, scale })
  }

  peel = Peel([], guides, cutouts.filter(cutout => cutout.place.down > 0.3))
  for own in 22..=40 by 2 {
    hung = Hung(peel, Printing { size: :my_own, own })
    expect (hung.eyelet else panic("the heart is bare")).patch.right < 400
    hung.expect_the_nearest_room()
  }
}

test "a wreath has none" {
  peel = peel_of(sample, [])
  drawing = Wreath {}.drawing(peel)
  layout = Layout(Survey(drawing), Printing { size: :my_own, own: 150 })
  expect eyelet_for(peel, drawing, layout) is none
}
