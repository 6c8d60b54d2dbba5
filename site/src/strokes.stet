// Turns the pen strokes of a letter into the slots of a stencil.
//
// The knife follows each stroke in turn, but lifts wherever it would come near an earlier one. The
// paper that's left there is what holds the middle of the letter.
import math { pi }
import ./point { Outline, Point, bounds, heading, shares }

// The paper that's left between two slots, in the stencil's squares.
pub const tie = 3.2

// A slot is the shape that's swept by a row of these.
data Bead { middle: Point, radius: F64, direction: F64 }

// A pen is too broad for a small ring, and can't turn a sharp corner. So such an accent gives the
// outlines of its slots, and has to leave a tie between them.
pub type Accent = penned(Str) | outlined(List<Outline>)

// Strokes are separated by ";". One point such as "4,50" is a dot, two are a line, and more are a
// chain of quadratic curves, in which every second point is a control point.
pub fn slots(letter: Str, accent: Accent?) -> List<Outline> {
  strokes = parse_strokes(letter)
  match accent {
    none => slots_along(strokes)
    some(:penned(written)) => slots_along(strokes + centered(parse_strokes(written), strokes))
    some(:outlined(outlines)) => slots_along(strokes, given: centered(outlines, strokes))
  }
}

fn centered(accent: [List<Point>], letter: [List<Point>]) -> List<List<Point>> {
  middle = Point(bounds(letter.flat_map(stroke => stroke)).middle().x, 0.0)
  accent.map(part => part.map(point => point.plus(middle)))
}

// The strokes also stop short of any slots that are given.
fn slots_along(strokes: [List<Point>], given: [Outline] = []) -> List<Outline> {
  var outlines = List<Outline>()
  var earlier =
    given.flat_map(slot => slot.map(middle => Bead { middle, radius: 0.0, direction: 0.0 }))
  for stroke in strokes {
    for run in clear_runs(beads_along(stroke), earlier) {
      outlines.push(outline_of(run))
      earlier.extend(run)
    }
  }

  outlines + given.list()
}

fn parse_strokes(strokes: Str) -> List<List<Point>> { strokes.split(';').list().map(parse_points) }

fn parse_points(stroke: Str) -> List<Point> {
  stroke.words().list().map(pair => parse_point(pair) else panic("a stroke has a bad point"))
}

fn parse_point(pair: Str) -> Point? {
  (x, y) = pair.cut(',')
  Point(try x.to_float(), try (try y).to_float())
}

fn point_along(stroke: [Point], share: F64) -> Point {
  if stroke.size == 2 { return stroke[0].toward(stroke[1], share) }
  curves = stroke.size / 2
  curve = (share * F64(curves)).floor().to_int_clamped(0, curves - 1)
  part = share * F64(curves) - F64(curve)
  (from, control, to) = (stroke[2 * curve], stroke[2 * curve + 1], stroke[2 * curve + 2])
  from.toward(control, part).toward(control.toward(to, part), part)
}

// A stroke swells in its middle, and is heaviest going down, as if it were made by a brush.
fn beads_along(stroke: [Point]) -> List<Bead> {
  if stroke.size == 1 {
    return [Bead { middle: stroke[0], radius: 4.4, direction: 0.0 }]
  }

  shares(48).map(share => {
    direction = point_along(stroke, share + 0.01).minus(point_along(stroke, share - 0.01)).angle()
    weight = 1.1 + 2.6 * max((direction - 1.35).cos(), 0.0).powi(2)
    swell = 0.35 + 0.65 * (pi * share).sin()
    Bead { middle: point_along(stroke, share), radius: 1.9 + weight * swell, direction }
  })
}

fn clear_runs(beads: [Bead], earlier: [Bead]) -> List<List<Bead>> {
  var runs: List<List<Bead>> = [[]]
  for bead in beads {
    if earlier.all(other => are_apart(bead, other)) {
      runs[runs.size - 1].push(bead)
    } else {
      runs.push([])
    }
  }

  runs.filter(run => not run.is_empty())
}

fn are_apart(a: Bead, b: Bead) -> Bool {
  a.middle.distance_to(b.middle) >= a.radius + b.radius + tie
}

// Goes down one side of the beads, round the last, back up the other side and round the first.
fn outline_of(run: [Bead]) -> Outline {
  beads = thinned(run)
  cap = [-pi / 4.0, 0.0, pi / 4.0]
  var outline = beads.map(bead => bead.rim(-pi / 2.0))
  for angle in cap { outline.push(beads[beads.size - 1].rim(angle)) }
  for bead in reverse beads { outline.push(bead.rim(pi / 2.0)) }
  for angle in cap { outline.push(beads[0].rim(pi + angle)) }
  outline
}

// Keeps just enough beads for a smooth outline, since every corner is redrawn in every frame.
fn thinned(run: [Bead]) -> List<Bead> {
  var kept: List<Bead> = [run[0]]
  for i in 1..run.size {
    last = kept[kept.size - 1]
    has_turned = (run[i].direction - last.direction).cos() < 0.97
    is_far = run[i].middle.distance_to(last.middle) > 9.0
    if has_turned or is_far or i == run.size - 1 { kept.push(run[i]) }
  }

  kept
}

fn Bead.rim(self, angle: F64) -> Point { @middle.plus(heading(@direction + angle).times(@radius)) }
