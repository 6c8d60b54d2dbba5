// Reads path data and saved SVG files back, and works out the color that a file shows at a point of
// white paper.
//
// It knows only the little of SVG that the files use. Any other tag or attribute could hide
// something, so it's refused.
import html
import ./geometry { distance_to_edge, encloses }
import ./point { Outline, Point }

// One color, or each of a gradient's. It's empty if nothing is painted.
pub type Paint = List<Text>

pub data Layer { outlines: List<Outline>, fill: Paint, stroke: Paint, stroke_width: F64 }

table attributes_of(tag: Str) -> Str? {
  "svg"             => "xmlns width height viewbox"
  "title" or "defs" => ""
  "lineargradient"  => "id x2 y2"
  "stop"            => "offset stop-color"
  "path"            => "d fill stroke stroke-width"
  else              => none
}

// Reads SVG path data back into its outlines.
pub fn outlines_in(path: Str) -> List<Outline> {
  shapes =
    path.replace("Z", "").split('M').list().map(shape => shape.words().list().filter_map(corner))
  shapes.filter(outline => not outline.is_empty())
}

fn corner(pair: Str) -> Point? {
  (x, y) = pair.cut(',')
  Point(try x.to_float(), try (try y).to_float())
}

// The paths that are drawn, from the bottom up.
pub fn layers_in(file: Str) -> List<Layer> {
  var paints = Map<Text, Paint>(), layers = List<Layer>(), gradient = "", is_in_defs = false
  paints["none"] = []
  paints["black"] = ["#000000"]
  paints["white"] = ["#ffffff"]
  for token in html.tokens(file) {
    if token is :end("defs") { is_in_defs = false }
    :start(tag) = token else continue
    known = (attributes_of(tag.name) else panic("a tag is unknown")).words().list()
    expect tag.attributes.all(((name, _)) => known.has(name))
    match tag.name {
      "svg" => expect tag.get("xmlns") == some("http://www.w3.org/2000/svg")
      "defs" => is_in_defs = true
      "lineargradient" => gradient = "url(#{needed(tag, "id")})"
      "stop" => paints.get_or_insert(gradient, []).push(needed(tag, "stop-color"))
      "path" if not is_in_defs => layers.push(layer_for(tag, paints))
      else => {}
    }
  }

  layers
}

// The outlines of each path that's drawn.
pub fn paths_in(file: Str) -> List<List<Outline>> { layers_in(file).map(layer => layer.outlines) }

// A file as it comes out on paper, in millimetres from its top left corner.
pub data Paper { width: F64, height: F64, layers: List<Layer> }

pub fn on_paper(file: Str) -> Paper {
  for token in html.tokens(file) {
    :start(tag) = token else continue
    [width, height] =
      ["width", "height"].map(name => millimetres(needed(tag, name))) else panic("there are two")
    [left, top, across, down] = numbers_in(needed(tag, "viewbox")) else panic("a box has four")
    scale = width / across
    expect (height / down / scale).is_near(1.0, 1e-6)
    layers = layers_in(file).map(layer => Layer {
      ..layer,
      outlines: layer.outlines.map(cut => cut.map(at => at.minus(Point(left, top)).times(scale))),
      stroke_width: layer.stroke_width * scale,
    })

    return Paper { width, height, layers }
  }

  panic("a file has a tag")
}

pub fn numbers_in(text: Str) -> List<F64> {
  text.words().list().filter_map(word => word.to_float())
}

pub fn millimetres(length: Str) -> F64 {
  length.strip_suffix("mm")?.to_float() else panic("a length is in millimetres")
}

fn needed(tag: html.Tag, name: Str) -> Text { tag.get(name) else panic("an attribute is missing") }

// The defaults are SVG's.
fn layer_for(tag: html.Tag, paints: Map<Text, Paint>) -> Layer {
  outlines = outlines_in(needed(tag, "d"))
  expect needed(tag, "d").bytes.count(byte => byte == 'Z') == outlines.size
  Layer {
    outlines,
    fill: paint_for(tag.get("fill") else "black", paints),
    stroke: paint_for(tag.get("stroke") else "none", paints),
    stroke_width: (tag.get("stroke-width") else "1").to_float() else panic("a width is a number"),
  }
}

fn paint_for(written: Str, paints: Map<Text, Paint>) -> Paint {
  if written.starts_with("#") { return [written] }
  paints.get(written) else panic("a paint isn't defined")
}

pub fn paint_at(layers: [Layer], point: Point) -> Paint {
  for layer in reverse layers {
    reach = layer.stroke_width / 2.0
    is_on_line = layer.outlines.any(outline => distance_to_edge(outline, point) < reach)
    if is_on_line and not layer.stroke.is_empty() { return layer.stroke }
    is_inside = layer.outlines.any(outline => encloses(outline, point))
    if is_inside and not layer.fill.is_empty() { return layer.fill }
  }

  ["#ffffff"]
}

// The point that's this far inside the middle of an outline's longest side.
pub fn inside(outline: [Point], distance: F64) -> Point {
  sides = List.filled_by(outline.size - 1, i => (outline[i], outline[i + 1]))
  (from, to) = sides.max_by(((a, b)) => a.distance_to(b)) else panic("an outline has sides")
  middle = from.toward(to, 0.5)
  aside = Point(from.y - to.y, to.x - from.x).times(1.0 / from.distance_to(to))
  is_inward = encloses(outline, middle.plus(aside.times(0.01)))
  middle.plus(aside.times(if is_inward { distance } else { -distance }))
}

// From 0 for black to 255 for white.
pub fn brightness(color: Str) -> Int {
  expect color.size == 7
  rgb = color[1..].parse_digits(16) else panic("a color is in hex")
  (3 * (rgb >> 16) + 6 * ((rgb >> 8) & 255) + (rgb & 255)) / 10
}
