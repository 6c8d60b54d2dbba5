// Lays a drawing on paper: how large it comes out, and which sheets carry it.
//
// The drawing itself is the same at every size. Each sheet, and the saved file, is a window on it.
import ./drawings { Drawing, frame }
import ./point { Bounds, Outline, Point, bounds }
import ./printing { Finish, Printing, Proportions, Stock, billion, margin }
import ./ties { thinnest_tie }
import ./tiling { Tiling, overlap }

// What's measured of a drawing once, whatever the size. It has an edge for each piece.
pub type Survey { pub readonly edges: List<Outline>, width: F64, proportions: Proportions }

// A tie is said to be a little thinner than it is, since a file rounds its scale.
pub const caution = 0.999

pub fn Survey.new(drawing: Drawing) -> Survey {
  edges = drawing.leaves + drawing.peels.map(cuts => cuts.edge)
  extent = bounds(edges.flat_map(edge => edge)).extent()
  proportions = Proportions {
    height: to_size(extent.y / extent.x * F64(billion)),
    tie: thinnest_tie(drawing.peels).map(tie => to_size(caution * tie / extent.x * F64(billion))),
    life_width: to_size(extent.x * drawing.life_scale),
  }

  Survey { edges, width: extent.x, proportions }
}

fn to_size(number: F64) -> Size { number.round().to_int() else panic("a drawing has a size") }

// One sheet's place among the rest, counting from 0.
pub data Tile { row: Int, column: Int }

pub fn Tile.name(self) -> Text { "{Char('A' + @row)}{@column + 1}" }

pub type Layout {
  pub readonly stock: Stock,
  pub readonly finish: Finish,
  // How many times larger it is on paper than it's drawn.
  pub readonly scale: F64,
  pub readonly rows: Tiling,
  pub readonly columns: Tiling,
  // The sheets that are printed, in order.
  pub readonly tiles: List<Tile> = [],
}
  claim @columns.length == @finish.width and @columns.room == @stock.width - 2 * margin
  claim @rows.length == @finish.height and @rows.room == @stock.height - 2 * margin

pub fn Layout.new(survey: Survey, choice: Printing) -> Layout {
  claim result.stock == choice.stock and result.finish == choice.finish(survey.proportions)
  claim if result.finish.is_one_sheet { result.rows.count == 1 and result.columns.count == 1 }

  (stock, finish) = (choice.stock, choice.finish(survey.proportions))
  is_as_drawn = finish.is_one_sheet and stock == :a4
  blank = Layout {
    stock,
    finish,
    scale: if is_as_drawn { 1.0 } else { F64(finish.width) / survey.width },
    rows: Tiling(finish.height, stock.room_down()),
    columns: Tiling(finish.width, stock.room_across()),
  }

  Layout { ..blank, tiles: blank.tiles_with(survey.edges) }
}

// Each sheet that carries any of the picture is listed once, row by row, and no other is.
fn Layout.tiles_with(self, edges: [Outline]) -> List<Tile> {
  claim every row in 0..@rows.count {
    every column in 0..@columns.count {
      if @carries_any(Tile { row, column }, edges) { result.has(Tile { row, column }) }
    }
  }

  claim every tile in result {
    0 <= tile.row < @rows.count and 0 <= tile.column < @columns.count and @carries_any(tile, edges)
  }

  claim every i in 1..result.size { comes_before(result[i - 1], result[i]) }

  var tiles = List<Tile>()
  for row in 0..@rows.count {
    for column in 0..@columns.count {
      if @carries_any(Tile { row, column }, edges) { tiles.push(Tile { row, column }) }
    }
  }

  tiles
}

spec fn comes_before(a: Tile, b: Tile) -> Bool {
  a.row < b.row or (a.row == b.row and a.column < b.column)
}

fn Layout.carries_any(self, tile: Tile, edges: [Outline]) -> Bool {
  edges.any(edge => @carries(tile, edge))
}

// No piece is broad enough to cover a sheet, so one that's on a sheet has some of its edge there.
pub fn Layout.carries(self, tile: Tile, edge: [Point]) -> Bool {
  window = @window_of(tile)
  var from = edge[edge.size - 1]
  for to in edge {
    if passes_through(from, to, window) { return true }
    from = to
  }

  false
}

fn passes_through(from: Point, to: Point, window: Bounds) -> Bool {
  (low, high) = (window.low, window.high)
  if max(from.x, to.x) < low.x or min(from.x, to.x) > high.x { return false }
  if max(from.y, to.y) < low.y or min(from.y, to.y) > high.y { return false }

  // It may still pass by a corner, in which case all four are on one side of it.
  corners = [low, Point(high.x, low.y), high, Point(low.x, high.y)]
  sides = corners.map(corner => to.minus(from).cross(corner.minus(from)))
  sides.any(side => side >= 0.0) and sides.any(side => side <= 0.0)
}

// The part of the drawing that lies within a sheet's margins.
pub fn Layout.window_of(self, tile: Tile) -> Bounds {
  Bounds {
    low: @in_drawing(@columns.start(tile.column), @rows.start(tile.row)),
    high: @in_drawing(@columns.end(tile.column), @rows.end(tile.row)),
  }
}

// Sheets are trimmed and joined down the middle of the strip that they share. That's this far from
// the paper's edge.
pub const join = margin + overlap / 2

pub fn Layout.joins_of(self, tile: Tile) -> Bounds {
  @window_of(tile).grown_by(F64(margin - join) / @scale)
}

// The sheet that's this many rows down and columns along, if it's printed.
pub fn Layout.neighbour(self, tile: Tile, down: Int, along: Int) -> Tile? {
  other = Tile { row: tile.row + down, column: tile.column + along }
  if @tiles.has(other) { other } else { none }
}

pub fn Layout.is_tiled(self) -> Bool { @tiles.size > 1 }

// The part of the drawing that all the rows and columns cover, with their outer margins.
pub fn Layout.all_sheets(self) -> Bounds {
  (right, bottom) = (@columns.end(@columns.count - 1), @rows.end(@rows.count - 1))
  @centred_on(2 * (right + margin), 2 * (bottom + margin))
}

// The width and height of the saved file: the sheet for One sheet, or else the picture and margins.
pub fn Layout.file_size(self) -> (Int, Int) {
  if @finish.is_one_sheet { return (@stock.width, @stock.height) }
  (@finish.width + 2 * margin, @finish.height + 2 * margin)
}

// The part of the drawing that shows on paper of this size, with the picture in its middle.
pub fn Layout.centred_on(self, width: Int, height: Int) -> Bounds {
  half = Point(F64(width), F64(height)).times(0.5 / @scale)
  Bounds { low: frame.middle().minus(half), high: frame.middle().plus(half) }
}

// The point that's this far across and down the paper from the picture's middle.
fn Layout.in_drawing(self, across: Int, down: Int) -> Point {
  frame.middle().plus(Point(F64(across), F64(down)).times(1.0 / @scale))
}
