import ./drawings { ornament }
import ./geometry { area_of, encloses }
import ./peel { Peel }
import ./printing { mm }
import ./samples { drawing_of, guides_for, peel_of, sample }
import ./spiral { Width, steps_per_turn }
import ./wreath { Wreath }

fn sample_at(stock: Stock, own: Int) -> Layout {
  Layout(Survey(ornament(peel_of(sample))), Printing { stock, size: :my_own, own })
}

test "the sample takes the fewest rows and columns, and the sheets keep their names" {
  (stock, across, rows, columns, names) = each(
    (Stock.a4, 20, 1, 1, "A1"),
    (Stock.a4, 52, 2, 2, "A1 A2 B1 B2"),
    (Stock.a4, 60, 3, 3, "A1 B1 B2 B3 C3"),
  )

  layout = sample_at(stock, across)
  expect layout.rows.count == rows and layout.columns.count == columns
  expect layout.tiles.map(tile => tile.name()).join(" ") == names
}

test "a square wreath that just fills its rows takes no more" {
  survey = Survey(Wreath {}.drawing(peel_of(sample)))
  for rows in 2..=8 {
    expect Layout(survey, Printing { size: :my_own, own: 17 * rows + 1 }).rows.count == rows
  }
}

test "a side that only passes a window's corner isn't in it, and one that clips it is" {
  window = Bounds { low: Point(0.0, 0.0), high: Point(10.0, 10.0) }
  expect not passes_through(Point(-5.0, 4.0), Point(4.0, -5.0), window)
  expect passes_through(Point(-5.0, 6.0), Point(6.0, -5.0), window)
}

fn holds(window: Bounds, point: Point, slack: F64) -> Bool {
  window.low.x - slack <= point.x <= window.high.x + slack
    and window.low.y - slack <= point.y <= window.high.y + slack
}

test "every corner is on a printed sheet, and a sheet is printed just if it has some of the picture" (
  widths: [Width],
  ring: Wreath?,
  choice: Printing,
) {
  set_time_limit(120s)
  survey = Survey(drawing_of(Peel([], guides_for(widths), []), ring))
  layout = Layout(survey, choice)
  corners = survey.edges.flat_map(edge => edge)
  windows = layout.tiles.map(tile => layout.window_of(tile))

  // Corners are rounded to a hundredth of a unit, and none is 250 units from the next.
  expect corners.all(corner => windows.any(window => holds(window, corner, 0.01)))
  expect windows.all(window => corners.any(corner => holds(window, corner, 250.0)))
  for row in 0..layout.rows.count {
    for column in 0..layout.columns.count {
      if layout.tiles.has(Tile { row, column }) { continue }
      window = layout.window_of(Tile { row, column })
      expect not corners.any(corner => holds(window, corner, 0.0))
      expect not survey.edges.any(edge => encloses(edge, window.middle()))
    }
  }

  // It comes out at the size that's said, to a fortieth of a millimetre or so.
  extent = bounds(corners).extent().times(layout.scale)
  expect extent.x.is_near(F64(layout.finish.width), 1.0)
  expect extent.y.is_near(F64(layout.finish.height), 2.0)
}

// The outline runs along the top from the fourth rib, comes back along the bottom, and crosses the
// tip by seven more corners.
fn width_at(outline: [Point], rib: Int) -> F64 {
  outline[rib - 3].distance_to(outline[outline.size - 8 - (rib - 3)])
}

test "at life size, each rib of each copy is within 2% of the width that it was pared" (
  widths: [Width],
  ring: Wreath?,
) {
  set_time_limit(120s)
  peel = Peel([], guides_for(widths), [])
  drawing = drawing_of(peel, ring)
  layout = Layout(Survey(drawing), Printing { size: :life_size })
  if layout.finish.fell_short { return }
  cut = peel.ribbon.spiral
  for cuts in drawing.peels {
    // A copy lacks some corners of the flat peel, so their areas tell how much larger it is.
    to_mm = (area_of(cuts.edge) / area_of(peel.flat.outline)).sqrt() * layout.scale / F64(mm)
    for rib in steps_per_turn..cut.last_rib() - steps_per_turn {
      pared = F64(cut.bottom(rib) - cut.top(rib)) / F64(10 * steps_per_turn)
      expect (width_at(peel.flat.outline, rib) * to_mm / pared).is_near(1.0, 0.02)
    }
  }
}
