import math { pi, tau }
import ./samples { guides_for }

test "the girth is the sine, to within ten millionths" {
  for level in 0..=lowest by 10 {
    expect (F64(girth(level)) / 1e6).is_near((F64(level) / F64(lowest) * pi).sin(), 0.00001)
  }
}

// The depth of a rib's middle, and its width, on a ball of radius 1.
fn middle_and_width(cut: Spiral, rib: Int) -> (F64, F64) {
  (top, bottom) = (F64(cut.top(rib)) / F64(base) * pi, F64(cut.bottom(rib)) / F64(base) * pi)
  ((top + bottom) / 2.0, bottom - top)
}

test "the tape agrees with plain trigonometry" (widths: [Width], widest: Width) {
  cut = Spiral(guides_for(widths), widest)
  tape = measure(cut)
  var alongs: List<F64> = [0.0]
  for rib in 1..=cut.last_rib() {
    (before, after) = (middle_and_width(cut, rib - 1), middle_and_width(cut, rib))
    round = ((before.0 + after.0) / 2.0).sin() * tau / 60.0
    alongs.push(alongs[rib - 1] + 100.0 * round / ((before.1 + after.1) / 2.0))
    expect (F64(tape.alongs[rib]) / 1e6).is_near(alongs[rib], 1.5)
  }

  expect F64(tape.length).is_near(alongs[cut.last_rib() - 45] - alongs[45], 1.5)
}
