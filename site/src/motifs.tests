import ./geometry { expect_nothing_drops_out }
import ./stencil { breadth, hem }

test "nothing drops out of a cutout, and it fits between the hems at any lean" {
  motif = Motif.all[each(0..5)]
  scale: Scale = 70 + 10 * each(0..7)
  for lean in -180..=180 by 15 {
    shape = Punch { motif, scale, lean }.shape()
    expect_nothing_drops_out(shape)
    expect shape.height <= breadth - 2 * hem
  }
}

test "a leaf that leans a quarter turn lies along the ribbon" {
  upright = Punch { motif: :leaf }.shape()
  lying = Punch { motif: :leaf, lean: 90 }.shape()
  expect upright.height == 62 and upright.width < 40
  expect lying.width >= 62 and lying.height < 40
}
