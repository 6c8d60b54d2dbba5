// The choices of Sheet and Print size, and how large they make a picture.
//
// Lengths on paper are whole fortieths of a millimetre, so that a picture which just fits does fit.
import json { Json }

pub const mm = 40
pub const cm = 10 * mm
pub const margin = 15 * mm

// The sheets that a printer takes, lying landscape. This is what the page's Sheet menu chooses.
pub table Stock | label: Str | width: Int | height: Int {
  a4            | "A4"       | 11_880     | 8400
  letter        | "Letter"   | 11_176     | 8636
}

Stock is Json

pub fn Stock.room_across(self) -> Int { @width - 2 * margin }
pub fn Stock.room_down(self) -> Int { @height - 2 * margin }

pub table PrintSize | label: Str {
  one_sheet         | "One sheet"
  life_size         | "Life size"
  easy_to_snip      | "Easy to snip"
  my_own            | "My own"
}

PrintSize is Json

pub const smallest_cm = 20
pub const largest_cm = 150
pub type Centimetres = Int where smallest_cm <= it <= largest_cm

// `own` is kept while another size is chosen.
pub data Printing { stock: Stock = :a4, size: PrintSize = :one_sheet, own: Centimetres = 60 }
Printing is Json

// A picture's height and its thinnest tie, in billionths of its width, and its width at life size.
pub data Proportions { height: Size, tie: Size?, life_width: Size } where height > 0

pub const billion = 1_000_000_000

// The thinnest tie that can be snipped by hand. Ties are given in hundredths of a millimetre.
pub const snippable = 80

// The picture as it comes out, without its margins.
pub data Finish { width: Int, height: Int, tie: Int?, is_one_sheet: Bool, fell_short: Bool }

pub fn Finish.is_too_fine(self) -> Bool { is_too_fine(@tie) }

// The same picture with one more hole, which leaves this much paper.
pub fn Finish.with_tie(self, tie: Int) -> Finish {
  claim result == Finish { ..self, tie: result.tie }
  claim result.tie == some(tie) or result.tie == @tie
  claim result.tie is some(figure) and figure <= tie and figure <= (@tie else tie)

  // So a size that was easy to snip still is, and one that wasn't has the same figure.
  claim if tie >= snippable {
    if @is_too_fine() { result.tie == @tie } else { not result.is_too_fine() }
  }

  Finish { ..self, tie: min(@tie else tie, tie) }
}

fn is_too_fine(tie: Int?) -> Bool { tie is some(hundredths) and hundredths < snippable }

pub fn Printing.finish(self, picture: Proportions) -> Finish {
  claim result.width <= 150 * cm
  claim result.height == picture.height_at(result.width)
    and result.tie == picture.tie_at(result.width)

  // One sheet is as large as fits, and Easy to snip keeps to it whenever that will do.
  claim result.is_one_sheet
    == (@size == :one_sheet
      or (@size == :easy_to_snip and not is_too_fine(picture.tie_at(picture.fitted_to(@stock)))))
  claim if result.is_one_sheet { result.width == picture.fitted_to(@stock) }

  claim if @size == :my_own { result.width == @own * cm }
  claim if @size == :life_size { result.width == min(picture.life_width, 150 * cm) }
  claim if @size == :easy_to_snip and not result.is_one_sheet {
    result.width % cm == 0
      and every fewer in 1..result.width / cm { is_too_fine(picture.tie_at(fewer * cm)) }
  }

  // Nobody gets less than they asked for without being told, and then they get all that's allowed.
  claim result.fell_short
    == ((@size == :easy_to_snip and result.is_too_fine())
      or (@size == :life_size and result.width < picture.life_width))
  claim if result.fell_short { result.width == 150 * cm }

  fitted = picture.fitted_to(@stock)
  is_one_sheet =
    @size == :one_sheet or (@size == :easy_to_snip and not is_too_fine(picture.tie_at(fitted)))
  wanted = match @size {
    :life_size => picture.life_width
    :my_own => @own * cm
    :one_sheet | :easy_to_snip => if is_one_sheet { fitted } else { picture.snippable_cm() * cm }
  }

  width = min(wanted, largest_cm * cm)
  Finish {
    width,
    height: picture.height_at(width),
    tie: picture.tie_at(width),
    is_one_sheet,
    fell_short: width < wanted,
  }
}

// It's rounded up, so that there's room for all of it.
fn Proportions.height_at(self, width: Int) -> Int {
  claim (result - 1) * billion < width * @height <= result * billion

  (width * @height).ceil_div(billion)
}

fn Proportions.tie_at(self, width: Int) -> Int? {
  claim (result is none) == (@tie is none)

  // It's rounded down, so the figure is never more than the tie is at this width.
  claim if @tie is some(share) and result is some(figure) {
    figure * mm * billion <= 100 * width * share < (figure + 1) * mm * billion
  }

  (width * (try @tie)).floor_div(mm * billion / 100)
}

fn Proportions.fitted_to(self, stock: Stock) -> Int {
  claim fits(self, result, stock) and not fits(self, result + 1, stock)

  min(stock.room_across(), stock.room_down() * billion / @height)
}

spec fn fits(picture: Proportions, width: Int, stock: Stock) -> Bool {
  width + 30 * mm <= stock.width and width * picture.height <= (stock.height - 30 * mm) * billion
}

// If no size that's allowed would do, this is one more than the largest.
fn Proportions.snippable_cm(self) -> Int {
  var across = 1
  while across <= largest_cm and is_too_fine(@tie_at(across * cm)) { across += 1 }

  across
}
