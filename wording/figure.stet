// A number of acres as a paper writes it, such as "160", "156.32" or "1,280".

import /land/acres

// Five percent of any ground is a whole number of twentieths of a cell.
const twentieths_per_acre = 20 * acres.cells_per_section / acres.per_section

type Digit = Int where 0 <= it <= 9

// The digits before the decimal point, and after it.
pub data Figure { whole: List<Digit>, decimals: List<Digit> }

// Says whether the figure differs from the acreage of so many cells by at most 5 percent of that
// acreage. Both are scaled up to whole numbers.
pub spec fn Figure.is_near(self, cells: Int) -> Bool {
  stated = (value(@whole) * denominator(@decimals) + numerator(@decimals)) * acres.cells_per_section
  nominal = cells * denominator(@decimals) * 640
  100 * (stated - nominal).abs() <= 5 * nominal
}

spec fn value(digits: [Digit]) -> Int {
  claim result >= 0

  last = digits.last() else return 0
  10 * value(digits[..digits.size - 1]) + last
}

spec fn numerator(decimals: [Digit]) -> Int {
  claim result >= 0

  first = decimals.first() else return 0
  first * denominator(decimals[1..]) + numerator(decimals[1..])
}

spec fn denominator(decimals: [Digit]) -> Int {
  claim result >= 1

  if decimals.size == 0 { 1 } else { 10 * denominator(decimals[1..]) }
}

proof fn more_digits_are_no_less(digits: [Digit], count: Int) {
  require 0 <= count <= digits.size
  claim value(digits[..count]) <= value(digits)

  if count < digits.size { more_digits_are_no_less(digits[..digits.size - 1], count) }
}

// The check would be no use if a half that's typed for a quarter could fit the same figure.
pub proof fn no_figure_fits_twice_the_land(figure: Figure, cells: Int, more: Int) {
  require 0 < 2 * cells <= more
  claim not (figure.is_near(cells) and figure.is_near(more))
}

pub fn parse(text: [u8]) -> Figure? {
  (whole, decimals) = text.cut('.')
  if whole.has(',') and not is_in_thousands(whole) { return none }
  Figure {
    whole: try digits_of(whole.filter(byte => byte != ',')),
    decimals: if decimals is some(written) { try digits_of(written) } else { [] },
  }
}

// The comma of "156,32" or "0,625" may be a decimal point.
fn is_in_thousands(whole: [u8]) -> Bool {
  (first, rest) = whole.cut(',')
  1 <= first.size <= 3
    and first[0] != '0'
    and rest is some(groups)
    and groups.split(',').all(group => group.size == 3)
}

fn digits_of(text: [u8]) -> List<Digit>? {
  if text.is_empty() { return none }

  var digits = List<Digit>()
  for byte in text { digits.push(try Digit.of(Int(byte) - Int('0'))) }

  digits
}

// Says whether the figure is within 5 percent of the acreage of so many cells. Nothing is rounded
// away, however many digits it has.
pub fn Figure.agrees_with(self, cells: Int) -> Bool {
  claim result == @is_near(cells)

  (least, most) = (19 * i128(cells), 21 * i128(cells))
  var whole: i128 = 0
  for at, digit in @whole {
    invariant whole == value(@whole[..at]) * twentieths_per_acre

    proof more_digits_are_no_less(@whole, at + 1)
    whole = 10 * whole + digit * twentieths_per_acre
    if whole > most { return false }
  }

  (fraction, is_exact) = twentieths_in(@decimals)
  least <= whole + fraction and whole + fraction + (if is_exact { 0 } else { 1 }) <= most
}

// Returns the whole twentieths of a cell in a decimal fraction of an acre, and whether that's all
// of it. This is long multiplication, which keeps only the carry.
fn twentieths_in(decimals: [Digit]) -> (Int, Bool) {
  claim is_rounded_down(decimals, result.0, result.1)

  var carry = 0, is_exact = true
  for digit in reverse decimals {
    product = digit * twentieths_per_acre + carry
    if product % 10 != 0 { is_exact = false }
    carry = product / 10
  }

  (carry, is_exact)
}

spec fn is_rounded_down(decimals: [Digit], twentieths: Int, is_exact: Bool) -> Bool {
  left_over = numerator(decimals) * twentieths_per_acre - twentieths * denominator(decimals)
  0 <= left_over < denominator(decimals) and is_exact == (left_over == 0)
}
