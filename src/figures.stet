// How numbers are written in the report. Rounding here is only for display.
//
// A plain figure has the report's digits with no $, % or commas, for a spreadsheet.
import big { Integer }
import ./fraction { Fraction }
import ./terms { Amount }

// A price has at least this many decimal places, and at least this many significant digits.
const price_digits = 6

const percent_places = 4

pub fn shares(count: Integer) -> Text { count.decimal().with_commas() }

pub fn dollars(cents: Integer) -> Text {
  proved require cents.value() >= 0

  "${with_point(cents, 2).with_commas().trim_suffix(".00")}"
}

pub fn amount(money: Amount) -> Text { dollars(Integer.from_int(money.units)) }

// It has two places even if there are no cents.
pub fn plain_amount(money: Amount) -> Text { with_point(Integer.from_int(money.units), 2) }

// Writes a price in cents as dollars.
pub fn price(cents: Fraction) -> Text {
  require cents.numerator.sign() > 0

  "${plain_price(cents).with_commas()}"
}

pub fn plain_price(cents: Fraction) -> Text {
  require cents.numerator.sign() > 0

  value = in_dollars(cents)
  var places: Size = price_digits
  while shifted(value, places).decimal().size < price_digits { places += 1 }
  with_point(shifted(value, places), places)
}

// Writes a price in cents as a fraction of dollars, in lowest terms.
pub fn exact_price(cents: Fraction) -> Text {
  value = in_dollars(cents).in_lowest_terms()
  if value.denominator.to_int() == 1 { return "${value.numerator}" }
  "${value.numerator}/{value.denominator}"
}

pub fn percent(part: Integer, whole: Integer) -> Text {
  proved require part.value() >= 0, whole.value() > 0

  "{plain_percent(part, whole).with_commas()}%"
}

pub fn plain_percent(part: Integer, whole: Integer) -> Text {
  proved require part.value() >= 0, whole.value() > 0

  with_point(shifted(Fraction(part.mul_int(100), whole), percent_places), percent_places)
}

fn in_dollars(cents: Fraction) -> Fraction {
  Fraction(cents.numerator, cents.denominator.mul_int(100))
}

// Moves the decimal point to the right, and rounds to the nearest whole number.
fn shifted(value: Fraction, places: Size) -> Integer {
  claim if value.numerator.value() >= 0 { result.value() >= 0 }

  value.numerator.mul(Integer.from_int(10).pow(places)).div_rounded(value.denominator, :half_up)
    else panic("a denominator isn't 0")
}

fn with_point(number: Integer, places: Size) -> Text {
  proved require number.value() >= 0

  digits = number.decimal().pad_start(places + 1, '0')
  point = digits.size - places
  "{digits[..point]}.{digits[point..]}"
}
