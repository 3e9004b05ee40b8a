// What the buyers lose by getting only whole shares, and which of them must be warned of.
import big { Integer }
import ./fraction { Fraction }
import ./holdings { Holding, Payment }

// A buyer can lose this much of its amount without a warning.
const tolerated_loss_percent = 1

pub fn buyers_to_warn_of(rows: [Holding]) -> List<Holding> {
  claim result == rows.filter(row => loses_over_one_percent(row))

  // Nobody pays for no shares without a warning.
  claim every row in rows {
    if row.payment is not none and row.shares.value() == 0 { result.has(row) }
  }

  rows.filter(row => needs_warning(row))
}

fn needs_warning(row: Holding) -> Bool {
  claim result == loses_over_one_percent(row)

  payment = row.payment else return false
  tolerated = Integer.from_int(payment.amount.units).mul_int(tolerated_loss_percent)
  loss(payment, row.shares).exceeds(Fraction(tolerated, Integer.from_int(100)))
}

pub fn loss_rounded_up(payment: Payment, shares: Integer) -> Integer {
  // These are the fewest whole cents that would make up the loss.
  claim not cost_less_than(shares, payment.price, payment.amount.units - result.value(), 1)
  claim cost_less_than(shares, payment.price, payment.amount.units - result.value() + 1, 1)

  loss(payment, shares).ceiling()
}

// The cents that bought nothing.
fn loss(payment: Payment, shares: Integer) -> Fraction {
  price = payment.price
  paid = price.denominator.mul_int(payment.amount.units)
  Fraction(paid.sub(shares.mul(price.numerator)), price.denominator)
}

pub spec fn loses_over_one_percent(row: Holding) -> Bool {
  row.payment is some(payment)
    and cost_less_than(row.shares, payment.price, 99 * payment.amount.units, 100)
}

// Whether the shares cost less than `top / bottom` cents at the price.
spec fn cost_less_than(shares: Integer, price: Fraction, top: Int, bottom: Int) -> Bool {
  shares.value() * price.numerator.value() * bottom < top * price.denominator.value()
}
