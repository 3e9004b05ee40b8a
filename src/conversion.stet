// Which of its terms a note converts on.
//
// A discount and a cap each give the note a price per share. The round's price and the cap's price
// both depend on the final share count, but their ratio doesn't. That breaks the circle: a note's
// choice can be made before the price or the count is known.
import big { Integer }
import ./fraction { Fraction }
import ./terms { Amount, Note, Terms, hundred_percent }

pub type Term = discount | cap(Amount)

// What the shares that a note's cap covers are worth at the round's price, in millionths of a cent.
pub spec fn exact_covered_value(terms: Terms, note: Note, pre_money: Int) -> Int {
  pool_value = (pre_money + terms.investor.amount.units) * terms.pool_percent.units
  pre_money * hundred_percent - if note.cap_excludes_pool { pool_value } else { 0 }
}

pub fn covered_value(terms: Terms, note: Note, pre_money: Integer) -> Integer {
  claim result.value() == exact_covered_value(terms, note, pre_money.value())

  with_pool = pre_money.mul_int(hundred_percent)
  if not note.cap_excludes_pool { return with_pool }
  post_money = pre_money.add_int(terms.investor.amount.units)
  with_pool.sub(post_money.mul_int(terms.pool_percent.units))
}

// How many times more shares a note's dollar buys on this term than the investor's dollar does.
// `covered` is its `covered_value`.
fn markup(note: Note, term: Term, covered: Integer) -> Fraction {
  match term {
    :discount => Fraction(Integer.from_int(hundred_percent), Integer.from_int(note.part_paid()))
    :cap(cap) => Fraction(covered, Integer.from_int(cap.units).mul_int(hundred_percent))
  }
}

// Whether the note's cap is below the discounted value of the shares that it covers.
pub spec fn is_cap_better(note: Note, covered: Int) -> Bool {
  note.cap is some(cap)
    and cap.units * hundred_percent * hundred_percent
      < covered * (hundred_percent - note.discount_percent.units)
}

// The term with the larger markup. A tie gives the same shares, and is called the discount.
pub fn better_term(note: Note, covered: Integer) -> Term {
  claim (result is :cap(_)) == is_cap_better(note, covered.value())

  cap = note.cap else return :discount
  by_cap = markup(note, :cap(cap), covered)
  if by_cap.exceeds(markup(note, :discount, covered)) { :cap(cap) } else { :discount }
}

// Whether `numerator / denominator` is the larger of the note's two markups.
pub spec fn is_larger_markup(note: Note, covered: Int, numerator: Int, denominator: Int) -> Bool {
  beyond_discount = numerator * note.part_paid() - hundred_percent * denominator
  cap = note.cap else return beyond_discount == 0
  min(beyond_discount, numerator * (cap.units * hundred_percent) - covered * denominator) == 0
}

pub fn best_markup(note: Note, covered: Integer) -> Fraction {
  claim result.numerator.value() >= result.denominator.value()
  claim is_larger_markup(
    note,
    covered.value(),
    result.numerator.value(),
    result.denominator.value(),
  )

  markup(note, better_term(note, covered), covered)
}

pub proof fn rescaling_keeps_markup(
  note: Note,
  covered: Int,
  best: Fraction,
  numerator: Int,
  denominator: Int,
) {
  require is_larger_markup(note, covered, best.numerator.value(), best.denominator.value())
  require denominator > 0,
    numerator * best.denominator.value() == best.numerator.value() * denominator
  claim is_larger_markup(note, covered, numerator, denominator)

  fraction.rescaling_keeps_order(best, numerator, denominator, hundred_percent, note.part_paid())
  if note.cap is some(cap) {
    fraction.rescaling_keeps_order(
      best,
      numerator,
      denominator,
      covered,
      cap.units * hundred_percent,
    )
  }
}
