// Which of its terms a note converts on.
//
// A discount and a cap each give the note a price per share. The round's price and the cap's price
// both depend on the final share count, but their ratio doesn't. It follows from what the shares
// that the cap covers are worth, so once the new pool's value is known, so is every note's choice.
import big { Integer }
import ./fraction { Fraction }
import ./terms { Amount, Note, hundred_percent }

pub type Term = discount | cap(Amount)

// What the shares that a note's cap covers are worth at the round's price. All are in cents.
pub fn covered_value(note: Note, pre_money: Integer, new_pool: Fraction) -> Fraction {
  if note.cap_excludes_pool { new_pool.taken_from(pre_money) } else { fraction.whole(pre_money) }
}

// Whether the note's cap is below the discounted value of the shares that it covers, which are
// worth `covered / scale` cents.
pub spec fn is_cap_better(note: Note, covered: Int, scale: Int) -> Bool {
  note.cap is some(cap)
    and cap.units * hundred_percent * scale
      < covered * (hundred_percent - note.discount_percent.units)
}

// The `covered_value` at which the note's two terms give it the same price.
pub fn tie_value(note: Note, cap: Amount) -> Fraction {
  Fraction(Integer.from_int(cap.units).mul_int(hundred_percent), Integer.from_int(note.part_paid()))
}

// The term with the lower price. A tie gives the same shares, and is called the discount.
pub fn better_term(note: Note, covered: Fraction) -> Term {
  claim (result is :cap(_))
    == is_cap_better(note, covered.numerator.value(), covered.denominator.value())
  claim if result is :cap(cap) { note.cap == cap }

  cap = note.cap else return :discount
  if covered.exceeds(tie_value(note, cap)) { :cap(cap) } else { :discount }
}

// On its discount, a note's shares are worth this many cents at the round's price. On its cap,
// they're this part of all the shares that the cap covers.
pub fn stake(note: Note, term: Term) -> Fraction {
  amount = Integer.from_int(note.amount.units)
  match term {
    :discount => Fraction(amount.mul_int(hundred_percent), Integer.from_int(note.part_paid()))
    :cap(cap) => Fraction(amount, Integer.from_int(cap.units))
  }
}

// A cap that's the better term stays so if it covers more.
pub proof fn more_cover_keeps_cap(
  note: Note,
  low: Int,
  low_scale: Int,
  high: Int,
  high_scale: Int,
) {
  require low_scale > 0, high_scale > 0, low * high_scale <= high * low_scale
  claim if is_cap_better(note, low, low_scale) { is_cap_better(note, high, high_scale) }
}
