// Which of its terms a note converts on.
//
// A discount and a cap each give the note a price per share. The round's price and the cap's price
// both depend on the final share count, but their ratio doesn't. That breaks the circle: a note's
// choice can be made before the price or the count is known.
import big { Integer }
import ./fraction { Fraction }
import ./terms { Amount, Note, hundred_percent }

pub type Term = discount | cap(Amount)

// How many times more shares a note's dollar buys on this term than the investor's dollar does.
// `pre_money` is in cents.
fn markup(note: Note, term: Term, pre_money: Integer) -> Fraction {
  match term {
    :discount => Fraction(Integer.from_int(hundred_percent), Integer.from_int(note.part_paid()))
    :cap(cap) => Fraction(pre_money, Integer.from_int(cap.units))
  }
}

// The term with the larger markup. A tie gives the same shares, and is called the discount.
pub fn better_term(note: Note, pre_money: Integer) -> Term {
  cap = note.cap else return :discount
  by_cap = markup(note, :cap(cap), pre_money)
  if by_cap.exceeds(markup(note, :discount, pre_money)) { :cap(cap) } else { :discount }
}

// Whether `numerator / denominator` is the larger of the note's two markups.
pub spec fn is_larger_markup(note: Note, pre_money: Int, numerator: Int, denominator: Int) -> Bool {
  beyond_discount = numerator * note.part_paid() - hundred_percent * denominator
  cap = note.cap else return beyond_discount == 0
  min(beyond_discount, numerator * cap.units - pre_money * denominator) == 0
}

pub fn best_markup(note: Note, pre_money: Integer) -> Fraction {
  claim is_larger_markup(
    note,
    pre_money.value(),
    result.numerator.value(),
    result.denominator.value(),
  )

  markup(note, better_term(note, pre_money), pre_money)
}

pub proof fn rescaling_keeps_markup(
  note: Note,
  pre_money: Int,
  best: Fraction,
  numerator: Int,
  denominator: Int,
) {
  require is_larger_markup(note, pre_money, best.numerator.value(), best.denominator.value())
  require denominator > 0,
    numerator * best.denominator.value() == best.numerator.value() * denominator
  claim is_larger_markup(note, pre_money, numerator, denominator)

  fraction.rescaling_keeps_order(best, numerator, denominator, hundred_percent, note.part_paid())
  if note.cap is some(cap) {
    fraction.rescaling_keeps_order(best, numerator, denominator, pre_money, cap.units)
  }
}
