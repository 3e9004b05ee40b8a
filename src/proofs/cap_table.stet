// `settle` works from values at the round's price, and its claims speak of slices of the company.
// These lemmas show that the two agree.
part of cap_table

// The note's price is the round's, divided by the markup of its term.
spec fn is_priced_by_term(converted: ConvertedNote, covered: Int, round_price: Fraction) -> Bool {
  (cents, shares) = (round_price.numerator.value(), round_price.denominator.value())
  match converted.term {
    :discount =>
      converted.price.has_value(cents * converted.note.part_paid(), shares * hundred_percent)
    :cap(cap) => converted.price.has_value(cents * cap.units * hundred_percent, shares * covered)
  }
}

proof fn price_follows_from_split(
  terms: Terms,
  split: Split,
  existing: Int,
  price: Fraction,
  converted: ConvertedNote,
) {
  spec note = converted.note
  spec post_money = terms.pre_money.units + terms.investor.amount.units
  spec covered = conversion.exact_covered_value(terms, note, terms.pre_money.units)

  require keeps_promises(split, terms, terms.pre_money.units), split.left_over() > 0
  require price.has_value(post_money * split.left_over(), existing * split.whole.value())
  require is_best_conversion(converted, note, covered, price)
  require is_priced_by_term(converted, covered, price)

  claim pays_lower_price(converted, price, split, existing)

  spec (cents, shares) = (price.numerator.value(), price.denominator.value())
  spec cap_shares = split.covered_by(note) * existing
  prove split.covered_by(note) * post_money * hundred_percent == covered * split.whole.value()
  prove cap_shares * cents * hundred_percent == covered * split.left_over() * shares

  if note.cap is some(cap) {
    cap_prices_agree(
      converted.price,
      cap.units,
      note.part_paid(),
      price,
      covered,
      cap_shares,
      split.left_over(),
    )
  }
}

// The shares that a cap covers can be given by their number, `cap_shares / left_over`, or by their
// value, `covered`. Either way the cap has the same price, and beats the discount in the same
// cases.
proof fn cap_prices_agree(
  note_price: Fraction,
  cap: Int,
  part_paid: Int,
  round_price: Fraction,
  covered: Int,
  cap_shares: Int,
  left_over: Int,
) {
  spec (cents, shares) = (round_price.numerator.value(), round_price.denominator.value())

  require cents > 0, left_over > 0
  require cap_shares * cents * hundred_percent == covered * left_over * shares

  spec lead_by_number =
    cents * part_paid * cap_shares - cap * left_over * (shares * hundred_percent)
  spec lead_by_value = covered * part_paid - cap * hundred_percent * hundred_percent
  claim (lead_by_number > 0) == (lead_by_value > 0)
  claim if note_price.has_value(cents * cap * hundred_percent, shares * covered) {
    note_price.has_value(cap * left_over, cap_shares)
  }

  prove lead_by_number * hundred_percent == lead_by_value * (left_over * shares)
}
