// `settle` works from values at the round's price, and its claims speak of slices of the company.
// These lemmas show that the two agree.
part of cap_table

// The note's price is the round's, divided by the markup of its term.
spec fn is_priced_by_term(converted: ConvertedNote, covered: Int, round_price: Fraction) -> Bool {
  (cents, shares) = (round_price.numerator.value(), round_price.denominator.value())
  match converted.term {
    :discount =>
      converted.price.has_value(cents * converted.note.part_paid(), shares * hundred_percent)
    :cap(cap) => converted.price.has_value(cents * cap.units * hundred_percent, shares * covered)
  }
}

// The split is the round's solution, and at the price its left-over slices are the existing shares.
spec fn is_solution(terms: Terms, split: Split, existing: Int, price: Fraction) -> Bool {
  post_money = terms.pre_money.units + terms.investor.amount.units
  keeps_promises(split, terms, terms.pre_money.units)
    and split.left_over() > 0
    and existing > 0
    and price.has_value(post_money * split.left_over(), existing * split.whole.value())
}

proof fn notes_follow_split(
  terms: Terms,
  split: Split,
  existing: Int,
  price: Fraction,
  notes: [ConvertedNote],
) {
  require is_solution(terms, split, existing, price), notes.size == terms.notes.size
  require every i in 0..notes.size {
    covered = conversion.exact_covered_value(terms, terms.notes[i], terms.pre_money.units)
    is_best_conversion(notes[i], terms.notes[i], covered, price)
      and is_priced_by_term(notes[i], covered, price)
      and is_most_affordable(notes[i].shares.value(), terms.notes[i].amount, notes[i].price)
  }

  claim every i in 0..notes.size {
    pays_lower_price(notes[i], price, split, existing)
      and is_rounded_down(
        notes[i].shares.value(),
        split.notes[i].value() * existing,
        split.left_over(),
      )
  } by {
    price_follows_split(terms, split, existing, price, notes[i])
    shares_follow_split(
      terms.pre_money.units + terms.investor.amount.units,
      split,
      existing,
      price,
      notes[i],
      split.notes[i].value(),
    )
  }
}

proof fn price_follows_split(
  terms: Terms,
  split: Split,
  existing: Int,
  price: Fraction,
  converted: ConvertedNote,
) {
  spec note = converted.note
  spec post_money = terms.pre_money.units + terms.investor.amount.units
  spec covered = conversion.exact_covered_value(terms, note, terms.pre_money.units)

  require is_solution(terms, split, existing, price)
  require is_best_conversion(converted, note, covered, price)
  require is_priced_by_term(converted, covered, price)

  claim pays_lower_price(converted, price, split, existing)

  spec cap_shares = split.covered_by(note) * existing
  prove split.covered_by(note) * post_money * hundred_percent == covered * split.whole.value()

  // At the round's price, the shares that the cap covers are worth `covered`.
  prove cap_shares * price.numerator.value() * hundred_percent
    == covered * split.left_over() * price.denominator.value()

  if note.cap is some(cap) {
    cap_prices_agree(
      converted.price,
      cap.units,
      note.part_paid(),
      price,
      covered,
      cap_shares,
      split.left_over(),
    )
  }
}

// The shares that a cap covers can be given by their number, `cap_shares / left_over`, or by their
// value, `covered`. Either way the cap has the same price, and beats the discount in the same
// cases.
proof fn cap_prices_agree(
  note_price: Fraction,
  cap: Int,
  part_paid: Int,
  round_price: Fraction,
  covered: Int,
  cap_shares: Int,
  left_over: Int,
) {
  spec (cents, shares) = (round_price.numerator.value(), round_price.denominator.value())

  require cents > 0, left_over > 0
  require cap_shares * cents * hundred_percent == covered * left_over * shares

  spec lead_by_number =
    cents * part_paid * cap_shares - cap * left_over * (shares * hundred_percent)
  spec lead_by_value = covered * part_paid - cap * hundred_percent * hundred_percent
  claim (lead_by_number > 0) == (lead_by_value > 0)
  claim if note_price.has_value(cents * cap * hundred_percent, shares * covered) {
    note_price.has_value(cap * left_over, cap_shares)
  }

  fraction.same_sign(lead_by_number, hundred_percent, lead_by_value, left_over * shares)
}

proof fn shares_follow_split(
  post_money: Int,
  split: Split,
  existing: Int,
  price: Fraction,
  converted: ConvertedNote,
  slices: Int,
) {
  spec note = converted.note
  spec whole = split.whole.value()

  require post_money > 0, whole > 0, existing > 0, split.left_over() > 0
  require price.has_value(post_money * split.left_over(), existing * whole)
  require ownership.gets_better_term(note, slices, post_money, whole, split.covered_by(note))
  require pays_lower_price(converted, price, split, existing)
  require is_most_affordable(converted.shares.value(), note.amount, converted.price)

  claim is_rounded_down(converted.shares.value(), slices * existing, split.left_over())

  spec (cents, shares) = (price.numerator.value(), price.denominator.value())
  spec (amount, left_over) = (note.amount.units, split.left_over())
  spec covered = split.covered_by(note)
  spec paid = note.part_paid()
  if note.cap is some(cap) {
    spec lead =
      cents * paid * (covered * existing) - cap.units * left_over * (shares * hundred_percent)
    spec lead_in_slices = covered * post_money * paid - cap.units * whole * hundred_percent
    spec beyond_discount = slices * post_money * paid - amount * whole * hundred_percent
    spec beyond_cap = slices * cap.units - amount * covered
    fraction.same_sign(lead, whole, lead_in_slices, left_over * shares)
    fraction.same_sign(
      beyond_discount * cap.units - beyond_cap * (post_money * paid),
      1,
      lead_in_slices,
      amount,
    )
    prove if lead > 0 { beyond_cap == 0 } else { beyond_discount == 0 }
  }

  prove converted.price.has_value(amount * left_over, slices * existing) by {
    if converted.term is :cap(cap) {
      prove slices * cap.units == amount * covered
      prove converted.price.has_value(cap.units * left_over, covered * existing)
    } else {
      prove slices * post_money * paid == amount * whole * hundred_percent
      prove cents * paid * (slices * existing) == amount * left_over * (shares * hundred_percent)
      fraction.has_equal_value(
        converted.price,
        cents * paid,
        shares * hundred_percent,
        amount * left_over,
        slices * existing,
      )
    }
  }

  buys_exact_part(
    converted.shares.value(),
    note.amount,
    converted.price,
    slices * existing,
    left_over,
  )
}

// If `top / bottom` shares cost just the amount, it can afford that many, rounded down.
proof fn buys_exact_part(shares: Int, amount: Amount, price: Fraction, top: Int, bottom: Int) {
  require bottom > 0, price.has_value(amount.units * bottom, top)
  require is_most_affordable(shares, amount, price)
  claim is_rounded_down(shares, top, bottom)
}

// The other holdings are rounded down, so only the pool's last share can exceed the exact total.
proof fn total_follows_split(terms: Terms, settled: CapTable) {
  spec (split, price, notes) = (settled.split, settled.price, settled.notes)
  spec (investor, total) = (settled.investor.value(), settled.total.value())
  spec existing = terms.holders.sum(holder => holder.shares)
  spec issued = existing + notes.sum(note => note.shares.value()) + investor
  spec (whole, left_over) = (split.whole.value(), split.left_over())

  require is_solution(terms, split, existing, price), terms.pool_percent < 100
  require notes.size == terms.notes.size
  require every i in 0..notes.size {
    is_rounded_down(notes[i].shares.value(), split.notes[i].value() * existing, left_over)
  }

  require is_most_affordable(investor, terms.investor.amount, price)
  require total == issued + settled.pool.value()
  require is_smallest_pool(settled.pool.value(), total, terms.pool_percent)

  claim is_rounded_down(investor, split.investor.value() * existing, left_over)
  claim (total - 1) * left_over < whole * existing

  buys_exact_part(
    investor,
    terms.investor.amount,
    price,
    split.investor.value() * existing,
    left_over,
  )
  rounded_sum(notes, split.notes, existing, left_over)

  // The shares outside the pool are no more than the split gives.
  prove issued * left_over <= (whole - split.pool.value()) * existing

  spec outside_pool = hundred_percent - terms.pool_percent.units
  mul_monotonic((total - 1) * outside_pool + 1, issued * hundred_percent, left_over)
  prove (whole - split.pool.value()) * existing * hundred_percent == whole * existing * outside_pool
}

proof fn rounded_sum(notes: [ConvertedNote], exact: [Integer], existing: Int, left_over: Int) {
  require notes.size == exact.size
  require every i in 0..notes.size {
    notes[i].shares.value() * left_over <= exact[i].value() * existing
  }

  claim notes.sum(note => note.shares.value()) * left_over
    <= exact.sum(slices => slices.value()) * existing

  if notes.size > 0 { rounded_sum(notes[1..], exact[1..], existing, left_over) }
}

proof fn holders_have_shares(holders: [Holder]) {
  claim holders.sum(holder => holder.shares) >= holders.size
}

proof fn shares_are_not_negative(notes: [ConvertedNote]) {
  require every note in notes { note.shares.value() >= 0 }
  claim notes.sum(note => note.shares.value()) >= 0
}
