// `settle` reads each price and holding off the split. These lemmas show that they're the ones that
// the terms promise.
part of cap_table

// The split is the round's solution, and at the price its left-over slices are the existing shares.
spec fn is_solution(terms: Terms, split: Split, existing: Int, price: Fraction) -> Bool {
  post_money = terms.pre_money.units + terms.investor.amount.units
  keeps_promises(split, terms, terms.pre_money.units)
    and split.left_over() > 0
    and existing > 0
    and price.has_value(post_money * split.left_over(), existing * split.whole.value())
}

// The note is on the term that the split favors, at the price that buys just its slices.
spec fn is_read_from_split(converted: ConvertedNote, terms: Terms, split: Split, at: Int) -> Bool {
  note = converted.note
  post_money = terms.pre_money.units + terms.investor.amount.units
  existing = terms.existing()

  0 <= at < min(terms.notes.size, split.notes.size)
    and note == terms.notes[at]
    and (converted.term is :cap(_)) == split.favors_cap(note, post_money)
    and (if converted.term is :cap(cap) { note.cap == cap })
    and converted.price.numerator.value() == note.amount.units * split.left_over()
    and converted.price.denominator.value() == split.notes[at].value() * existing
    and is_most_affordable(converted.shares.value(), note.amount, converted.price)
}

proof fn notes_follow_split(
  terms: Terms,
  split: Split,
  existing: Int,
  price: Fraction,
  notes: [ConvertedNote],
) {
  require is_solution(terms, split, existing, price), notes.size == terms.notes.size
  require every i in 0..notes.size { is_read_from_split(notes[i], terms, split, i) }

  claim every i in 0..notes.size {
    is_best_conversion(notes[i], terms.notes[i], terms, split, price)
      and pays_lower_price(notes[i], price, split, existing)
      and is_rounded_down(
        notes[i].shares.value(),
        split.notes[i].value() * existing,
        split.left_over(),
      )
  }
}

// If `top / bottom` shares cost just the amount, it can afford that many, rounded down.
proof fn buys_exact_part(shares: Int, amount: Amount, price: Fraction, top: Int, bottom: Int) {
  require bottom > 0, price.has_value(amount.units * bottom, top)
  require is_most_affordable(shares, amount, price)
  claim is_rounded_down(shares, top, bottom)
}

// The other holdings are rounded down, so only the pool's last share can exceed the exact total.
proof fn total_follows_split(terms: Terms, settled: CapTable) {
  spec (split, price, notes) = (settled.split, settled.price, settled.notes)
  spec (investor, total) = (settled.investor.value(), settled.total.value())
  spec existing = terms.existing()
  spec issued = existing + notes.sum(note => note.shares.value()) + investor
  spec (whole, left_over) = (split.whole.value(), split.left_over())

  require is_solution(terms, split, existing, price), terms.pool_percent < 100
  require notes.size == terms.notes.size
  require every i in 0..notes.size {
    is_rounded_down(notes[i].shares.value(), split.notes[i].value() * existing, left_over)
  }

  require is_most_affordable(investor, terms.investor.amount, price)
  require total == issued + settled.pool.value()
  require is_smallest_pool(settled.pool.value(), total, terms)

  claim is_rounded_down(investor, split.investor.value() * existing, left_over)
  claim (total - 1) * left_over < whole * existing

  buys_exact_part(
    investor,
    terms.investor.amount,
    price,
    split.investor.value() * existing,
    left_over,
  )
  rounded_sum(notes, split.notes, existing, left_over)

  // The shares outside the pool are no more than the split gives.
  prove issued * left_over <= (whole - split.pool.value()) * existing

  spec outside_pool = hundred_percent - terms.pool_percent.units
  mul_monotonic((total - 1) * outside_pool + 1, issued * hundred_percent, left_over)
  prove (whole - split.pool.value()) * existing * hundred_percent == whole * existing * outside_pool
}

proof fn rounded_sum(notes: [ConvertedNote], exact: [Integer], existing: Int, left_over: Int) {
  require notes.size == exact.size
  require every i in 0..notes.size {
    notes[i].shares.value() * left_over <= exact[i].value() * existing
  }

  claim notes.sum(note => note.shares.value()) * left_over
    <= exact.sum(slices => slices.value()) * existing

  if notes.size > 0 { rounded_sum(notes[1..], exact[1..], existing, left_over) }
}

proof fn shares_are_not_negative(notes: [ConvertedNote]) {
  require every note in notes { note.shares.value() >= 0 }
  claim notes.sum(note => note.shares.value()) >= 0
}
