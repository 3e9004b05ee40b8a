// `settle` reads each price and holding off the split. These lemmas show that they're the ones that
// the terms promise.
part of cap_table

// The split is the round's solution, and at the price its left-over slices are the existing shares.
spec fn is_solution(terms: Terms, split: Split, existing: Int, price: Fraction) -> Bool {
  post_money = terms.pre_money.units + terms.investor.amount.units
  keeps_promises(split, terms, terms.pre_money.units)
    and split.left_over() > 0
    and existing == terms.existing()
    and existing > 0
    and price.has_value(post_money * split.left_over(), existing * split.whole.value())
}

// The note is on the term that the split favors, at the price that buys just its slices.
spec fn is_read_from_split(converted: ConvertedNote, terms: Terms, split: Split, at: Int) -> Bool {
  opaque

  note = converted.note
  post_money = terms.pre_money.units + terms.investor.amount.units
  existing = terms.existing()

  0 <= at < min(terms.notes.size, split.notes.size)
    and note == terms.notes[at]
    and (converted.term is :cap(_)) == split.favors_cap(note, post_money)
    and (if converted.term is :cap(cap) { note.cap == cap })
    and converted.price.numerator.value() == note.amount.units * split.left_over()
    and converted.price.denominator.value() == split.notes[at].value() * existing
    and is_most_affordable(converted.shares.value(), note.amount, converted.price)
}

spec fn is_no_higher(price: Fraction, other: Fraction) -> Bool {
  price.numerator.value() * other.denominator.value()
    <= other.numerator.value() * price.denominator.value()
}

proof fn notes_follow_split(
  terms: Terms,
  split: Split,
  existing: Int,
  price: Fraction,
  notes: [ConvertedNote],
) {
  require is_solution(terms, split, existing, price), notes.size == terms.notes.size
  require every i in 0..notes.size { is_read_from_split(notes[i], terms, split, i) }

  claim every i in 0..notes.size {
    is_best_conversion(notes[i], terms.notes[i], terms, split, price)
      and pays_lower_price(notes[i], price, split, existing)
      and is_no_higher(notes[i].price, price)
      and notes[i].price.numerator.value() > 0
      and notes[i].shares.value() >= 0
      and is_rounded_down(
        notes[i].shares.value(),
        split.notes[i].value() * existing,
        split.left_over(),
      )
  } by {
    price_follows_split(terms, split, existing, price, notes[i], i)
    shares_follow_split(terms, split, existing, price, notes[i], i)
  }
}

// The note's slices are just what its money buys on its term, and no fewer than on the other.
proof fn term_gives_slices(note: Note, slices: Int, post_money: Int, split: Split) {
  spec (amount, whole, covered) = (note.amount.units, split.whole.value(), split.covered_by(note))
  spec beyond_discount = slices * post_money * note.part_paid() - amount * whole * hundred_percent

  require post_money > 0,
    whole > 0,
    ownership.gets_better_term(note, slices, post_money, whole, covered)

  claim slices > 0 and beyond_discount >= 0
  claim if not split.favors_cap(note, post_money) { beyond_discount == 0 }
  claim if note.cap is some(cap) and split.favors_cap(note, post_money) {
    slices * cap.units == amount * covered
  }

  if note.cap is some(cap) {
    spec beyond_cap = slices * cap.units - amount * covered
    fraction.same_sign(
      beyond_discount * cap.units - beyond_cap * (post_money * note.part_paid()),
      1,
      covered * post_money * note.part_paid() - cap.units * hundred_percent * whole,
      amount,
    )
  }
}

// The note's exact shares, `slices * existing / left_over`, are no fewer than its discount buys.
proof fn discount_buys_no_more(
  note: Note,
  slices: Int,
  post_money: Int,
  split: Split,
  existing: Int,
  price: Fraction,
) {
  spec (cents, shares) = (price.numerator.value(), price.denominator.value())
  spec (amount, whole, left_over) = (note.amount.units, split.whole.value(), split.left_over())
  spec lead =
    slices * existing * (cents * note.part_paid()) - amount * shares * hundred_percent * left_over

  require post_money > 0, whole > 0, left_over > 0, existing > 0
  require ownership.gets_better_term(note, slices, post_money, whole, split.covered_by(note))
  require price.has_value(post_money * left_over, existing * whole)

  claim cents > 0 and lead >= 0
  claim if not split.favors_cap(note, post_money) { lead == 0 }

  term_gives_slices(note, slices, post_money, split)
  fraction.same_sign(
    lead,
    whole,
    slices * post_money * note.part_paid() - amount * whole * hundred_percent,
    left_over * shares,
  )
}

proof fn price_follows_split(
  terms: Terms,
  split: Split,
  existing: Int,
  price: Fraction,
  converted: ConvertedNote,
  at: Int,
) {
  require is_solution(terms, split, existing, price),
    is_read_from_split(converted, terms, split, at)
  claim pays_lower_price(converted, price, split, existing)
  claim converted.price.numerator.value() > 0 and is_no_higher(converted.price, price)

  spec (note, slices) = (converted.note, split.notes[at].value())
  spec post_money = terms.pre_money.units + terms.investor.amount.units
  spec (cents, shares) = (price.numerator.value(), price.denominator.value())
  spec (whole, left_over, covered) =
    (split.whole.value(), split.left_over(), split.covered_by(note))
  spec paid = note.part_paid()
  term_gives_slices(note, slices, post_money, split)
  discount_buys_no_more(note, slices, post_money, split, existing, price)
  if note.cap is some(cap) {
    fraction.same_sign(
      cents * paid * (covered * existing) - cap.units * left_over * (shares * hundred_percent),
      whole,
      covered * post_money * paid - cap.units * hundred_percent * whole,
      left_over * shares,
    )
    prove if converted.term is :cap(_) {
      converted.price.has_value(cap.units * left_over, covered * existing)
    }
  }
}

proof fn shares_follow_split(
  terms: Terms,
  split: Split,
  existing: Int,
  price: Fraction,
  converted: ConvertedNote,
  at: Int,
) {
  require is_solution(terms, split, existing, price),
    is_read_from_split(converted, terms, split, at)
  claim is_best_conversion(converted, terms.notes[at], terms, split, price)
  claim is_rounded_down(
    converted.shares.value(),
    split.notes[at].value() * existing,
    split.left_over(),
  )
  claim converted.shares.value() >= 0

  spec (note, slices) = (converted.note, split.notes[at].value())
  spec post_money = terms.pre_money.units + terms.investor.amount.units
  spec (amount, left_over, covered) = (note.amount.units, split.left_over(), split.covered_by(note))
  term_gives_slices(note, slices, post_money, split)
  discount_buys_no_more(note, slices, post_money, split, existing, price)
  buys_exact_part(
    converted.shares.value(),
    note.amount,
    converted.price,
    slices * existing,
    left_over,
  )
  prove converted.shares.value() == slices * existing / left_over
  fraction.rounding_keeps_order(
    amount * price.denominator.value() * hundred_percent,
    price.numerator.value() * note.part_paid(),
    slices * existing,
    left_over,
  )
  if note.cap is some(cap) {
    ownership.parts_are_not_negative(terms, terms.pre_money.units, split)
    fraction.same_sign(
      slices * existing * (cap.units * left_over) - amount * covered * existing * left_over,
      1,
      slices * cap.units - amount * covered,
      existing * left_over,
    )
    fraction.rounding_keeps_order(
      amount * covered * existing,
      cap.units * left_over,
      slices * existing,
      left_over,
    )
  }
}

// If `top / bottom` shares cost just the amount, it can afford that many, rounded down.
proof fn buys_exact_part(shares: Int, amount: Amount, price: Fraction, top: Int, bottom: Int) {
  require bottom > 0, price.has_value(amount.units * bottom, top)
  require is_most_affordable(shares, amount, price)
  claim is_rounded_down(shares, top, bottom)
}

// The other holdings are rounded down, so only the pool's last share can exceed the exact total.
proof fn total_follows_split(
  terms: Terms,
  split: Split,
  price: Fraction,
  notes: [ConvertedNote],
  investor: Int,
  new_pool: Int,
) {
  spec existing = terms.existing()
  spec issued = existing + notes.sum(note => note.shares.value()) + investor
  spec total = issued + new_pool
  spec (whole, left_over) = (split.whole.value(), split.left_over())

  require is_solution(terms, split, existing, price), terms.pool_percent < 100
  require notes.size == terms.notes.size
  require every i in 0..notes.size { is_read_from_split(notes[i], terms, split, i) }
  require is_most_affordable(investor, terms.investor.amount, price)
  require is_smallest_new_pool(new_pool, total, terms)

  claim is_rounded_down(investor, split.investor.value() * existing, left_over)
  claim (total - 1) * left_over < whole * existing

  buys_exact_part(
    investor,
    terms.investor.amount,
    price,
    split.investor.value() * existing,
    left_over,
  )
  notes_follow_split(terms, split, existing, price, notes)
  rounded_sum(notes, split.notes, existing, left_over)

  // The shares outside the pool are no more than the split gives.
  prove issued * left_over <= (whole - split.new_pool.value()) * existing

  // If there's a new share, the others and the unused ones leave the pool short without it.
  spec unused = terms.unused_pool
  spec outside_pool = hundred_percent - terms.pool_percent.units
  ownership.parts_are_not_negative(terms, terms.pre_money.units, split)
  if new_pool > 0 {
    prove (total - 1) * outside_pool * left_over < (issued - unused) * hundred_percent * left_over
    prove ((whole - split.new_pool.value()) * existing - unused * left_over) * hundred_percent
      <= whole * existing * outside_pool
  }
}

proof fn no_cap_is_shortchanged(
  terms: Terms,
  split: Split,
  price: Fraction,
  notes: [ConvertedNote],
) {
  spec (existing, left_over) = (terms.existing(), split.left_over())
  spec owned = existing + notes.sum(note => note.shares.value())

  require is_solution(terms, split, existing, price), notes.size == terms.notes.size
  require every i in 0..notes.size { is_read_from_split(notes[i], terms, split, i) }

  claim every i in 0..notes.size { has_its_part_of_cap(notes[i], owned) }

  notes_follow_split(terms, split, existing, price, notes)
  rounded_sum(notes, split.notes, existing, left_over)
  spec before_pool = split.whole.value() - split.investor.value() - split.new_pool.value()
  prove every i in 0..notes.size { has_its_part_of_cap(notes[i], owned) } by {
    spec (note, slices) = (terms.notes[i], split.notes[i].value())
    if note.cap is some(cap) {
      spec (amount, one_more) = (note.amount.units, notes[i].shares.value() + 1)
      mul_monotonic(before_pool, split.covered_by(note), amount)
      mul_monotonic(amount * before_pool, slices * cap.units, existing)
      mul_monotonic(owned * left_over, before_pool * existing, amount)
      mul_monotonic(slices * existing + 1, one_more * left_over, cap.units)
      prove one_more * cap.units * left_over > amount * owned * left_over
    }
  }
}

proof fn rounded_sum(notes: [ConvertedNote], exact: [Integer], existing: Int, left_over: Int) {
  require notes.size == exact.size
  require every i in 0..notes.size {
    notes[i].shares.value() * left_over <= exact[i].value() * existing
  }

  claim notes.sum(note => note.shares.value()) * left_over
    <= exact.sum(slices => slices.value()) * existing

  if notes.size > 0 { rounded_sum(notes[1..], exact[1..], existing, left_over) }
}

proof fn shares_are_not_negative(notes: [ConvertedNote]) {
  require every note in notes { note.shares.value() >= 0 }
  claim notes.sum(note => note.shares.value()) >= 0
}
