// Turns the exact solution into a price and whole shares, or refuses the terms.
import big { Integer }
import ./conversion { Term }
import ./fraction { Fraction }
import ./ownership { Split, keeps_promises }
import ./terms { Amount, Holder, Note, Terms, UnusedShares, hundred_percent }

part proofs/cap_table

// Prices are exact, in cents per share.
pub data CapTable {
  split: Split,
  price: Fraction,
  holders: List<Holder>,
  notes: List<ConvertedNote>,
  investor: Integer,
  unused_pool: UnusedShares,
  new_pool: Integer,
  total: Integer,
}

pub spec fn CapTable.is_sound(self) -> Bool {
  @price.numerator.value() > 0
    and (every note in @notes {
      note.price.numerator.value() > 0 and note.shares.value() >= 0
    })
    and @investor.value() >= 0
    and @new_pool.value() >= 0
    and @total.value() > 0
}

pub data ConvertedNote { note: Note, term: Term, price: Fraction, shares: Integer }

// The promises leave nothing for the existing holders.
pub data Overpromised { split: Split }

// The promises in SPEC.md come first. Then come those about prices, those about whole shares, and
// last the ones that rule out a senseless table or a crash.
pub fn settle(terms: Terms) -> CapTable {
  // Each note converts on whichever of its terms gives it more shares at the final price.
  claim if succeeds {
    result.notes.size == terms.notes.size and every i in 0..terms.notes.size {
      is_best_conversion(result.notes[i], terms.notes[i], terms, result.split, result.price)
    }
  }

  // Existing holders and the unused pool keep exactly the shares they had.
  claim if succeeds {
    result.holders == terms.holders and result.unused_pool == terms.unused_pool
  }

  // All holdings sum to the total.
  claim if succeeds {
    result.total.value()
      == result.holders.sum(holder => holder.shares)
        + result.notes.sum(note => note.shares.value())
        + result.investor.value()
        + result.unused_pool
        + result.new_pool.value()
  }

  // Terms are refused just when their exact solution leaves nothing over.
  claim if fails Overpromised { split } {
    keeps_promises(split, terms, terms.pre_money.units) and split.left_over() <= 0
  }

  claim if succeeds {
    keeps_promises(result.split, terms, terms.pre_money.units) and result.split.left_over() > 0
  }

  // A refusal's figures are those of the same terms with no unused pool.
  claim if fails Overpromised { split } {
    keeps_promises(split, Terms { ..terms, unused_pool: 0 }, terms.pre_money.units)
  }

  // At the price, the existing shares are worth exactly their part of the post-money valuation.
  claim if succeeds {
    terms.existing() * result.price.numerator.value() * result.split.whole.value()
      == (terms.pre_money.units + terms.investor.amount.units) * result.split.left_over()
        * result.price.denominator.value()
  }

  // Whole shares can tie close to a switch, so the exact prices decide which term is reported.
  claim if succeeds {
    every note in result.notes {
      pays_lower_price(note, result.price, result.split, terms.existing())
    }
  }

  // Whatever its terms say, an early backer never pays more for a share than the new investor.
  claim if succeeds {
    every note in result.notes { not note.price.exceeds(result.price) }
  }

  // The notes and the investor get their exact part of the split, rounded down. The slices that are
  // left over stand for the existing shares.
  claim if succeeds {
    split = result.split
    existing = terms.existing()
    is_rounded_down(result.investor.value(), split.investor.value() * existing, split.left_over())
      and every i in 0..terms.notes.size {
        is_rounded_down(
          result.notes[i].shares.value(),
          split.notes[i].value() * existing,
          split.left_over(),
        )
      }
  }

  // The investor gets every whole share that its money pays for.
  claim if succeeds {
    is_most_affordable(result.investor.value(), terms.investor.amount, result.price)
  }

  // However the pool is topped up, a note with a cap isn't shortchanged. To within a share, it owns
  // at least its amount's part of the cap, among the holders, the unused pool and the notes.
  claim if succeeds {
    owned = terms.existing() + result.notes.sum(note => note.shares.value())
    every converted in result.notes { has_its_part_of_cap(converted, owned) }
  }

  // The new pool is the fewest shares that bring both pools to their percentage of the total.
  claim if succeeds {
    is_smallest_new_pool(result.new_pool.value(), result.total.value(), terms)
  }

  // Rounding adds less than one share to the exact total, so it can't dilute the existing holders
  // by more than that.
  claim if succeeds {
    (result.total.value() - 1) * result.split.left_over()
      < result.split.whole.value() * terms.existing()
  }

  // No share is free, and nobody ends up owing shares.
  claim if succeeds { result.is_sound() and terms.pool_percent < 100 }

  // No note converts without the cap that its terms speak of. This follows from Note's `where`,
  // and is claimed so that the rule can't be dropped from there unnoticed.
  claim if succeeds {
    every note in terms.notes {
      if note.cap_excludes_pool { note.cap is not none }
    }
  }

  // Any terms are either solved or refused. The big-number library multiplies by recursion.
  claim terminates
  claim never panics except ["deep recursion"]

  pre_money = Integer.from_int(terms.pre_money.units)
  split = ownership.divide(terms, pre_money)
  if split.is_overpromised() {
    proof ownership.refusal_ignores_unused_pool(terms, pre_money.value(), split, 0)
    fail Overpromised { split }
  }

  proof ownership.pool_is_under_everything(terms, pre_money.value(), split)
  left_over = split.whole.sub(split.promised())
  existing = terms.holders_shares().add_int(terms.unused_pool)
  post_money = pre_money.add_int(terms.investor.amount.units)
  price = Fraction(post_money.mul(left_over), split.whole.mul(existing))

  notes = convert_notes(terms, split, existing, left_over)
  proof notes_follow_split(terms, split, terms.existing(), price, notes)
  proof no_cap_is_shortchanged(terms, split, price, notes)

  investor = shares_bought(terms.investor.amount, price)
  issued = existing.add(fraction.total(notes, note => note.shares)).add(investor)
  proof shares_are_not_negative(notes)
  prove investor.value() >= 0
  new_pool = new_pool_shares(issued, terms)
  proof total_follows_split(terms, split, price, notes, investor.value(), new_pool.value())
  CapTable {
    split,
    price,
    holders: terms.holders,
    notes,
    investor,
    unused_pool: terms.unused_pool,
    new_pool,
    total: issued.add(new_pool),
  }
}

// Unused shares never decide whether a round is refused.
pub proof fn refusal_is_the_same(terms: Terms, unused_pool: UnusedShares) {
  spec other = Terms { ..terms, unused_pool }

  claim if settle(terms) fails Overpromised { .. } { not (settle(other) returns _) }

  if settle(terms) fails Overpromised { split } {
    if settle(other) returns settled {
      ownership.refusal_ignores_unused_pool(terms, terms.pre_money.units, split, unused_pool)
      ownership.solution_is_unique(other, terms.pre_money.units, split, settled.split)
    }
  }
}

// The whole shares that a note would get on one term. The discount comes off the round's price,
// and the cap is divided by the exact shares that it covers in the split.
spec fn shares_on(term: Term, note: Note, terms: Terms, split: Split, price: Fraction) -> Int {
  existing = terms.existing()
  match term {
    :discount => note.amount.units * price.denominator.value() * hundred_percent
      / (price.numerator.value() * (hundred_percent - note.discount_percent.units))
    :cap(cap) =>
      note.amount.units * split.covered_by(note) * existing / (cap.units * split.left_over())
  }
}

// The note converts on one of its own terms, and its other term wouldn't give it more.
spec fn is_best_conversion(
  converted: ConvertedNote,
  note: Note,
  terms: Terms,
  split: Split,
  price: Fraction,
) -> Bool {
  shares = converted.shares.value()
  post_money = terms.pre_money.units + terms.investor.amount.units

  price.numerator.value() > 0
    and split.left_over() > 0
    and converted.note == note
    and (if converted.term is :cap(cap) { note.cap == cap })
    and (converted.term is :cap(_)) == split.favors_cap(note, post_money)
    and shares == shares_on(converted.term, note, terms, split, price)
    and shares >= shares_on(:discount, note, terms, split, price)
    and (if note.cap is some(cap) { shares >= shares_on(:cap(cap), note, terms, split, price) })
}

// The note pays the price of the term that it's said to convert on, which is its cap just when that
// is strictly cheaper. The cap's price is the cap divided by the exact shares that it covers in the
// split, where the slices that are left over stand for the `existing` shares.
spec fn pays_lower_price(
  converted: ConvertedNote,
  round_price: Fraction,
  split: Split,
  existing: Int,
) -> Bool {
  opaque

  note = converted.note
  discount_cents = round_price.numerator.value() * (hundred_percent - note.discount_percent.units)
  discount_shares = round_price.denominator.value() * hundred_percent
  pays_discount =
    converted.term is :discount and converted.price.has_value(discount_cents, discount_shares)
  cap = note.cap else return pays_discount

  cap_cents = cap.units * split.left_over()
  cap_shares = split.covered_by(note) * existing
  if cap_cents * discount_shares < discount_cents * cap_shares {
    converted.term == :cap(cap) and converted.price.has_value(cap_cents, cap_shares)
  } else {
    pays_discount
  }
}

// The amount pays for these shares, and wouldn't pay for one more.
spec fn is_most_affordable(shares: Int, amount: Amount, price: Fraction) -> Bool {
  shares * price.numerator.value()
    <= amount.units * price.denominator.value()
    < (shares + 1) * price.numerator.value()
}

spec fn is_rounded_down(shares: Int, top: Int, bottom: Int) -> Bool {
  shares * bottom <= top < (shares + 1) * bottom
}

spec fn has_its_part_of_cap(converted: ConvertedNote, owned: Int) -> Bool {
  cap = converted.note.cap else return true
  (converted.shares.value() + 1) * cap.units > converted.note.amount.units * owned
}

// With the unused shares, the new pool reaches the percentage of the total. If it has any shares,
// it wouldn't with one fewer.
spec fn is_smallest_new_pool(new_pool: Int, total: Int, terms: Terms) -> Bool {
  (reserved, size) = (terms.unused_pool + new_pool, terms.pool_percent.units)
  new_pool >= 0
    and reserved * hundred_percent >= size * total
    and (new_pool == 0 or (reserved - 1) * hundred_percent < size * (total - 1))
}

// Each note's price is the one at which its money buys just its slices. The `left_over` slices
// stand for the `existing` shares.
fn convert_notes(
  terms: Terms,
  split: Split,
  existing: Integer,
  left_over: Integer,
) -> List<ConvertedNote> {
  proved require keeps_promises(split, terms, terms.pre_money.units)
  proved require existing.value() == terms.existing(), existing.value() > 0
  proved require left_over.value() == split.left_over(), left_over.value() > 0
  claim result.size == terms.notes.size
  claim every i in 0..result.size { is_read_from_split(result[i], terms, split, i) }

  proof ownership.parts_are_not_negative(terms, terms.pre_money.units, split)
  post_money = Integer.from_int(terms.pre_money.units).add_int(terms.investor.amount.units)
  var notes = List<ConvertedNote>()
  for at, note in terms.notes {
    invariant notes.size == at

    price = Fraction(left_over.mul_int(note.amount.units), split.notes[at].mul(existing))
    shares = shares_bought(note.amount, price)
    notes.push(ConvertedNote { note, term: split.term_of(note, post_money), price, shares })
  }

  notes
}

fn shares_bought(amount: Amount, price: Fraction) -> Integer {
  require price.numerator.sign() > 0
  claim is_most_affordable(result.value(), amount, price)
  claim result.value() == amount.units * price.denominator.value() / price.numerator.value()

  Fraction(price.denominator.mul_int(amount.units), price.numerator).floor()
}

// The new pool is sized from the others' rounded shares, so that the percentage holds in the final
// table. `issued` includes the unused shares.
fn new_pool_shares(issued: Integer, terms: Terms) -> Integer {
  require terms.pool_percent < 100
  claim is_smallest_new_pool(result.value(), issued.value() + result.value(), terms)

  size = terms.pool_percent.units
  missing = issued.mul_int(size).sub(Integer.from_int(terms.unused_pool).mul_int(hundred_percent))
  if missing.sign() <= 0 { return Integer.from_int(0) }
  Fraction(missing, Integer.from_int(hundred_percent - size)).ceiling()
}
