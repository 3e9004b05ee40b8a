// The steps that `divide` needs, and then some bounds on the parts of any solution.
part of ownership

// A cap favors the same term whether what it covers is given in cents or in slices, and a stake in
// those slices is a whole number of them.
proof fn cap_covers_slices(
  note: Note,
  pre_money: Int,
  new_pool: Fraction,
  common: Int,
  stake_denominator: Int,
  covered: Int,
) {
  spec scale = new_pool.denominator.value()
  spec cents = pre_money * scale
    - if note.cap_excludes_pool { new_pool.numerator.value() } else { 0 }

  require common > 0,
    stake_denominator > 0,
    common % stake_denominator == 0,
    covered == common * cents

  claim covered % stake_denominator == 0 and common * scale % stake_denominator == 0
  claim conversion.is_cap_better(note, covered, common * scale)
    == if note.cap_excludes_pool {
      conversion.is_cap_better(note, cents, scale)
    } else {
      conversion.is_cap_better(note, pre_money, 1)
    }

  fraction.multiple_is_divisible(common, stake_denominator, cents)
  fraction.multiple_is_divisible(common, stake_denominator, scale)
}

proof fn chosen_term_is_better(
  note: Note,
  term: Term,
  slices: Int,
  post_money: Int,
  slices_per_cent: Int,
  covered: Int,
) {
  spec (amount, paid) = (note.amount.units, note.part_paid())

  require post_money > 0,
    (term is :cap(_)) == conversion.is_cap_better(note, covered, slices_per_cent)
  require match term {
    :discount => slices * paid == amount * hundred_percent * slices_per_cent
    :cap(cap) => note.cap == cap and slices * cap.units == amount * covered
  }

  claim gets_better_term(note, slices, post_money, slices_per_cent * post_money, covered)
}

// The new pool is never more than the whole percentage. It's all of that if there are no unused
// shares, or if nothing is left over for them.
pub proof fn pool_is_within_percentage(terms: Terms, whole: Int, new_pool: Int, left_over: Int) {
  require whole > 0, is_topped_up(terms, whole, new_pool, left_over)
  claim 0 <= new_pool * hundred_percent <= terms.pool_percent.units * whole
  claim if terms.unused_pool == 0 or left_over <= 0 {
    new_pool * hundred_percent == terms.pool_percent.units * whole
  }

  terms.has_holders()
}

pub proof fn parts_are_not_negative(terms: Terms, pre_money: Int, split: Split) {
  require pre_money > 0, keeps_promises(split, terms, pre_money)
  claim split.investor.value() >= 0 and split.new_pool.value() >= 0
  claim every i in 0..split.notes.size { split.notes[i].value() > 0 } by {
    note_gets_something(
      terms.notes[i],
      split.notes[i].value(),
      pre_money + terms.investor.amount.units,
      split,
    )
  }

  claim split.notes.sum(slices => slices.value()) >= 0
}

// However many unused shares there are, a pool of 100% leaves nothing over.
pub proof fn pool_is_under_everything(terms: Terms, pre_money: Int, split: Split) {
  require pre_money > 0, keeps_promises(split, terms, pre_money), split.left_over() > 0
  claim terms.pool_percent < 100

  parts_are_not_negative(terms, pre_money, split)
  mul_monotonic(terms.unused_pool + 1, terms.existing(), split.left_over())
  mul_monotonic(split.new_pool.value() + split.left_over(), split.whole.value(), terms.existing())
  prove terms.pool_percent.units * (split.whole.value() * terms.existing())
    < hundred_percent * (split.whole.value() * terms.existing())
}

proof fn note_gets_something(note: Note, slices: Int, post_money: Int, split: Split) {
  require post_money > 0, split.whole.value() > 0
  require gets_better_term(note, slices, post_money, split.whole.value(), split.covered_by(note))
  claim slices > 0
}
