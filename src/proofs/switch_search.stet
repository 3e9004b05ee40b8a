// One valuation settles a note's term at all the lower ones, or else at all the higher.
part of switch_search

// The least and the most of the company that a note's cap leaves out, besides the investor's part.
spec fn least_excluded(terms: Terms, note: Note) -> Int {
  if terms.unused_pool == 0 { most_excluded(terms, note) } else { 0 }
}

spec fn most_excluded(terms: Terms, note: Note) -> Int {
  if note.cap_excludes_pool { terms.pool_percent.units } else { 0 }
}

// What a cap that leaves out a fixed part of the company covers, in millionths of a cent.
spec fn covered_with_fixed_pool(terms: Terms, excluded: Int, pre_money: Int) -> Int {
  pre_money * hundred_percent - excluded * (pre_money + terms.investor.amount.units)
}

proof fn fixed_pool_bounds_term(
  terms: Terms,
  note: Note,
  excluded: Int,
  pre_money: Int,
  split: Split,
) {
  spec post_money = pre_money + terms.investor.amount.units
  spec fixed = covered_with_fixed_pool(terms, excluded, pre_money)
  spec is_on_cap = conversion.is_cap_better(note, fixed, hundred_percent)

  require pre_money > 0, keeps_promises(split, terms, pre_money)

  claim if excluded <= least_excluded(terms, note) and not is_on_cap {
    not split.favors_cap(note, post_money)
  }

  claim if excluded >= most_excluded(terms, note) and is_on_cap {
    split.favors_cap(note, post_money)
  }

  spec whole = split.whole.value()
  spec left_out = if note.cap_excludes_pool { split.new_pool.value() } else { 0 }
  spec covered = split.covered_by(note) * post_money
  ownership.pool_is_within_percentage(terms, whole, split.new_pool.value(), split.left_over())
  spec lead = excluded * whole - left_out * hundred_percent
  prove covered * hundred_percent - fixed * whole == lead * post_money
  if excluded <= least_excluded(terms, note) {
    prove lead <= 0
    conversion.more_cover_keeps_cap(note, covered, whole, fixed, hundred_percent)
  }

  // The same holds the other way around.
  if excluded >= most_excluded(terms, note) {
    prove lead >= 0
    conversion.more_cover_keeps_cap(note, fixed, hundred_percent, covered, whole)
  }
}

proof fn fixed_pool_bounds_switch(terms: Terms, note: Note, cap: Amount, excluded: Int, last: Int) {
  spec slope = (hundred_percent - excluded) * note.part_paid()
  spec offset = terms.investor.amount.units * (excluded * note.part_paid())
  spec tie = cap.units * hundred_percent * hundred_percent + offset

  require note.cap == cap, 0 <= excluded < hundred_percent, 0 <= tie - last * slope < slope

  claim last > 0
  claim if excluded <= least_excluded(terms, note) { takes_discount_up_to(terms, note, last) }
  claim if excluded >= most_excluded(terms, note) { takes_cap_above(terms, note, last) }

  prove offset >= 0 and 0 < slope <= hundred_percent * hundred_percent
  prove last > 0
  if excluded <= least_excluded(terms, note) {
    prove every pre_money in 1..=last {
      every split: Split {
        if keeps_promises(split, terms, pre_money) {
          not split.favors_cap(note, pre_money + terms.investor.amount.units)
        }
      }
    } by {
      if keeps_promises(split, terms, pre_money) {
        fixed_pool_bounds_term(terms, note, excluded, pre_money, split)
      }
    }
  }

  if excluded >= most_excluded(terms, note) {
    prove every pre_money: Int {
      every split: Split {
        if pre_money > last and keeps_promises(split, terms, pre_money) {
          split.favors_cap(note, pre_money + terms.investor.amount.units)
        }
      }
    } by {
      if pre_money > last and keeps_promises(split, terms, pre_money) {
        fixed_pool_bounds_term(terms, note, excluded, pre_money, split)
      }
    }
  }
}

// The trial's pool is the one at which the note's terms tie. If that's too much, the note is on its
// cap from that valuation up. If it isn't, the note is on its discount from there down.
proof fn tie_decides_term(
  terms: Terms,
  note: Note,
  cap: Amount,
  tied: Trial,
  pre_money: Int,
  split: Split,
) {
  spec post_money = pre_money + terms.investor.amount.units

  require terms.pool_percent < 100, note.cap == cap, note.cap_excludes_pool, tied.pays_notes(terms)
  require tied.before_pool() * note.part_paid() == cap.units * hundred_percent * tied.scale
  require pre_money > 0, keeps_promises(split, terms, pre_money)

  claim if tied.has_too_much(terms) and pre_money >= tied.pre_money {
    split.favors_cap(note, post_money)
  }

  claim if not tied.has_too_much(terms) and pre_money <= tied.pre_money {
    not split.favors_cap(note, post_money)
  }

  spec solved = trial.of_split(split, terms, pre_money)
  trial.split_is_trial(split, terms, pre_money)
  prove solved.before_pool() == split.covered_by(note) * post_money
  fraction.same_sign(
    solved.before_pool() * tied.scale - tied.before_pool() * solved.scale,
    note.part_paid(),
    solved.before_pool() * note.part_paid() - cap.units * hundred_percent * solved.scale,
    tied.scale,
  )
  if tied.has_too_much(terms) and pre_money >= tied.pre_money {
    trial.covered_value_grows(terms, tied, solved)
  }

  if not tied.has_too_much(terms) and pre_money <= tied.pre_money {
    trial.covered_value_grows(terms, solved, tied)
  }
}

// One step of `last_with_top_up`.
proof fn held_terms_show_side(
  terms: Terms,
  note: Note,
  cap: Amount,
  solver: Solver,
  safes: Total,
  valuation: Int,
  new_pool: Fraction,
) {
  spec (paid, scale) = (note.part_paid(), new_pool.denominator.value())
  spec is_on_cap =
    conversion.is_cap_better(note, valuation * scale - new_pool.numerator.value(), scale)

  require terms.pool_percent < 100, note.cap == cap, note.cap_excludes_pool, solver.is_for(terms)
  require solver.stakes.add_up_to(safes, :safe, cap.units * hundred_percent, paid),
    safes.on_cap.value() >= 0
  require valuation > 0, solver.is_top_up_given(terms, valuation, safes, new_pool)

  claim if is_on_cap {
    takes_cap_above(terms, note, valuation - 1)
  } else {
    takes_discount_up_to(terms, note, valuation)
  }

  spec pool_at_tie = valuation * paid - cap.units * hundred_percent
  spec tied = solver.stakes.trial(valuation, pool_at_tie, paid)
  top_up.held_terms_show_excess(solver, terms, valuation, safes, new_pool, pool_at_tie, paid)
  if is_on_cap {
    prove every pre_money: Int {
      every split: Split {
        if pre_money > valuation - 1 and keeps_promises(split, terms, pre_money) {
          split.favors_cap(note, pre_money + terms.investor.amount.units)
        }
      }
    } by {
      if pre_money >= valuation and keeps_promises(split, terms, pre_money) {
        tie_decides_term(terms, note, cap, tied, pre_money, split)
      }
    }
  } else {
    prove every pre_money in 1..=valuation {
      every split: Split {
        if keeps_promises(split, terms, pre_money) {
          not split.favors_cap(note, pre_money + terms.investor.amount.units)
        }
      }
    } by {
      if keeps_promises(split, terms, pre_money) {
        tie_decides_term(terms, note, cap, tied, pre_money, split)
      }
    }
  }
}
