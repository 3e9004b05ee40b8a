// The solver works out the new pool with the SAFEs held to some terms. These lemmas show when
// that's the true one. In them, a new pool is worth `new_pool / scale` cents.
part of top_up

// The surplus is the larger of two straight lines in the new pool, and both of them rise.
proof fn surplus_is_larger_line(
  solver: Solver,
  terms: Terms,
  pre_money: Int,
  safes: Total,
  new_pool: Int,
  scale: Int,
) {
  spec weight = solver.stakes.common.value() * terms.existing()
  spec beyond_target = new_pool * hundred_percent - target_value(terms, pre_money) * scale
  spec beyond_gap = new_pool * (solver.closed_per_cent(terms, safes) * hundred_percent)
    - solver.gap(terms, pre_money, safes) * scale

  require solver.is_for(terms), safes.on_cap.value() >= 0

  claim weight > 0 and solver.closed_per_cent(terms, safes) > 0
  claim solver.surplus(terms, pre_money, safes, new_pool, scale)
    == max(beyond_target * weight, beyond_gap)

  spec left_over = solver.left_over(pre_money, safes, new_pool, scale)
  prove solver.surplus(terms, pre_money, safes, new_pool, scale)
    == beyond_target * weight + max(left_over, 0) * terms.unused_pool * hundred_percent
  prove beyond_gap == beyond_target * weight + left_over * terms.unused_pool * hundred_percent
}

spec fn Solver.closed_per_cent(self, terms: Terms, safes: Total) -> Int {
  @stakes.common.value() * @holders.value() + safes.on_cap.value() * terms.unused_pool
}

spec fn Solver.gap(self, terms: Terms, pre_money: Int, safes: Total) -> Int {
  target_value(terms, pre_money) * @stakes.common.value() * terms.existing()
    - @left_over(pre_money, safes, 0, 1) * terms.unused_pool * hundred_percent
}

spec fn target_value(terms: Terms, pre_money: Int) -> Int {
  (pre_money + terms.investor.amount.units) * terms.pool_percent.units
}

spec fn Solver.is_too_much(
  self,
  terms: Terms,
  pre_money: Int,
  safes: Total,
  new_pool: Int,
  scale: Int,
) -> Bool {
  new_pool > 0 and @surplus(terms, pre_money, safes, new_pool, scale) > 0
}

// The three answers that `value_given` chooses among.
proof fn larger_line_is_zero(
  solver: Solver,
  terms: Terms,
  pre_money: Int,
  safes: Total,
  left_over: Int,
  gap: Int,
  closed_per_cent: Int,
) {
  spec target = target_value(terms, pre_money)
  spec scale = closed_per_cent * hundred_percent

  require solver.is_for(terms), safes.on_cap.value() >= 0, pre_money > 0
  require left_over == solver.left_over(pre_money, safes, 0, 1)
  require gap
    == target * solver.stakes.common.value() * (solver.holders.value() + terms.unused_pool)
      - left_over * terms.unused_pool * hundred_percent
  require closed_per_cent == solver.closed_per_cent(terms, safes)

  claim scale > 0 and target >= 0
  claim if gap <= 0 { solver.surplus(terms, pre_money, safes, 0, 1) >= 0 }
  claim if gap * hundred_percent > target * scale {
    solver.surplus(terms, pre_money, safes, target, hundred_percent) == 0
  }

  claim if gap * hundred_percent <= target * scale {
    solver.surplus(terms, pre_money, safes, gap, scale) == 0
  }

  surplus_is_larger_line(solver, terms, pre_money, safes, target, hundred_percent)
  surplus_is_larger_line(solver, terms, pre_money, safes, gap, scale)
}

// How two pools compare with each other follows from how they compare with `top / bottom`.
proof fn line_rises(first: Fraction, new_pool: Int, scale: Int, top: Int, bottom: Int) {
  spec (first_pool, first_scale) = (first.numerator.value(), first.denominator.value())
  spec lead = new_pool * first_scale - first_pool * scale
  spec (at_first, at_second) =
    (first_pool * bottom - top * first_scale, new_pool * bottom - top * scale)

  require scale > 0, bottom > 0

  claim if lead > 0 and at_first >= 0 { at_second > 0 }
  claim if lead <= 0 and at_first <= 0 { at_second <= 0 }
}

// A pool is too much just when it's more than the one that `value_given` finds.
proof fn more_is_too_much(
  solver: Solver,
  terms: Terms,
  pre_money: Int,
  safes: Total,
  found: Fraction,
  new_pool: Int,
  scale: Int,
) {
  require solver.is_for(terms), safes.on_cap.value() >= 0, scale > 0
  require solver.is_top_up_given(terms, pre_money, safes, found)
  claim solver.is_too_much(terms, pre_money, safes, new_pool, scale)
    == (new_pool * found.denominator.value() > found.numerator.value() * scale)

  surplus_is_larger_line(solver, terms, pre_money, safes, new_pool, scale)
  surplus_is_larger_line(
    solver,
    terms,
    pre_money,
    safes,
    found.numerator.value(),
    found.denominator.value(),
  )
  line_rises(found, new_pool, scale, target_value(terms, pre_money), hundred_percent)
  line_rises(
    found,
    new_pool,
    scale,
    solver.gap(terms, pre_money, safes),
    solver.closed_per_cent(terms, safes) * hundred_percent,
  )
}

// Where the SAFEs were added up, they're on their better terms, so the surplus is the true one.
proof fn surplus_is_true(
  solver: Solver,
  terms: Terms,
  pre_money: Int,
  safes: Total,
  new_pool: Int,
  scale: Int,
) {
  spec guess = solver.stakes.trial(pre_money, new_pool, scale)

  require solver.is_for(terms), pre_money > 0, scale > 0
  require solver.stakes.add_up_to(safes, :safe, pre_money * scale - new_pool, scale)

  claim guess.pays_notes(terms)
  claim guess.surplus(terms) == solver.surplus(terms, pre_money, safes, new_pool, scale)

  note_values.total_gives_trial(solver.stakes, terms, safes, pre_money, new_pool, scale)
}

// One step of `Solver.value`. The SAFEs were added up for a pool that wasn't too much, and `found`
// is the pool for those terms. That isn't too much either, and it's enough if no SAFE leaves its
// cap.
proof fn step_is_safe(
  solver: Solver,
  terms: Terms,
  pre_money: Int,
  safes: Total,
  last_pool: Int,
  last_scale: Int,
  found: Fraction,
  next: Total,
) {
  spec (new_pool, scale) = (found.numerator.value(), found.denominator.value())
  spec (last_covered, covered) = (pre_money * last_scale - last_pool, pre_money * scale - new_pool)

  require solver.is_for(terms), last_scale > 0, safes.on_cap.value() >= 0
  require solver.stakes.add_up_to(safes, :safe, last_covered, last_scale)
  require not solver.is_too_much(terms, pre_money, safes, last_pool, last_scale)
  require solver.is_top_up_given(terms, pre_money, safes, found)
  require solver.stakes.add_up_to(next, :safe, covered, scale)

  claim not solver.is_too_much(terms, pre_money, next, new_pool, scale)
  claim if next.on_cap.value() >= safes.on_cap.value() {
    solver.is_top_up_given(terms, pre_money, next, found)
  }

  more_is_too_much(solver, terms, pre_money, safes, found, last_pool, last_scale)
  note_values.held_terms_give_no_more(
    solver.stakes, terms.notes, safes, last_covered, last_scale, next, covered, scale,
  )
  note_values.held_terms_give_no_more(
    solver.stakes, terms.notes, next, covered, scale, safes, last_covered, last_scale,
  )
  spec (before, after) = (
    solver.left_over(pre_money, safes, new_pool, scale),
    solver.left_over(pre_money, next, new_pool, scale),
  )
  mul_monotonic(max(after, 0), max(before, 0), terms.unused_pool)
  prove solver.surplus(terms, pre_money, next, new_pool, scale)
    <= solver.surplus(terms, pre_money, safes, new_pool, scale)
  if next.on_cap.value() >= safes.on_cap.value() {
    steeper_stays_below(
      next.on_discount.value() - safes.on_discount.value(),
      next.on_cap.value() - safes.on_cap.value(),
      last_covered,
      last_scale,
      covered,
      scale,
    )
  }
}

proof fn steeper_stays_below(
  base: Int,
  slope: Int,
  high: Int,
  high_scale: Int,
  low: Int,
  low_scale: Int,
) {
  require slope >= 0, high_scale > 0, low_scale > 0, low * high_scale <= high * low_scale
  require base * high_scale + slope * high <= 0
  claim base * low_scale + slope * low <= 0
}

proof fn solution_tops_up(
  solver: Solver,
  terms: Terms,
  pre_money: Int,
  safes: Total,
  found: Fraction,
) {
  spec (new_pool, scale) = (found.numerator.value(), found.denominator.value())

  require solver.is_for(terms), pre_money > 0
  require solver.stakes.add_up_to(safes, :safe, pre_money * scale - new_pool, scale)
  require solver.is_top_up_given(terms, pre_money, safes, found)

  claim tops_up(terms, pre_money, found)

  spec guess = solver.stakes.trial(pre_money, new_pool, scale)
  surplus_is_true(solver, terms, pre_money, safes, new_pool, scale)
  prove every split: Split {
    if has_new_pool(split, terms, pre_money, found) {
      ownership.keeps_promises(split, terms, pre_money)
    }
  } by {
    trial.split_is_trial(split, terms, pre_money)
    trial.same_pool_is_same_trial(terms, guess, trial.of_split(split, terms, pre_money))
  }
}

proof fn whole_pool_tops_up(terms: Terms, pre_money: Int, found: Fraction) {
  require terms.unused_pool == 0,
    pre_money > 0,
    found.has_value(target_value(terms, pre_money), hundred_percent)
  claim tops_up(terms, pre_money, found)

  prove every split: Split {
    if has_new_pool(split, terms, pre_money, found) {
      ownership.keeps_promises(split, terms, pre_money)
    }
  } by {
    spec excess =
      split.new_pool.value() * hundred_percent - terms.pool_percent.units * split.whole.value()
    prove excess * (pre_money + terms.investor.amount.units) * found.denominator.value() == 0
    prove excess == 0 and split.new_pool.value() >= 0
  }
}

// Held to their terms at some pool, the SAFEs show whether that pool is truly too much.
pub proof fn held_terms_show_excess(
  solver: Solver,
  terms: Terms,
  pre_money: Int,
  safes: Total,
  found: Fraction,
  new_pool: Int,
  scale: Int,
) {
  spec guess = solver.stakes.trial(pre_money, new_pool, scale)

  require solver.is_for(terms), pre_money > 0, scale > 0, safes.on_cap.value() >= 0
  require solver.stakes.add_up_to(safes, :safe, pre_money * scale - new_pool, scale)
  require solver.is_top_up_given(terms, pre_money, safes, found)

  claim guess.pays_notes(terms)
  claim guess.has_too_much(terms)
    == (new_pool * found.denominator.value() > found.numerator.value() * scale)

  surplus_is_true(solver, terms, pre_money, safes, new_pool, scale)
  more_is_too_much(solver, terms, pre_money, safes, found, new_pool, scale)
}
