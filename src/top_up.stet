// What the new pool is worth at the round's price, when unused shares already fill some of it.
//
// The unused shares are a fixed part of what's left over for the existing shares. A larger new pool
// leaves less over, but also shrinks each note whose cap excludes it, and may change that note's
// term. Here such a note is called a SAFE.
import big { Integer }
import ./fraction { Fraction }
import ./note_values { Stakes, Total }
import ./terms { Terms, hundred_percent }

// The parts of the work that are the same at every valuation.
pub data Solver { holders: Integer, stakes: Stakes }

// Returns none if there's no unused pool, and so nothing to solve.
pub fn Solver.of(terms: Terms) -> Solver? {
  if terms.unused_pool == 0 { return none }
  Solver { holders: terms.holders_shares(), stakes: Stakes(terms.notes) }
}

// The new pool's value in cents, at a pre-money valuation that needn't be the one in `terms`.
pub fn value(terms: Terms, pre_money: Integer) -> Fraction {
  solver = Solver.of(terms) else return whole_pool(terms, pre_money)

  // Start with the SAFEs' terms if there were no new pool. Each answer is at least as large as the
  // last, so SAFEs only ever leave their caps. It's exact once none does.
  var safes = solver.safes_covering(fraction.whole(pre_money))
  loop {
    new_pool = solver.value_given(terms, pre_money, safes)
    next = solver.safes_covering(new_pool.taken_from(pre_money))
    if next.on_cap.compare(safes.on_cap) >= 0 { return new_pool }
    safes = next
  }
}

fn whole_pool(terms: Terms, pre_money: Integer) -> Fraction {
  post_money = pre_money.add_int(terms.investor.amount.units)
  Fraction(post_money.mul_int(terms.pool_percent.units), Integer.from_int(hundred_percent))
}

pub fn Solver.safes_covering(self, covered: Fraction) -> Total {
  @stakes.total(cap_excludes_pool: true, covered: covered)
}

// The new pool's value if the SAFEs were held to the terms on which they were added up.
pub fn Solver.value_given(self, terms: Terms, pre_money: Integer, safes: Total) -> Fraction {
  common = @stakes.common
  others = @stakes.total(cap_excludes_pool: false, covered: fraction.whole(pre_money))

  // What would be left over with no new pool, times `common`.
  left_over = pre_money.mul(common.sub(safes.on_cap).sub(others.on_cap))
    .sub(safes.on_discount)
    .sub(others.on_discount)

  // Each cent of new pool closes less than a cent of the gap, since it dilutes the unused shares.
  // Both amounts are multiplied by `common` and the number of existing shares.
  target = whole_pool(terms, pre_money)
  gap = target.numerator
    .mul(common)
    .mul(@holders.add_int(terms.unused_pool))
    .sub(left_over.mul_int(terms.unused_pool).mul(target.denominator))
  closed_per_cent = common.mul(@holders).add(safes.on_cap.mul_int(terms.unused_pool))
  if gap.sign() <= 0 { return fraction.whole(Integer.from_int(0)) }

  // It's only above the target if nothing is left over. Then the unused shares count for nothing.
  new_pool = Fraction(gap, closed_per_cent.mul(target.denominator))
  if new_pool.exceeds(target) { target } else { new_pool }
}
