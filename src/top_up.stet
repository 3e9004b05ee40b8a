// What the new pool is worth at the round's price, when unused shares already fill some of it.
//
// The unused shares are a fixed part of what's left over for the existing shares. A larger new pool
// leaves less over, but also shrinks each SAFE, since its cap excludes that pool, and may change
// the SAFE's term.
import big { Integer }
import ./fraction { Fraction }
import ./note_values { Stakes, Total }
import ./ownership { Split }
import ./proofs/trial
import ./terms { Terms, hundred_percent }

part proofs/top_up

// How the new pool's size is found. With no unused shares it's the whole of `pool_percent`, which
// saves making a Solver.
pub type Sizing = whole_pool | top_up(Solver)

pub spec fn Sizing.is_for(self, terms: Terms) -> Bool {
  match self {
    :whole_pool => terms.unused_pool == 0
    :top_up(solver) => solver.is_for(terms)
  }
}

pub fn Sizing.of(terms: Terms) -> Sizing {
  claim result.is_for(terms)

  if terms.unused_pool == 0 { return :whole_pool }
  :top_up(Solver { holders: terms.holders_shares(), stakes: Stakes(terms.notes) })
}

// The parts of a top-up's work that are the same at every valuation.
pub data Solver { holders: Integer, stakes: Stakes }

pub spec fn Solver.is_for(self, terms: Terms) -> Bool {
  @holders.value() + terms.unused_pool == terms.existing() and @stakes.are_of(terms.notes)
}

// The split pays the investor and the notes, and its new pool is worth this many cents.
pub spec fn has_new_pool(split: Split, terms: Terms, pre_money: Int, cents: Fraction) -> Bool {
  post_money = pre_money + terms.investor.amount.units
  ownership.pays_buyers(split, terms, pre_money)
    and cents.has_value(split.new_pool.value() * post_money, split.whole.value())
}

// Give the new pool this value and the buyers their due, and the pool's promise is kept too.
pub spec fn tops_up(terms: Terms, pre_money: Int, cents: Fraction) -> Bool {
  opaque

  every split: Split {
    if has_new_pool(split, terms, pre_money, cents) {
      ownership.keeps_promises(split, terms, pre_money)
    }
  }
}

// The new pool's value in cents, at a pre-money valuation that needn't be the one in `terms`.
pub fn value(terms: Terms, pre_money: Integer) -> Fraction {
  require pre_money.sign() > 0
  claim tops_up(terms, pre_money.value(), result)

  match Sizing.of(terms) {
    :whole_pool => {
      proof whole_pool_tops_up(terms, pre_money.value(), whole_pool(terms, pre_money))
      whole_pool(terms, pre_money)
    }
    :top_up(solver) => solver.value(terms, pre_money)
  }
}

fn Solver.value(self, terms: Terms, pre_money: Integer) -> Fraction {
  proved require @is_for(terms), pre_money.value() > 0
  claim tops_up(terms, pre_money.value(), result)

  spec cents = pre_money.value()

  // Start with the SAFEs' terms if there were no new pool. Each answer is at least as large as the
  // last, so SAFEs only ever leave their caps. It's exact once none does.
  var safes = @safes_covering(fraction.whole(pre_money))
  spec var last_pool = 0
  spec var last_scale = 1
  loop {
    // The SAFEs were added up for a new pool of `last_pool / last_scale` cents.
    invariant @stakes.add_up_to(safes, :safe, cents * last_scale - last_pool, last_scale)

    // That pool isn't too much.
    invariant not @is_too_much(terms, cents, safes, last_pool, last_scale)
    decreases safes.on_cap.value()

    new_pool = @value_given(terms, pre_money, safes)
    next = @safes_covering(new_pool.taken_from(pre_money))
    proof step_is_safe(self, terms, cents, safes, last_pool, last_scale, new_pool, next)
    if next.on_cap.compare(safes.on_cap) >= 0 {
      proof solution_tops_up(self, terms, cents, next, new_pool)
      return new_pool
    }

    safes = next
    spec last_pool = new_pool.numerator.value()
    spec last_scale = new_pool.denominator.value()
  }
}

fn whole_pool(terms: Terms, pre_money: Integer) -> Fraction {
  post_money = pre_money.add_int(terms.investor.amount.units)
  Fraction(post_money.mul_int(terms.pool_percent.units), Integer.from_int(hundred_percent))
}

pub fn Solver.safes_covering(self, covered: Fraction) -> Total { @stakes.total(:safe, covered) }

// What a new pool of `new_pool / scale` cents leaves over, times `common` and `scale`, if the SAFEs
// are held to the terms on which they were added up.
spec fn Solver.left_over(self, pre_money: Int, safes: Total, new_pool: Int, scale: Int) -> Int {
  before_pool = pre_money * scale - new_pool
  @stakes.common.value() * before_pool
    - safes.at(before_pool, scale)
    - @stakes.ordinary_value(pre_money) * scale
}

spec fn Solver.surplus(
  self,
  terms: Terms,
  pre_money: Int,
  safes: Total,
  new_pool: Int,
  scale: Int,
) -> Int {
  opaque

  common = @stakes.common.value()
  whole = (pre_money + terms.investor.amount.units) * (common * scale)
  ownership.pool_surplus(
    terms,
    whole,
    common * new_pool,
    @left_over(pre_money, safes, new_pool, scale),
  )
}

pub spec fn Solver.is_top_up_given(
  self,
  terms: Terms,
  pre_money: Int,
  safes: Total,
  cents: Fraction,
) -> Bool {
  new_pool = cents.numerator.value()
  min(new_pool, @surplus(terms, pre_money, safes, new_pool, cents.denominator.value())) == 0
}

// The new pool's value if the SAFEs were held to the terms on which they were added up.
pub fn Solver.value_given(self, terms: Terms, pre_money: Integer, safes: Total) -> Fraction {
  proved require @is_for(terms), safes.on_cap.value() >= 0, pre_money.value() > 0
  claim @is_top_up_given(terms, pre_money.value(), safes, result)

  common = @stakes.common
  ordinary = @stakes.total(:ordinary, fraction.whole(pre_money))

  // What would be left over with no new pool, times `common`.
  left_over = pre_money.mul(common.sub(safes.on_cap).sub(ordinary.on_cap))
    .sub(safes.on_discount)
    .sub(ordinary.on_discount)

  // Each cent of new pool closes less than a cent of the gap, since it dilutes the unused shares.
  // Both amounts are multiplied by `common` and the number of existing shares.
  target = whole_pool(terms, pre_money)
  gap = target.numerator
    .mul(common)
    .mul(@holders.add_int(terms.unused_pool))
    .sub(left_over.mul_int(terms.unused_pool).mul(target.denominator))
  closed_per_cent = common.mul(@holders).add(safes.on_cap.mul_int(terms.unused_pool))
  prove left_over.value() == @left_over(pre_money.value(), safes, 0, 1)
  proof larger_line_is_zero(
    self,
    terms,
    pre_money.value(),
    safes,
    left_over.value(),
    gap.value(),
    closed_per_cent.value(),
  )
  if gap.sign() <= 0 { return fraction.whole(Integer.from_int(0)) }

  // It's only above the target if nothing is left over. Then the unused shares count for nothing.
  new_pool = Fraction(gap, closed_per_cent.mul(target.denominator))
  if new_pool.exceeds(target) { target } else { new_pool }
}
