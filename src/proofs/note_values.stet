// A `Total` is exact where it was added up, and never too high anywhere else. In these lemmas, the
// caps cover `covered / scale` cents.
part of note_values

spec fn Stake.value(self, covered: Int, scale: Int) -> Int {
  if is_cap_better(@note, covered, scale) {
    @on_cap.value() * covered
  } else {
    @on_discount.value() * scale
  }
}

proof fn stake_has_higher_value(stake: Stake, common: Int, covered: Int, scale: Int) {
  spec value = stake.value(covered, scale)

  require stake.is_over(common), common > 0, scale > 0

  claim ownership.gets_better_term(stake.note, value, 1, common * scale, common * covered)
  claim value >= stake.on_discount.value() * scale
  claim if stake.note.cap is not none { value >= stake.on_cap.value() * covered }

  spec (amount, paid) = (stake.note.amount.units, stake.note.part_paid())
  spec (on_discount, on_cap) = (stake.on_discount.value() * scale, stake.on_cap.value() * covered)
  if stake.note.cap is some(cap) {
    fraction.same_sign(
      on_cap - on_discount,
      cap.units * paid,
      covered * paid - cap.units * hundred_percent * scale,
      amount * common,
    )
  }
}

proof fn sums_are_below(
  stakes: [Stake],
  common: Int,
  kind: CapKind,
  covered: Int,
  scale: Int,
  other_covered: Int,
  other_scale: Int,
) {
  require common > 0, other_scale > 0, every stake in stakes { stake.is_over(common) }
  claim discounts(stakes, kind, covered, scale) * other_scale
      + caps(stakes, kind, covered, scale) * other_covered
    <= discounts(stakes, kind, other_covered, other_scale) * other_scale
      + caps(stakes, kind, other_covered, other_scale) * other_covered

  if stakes.size > 0 {
    stake_has_higher_value(stakes[0], common, other_covered, other_scale)
    sums_are_below(stakes[1..], common, kind, covered, scale, other_covered, other_scale)
  }
}

// Notes that are held to other terms than their better ones are worth no more.
pub proof fn held_terms_give_no_more(
  stakes: Stakes,
  notes: [Note],
  held: Total,
  held_covered: Int,
  held_scale: Int,
  better: Total,
  covered: Int,
  scale: Int,
) {
  require stakes.are_of(notes), scale > 0
  require stakes.add_up_to(held, :safe, held_covered, held_scale),
    stakes.add_up_to(better, :safe, covered, scale)
  claim held.at(covered, scale) <= better.at(covered, scale)

  sums_are_below(
    stakes.notes,
    stakes.common.value(),
    :safe,
    held_covered,
    held_scale,
    covered,
    scale,
  )
}

spec fn Stake.in_trial(self, pre_money: Int, before_pool: Int, scale: Int) -> Int {
  if @note.cap_excludes_pool { @value(before_pool, scale) } else { @value(pre_money, 1) * scale }
}

// The round with a new pool that's worth `new_pool / scale` cents.
pub spec fn Stakes.trial(self, pre_money: Int, new_pool: Int, scale: Int) -> Trial {
  Trial {
    scale: @common.value() * scale,
    pre_money,
    new_pool: @common.value() * new_pool,
    notes: @notes.map(stake => stake.in_trial(pre_money, pre_money * scale - new_pool, scale)),
  }
}

proof fn values_add_up(stakes: [Stake], pre_money: Int, before_pool: Int, scale: Int) {
  claim stakes.map(stake => stake.in_trial(pre_money, before_pool, scale)).sum()
    == discounts(stakes, :safe, before_pool, scale) * scale
      + caps(stakes, :safe, before_pool, scale) * before_pool
      + (
        discounts(stakes, :ordinary, pre_money, 1)
          + caps(stakes, :ordinary, pre_money, 1) * pre_money
      ) * scale

  if stakes.size > 0 { values_add_up(stakes[1..], pre_money, before_pool, scale) }
}

pub proof fn total_gives_trial(
  stakes: Stakes,
  terms: Terms,
  safes: Total,
  pre_money: Int,
  new_pool: Int,
  scale: Int,
) {
  spec before_pool = pre_money * scale - new_pool
  spec guess = stakes.trial(pre_money, new_pool, scale)

  require stakes.are_of(terms.notes), pre_money > 0, scale > 0
  require stakes.add_up_to(safes, :safe, before_pool, scale)

  claim guess.pays_notes(terms)
  claim guess.notes.sum() == safes.at(before_pool, scale) + stakes.ordinary_value(pre_money) * scale

  values_add_up(stakes.notes, pre_money, before_pool, scale)
  prove every i in 0..terms.notes.size {
    ownership.gets_better_term(
      terms.notes[i],
      guess.notes[i],
      1,
      guess.scale,
      guess.covered_by(terms.notes[i]),
    )
  } by {
    spec (stake, common) = (stakes.notes[i], stakes.common.value())
    if stake.note.cap_excludes_pool {
      stake_has_higher_value(stake, common, before_pool, scale)
    } else {
      stake_has_higher_value(stake, common, pre_money, 1)
      trial.better_term_scales(
        stake.note,
        stake.value(pre_money, 1),
        common,
        common * pre_money,
        scale,
      )
    }
  }
}
