// A trial is a round with a new pool of any size, right or wrong, and each note on its better term
// for that pool. Solutions and the solver's guesses are both trials, so these lemmas compare them.
import ../ownership { Split, gets_better_term, pool_surplus }
import ../terms { Note, Terms, hundred_percent }

// `pre_money` is in cents. The new pool and the notes are given by their value at the round's
// price, in cents times `scale`.
pub spec data Trial { scale: Int, pre_money: Int, new_pool: Int, notes: List<Int> }

pub spec fn Trial.before_pool(self) -> Int { @pre_money * @scale - @new_pool }
pub spec fn Trial.left_over(self) -> Int { @before_pool() - @notes.sum() }

pub spec fn Trial.covered_by(self, note: Note) -> Int {
  if note.cap_excludes_pool { @before_pool() } else { @pre_money * @scale }
}

pub spec fn Trial.pays_notes(self, terms: Terms) -> Bool {
  @scale > 0 and @pre_money > 0 and @notes.size == terms.notes.size and every i in 0..@notes.size {
    gets_better_term(terms.notes[i], @notes[i], 1, @scale, @covered_by(terms.notes[i]))
  }
}

pub spec fn Trial.whole(self, terms: Terms) -> Int {
  (@pre_money + terms.investor.amount.units) * @scale
}

pub spec fn Trial.surplus(self, terms: Terms) -> Int {
  pool_surplus(terms, @whole(terms), @new_pool, @left_over())
}

// A solution has enough in its new pool, and not too much.
pub spec fn Trial.has_enough(self, terms: Terms) -> Bool { @new_pool >= 0 and @surplus(terms) >= 0 }
pub spec fn Trial.has_too_much(self, terms: Terms) -> Bool { @new_pool > 0 and @surplus(terms) > 0 }

// What the investor and the whole of the pool's percentage leave, times `hundred_percent`.
spec fn Trial.room(self, terms: Terms) -> Int {
  @pre_money * @scale * hundred_percent - terms.pool_percent.units * @whole(terms)
}

spec fn Trial.times(self, factor: Int) -> Trial {
  Trial {
    scale: @scale * factor,
    pre_money: @pre_money,
    new_pool: @new_pool * factor,
    notes: @notes.map(value => value * factor),
  }
}

pub spec fn of_split(split: Split, terms: Terms, pre_money: Int) -> Trial {
  Trial {
    scale: split.whole.value(),
    pre_money,
    new_pool: split.new_pool.value(),
    notes: split.notes.map(slices => slices.value()),
  }.in_value(pre_money + terms.investor.amount.units)
}

spec fn Trial.in_value(self, post_money: Int) -> Trial {
  Trial { ..@times(post_money), scale: @scale }
}

proof fn sum_scales(values: [Int], factor: Int) {
  claim values.map(value => value * factor).sum() == values.sum() * factor

  if values.size > 0 { sum_scales(values[1..], factor) }
}

proof fn surplus_scales(terms: Terms, whole: Int, new_pool: Int, left_over: Int, factor: Int) {
  require factor > 0
  claim pool_surplus(terms, whole * factor, new_pool * factor, left_over * factor)
    == pool_surplus(terms, whole, new_pool, left_over) * factor
}

pub proof fn better_term_scales(note: Note, value: Int, scale: Int, covered: Int, factor: Int) {
  require factor > 0, gets_better_term(note, value, 1, scale, covered)
  claim gets_better_term(note, value * factor, 1, scale * factor, covered * factor)
}

proof fn scale_is_no_matter(terms: Terms, trial: Trial, factor: Int) {
  spec scaled = trial.times(factor)

  require factor > 0, trial.pays_notes(terms)

  claim scaled.pays_notes(terms)
  claim scaled.before_pool() == trial.before_pool() * factor
  claim scaled.left_over() == trial.left_over() * factor
  claim scaled.surplus(terms) == trial.surplus(terms) * factor
  claim scaled.has_enough(terms) == trial.has_enough(terms)
  claim scaled.has_too_much(terms) == trial.has_too_much(terms)

  sum_scales(trial.notes, factor)
  prove every i in 0..trial.notes.size {
    gets_better_term(
      terms.notes[i],
      scaled.notes[i],
      1,
      scaled.scale,
      scaled.covered_by(terms.notes[i]),
    )
  } by {
    better_term_scales(
      terms.notes[i],
      trial.notes[i],
      trial.scale,
      trial.covered_by(terms.notes[i]),
      factor,
    )
  }
}

pub proof fn split_is_trial(split: Split, terms: Terms, pre_money: Int) {
  spec trial = of_split(split, terms, pre_money)
  spec post_money = pre_money + terms.investor.amount.units
  spec (whole, new_pool) = (split.whole.value(), split.new_pool.value())

  require pre_money > 0, ownership.pays_buyers(split, terms, pre_money)

  claim trial.pays_notes(terms)
  claim trial.left_over() == split.left_over() * post_money
  claim ownership.is_topped_up(terms, whole, new_pool, split.left_over())
    == (trial.has_enough(terms) and not trial.has_too_much(terms))

  sum_scales(split.notes.map(slices => slices.value()), post_money)
  surplus_scales(terms, whole, new_pool, split.left_over(), post_money)
  prove trial.surplus(terms) == pool_surplus(terms, whole, new_pool, split.left_over()) * post_money
  prove every i in 0..trial.notes.size {
    gets_better_term(terms.notes[i], trial.notes[i], 1, whole, trial.covered_by(terms.notes[i]))
  } by {
    slices_have_value(
      terms.notes[i],
      split.notes[i].value(),
      post_money,
      whole,
      split.covered_by(terms.notes[i]),
    )
  }
}

proof fn slices_have_value(note: Note, slices: Int, post_money: Int, whole: Int, covered: Int) {
  require post_money > 0, gets_better_term(note, slices, post_money, whole, covered)
  claim gets_better_term(note, slices * post_money, 1, whole, covered * post_money)
}

// Whichever term a note takes in the first trial is open to it in the second too.
proof fn note_keeps_order(
  note: Note,
  scale: Int,
  first: Int,
  first_covered: Int,
  first_factor: Int,
  second: Int,
  second_covered: Int,
  second_factor: Int,
) {
  require scale > 0, 0 <= first_factor <= second_factor
  require first_covered * first_factor <= second_covered * second_factor
  require gets_better_term(note, first, 1, scale, first_covered)
  require gets_better_term(note, second, 1, scale, second_covered)
  claim first * first_factor <= second * second_factor

  spec amount = note.amount.units
  if note.cap is some(cap) and first * cap.units == amount * first_covered {
    mul_monotonic(amount * second_covered, second * cap.units, second_factor)
  }
}

proof fn sums_keep_order(first: [Int], first_factor: Int, second: [Int], second_factor: Int) {
  require first.size == second.size
  require every i in 0..first.size { first[i] * first_factor <= second[i] * second_factor }
  claim first.sum() * first_factor <= second.sum() * second_factor

  if first.size > 0 {
    sums_keep_order(first[1..], first_factor, second[1..], second_factor)
  }
}

// The notes' value never grows faster than what their caps cover.
proof fn notes_keep_order(
  terms: Terms,
  first: Trial,
  first_factor: Int,
  second: Trial,
  second_factor: Int,
) {
  require first.pays_notes(terms), second.pays_notes(terms), first.scale == second.scale
  require 0 <= first_factor <= second_factor
  require first.pre_money * first_factor <= second.pre_money * second_factor
  require first.before_pool() * first_factor <= second.before_pool() * second_factor
  claim first.notes.sum() * first_factor <= second.notes.sum() * second_factor

  prove every i in 0..first.notes.size {
    first.notes[i] * first_factor <= second.notes[i] * second_factor
  } by {
    spec note = terms.notes[i]
    note_keeps_order(
      note,
      first.scale,
      first.notes[i],
      first.covered_by(note),
      first_factor,
      second.notes[i],
      second.covered_by(note),
      second_factor,
    )
  }

  sums_keep_order(first.notes, first_factor, second.notes, second_factor)
}

proof fn notes_are_not_negative(terms: Terms, trial: Trial) {
  require trial.pays_notes(terms)
  claim trial.notes.sum() >= 0
}

// At one valuation, the new pool decides all the rest.
pub proof fn same_pool_is_same_trial(terms: Terms, first: Trial, second: Trial) {
  require first.pays_notes(terms), second.pays_notes(terms), first.pre_money == second.pre_money
  require first.new_pool * second.scale == second.new_pool * first.scale

  claim first.left_over() * second.scale == second.left_over() * first.scale
  claim first.has_enough(terms) == second.has_enough(terms)
  claim first.has_too_much(terms) == second.has_too_much(terms)

  spec (a, b) = (first.times(second.scale), second.times(first.scale))
  scale_is_no_matter(terms, first, second.scale)
  scale_is_no_matter(terms, second, first.scale)
  notes_keep_order(terms, a, 1, b, 1)
  notes_keep_order(terms, b, 1, a, 1)
}

// The shares before the new pool are worth no less at a higher valuation, and no less for a smaller
// pool. So each note has just one switch, and each round just one solution.
pub proof fn covered_value_grows(terms: Terms, low: Trial, high: Trial) {
  require low.pays_notes(terms), high.pays_notes(terms)
  require low.pre_money == high.pre_money
    or (low.pre_money < high.pre_money and terms.pool_percent < 100)
  require low.has_enough(terms), not high.has_too_much(terms)

  claim low.before_pool() * high.scale <= high.before_pool() * low.scale
  claim if low.has_too_much(terms) {
    low.before_pool() * high.scale < high.before_pool() * low.scale
  }

  scale_is_no_matter(terms, low, high.scale)
  scale_is_no_matter(terms, high, low.scale)
  grows_at_one_scale(terms, low.times(high.scale), high.times(low.scale))
}

proof fn grows_at_one_scale(terms: Terms, low: Trial, high: Trial) {
  require low.pays_notes(terms), high.pays_notes(terms), low.scale == high.scale
  require low.pre_money == high.pre_money
    or (low.pre_money < high.pre_money and terms.pool_percent < 100)
  require low.has_enough(terms), not high.has_too_much(terms)

  claim low.before_pool() <= high.before_pool()
  claim if low.has_too_much(terms) { low.before_pool() < high.before_pool() }

  spec fall = low.before_pool() - high.before_pool()
  if fall > 0 or (fall == 0 and low.has_too_much(terms)) {
    // The pool at the higher valuation could only be so large if the notes had taken more than all
    // of the added room.
    spec rise = high.pre_money - low.pre_money
    spec added_room = (hundred_percent - terms.pool_percent.units) * rise * low.scale
    spec (low_notes, high_notes) = (low.notes.sum(), high.notes.sum())
    spec lost = max(low.left_over(), 0) - max(high.left_over(), 0)
    spec needed = fall * hundred_percent + added_room
    prove low.surplus(terms) - high.surplus(terms)
      == lost * hundred_percent * terms.unused_pool - needed * terms.existing()
    unused_part_is_smaller(terms, lost * hundred_percent, needed)

    // But they didn't fill the room at the lower one, and they grow no faster than the valuation.
    notes_fit(terms, low)
    notes_are_not_negative(terms, low)
    notes_keep_order(terms, high, low.pre_money, low, high.pre_money)
    spec rate = (hundred_percent - terms.pool_percent.units) * low.scale
    slower_growth(
      low_notes * hundred_percent,
      high_notes * hundred_percent,
      low.pre_money,
      high.pre_money,
      rate,
    )
  }
}

proof fn slower_growth(low: Int, high: Int, low_base: Int, high_base: Int, rate: Int) {
  require 0 < low_base <= high_base, high * low_base <= low * high_base, low <= rate * low_base
  claim high - low <= rate * (high_base - low_base)

  mul_monotonic(low, rate * low_base, high_base - low_base)
}

// The unused shares are never all of the existing ones.
proof fn unused_part_is_smaller(terms: Terms, value: Int, needed: Int) {
  spec lead = value * terms.unused_pool - needed * terms.existing()

  require needed >= 0, lead > 0 or (lead == 0 and needed > 0)

  claim value > needed
}

// If anything is left over, it would be even if the unused shares counted for nothing.
proof fn notes_fit(terms: Terms, trial: Trial) {
  require trial.has_enough(terms), trial.left_over() > 0
  claim trial.notes.sum() * hundred_percent < trial.room(terms)

  terms.has_holders()
  spec lacking = terms.pool_percent.units * trial.whole(terms) - trial.new_pool * hundred_percent
  if lacking > 0 {
    unused_part_is_smaller(terms, trial.left_over() * hundred_percent, lacking)
  }
}

// A round that works at one valuation works at every higher one.
pub proof fn left_over_remains(terms: Terms, low: Trial, high: Trial) {
  require low.pays_notes(terms), low.has_enough(terms), not low.has_too_much(terms)
  require high.pays_notes(terms), high.has_enough(terms), not high.has_too_much(terms)
  require low.pre_money <= high.pre_money, low.left_over() > 0
  claim high.left_over() > 0

  scale_is_no_matter(terms, low, high.scale)
  scale_is_no_matter(terms, high, low.scale)
  remains_at_one_scale(terms, low.times(high.scale), high.times(low.scale))
}

proof fn remains_at_one_scale(terms: Terms, low: Trial, high: Trial) {
  require low.pays_notes(terms), low.has_enough(terms), not low.has_too_much(terms)
  require high.pays_notes(terms), high.has_enough(terms), not high.has_too_much(terms)
  require low.scale == high.scale, low.pre_money <= high.pre_money, low.left_over() > 0
  claim high.left_over() > 0

  spec (low_room, high_room) = (low.room(terms), high.room(terms))
  notes_fit(terms, low)
  notes_are_not_negative(terms, low)
  room_grows(terms, low, high)
  ownership.pool_is_within_percentage(terms, low.whole(terms), low.new_pool, low.left_over())
  ownership.pool_is_within_percentage(terms, high.whole(terms), high.new_pool, high.left_over())
  if high.left_over() <= 0 {
    // The unused shares would count for nothing, and no note would take a larger part of the room.
    prove high.before_pool() * hundred_percent == high_room
    notes_keep_order(terms, high, low_room, low, high_room)
    prove high.notes.sum() * hundred_percent < high_room
  }
}

// The room grows at least as fast as the valuation.
proof fn room_grows(terms: Terms, low: Trial, high: Trial) {
  require low.scale == high.scale,
    low.scale > 0,
    0 < low.pre_money <= high.pre_money,
    low.room(terms) > 0
  claim high.pre_money * low.room(terms) <= low.pre_money * high.room(terms)
  claim low.room(terms) <= high.room(terms)
}
