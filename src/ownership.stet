// The exact solution of a round: what part of the company each party owns, with nothing rounded.
import big { Integer }
import ./conversion { Term }
import ./fraction { Fraction }
import ./terms { Note, Terms, hundred_percent }
import ./top_up

part proofs/ownership

// The company after the round, cut into `whole` equal slices. There are enough of them that every
// promise is a whole number of slices. `pool` is only the new pool.
pub data Split { whole: Integer, investor: Integer, pool: Integer, notes: List<Integer> }

// What the promises leave for the holders and the unused pool. It's negative if too much was
// promised.
pub spec fn Split.left_over(self) -> Int {
  @whole.value() - @investor.value() - @pool.value() - @notes.sum(slices => slices.value())
}

pub fn Split.promised(self) -> Integer {
  claim result.value() == @whole.value() - @left_over()

  fraction.total(@notes, slices => slices).add(@investor).add(@pool)
}

pub fn Split.is_overpromised(self) -> Bool {
  claim result == (@left_over() <= 0)

  @promised().compare(@whole) >= 0
}

// The circular terms themselves, with a slice standing for a share. A slice's price is
// `post_money / whole`, and each division has been multiplied out.
pub spec fn keeps_promises(split: Split, terms: Terms, pre_money: Int) -> Bool {
  pays_buyers(split, terms, pre_money)
    and is_topped_up(terms, split.whole.value(), split.pool.value(), split.left_over())
}

// The new pool is just what's missing, or nothing if the unused shares are already enough.
pub spec fn is_topped_up(terms: Terms, whole: Int, pool: Int, left_over: Int) -> Bool {
  min(pool, pool_surplus(terms, whole, pool, left_over)) == 0
}

// How far the two pools are above their percentage, multiplied out. The unused shares have their
// part of what's left over, and count for nothing if nothing is.
pub spec fn pool_surplus(terms: Terms, whole: Int, pool: Int, left_over: Int) -> Int {
  (pool * terms.existing() + max(left_over, 0) * terms.unused_pool) * hundred_percent
    - terms.pool_percent.units * whole * terms.existing()
}

pub spec fn pays_buyers(split: Split, terms: Terms, pre_money: Int) -> Bool {
  post_money = pre_money + terms.investor.amount.units
  whole = split.whole.value()

  whole > 0
    and split.investor.value() * post_money == terms.investor.amount.units * whole
    and split.notes.size == terms.notes.size
    and every i in 0..terms.notes.size {
      covered = covered_slices(terms.notes[i], whole, split.investor.value(), split.pool.value())
      gets_better_term(terms.notes[i], split.notes[i].value(), post_money, whole, covered)
    }
}

pub spec fn covered_slices(note: Note, whole: Int, investor: Int, pool: Int) -> Int {
  if note.cap_excludes_pool { whole - investor - pool } else { whole - investor }
}

pub spec fn Split.covered_by(self, note: Note) -> Int {
  covered_slices(note, @whole.value(), @investor.value(), @pool.value())
}

fn Split.covered(self, note: Note) -> Integer {
  claim result.value() == @covered_by(note)

  with_pool = @whole.sub(@investor)
  if note.cap_excludes_pool { with_pool.sub(@pool) } else { with_pool }
}

// Whether the note's cap gives it a strictly lower price than its discount does.
pub spec fn Split.favors_cap(self, note: Note, post_money: Int) -> Bool {
  conversion.is_cap_better(note, @covered_by(note) * post_money, @whole.value())
}

pub fn Split.term_of(self, note: Note, post_money: Integer) -> Term {
  require @whole.sign() > 0
  claim (result is :cap(_)) == @favors_cap(note, post_money.value())
  claim if result is :cap(cap) { note.cap == cap }

  conversion.better_term(note, Fraction(@covered(note).mul(post_money), @whole))
}

// A note gets at least what its money buys on each of its terms, and exactly that on one of them.
// The cap's price is the cap divided by the number of slices that it covers.
pub spec fn gets_better_term(
  note: Note,
  slices: Int,
  post_money: Int,
  whole: Int,
  covered: Int,
) -> Bool {
  amount = note.amount.units
  beyond_discount = slices * post_money * (hundred_percent - note.discount_percent.units)
    - amount * whole * hundred_percent
  cap = note.cap else return beyond_discount == 0
  beyond_cap = slices * cap.units - amount * covered

  min(beyond_discount, beyond_cap) == 0
}

// Solves the round at a pre-money valuation in cents, which needn't be the one in `terms`.
pub fn divide(terms: Terms, pre_money: Integer) -> Split {
  require pre_money.sign() > 0
  claim keeps_promises(result, terms, pre_money.value())

  post_money = pre_money.add_int(terms.investor.amount.units)
  new_pool = top_up.value(terms, pre_money)
  chosen = terms.notes.map(
    note => conversion.better_term(note, conversion.covered_value(note, pre_money, new_pool))
  )
  stakes = List.filled_by(chosen.size, at => conversion.stake(terms.notes[at], chosen[at]))
  common = fraction.common_denominator(stakes)
  slices_per_cent = common.mul(new_pool.denominator)

  var split = Split {
    whole: slices_per_cent.mul(post_money),
    investor: slices_per_cent.mul_int(terms.investor.amount.units),
    pool: common.mul(new_pool.numerator),
    notes: [],
  }

  for at, note in terms.notes {
    invariant split.notes.size == at
    invariant every i in 0..at {
      gets_better_term(
        terms.notes[i],
        split.notes[i].value(),
        post_money.value(),
        split.whole.value(),
        split.covered_by(terms.notes[i]),
      )
    }

    slices = match chosen[at] {
      :discount => stakes[at].numerator_over(slices_per_cent)
      :cap(_) => stakes[at].numerator_over(split.covered(note))
    }

    split.notes.push(slices)
  }

  split
}

// The terms have just one solution: any two splits that keep the promises leave the same part of
// the company over. So no other price would do, and a round that's refused has no price at all.
pub proof fn solution_is_unique(terms: Terms, pre_money: Int, first: Split, second: Split) {
  require pre_money > 0
  require keeps_promises(first, terms, pre_money), keeps_promises(second, terms, pre_money)
  claim first.left_over() * second.whole.value() == second.left_over() * first.whole.value()

  spec post_money = pre_money + terms.investor.amount.units
  spec first_whole = first.whole.value()
  spec second_whole = second.whole.value()
  prove first.investor.value() * second_whole == second.investor.value() * first_whole
  prove every i in 0..terms.notes.size {
    first.notes[i].value() * second_whole == second.notes[i].value() * first_whole
  } by {
    note_gets_no_more(
      terms.notes[i],
      post_money,
      first,
      first.notes[i].value(),
      second,
      second.notes[i].value(),
    )
    note_gets_no_more(
      terms.notes[i],
      post_money,
      second,
      second.notes[i].value(),
      first,
      first.notes[i].value(),
    )
  }

  proportional_sums(first.notes, second_whole, second.notes, first_whole)
}

pub proof fn parts_are_not_negative(terms: Terms, pre_money: Int, split: Split) {
  require pre_money > 0, keeps_promises(split, terms, pre_money)
  claim split.investor.value() >= 0 and split.pool.value() >= 0
  claim every i in 0..split.notes.size { split.notes[i].value() >= 0 } by {
    note_gets_something(
      terms.notes[i],
      split.notes[i].value(),
      pre_money + terms.investor.amount.units,
      split,
    )
  }

  claim split.notes.sum(slices => slices.value()) >= 0
}

// A round that works at one valuation works at every higher one.
pub proof fn higher_valuation_is_solved(
  terms: Terms,
  low_valuation: Int,
  low: Split,
  high_valuation: Int,
  high: Split,
) {
  require 0 < low_valuation <= high_valuation
  require keeps_promises(low, terms, low_valuation), keeps_promises(high, terms, high_valuation)
  require low.left_over() > 0
  claim high.left_over() > 0

  spec low_post = low_valuation + terms.investor.amount.units
  spec high_post = high_valuation + terms.investor.amount.units

  // The room for the notes and the holders grows as the investor's part shrinks.
  parts_are_not_negative(terms, low_valuation, low)
  room_grows(terms, low_post, low, high_post, high)

  // No note takes a larger part of that room, so together they still don't fill it.
  prove every i in 0..terms.notes.size {
    high.notes[i].value() * low.room() <= low.notes[i].value() * high.room()
  } by {
    note_takes_less_room(
      terms.notes[i],
      low_post,
      low,
      low.notes[i].value(),
      high_post,
      high,
      high.notes[i].value(),
    )
  }

  sums_keep_order(high.notes, low.room(), low.notes, high.room())
}

// The term that a note takes in the first split is open to it in the second too.
proof fn note_gets_no_more(
  note: Note,
  post_money: Int,
  first: Split,
  in_first: Int,
  second: Split,
  in_second: Int,
) {
  spec first_whole = first.whole.value()
  spec second_whole = second.whole.value()
  spec first_covered = covered_slices(note, first_whole, first.investor.value(), first.pool.value())
  spec second_covered =
    covered_slices(note, second_whole, second.investor.value(), second.pool.value())

  require post_money > 0, first_whole > 0, second_whole > 0
  require first_covered * second_whole == second_covered * first_whole
  require gets_better_term(note, in_first, post_money, first_whole, first_covered)
  require gets_better_term(note, in_second, post_money, second_whole, second_covered)

  claim in_first * second_whole <= in_second * first_whole

  spec amount = note.amount.units
  if note.cap is some(cap) and in_first * cap.units == amount * first_covered {
    mul_monotonic(amount * second_covered, in_second * cap.units, first_whole)
  } else {
    spec cost = post_money * note.part_paid()
    mul_monotonic(amount * second_whole * hundred_percent, in_second * cost, first_whole)
    multiply_both_sides(in_first * cost, amount * first_whole * hundred_percent, second_whole)
  }
}

proof fn proportional_sums(
  first: [Integer],
  first_factor: Int,
  second: [Integer],
  second_factor: Int,
) {
  require first.size == second.size
  require every i in 0..first.size {
    first[i].value() * first_factor == second[i].value() * second_factor
  }

  claim first.sum(slices => slices.value()) * first_factor
    == second.sum(slices => slices.value()) * second_factor

  if first.size > 0 {
    proportional_sums(first[1..], first_factor, second[1..], second_factor)
  }
}
