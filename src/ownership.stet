// The exact solution of a round: what part of the company each party owns, with nothing rounded.
import big { Integer }
import ./conversion { Term }
import ./fraction { Fraction }
import ./proofs/trial
import ./terms { Note, Terms, UnusedShares, hundred_percent }
import ./top_up

part proofs/ownership

// The company after the round, cut into `whole` equal slices. There are enough of them that every
// promise is a whole number of slices.
pub data Split { whole: Integer, investor: Integer, new_pool: Integer, notes: List<Integer> }

// What the promises leave for the holders and the unused pool. It's negative if too much was
// promised.
pub spec fn Split.left_over(self) -> Int {
  @whole.value() - @investor.value() - @new_pool.value() - @notes.sum(slices => slices.value())
}

pub fn Split.promised(self) -> Integer {
  claim result.value() == @whole.value() - @left_over()

  fraction.total(@notes, slices => slices).add(@investor).add(@new_pool)
}

pub fn Split.is_overpromised(self) -> Bool {
  claim result == (@left_over() <= 0)

  @promised().compare(@whole) >= 0
}

// The circular terms themselves, with a slice standing for a share. A slice's price is
// `post_money / whole`, and each division has been multiplied out.
pub spec fn keeps_promises(split: Split, terms: Terms, pre_money: Int) -> Bool {
  pays_buyers(split, terms, pre_money)
    and is_topped_up(terms, split.whole.value(), split.new_pool.value(), split.left_over())
}

// The new pool is just what's missing, or nothing if the unused shares are already enough.
pub spec fn is_topped_up(terms: Terms, whole: Int, new_pool: Int, left_over: Int) -> Bool {
  min(new_pool, pool_surplus(terms, whole, new_pool, left_over)) == 0
}

// How far the two pools are above their percentage, multiplied out. The unused shares have their
// part of what's left over, and count for nothing if nothing is.
pub spec fn pool_surplus(terms: Terms, whole: Int, new_pool: Int, left_over: Int) -> Int {
  (new_pool * terms.existing() + max(left_over, 0) * terms.unused_pool) * hundred_percent
    - terms.pool_percent.units * whole * terms.existing()
}

pub spec fn pays_buyers(split: Split, terms: Terms, pre_money: Int) -> Bool {
  post_money = pre_money + terms.investor.amount.units
  whole = split.whole.value()

  whole > 0
    and split.investor.value() * post_money == terms.investor.amount.units * whole
    and split.notes.size == terms.notes.size
    and every i in 0..terms.notes.size {
      covered =
        covered_slices(terms.notes[i], whole, split.investor.value(), split.new_pool.value())
      gets_better_term(terms.notes[i], split.notes[i].value(), post_money, whole, covered)
    }
}

pub spec fn covered_slices(note: Note, whole: Int, investor: Int, new_pool: Int) -> Int {
  if note.cap_excludes_pool { whole - investor - new_pool } else { whole - investor }
}

pub spec fn Split.covered_by(self, note: Note) -> Int {
  covered_slices(note, @whole.value(), @investor.value(), @new_pool.value())
}

fn Split.covered(self, note: Note) -> Integer {
  claim result.value() == @covered_by(note)

  with_pool = @whole.sub(@investor)
  if note.cap_excludes_pool { with_pool.sub(@new_pool) } else { with_pool }
}

// Whether the note's cap gives it a strictly lower price than its discount does.
pub spec fn Split.favors_cap(self, note: Note, post_money: Int) -> Bool {
  conversion.is_cap_better(note, @covered_by(note) * post_money, @whole.value())
}

pub fn Split.term_of(self, note: Note, post_money: Integer) -> Term {
  require @whole.sign() > 0
  claim (result is :cap(_)) == @favors_cap(note, post_money.value())
  claim if result is :cap(cap) { note.cap == cap }

  conversion.better_term(note, Fraction(@covered(note).mul(post_money), @whole))
}

// A note gets at least what its money buys on each of its terms, and exactly that on one of them.
// The cap's price is the cap divided by the number of slices that it covers.
pub spec fn gets_better_term(
  note: Note,
  slices: Int,
  post_money: Int,
  whole: Int,
  covered: Int,
) -> Bool {
  amount = note.amount.units
  beyond_discount = slices * post_money * (hundred_percent - note.discount_percent.units)
    - amount * whole * hundred_percent
  cap = note.cap else return beyond_discount == 0
  beyond_cap = slices * cap.units - amount * covered

  min(beyond_discount, beyond_cap) == 0
}

// Solves the round at a pre-money valuation in cents, which needn't be the one in `terms`.
pub fn divide(terms: Terms, pre_money: Integer) -> Split {
  require pre_money.sign() > 0
  claim keeps_promises(result, terms, pre_money.value())

  post_money = pre_money.add_int(terms.investor.amount.units)
  new_pool = top_up.value(terms, pre_money)
  chosen = terms.notes.map(
    note => conversion.better_term(note, conversion.covered_value(note, pre_money, new_pool))
  )
  stakes = List.filled_by(chosen.size, at => conversion.stake(terms.notes[at], chosen[at]))
  common = fraction.common_denominator(stakes)
  slices_per_cent = common.mul(new_pool.denominator)

  var split = Split {
    whole: slices_per_cent.mul(post_money),
    investor: slices_per_cent.mul_int(terms.investor.amount.units),
    new_pool: common.mul(new_pool.numerator),
    notes: [],
  }

  for at, note in terms.notes {
    invariant split.notes.size == at

    proof cap_covers_slices(
      note,
      pre_money.value(),
      new_pool,
      common.value(),
      stakes[at].denominator.value(),
      split.covered_by(note),
    )
    slices = match chosen[at] {
      :discount => stakes[at].numerator_over(slices_per_cent)
      :cap(_) => stakes[at].numerator_over(split.covered(note))
    }

    proof chosen_term_is_better(
      note,
      chosen[at],
      slices.value(),
      post_money.value(),
      slices_per_cent.value(),
      split.covered_by(note),
    )
    split.notes.push(slices)
  }

  prove top_up.has_new_pool(split, terms, pre_money.value(), new_pool)
  split
}

// The terms have just one solution: any two splits that keep the promises leave the same part of
// the company over. So no other price would do, and a round that's refused has no price at all.
pub proof fn solution_is_unique(terms: Terms, pre_money: Int, first: Split, second: Split) {
  require pre_money > 0
  require keeps_promises(first, terms, pre_money), keeps_promises(second, terms, pre_money)
  claim first.left_over() * second.whole.value() == second.left_over() * first.whole.value()

  spec (a, b) = (trial.of_split(first, terms, pre_money), trial.of_split(second, terms, pre_money))
  trial.split_is_trial(first, terms, pre_money)
  trial.split_is_trial(second, terms, pre_money)
  trial.covered_value_grows(terms, a, b)
  trial.covered_value_grows(terms, b, a)
  trial.same_pool_is_same_trial(terms, a, b)
  spec lead = first.left_over() * second.whole.value() - second.left_over() * first.whole.value()
  prove lead * (pre_money + terms.investor.amount.units) == 0
}

// A split that leaves nothing over is the solution for any number of unused shares.
pub proof fn refusal_ignores_unused_pool(
  terms: Terms,
  pre_money: Int,
  split: Split,
  unused_pool: UnusedShares,
) {
  require keeps_promises(split, terms, pre_money), split.left_over() <= 0
  claim keeps_promises(split, Terms { ..terms, unused_pool }, pre_money)

  pool_is_within_percentage(terms, split.whole.value(), split.new_pool.value(), split.left_over())
}

// A round that works at one valuation works at every higher one.
pub proof fn higher_valuation_is_solved(
  terms: Terms,
  low_valuation: Int,
  low: Split,
  high_valuation: Int,
  high: Split,
) {
  require 0 < low_valuation <= high_valuation
  require keeps_promises(low, terms, low_valuation), keeps_promises(high, terms, high_valuation)
  require low.left_over() > 0
  claim high.left_over() > 0

  trial.split_is_trial(low, terms, low_valuation)
  trial.split_is_trial(high, terms, high_valuation)
  trial.left_over_remains(
    terms,
    trial.of_split(low, terms, low_valuation),
    trial.of_split(high, terms, high_valuation),
  )
}
