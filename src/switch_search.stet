// Finds each note's switch, which is the highest valuation at which it takes its discount.
import big { Integer }
import ./conversion
import ./fraction { Fraction }
import ./note_values { CapKind, Total }
import ./ownership { Split, keeps_promises }
import ./proofs/trial { Trial }
import ./terms { Amount, Discount, Note, Terms, hundred_percent }
import ./top_up { Sizing, Solver }

part proofs/switch_search

// `last` is the highest valuation at which the note takes its discount, or none if it has no cap.
pub spec fn is_last_on_discount(terms: Terms, note: Note, last: Integer?) -> Bool {
  valuation = last else return note.cap is none
  valuation.value() > 0
    and takes_discount_up_to(terms, note, valuation.value())
    and takes_cap_above(terms, note, valuation.value())
}

spec fn takes_discount_up_to(terms: Terms, note: Note, valuation: Int) -> Bool {
  every pre_money in 1..=valuation {
    every split: Split {
      if keeps_promises(split, terms, pre_money) {
        not split.favors_cap(note, pre_money + terms.investor.amount.units)
      }
    }
  }
}

spec fn takes_cap_above(terms: Terms, note: Note, valuation: Int) -> Bool {
  every pre_money: Int {
    every split: Split {
      if pre_money > valuation and keeps_promises(split, terms, pre_money) {
        split.favors_cap(note, pre_money + terms.investor.amount.units)
      }
    }
  }
}

// All that decides a note's switch, within one round. Its own amount doesn't.
data SwitchKey { discount_percent: Discount, cap: Amount?, cap_excludes_pool: Bool }

fn SwitchKey.of(note: Note) -> SwitchKey {
  SwitchKey {
    discount_percent: note.discount_percent,
    cap: note.cap,
    cap_excludes_pool: note.cap_excludes_pool,
  }
}

// A search may add up all the notes at each step, and thousands of backers may have signed the same
// terms. So it's only done for the first of them.
pub fn each_last_on_discount(terms: Terms) -> List<Integer?> {
  require terms.pool_percent < 100
  claim result.size == terms.notes.size
  claim every i, note in terms.notes { is_last_on_discount(terms, note, result[i]) }

  sizing = Sizing.of(terms)
  var valuations = List<Integer?>(), first_on = Map<SwitchKey, Size>()
  for at, note in terms.notes {
    invariant valuations.size == at
    invariant every i in 0..at { is_last_on_discount(terms, terms.notes[i], valuations[i]) }
    invariant every key, first in first_on {
      first < at and SwitchKey.of(terms.notes[first]) == key
    }

    if first_on.get(SwitchKey.of(note)) is some(first) {
      valuations.push(valuations[first])
    } else {
      first_on[SwitchKey.of(note)] = at
      valuations.push(last_on_discount(terms, note, sizing))
    }
  }

  valuations
}

fn last_on_discount(terms: Terms, note: Note, sizing: Sizing) -> Integer? {
  require terms.pool_percent < 100
  proved require sizing.is_for(terms)
  claim is_last_on_discount(terms, note, result)

  cap = try note.cap
  match (CapKind.of(note), sizing) {
    (:ordinary, _) => last_with_fixed_pool(terms, note, cap, 0)
    (:safe, :whole_pool) => last_with_fixed_pool(terms, note, cap, terms.pool_percent.units)
    (:safe, :top_up(solver)) => last_with_top_up(terms, note, cap, solver)
  }
}

// The note's switch if its cap left out the same part of the company at every valuation. That's
// `excluded`, out of `hundred_percent`.
fn last_with_fixed_pool(terms: Terms, note: Note, cap: Amount, excluded: Int) -> Integer {
  require 0 <= excluded < hundred_percent
  proved require note.cap == cap
  claim result.value() > 0
  claim if excluded <= least_excluded(terms, note) {
    takes_discount_up_to(terms, note, result.value())
  }

  claim if excluded >= most_excluded(terms, note) { takes_cap_above(terms, note, result.value()) }

  // The terms tie when (pre-money - excluded × (pre-money + investment)) × part paid = cap.
  scaled_cap = Integer.from_int(cap.units).mul_int(hundred_percent * hundred_percent)
  offset = Integer.from_int(terms.investor.amount.units).mul_int(excluded * note.part_paid())
  slope = (hundred_percent - excluded) * note.part_paid()
  last = Fraction(scaled_cap.add(offset), Integer.from_int(slope)).floor()
  proof fixed_pool_bounds_switch(terms, note, cap, excluded, last.value())
  last
}

// A top-up is somewhere between no pool and a whole one, and so is the switch. What the cap covers
// is worth more at each higher valuation, so a binary search finds it.
fn last_with_top_up(terms: Terms, note: Note, cap: Amount, solver: Solver) -> Integer {
  require terms.pool_percent < 100
  proved require note.cap == cap, note.cap_excludes_pool, solver.is_for(terms)
  claim is_last_on_discount(terms, note, result)

  // Wherever this note's terms tie, the other caps that exclude the pool cover the same value as
  // its own. Holding those notes to the terms that they take there may misjudge the top-up, but
  // never which side of the tie it's on. That saves solving the round at each step.
  safes = solver.safes_covering(conversion.tie_value(note, cap))

  var on_discount = last_with_fixed_pool(terms, note, cap, 0)
  var on_cap = last_with_fixed_pool(terms, note, cap, terms.pool_percent.units).add_int(1)
  while on_discount.add_int(1).compare(on_cap) < 0 {
    invariant on_discount.value() > 0 and takes_discount_up_to(terms, note, on_discount.value())
    invariant takes_cap_above(terms, note, on_cap.value() - 1)
    decreases on_cap.value() - on_discount.value()

    middle = Fraction(on_discount.add(on_cap), Integer.from_int(2)).floor()
    new_pool = solver.value_given(terms, middle, safes)
    proof held_terms_show_side(terms, note, cap, solver, safes, middle.value(), new_pool)
    match conversion.better_term(note, new_pool.taken_from(middle)) {
      :discount => on_discount = middle
      :cap(_) => on_cap = middle
    }
  }

  on_discount
}
