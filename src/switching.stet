// The pre-money valuations at which notes would switch terms, if all else stayed the same.
import big { Integer }
import ./cap_table { Overpromised }
import ./conversion { Term }
import ./fraction { Fraction }
import ./note_values { Total }
import ./ownership { Split, keeps_promises }
import ./proofs/trial { Trial }
import ./terms { Amount, Discount, Note, Terms, hundred_percent }
import ./top_up { Solver }

part proofs/switching

pub data Switch {
  valuation: Integer,  // In cents. The note takes its discount up to this, and its cap above it.
  is_refused: Bool,    // At this valuation and below, the terms would promise too much.
}

// Returns a switch for each note, or none for a note that has no cap.
pub fn find(terms: Terms) -> List<Switch?> {
  require terms.pool_percent < 100
  claim terminates
  claim never panics except ["deep recursion"]
  claim result.size == terms.notes.size
  claim every i in 0..terms.notes.size {
    is_last_on_discount(terms, terms.notes[i], result[i]?.valuation)
  }

  claim every found in result {
    if found is some(switch) {
      switch.is_refused == is_refused_up_to(terms, switch.valuation.value())
    }
  }

  valuations = each_last_on_discount(terms)
  limit = highest_refused(terms, valuations.filter_map(valuation => valuation))
  valuations.map(found => {
    valuation = try found
    Switch { valuation, is_refused: limit is some(highest) and valuation.compare(highest) <= 0 }
  })
}

// Settle the round at any valuation, its own included, and a note is reported on its cap just when
// that valuation is above the note's switch.
pub proof fn round_switches_there(terms: Terms, pre_money: Amount) {
  spec moved = Terms { ..terms, pre_money }

  require terms.pool_percent < 100

  claim if find(terms) returns switches {
    if cap_table.settle(moved) returns settled {
      every i in 0..terms.notes.size {
        is_on_its_side(settled.notes[i].term, switches[i], pre_money.units)
      }
    }
  }

  if find(terms) returns switches {
    if cap_table.settle(moved) returns settled {
      prove every i in 0..terms.notes.size {
        is_on_its_side(settled.notes[i].term, switches[i], pre_money.units)
      } by {
        prove is_last_on_discount(terms, terms.notes[i], switches[i]?.valuation)
        prove keeps_promises(settled.split, terms, pre_money.units)
      }
    }
  }
}

// The round is refused at or below a switch that's marked, and solved at or above one that isn't.
pub proof fn refusal_is_foretold(terms: Terms, switch: Switch, pre_money: Amount) {
  spec moved = Terms { ..terms, pre_money }
  spec rise = pre_money.units - switch.valuation.value()

  require terms.pool_percent < 100
  require find(terms).has(switch)

  claim if cap_table.settle(moved) returns _ { not (switch.is_refused and rise <= 0) }
  claim if cap_table.settle(moved) fails Overpromised { .. } { switch.is_refused or rise < 0 }

  prove switch.is_refused == is_refused_up_to(terms, switch.valuation.value())
  refusal_covers_lower(terms, pre_money.units, switch.valuation.value())
  if cap_table.settle(moved) returns settled {
    refusal_reaches_down(terms, pre_money.units, settled.split)
  }

  if cap_table.settle(moved) fails Overpromised { split } {
    refusal_reaches_down(terms, pre_money.units, split)
  }
}

// The term is the one that the switch foretells for this valuation.
pub spec fn is_on_its_side(term: Term, found: Switch?, pre_money: Int) -> Bool {
  (term is :cap(_)) == (found is some(switch) and pre_money > switch.valuation.value())
}

// `last` is the highest valuation at which the note takes its discount, or none if it has no cap.
pub spec fn is_last_on_discount(terms: Terms, note: Note, last: Integer?) -> Bool {
  valuation = last else return note.cap is none
  valuation.value() > 0
    and takes_discount_up_to(terms, note, valuation.value())
    and takes_cap_above(terms, note, valuation.value())
}

spec fn takes_discount_up_to(terms: Terms, note: Note, valuation: Int) -> Bool {
  every pre_money in 1..=valuation {
    every split: Split {
      if keeps_promises(split, terms, pre_money) {
        not split.favors_cap(note, pre_money + terms.investor.amount.units)
      }
    }
  }
}

spec fn takes_cap_above(terms: Terms, note: Note, valuation: Int) -> Bool {
  every pre_money: Int {
    every split: Split {
      if pre_money > valuation and keeps_promises(split, terms, pre_money) {
        split.favors_cap(note, pre_money + terms.investor.amount.units)
      }
    }
  }
}

// All that decides a note's switch, within one round. Its own amount doesn't.
data SwitchKey { discount_percent: Discount, cap: Amount?, cap_excludes_pool: Bool }

fn SwitchKey.of(note: Note) -> SwitchKey {
  SwitchKey {
    discount_percent: note.discount_percent,
    cap: note.cap,
    cap_excludes_pool: note.cap_excludes_pool,
  }
}

// A search may add up all the notes at each step, and thousands of backers may have signed the same
// terms. So it's only done for the first of them.
fn each_last_on_discount(terms: Terms) -> List<Integer?> {
  require terms.pool_percent < 100
  claim result.size == terms.notes.size
  claim every i, note in terms.notes { is_last_on_discount(terms, note, result[i]) }

  solver = Solver.of(terms)
  var valuations = List<Integer?>(), first_on = Map<SwitchKey, Size>()
  for at, note in terms.notes {
    invariant valuations.size == at
    invariant every i in 0..at { is_last_on_discount(terms, terms.notes[i], valuations[i]) }
    invariant every key, first in first_on {
      first < at and SwitchKey.of(terms.notes[first]) == key
    }

    if first_on.get(SwitchKey.of(note)) is some(first) {
      valuations.push(valuations[first])
    } else {
      first_on[SwitchKey.of(note)] = at
      valuations.push(last_on_discount(terms, note, solver))
    }
  }

  valuations
}

fn last_on_discount(terms: Terms, note: Note, top_ups: Solver?) -> Integer? {
  require terms.pool_percent < 100
  proved require if top_ups is some(solver) { solver.is_for(terms) } else { terms.unused_pool == 0 }
  claim is_last_on_discount(terms, note, result)

  cap = try note.cap
  if not note.cap_excludes_pool { return last_with_fixed_pool(terms, note, cap, 0) }
  solver = top_ups else return last_with_fixed_pool(terms, note, cap, terms.pool_percent.units)
  last_with_top_up(terms, note, cap, solver)
}

// The note's switch if its cap left out the same part of the company at every valuation. That's
// `excluded`, out of `hundred_percent`.
fn last_with_fixed_pool(terms: Terms, note: Note, cap: Amount, excluded: Int) -> Integer {
  require 0 <= excluded < hundred_percent
  proved require note.cap == cap
  claim result.value() > 0
  claim if excluded <= least_excluded(terms, note) {
    takes_discount_up_to(terms, note, result.value())
  }

  claim if excluded >= most_excluded(terms, note) { takes_cap_above(terms, note, result.value()) }

  // The terms tie when (pre-money - excluded × (pre-money + investment)) × part paid = cap.
  scaled_cap = Integer.from_int(cap.units).mul_int(hundred_percent * hundred_percent)
  offset = Integer.from_int(terms.investor.amount.units).mul_int(excluded * note.part_paid())
  slope = (hundred_percent - excluded) * note.part_paid()
  last = Fraction(scaled_cap.add(offset), Integer.from_int(slope)).floor()
  proof fixed_pool_bounds_switch(terms, note, cap, excluded, last.value())
  last
}

// A top-up is somewhere between no pool and a whole one, and so is the switch. What the cap covers
// is worth more at each higher valuation, so a binary search finds it.
fn last_with_top_up(terms: Terms, note: Note, cap: Amount, solver: Solver) -> Integer {
  require terms.pool_percent < 100
  proved require note.cap == cap, note.cap_excludes_pool, solver.is_for(terms)
  claim is_last_on_discount(terms, note, result)

  // Wherever this note's terms tie, the other caps that exclude the pool cover the same value as
  // its own. Holding those notes to the terms that they take there may misjudge the top-up, but
  // never which side of the tie it's on. That saves solving the round at each step.
  safes = solver.safes_covering(conversion.tie_value(note, cap))

  var on_discount = last_with_fixed_pool(terms, note, cap, 0)
  var on_cap = last_with_fixed_pool(terms, note, cap, terms.pool_percent.units).add_int(1)
  while on_discount.add_int(1).compare(on_cap) < 0 {
    invariant on_discount.value() > 0 and takes_discount_up_to(terms, note, on_discount.value())
    invariant takes_cap_above(terms, note, on_cap.value() - 1)
    decreases on_cap.value() - on_discount.value()

    middle = Fraction(on_discount.add(on_cap), Integer.from_int(2)).floor()
    new_pool = solver.value_given(terms, middle, safes)
    proof held_terms_show_side(terms, note, cap, solver, safes, middle.value(), new_pool)
    match conversion.better_term(note, new_pool.taken_from(middle)) {
      :discount => on_discount = middle
      :cap(_) => on_cap = middle
    }
  }

  on_discount
}

// No valuation up to this one has a solution that leaves anything for the existing holders.
spec fn is_refused_up_to(terms: Terms, highest: Int) -> Bool {
  opaque

  every pre_money in 1..=highest {
    every split: Split {
      if keeps_promises(split, terms, pre_money) { split.left_over() <= 0 }
    }
  }
}

fn is_refused_at(terms: Terms, valuation: Integer) -> Bool {
  require valuation.sign() > 0
  claim result == is_refused_up_to(terms, valuation.value())

  split = ownership.divide(terms, valuation)
  proof refusal_reaches_down(terms, valuation.value(), split)
  split.is_overpromised()
}

// A round that's refused at one valuation is refused at every lower one, so a binary search will
// do. That saves solving the round again for every note.
fn highest_refused(terms: Terms, take valuations: List<Integer>) -> Integer? {
  claim every valuation in old valuations {
    is_refused_up_to(terms, valuation.value())
      == (result is some(highest) and valuation.value() <= highest.value())
  }

  valuations.sort_with((a, b) => a.compare(b) < 0)

  // The search relies on this order.
  prove every i in 0..valuations.size {
    every j in 0..i { valuations[j].value() <= valuations[i].value() }
  }

  // This is `partition_point`, written out so that the proof can see what each call returned.
  var refused = 0, end = valuations.size
  while refused < end {
    invariant refused == 0 or is_refused_up_to(terms, valuations[refused - 1].value())
    invariant end == valuations.size or not is_refused_up_to(terms, valuations[end].value())

    middle = (refused + end) / 2
    if is_refused_at(terms, valuations[middle]) { refused = middle + 1 } else { end = middle }
  }

  prove every i in 0..valuations.size {
    is_refused_up_to(terms, valuations[i].value())
      == (refused > 0 and valuations[i].value() <= valuations[refused - 1].value())
  } by {
    if refused > 0 {
      // The last refused valuation answers for those below it.
      refusal_covers_lower(terms, valuations[i].value(), valuations[refused - 1].value())
    }

    if i >= refused {
      // The first solved one answers for those above it.
      refusal_covers_lower(terms, valuations[refused].value(), valuations[i].value())
    }
  }

  valuations[..refused].last()
}
