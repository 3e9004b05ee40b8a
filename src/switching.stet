// The pre-money valuations at which notes would switch terms, if all else stayed the same.
import big { Integer }
import ./conversion
import ./fraction { Fraction }
import ./ownership
import ./terms { Note, Terms, hundred_percent }

pub data Switch {
  valuation: Integer,  // In cents. The note takes its discount up to this, and its cap above it.
  is_refused: Bool,    // At this valuation, the terms would promise too much.
}

// Returns a switch for each note, or none for a note that has no cap.
pub fn find(terms: Terms) -> List<Switch?> {
  require terms.pool_percent < 100
  claim result.size == terms.notes.size
  claim every i in 0..terms.notes.size {
    result[i]?.valuation == last_on_discount(terms, terms.notes[i])
  }

  valuations = terms.notes.map(note => last_on_discount(terms, note))
  limit = highest_refused(terms, valuations.filter_map(valuation => valuation))
  valuations.map(found => {
    valuation = try found
    Switch { valuation, is_refused: limit is some(highest) and valuation.compare(highest) <= 0 }
  })
}

// The highest valuation at which the note takes its discount, or none if it always does.
fn last_on_discount(terms: Terms, note: Note) -> Integer? {
  require terms.pool_percent < 100
  claim every pre_money: Integer {
    term = conversion.better_term(note, conversion.covered_value(terms, note, pre_money))
    (term is :cap(_)) == (result is some(last) and pre_money.value() > last.value())
  }

  // The terms tie when (pre-money - excluded × (pre-money + investment)) × part paid = cap.
  cap = try note.cap
  excluded = if note.cap_excludes_pool { terms.pool_percent.units } else { 0 }
  scaled_cap = Integer.from_int(cap.units).mul_int(hundred_percent * hundred_percent)
  offset = Integer.from_int(terms.investor.amount.units).mul_int(excluded * note.part_paid())
  slope = (hundred_percent - excluded) * note.part_paid()
  last = Fraction(scaled_cap.add(offset), Integer.from_int(slope)).floor()
  prove every pre_money: Integer {
    covered = conversion.exact_covered_value(terms, note, pre_money.value())
    (covered * note.part_paid() > scaled_cap.value()) == (pre_money.value() > last.value())
  } by {
    // The discounted value of the covered shares is a straight line in the valuation.
    prove conversion.exact_covered_value(terms, note, pre_money.value()) * note.part_paid()
      == pre_money.value() * slope - offset.value()
    scaling_keeps_order(pre_money.value(), last.value(), slope)
  }

  last
}

// A round that's refused at one valuation is refused at every lower one, so a binary search will
// do. That saves solving the round again for every note.
fn highest_refused(terms: Terms, take valuations: List<Integer>) -> Integer? {
  valuations.sort_with((a, b) => a.compare(b) < 0)
  refused =
    valuations.partition_point(valuation => ownership.divide(terms, valuation).is_overpromised())
  valuations[..refused].last()
}
