// The pre-money valuations at which notes would switch terms, if all else stayed the same.
import big { Integer }
import ./conversion
import ./fraction { Fraction }
import ./ownership
import ./terms { Note, Terms, hundred_percent }

pub data Switch {
  valuation: Integer,  // In cents. The note takes its discount up to this, and its cap above it.
  is_refused: Bool,    // At this valuation, the terms would promise too much.
}

// Returns a switch for each note, or none for a note that has no cap.
pub fn find(terms: Terms) -> List<Switch?> {
  claim result.size == terms.notes.size
  claim every i in 0..terms.notes.size { result[i]?.valuation == last_on_discount(terms.notes[i]) }

  valuations = terms.notes.map(note => last_on_discount(note))
  limit = highest_refused(terms, valuations.filter_map(valuation => valuation))
  valuations.map(found => {
    valuation = try found
    Switch { valuation, is_refused: limit is some(highest) and valuation.compare(highest) <= 0 }
  })
}

// The highest valuation at which the note takes its discount, or none if it always does.
fn last_on_discount(note: Note) -> Integer? {
  claim every pre_money: Integer {
    (conversion.better_term(note, pre_money) is :cap(_))
      == (result is some(last) and pre_money.value() > last.value())
  }

  cap = try note.cap
  Fraction(Integer.from_int(cap.units).mul_int(hundred_percent), Integer.from_int(note.part_paid()))
    .floor()
}

// A round that's refused at one valuation is refused at every lower one, so a binary search will
// do. That saves solving the round again for every note.
fn highest_refused(terms: Terms, take valuations: List<Integer>) -> Integer? {
  valuations.sort_with((a, b) => a.compare(b) < 0)
  refused =
    valuations.partition_point(valuation => ownership.divide(terms, valuation).is_overpromised())
  valuations[..refused].last()
}
