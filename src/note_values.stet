// What the notes' shares are worth together, at the round's price.
//
// The search for a top-up or a switch asks that many times, so every note's stakes are put over one
// denominator first. After that, a total takes only additions.
import big { Integer }
import ./conversion
import ./fraction { Fraction }
import ./terms { Note }

// A note's `conversion.stake` on each term, times the common denominator.
pub data Stake { note: Note, on_discount: Integer, on_cap: Integer }

pub data Stakes { common: Integer, notes: List<Stake> }

pub fn Stakes.new(notes: [Note]) -> Stakes {
  on_discount = notes.map(note => conversion.stake(note, :discount))
  on_cap = notes.map(note => stake_on_cap(note))
  common = fraction.common_denominator(on_discount + on_cap)
  stakes = List.filled_by(notes.size, at => Stake {
    note: notes[at],
    on_discount: on_discount[at].numerator_over(common),
    on_cap: on_cap[at].numerator_over(common),
  })

  Stakes { common, notes: stakes }
}

fn stake_on_cap(note: Note) -> Fraction {
  cap = note.cap else return fraction.whole(Integer.from_int(0))
  conversion.stake(note, :cap(cap))
}

// For as long as they stay on the same terms, some notes are worth
// `(on_discount + on_cap × covered) / common` cents, where their caps cover `covered` cents.
pub data Total { on_discount: Integer, on_cap: Integer }

// Adds up the notes with one kind of cap, each on the term that's better if it covers `covered`.
pub fn Stakes.total(self, cap_excludes_pool: Bool, covered: Fraction) -> Total {
  var on_discount = Integer.from_int(0), on_cap = Integer.from_int(0)
  for stake in @notes {
    if stake.note.cap_excludes_pool != cap_excludes_pool { continue }
    match conversion.better_term(stake.note, covered) {
      :discount => on_discount = on_discount.add(stake.on_discount)
      :cap(_) => on_cap = on_cap.add(stake.on_cap)
    }
  }

  Total { on_discount, on_cap }
}
