// What the notes' shares are worth together, at the round's price.
//
// The search for a top-up or a switch asks that many times, so every note's stakes are put over one
// denominator first. After that, a total takes only additions.
import big { Integer }
import ./conversion { is_cap_better }
import ./fraction { Fraction }
import ./ownership
import ./proofs/trial { Trial }
import ./terms { Note, Terms, hundred_percent }

part proofs/note_values

// Here a SAFE is a note whose cap leaves out the new pool, so its value depends on that pool. Every
// other note is ordinary, including one with no cap.
pub type CapKind = safe | ordinary

pub fn CapKind.of(note: Note) -> CapKind {
  if note.cap_excludes_pool { :safe } else { :ordinary }
}

// A note's `conversion.stake` on each term, times the common denominator.
pub data Stake { note: Note, on_discount: Integer, on_cap: Integer }

spec fn Stake.is_over(self, common: Int) -> Bool {
  @on_discount.value() * @note.part_paid() == @note.amount.units * hundred_percent * common
    and @on_cap.value() >= 0
    and (if @note.cap is some(cap) { @on_cap.value() * cap.units == @note.amount.units * common })
}

pub data Stakes { common: Integer, notes: List<Stake> }

pub spec fn Stakes.are_of(self, notes: [Note]) -> Bool {
  @common.value() > 0
    and @notes.size == notes.size
    and every i, stake in @notes { stake.note == notes[i] and stake.is_over(@common.value()) }
}

pub fn Stakes.new(notes: [Note]) -> Stakes {
  claim result.are_of(notes)

  on_discount = notes.map(note => conversion.stake(note, :discount))
  on_cap = notes.map(note => stake_on_cap(note))
  common = fraction.common_denominator(on_discount + on_cap)
  stakes = List.filled_by(notes.size, at => Stake {
    note: notes[at],
    on_discount: on_discount[at].numerator_over(common),
    on_cap: on_cap[at].numerator_over(common),
  })

  Stakes { common, notes: stakes }
}

fn stake_on_cap(note: Note) -> Fraction {
  cap = note.cap else return fraction.whole(Integer.from_int(0))
  conversion.stake(note, :cap(cap))
}

// For as long as they stay on the same terms, some notes are worth
// `(on_discount + on_cap × covered) / common` cents, where their caps cover `covered` cents.
pub data Total { on_discount: Integer, on_cap: Integer }

// The notes' value times `common` and `scale`, where their caps cover `covered / scale` cents.
pub spec fn Total.at(self, covered: Int, scale: Int) -> Int {
  @on_discount.value() * scale + @on_cap.value() * covered
}

spec fn discounts(stakes: [Stake], kind: CapKind, covered: Int, scale: Int) -> Int {
  stakes.sum(stake => {
    is_counted = CapKind.of(stake.note) == kind
    if is_counted and not is_cap_better(stake.note, covered, scale) {
      stake.on_discount.value()
    } else {
      0
    }
  })
}

spec fn caps(stakes: [Stake], kind: CapKind, covered: Int, scale: Int) -> Int {
  stakes.sum(stake => {
    is_counted = CapKind.of(stake.note) == kind
    if is_counted and is_cap_better(stake.note, covered, scale) { stake.on_cap.value() } else { 0 }
  })
}

pub spec fn Stakes.add_up_to(self, total: Total, kind: CapKind, covered: Int, scale: Int) -> Bool {
  total.on_discount.value() == discounts(@notes, kind, covered, scale)
    and total.on_cap.value() == caps(@notes, kind, covered, scale)
}

// What the ordinary notes are worth, times `common`.
pub spec fn Stakes.ordinary_value(self, pre_money: Int) -> Int {
  discounts(@notes, :ordinary, pre_money, 1) + caps(@notes, :ordinary, pre_money, 1) * pre_money
}

// Adds up the notes with one kind of cap, each on the term that's better if it covers `covered`.
pub fn Stakes.total(self, kind: CapKind, covered: Fraction) -> Total {
  spec cents = covered.numerator.value()
  spec scale = covered.denominator.value()
  claim @add_up_to(result, kind, cents, scale)
  claim if every stake in @notes { stake.on_cap.value() >= 0 } { result.on_cap.value() >= 0 }

  var on_discount = Integer.from_int(0), on_cap = Integer.from_int(0)
  for at, stake in @notes {
    invariant on_discount.value() == discounts(@notes[..at], kind, cents, scale)
    invariant on_cap.value() == caps(@notes[..at], kind, cents, scale)

    if CapKind.of(stake.note) != kind { continue }
    match conversion.better_term(stake.note, covered) {
      :discount => on_discount = on_discount.add(stake.on_discount)
      :cap(_) => on_cap = on_cap.add(stake.on_cap)
    }
  }

  Total { on_discount, on_cap }
}
