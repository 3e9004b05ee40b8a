// A slow model, written from the spec's words. It tries every combination of the notes' choices,
// with a top-up and without, and keeps the one in which no note would rather choose otherwise and
// the pool is right. It shares no arithmetic with the solver, not even its fractions.
import big { Integer }
import ./terms { Note, Percent, Terms }

pub data Ratio { top: Integer, bottom: Integer }

pub fn exactly(number: Integer) -> Ratio { Ratio { top: number, bottom: Integer.from_int(1) } }
pub fn whole(number: Int) -> Ratio { exactly(Integer.from_int(number)) }

fn rate(percent: Percent) -> Ratio { whole(percent.units).over(whole(1_000_000)) }

pub fn Ratio.plus(self, other: Ratio) -> Ratio {
  Ratio {
    top: @top.mul(other.bottom).add(other.top.mul(@bottom)),
    bottom: @bottom.mul(other.bottom),
  }
}

pub fn Ratio.times(self, other: Ratio) -> Ratio {
  Ratio { top: @top.mul(other.top), bottom: @bottom.mul(other.bottom) }
}

pub fn Ratio.minus(self, other: Ratio) -> Ratio { @plus(other.times(whole(-1))) }

pub fn Ratio.over(self, other: Ratio) -> Ratio {
  @times(Ratio { top: other.bottom, bottom: other.top })
}

pub fn Ratio.is_positive(self) -> Bool { @top.sign() * @bottom.sign() > 0 }

pub fn Ratio.floor(self) -> Integer { @top.div_rounded(@bottom, :floor) else panic("divided by 0") }
pub fn Ratio.ceiling(self) -> Integer { @times(whole(-1)).floor().mul_int(-1) }

fn Ratio.reduced(self) -> Ratio {
  factor = exactly(@top.magnitude.gcd(@bottom.magnitude).to_integer())
  Ratio { top: exactly(@top).over(factor).floor(), bottom: exactly(@bottom).over(factor).floor() }
}

// The money that's left once it has bought all the whole shares that it can, if that's more than 1%
// of it.
pub fn large_loss(cents: Ratio, price: Ratio) -> Ratio? {
  loss = cents.minus(exactly(cents.over(price).floor()).times(price))
  if loss.minus(cents.over(whole(100))).is_positive() { loss } else { none }
}

// What everyone is owed, supposing that the company ends up with some total of shares.
pub data Outcome { price: Ratio, investor: Ratio, new_pool: Ratio, notes: List<Choice> }
pub data Choice { takes_cap: Bool, prefers_cap: Bool, price: Ratio, shares: Ratio }

fn missing_from_pool(terms: Terms, total: Ratio) -> Ratio {
  total.times(rate(terms.pool_percent)).minus(whole(terms.unused_pool))
}

fn suppose(terms: Terms, pre_money: Ratio, total: Ratio, cap_bits: Int, tops_up: Bool) -> Outcome {
  investment = whole(terms.investor.amount.units)
  price = pre_money.plus(investment).over(total)
  investor = investment.over(price)
  new_pool = if tops_up { missing_from_pool(terms, total) } else { whole(0) }

  var notes = List<Choice>()
  for at, note in terms.notes {
    left_out = if note.cap_excludes_pool { investor.plus(new_pool) } else { investor }
    notes.push(choose(note, price, total.minus(left_out), ((cap_bits >> at) & 1) == 1))
  }

  Outcome { price, investor, new_pool, notes }
}

fn choose(note: Note, round_price: Ratio, covered_shares: Ratio, takes_cap: Bool) -> Choice {
  by_discount = round_price.times(whole(1).minus(rate(note.discount_percent)))
  by_cap = if note.cap is some(cap) { whole(cap.units).over(covered_shares) } else { by_discount }
  amount = whole(note.amount.units)
  prefers_cap = amount.over(by_cap).minus(amount.over(by_discount)).is_positive()
  price = if takes_cap { by_cap } else { by_discount }
  Choice { takes_cap, prefers_cap, price, shares: amount.over(price) }
}

// Everyone's part of the company when each note takes the term that it prefers, even if the parts
// come to more than the whole. Unused shares count for nothing here, as in a refusal.
pub fn promises(terms: Terms, pre_money_cents: Integer) -> Outcome {
  (plain, pre_money) = (Terms { ..terms, unused_pool: 0 }, exactly(pre_money_cents))
  var cap_bits = 0
  for at, note in suppose(plain, pre_money, whole(1), 0, true).notes {
    if note.prefers_cap { cap_bits += 1 << at }
  }

  suppose(plain, pre_money, whole(1), cap_bits, true)
}

// Returns none if, without the unused shares, no combination of choices leaves room for the
// existing holders.
pub fn solve(terms: Terms, pre_money_cents: Integer) -> Outcome? {
  pre_money = exactly(pre_money_cents)
  without_unused = try search(Terms { ..terms, unused_pool: 0 }, pre_money, true)
  if terms.unused_pool == 0 { return without_unused }
  topped_up = search(terms, pre_money, true)
  topped_up else search(terms, pre_money, false) else panic("the unused shares left no solution")
}

// Whether the note at this position takes its cap, even if the round is refused.
pub fn takes_cap(terms: Terms, pre_money_cents: Integer, at: Size) -> Bool {
  (solve(terms, pre_money_cents) else promises(terms, pre_money_cents)).notes[at].takes_cap
}

fn Outcome.new_shares(self) -> Ratio {
  var shares = @investor.plus(@new_pool)
  for note in @notes { shares = shares.plus(note.shares) }
  shares
}

fn search(terms: Terms, pre_money: Ratio, tops_up: Bool) -> Outcome? {
  var existing = whole(terms.unused_pool)
  for holder in terms.holders { existing = existing.plus(whole(holder.shares)) }

  for cap_bits in 0..(1 << terms.notes.size) {
    // With the choices fixed, the new shares are a straight line in the total.
    at_one = suppose(terms, pre_money, whole(1), cap_bits, tops_up).new_shares()
    slope = suppose(terms, pre_money, whole(2), cap_bits, tops_up).new_shares().minus(at_one)
    room = whole(1).minus(slope)
    if not room.is_positive() { continue }

    total = existing.plus(at_one).minus(slope).over(room).reduced()
    missing = missing_from_pool(terms, total)
    if (if tops_up { whole(0).minus(missing) } else { missing }).is_positive() { continue }

    outcome = suppose(terms, pre_money, total, cap_bits, tops_up)
    if outcome.notes.all(note => note.takes_cap == note.prefers_cap) { return outcome }
  }

  none
}
