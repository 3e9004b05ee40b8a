// The lemmas that compare a round's solutions at two valuations.
part of ownership

// The slices that the investor and the pool leave for the notes and the existing holders.
spec fn Split.room(self) -> Int { @whole.value() - @investor.value() - @pool.value() }

proof fn note_gets_something(note: Note, slices: Int, post_money: Int, split: Split) {
  require post_money > 0, split.whole.value() > 0
  require gets_better_term(note, slices, post_money, split.whole.value(), split.covered_by(note))
  claim slices > 0
}

// The room is no smaller a part of the company at a higher valuation, and the pool's is the same.
proof fn room_grows(terms: Terms, low_post: Int, low: Split, high_post: Int, high: Split) {
  spec investment = terms.investor.amount.units
  spec (low_whole, high_whole) = (low.whole.value(), high.whole.value())

  require 0 < low_post <= high_post, low.room() > 0
  require keeps_promises(low, terms, low_post - investment),
    keeps_promises(high, terms, high_post - investment)

  claim low.room() * high_whole <= high.room() * low_whole and high.room() > 0
  claim high.pool.value() * low.room() <= low.pool.value() * high.room()

  prove low.pool.value() * high_whole == high.pool.value() * low_whole
  fraction.same_sign(
    low.investor.value() * high_whole - high.investor.value() * low_whole,
    low_post * high_post,
    high_post - low_post,
    investment * low_whole * high_whole,
  )
}

// Whichever term a note takes at the higher valuation was open to it at the lower one too.
proof fn note_takes_less_room(
  note: Note,
  low_post: Int,
  low: Split,
  in_low: Int,
  high_post: Int,
  high: Split,
  in_high: Int,
) {
  spec (low_whole, high_whole) = (low.whole.value(), high.whole.value())

  require 0 < low_post <= high_post, low.room() > 0, high.room() > 0, in_low >= 0
  require low.room() * high_whole <= high.room() * low_whole
  require high.pool.value() * low.room() <= low.pool.value() * high.room()
  require gets_better_term(note, in_low, low_post, low_whole, low.covered_by(note))
  require gets_better_term(note, in_high, high_post, high_whole, high.covered_by(note))

  claim in_high * low.room() <= in_low * high.room()

  spec amount = note.amount.units
  if note.cap is some(cap) and in_high * cap.units == amount * high.covered_by(note) {
    cheaper_buys_more(
      amount,
      in_low,
      cap.units,
      low.covered_by(note),
      low.room(),
      in_high,
      cap.units,
      high.covered_by(note),
      high.room(),
    )
  } else {
    cheaper_buys_more(
      amount * hundred_percent,
      in_low,
      low_post * note.part_paid(),
      low_whole,
      low.room(),
      in_high,
      high_post * note.part_paid(),
      high_whole,
      high.room(),
    )
  }
}

// Either term gives a note `amount * base / cost` slices.
proof fn cheaper_buys_more(
  amount: Int,
  in_low: Int,
  low_cost: Int,
  low_base: Int,
  low_room: Int,
  in_high: Int,
  high_cost: Int,
  high_base: Int,
  high_room: Int,
) {
  require amount > 0, in_low >= 0, 0 < low_cost <= high_cost, high_room > 0
  require in_low * low_cost >= amount * low_base, in_high * high_cost == amount * high_base
  require high_base * low_room <= low_base * high_room
  claim in_high * low_room <= in_low * high_room

  mul_monotonic(high_base * low_room, low_base * high_room, amount)
}

proof fn sums_keep_order(
  first: [Integer],
  first_factor: Int,
  second: [Integer],
  second_factor: Int,
) {
  require first.size == second.size
  require every i in 0..first.size {
    first[i].value() * first_factor <= second[i].value() * second_factor
  }

  claim first.sum(slices => slices.value()) * first_factor
    <= second.sum(slices => slices.value()) * second_factor

  if first.size > 0 {
    sums_keep_order(first[1..], first_factor, second[1..], second_factor)
  }
}
