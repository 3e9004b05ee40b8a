import ./samples { angel, cents, over }

// The new pool is worth $1,000,000.
fn term_at(note: Note, pre_money: Amount) -> Term {
  better_term(note, covered_value(note, cents(pre_money), over(100_000_000, 1)))
}

test "the cap wins only once the discounted valuation is above it" {
  expect term_at(angel, 4_500_000) == :discount
  expect term_at(angel, 5_000_000) == :discount
  expect term_at(angel, 5_000_000.01) == :cap(4_000_000)
}

test "a note with no cap always takes its discount" {
  expect term_at(Note { ..angel, cap: none }, 1_000_000_000) == :discount
}

test "a cap above the valuation never makes a note pay more than the investor" {
  expect term_at(Note { ..angel, discount_percent: 0 }, 3_000_000) == :discount
}

test "a cap that excludes the pool wins later, by the new pool's value" {
  safe = Note { ..angel, cap_excludes_pool: true }
  expect term_at(safe, 6_000_000) == :discount
  expect term_at(safe, 6_000_000.01) == :cap(4_000_000)
}
