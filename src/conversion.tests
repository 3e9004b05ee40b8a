import ./samples { angel, cents }

test "the cap wins only once the discounted valuation is above it" {
  expect better_term(angel, cents(4_500_000)) == :discount
  expect better_term(angel, cents(5_000_000)) == :discount
  expect better_term(angel, cents(5_000_000.01)) == :cap(4_000_000)
}

test "a note with no cap always takes its discount" {
  expect better_term(Note { ..angel, cap: none }, cents(1_000_000_000)) == :discount
}

test "a cap above the valuation never makes a note pay more than the investor" {
  expect better_term(Note { ..angel, discount_percent: 0 }, cents(3_000_000)) == :discount
}
