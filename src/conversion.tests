const angel = Note { name: "Angel", amount: 500_000, discount_percent: 20, cap: 4_000_000 }

fn cents(dollars: Amount) -> Integer { Integer.from_int(dollars.units) }

test "the cap wins only once the discounted valuation is above it" {
  expect better_term(angel, cents(4_500_000)) == :discount
  expect better_term(angel, cents(5_000_000)) == :discount
  expect better_term(angel, cents(5_000_000.01)) == :cap(4_000_000)
}

test "a note with no cap always takes its discount" {
  expect better_term(Note { ..angel, cap: none }, cents(1_000_000_000)) == :discount
}

test "a cap above the valuation never makes a note pay more than the investor" {
  expect better_term(Note { ..angel, discount_percent: 0 }, cents(3_000_000)) == :discount
}
