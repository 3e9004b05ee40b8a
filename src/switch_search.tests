// The search is also held against the model, in switching.tests.
import ./samples { angel, cents, dollar_round }

fn switch_of(note: Note) -> Integer? {
  each_last_on_discount(Terms { ..dollar_round, notes: [note] })[0]
}

test "a switch between two cents is given as the lower one" {
  expect switch_of(Note { ..angel, discount_percent: 40 }) == cents(6_666_666.66)
}

test "with no discount a note switches at its cap, and with no cap it never does" {
  expect switch_of(Note { ..angel, discount_percent: 0 }) == cents(4_000_000)
  expect switch_of(Note { ..angel, cap: none }) is none
}

test "a cap that excludes the pool switches later" {
  // At $5,777,777.78 the pool is worth $777,777.78, which leaves $5,000,000.
  expect switch_of(Note { ..angel, cap_excludes_pool: true }) == cents(5_777_777.77)
}
