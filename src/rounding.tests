import ./samples { cents, over, seed_round, seed_with_shares }

fn losses(terms: Terms) -> Text {
  settled = cap_table.settle(terms)
  buyers_to_warn_of(terms, settled)
    .map(buyer => "{buyer.name} {buyer.loss_rounded_up()}")
    .join(", ")
}

test "each buyer's loss comes from its own price" {
  expect losses(seed_with_shares(60, 40))
    == "Angel 1519064, Bridge 2176667, Uncle Joe 5000000, Birch Capital 4639216"
  expect losses(seed_with_shares(600, 400)) == "Bridge 655112, Uncle Joe 166824"
  expect losses(seed_round) == ""
}

fn one_share_for_100_dollars(price: Fraction) -> Buyer {
  Buyer { name: "Fund", amount: 100, price, shares: Integer.from_int(1) }
}

test "a loss of exactly 1% needs no warning, and a sliver of a cent more does" {
  exact = one_share_for_100_dollars(over(9_900, 1))
  expect not exact.needs_warning() and exact.loss_rounded_up() == cents(1)

  above = one_share_for_100_dollars(over(9_899_999_999, 1_000_000))
  expect above.needs_warning() and above.loss_rounded_up() == cents(1.01)
}

test "the exact loss decides, and not the one that's rounded up" {
  buyer = Buyer { name: "Fund", amount: 0.50, price: over(499, 10), shares: Integer.from_int(1) }
  expect not buyer.needs_warning() and buyer.loss_rounded_up() == cents(0.01)
}
