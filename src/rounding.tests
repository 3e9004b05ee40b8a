import ./cap_table
import ./samples { cents, over, seed_round, seed_with_shares }
import ./terms { Amount, Terms }

fn shown_loss(buyer: Holding) -> Integer {
  loss_rounded_up(buyer.payment else panic("{buyer.name} isn't a buyer"), buyer.shares)
}

fn losses(terms: Terms) -> Text {
  settled = cap_table.settle(terms)
  buyers_to_warn_of(holdings.list(terms, settled))
    .map(buyer => "{buyer.name} {shown_loss(buyer)}")
    .join(", ")
}

test "each buyer's loss comes from its own price" {
  expect losses(seed_with_shares(60, 40))
    == "Angel 1519064, Bridge 2176667, Uncle Joe 5000000, Birch Capital 4639216"
  expect losses(seed_with_shares(600, 400)) == "Bridge 655112, Uncle Joe 166824"
  expect losses(seed_round) == ""
}

fn buyer_of_one_share(amount: Amount, price: Fraction) -> Holding {
  payment = Payment { amount, price }
  Holding { name: "Fund", kind: :investor, shares: Integer.from_int(1), payment }
}

test "a loss of exactly 1% needs no warning, and a sliver of a cent more does" {
  exact = buyer_of_one_share(100, over(9_900, 1))
  expect not needs_warning(exact) and shown_loss(exact) == cents(1)

  above = buyer_of_one_share(100, over(9_899_999_999, 1_000_000))
  expect needs_warning(above) and shown_loss(above) == cents(1.01)
}

test "the exact loss decides, and not the one that's rounded up" {
  buyer = buyer_of_one_share(0.50, over(499, 10))
  expect not needs_warning(buyer) and shown_loss(buyer) == cents(0.01)
}
