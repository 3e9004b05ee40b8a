import ./model
import ./samples { Sketch, angel, dollar_round, max_model_notes, safe_round }
import ./terms { Investor }

// The shares of each note, and then the investor's, the new pool's and the total.
fn counts(terms: Terms) -> Text {
  settled = settle(terms)
  all = settled.notes.map(note => note.shares) + [settled.investor, settled.new_pool, settled.total]
  all.map(shares => shares.decimal()).join(" ")
}

test "a round gets the price, terms and shares that were worked out by hand" {
  settled = settle(dollar_round)
  expect settled.price.numerator == settled.price.denominator.mul_int(100)
  expect settled.notes.map(note => note.term) == [:cap(4_000_000), :discount]
  expect counts(dollar_round) == "1000000 500000 2000000 1000000 10000000"
}

test "buyers round down, and the pool still reaches its percentage" {
  // The exact shares are 18.91, 9.45, 37.82 and 18.91.
  expect counts(Terms { ..dollar_round, holders: [Holder { name: "Ada", shares: 104 }] })
    == "18 9 37 19 187"
}

test "a cap that excludes the pool gives a note its part of the holders' and notes' shares" {
  // $500,000 on a $6,000,000 cap is a twelfth of 5,500,000 + 500,000 shares.
  safe = Note { name: "Safe", amount: 500_000, cap: 6_000_000, cap_excludes_pool: true }
  expect counts(Terms { ..dollar_round, notes: [safe] }) == "500000 1714285 857143 8571428"
}

test "a cent above its switch a note is on its cap, though the whole shares are the same" {
  terms = Terms { ..dollar_round, holders: [Holder { name: "Ada", shares: 100 }], notes: [angel] }
  tied = settle(Terms { ..terms, pre_money: 5_000_000 }).notes[0]
  above = settle(Terms { ..terms, pre_money: 5_000_000.01 }).notes[0]
  expect tied.shares == above.shares
  expect tied.term == :discount and above.term == :cap(4_000_000)
}

test "promising the whole company is refused, and a hair less is solved" {
  expect settle(Terms { ..dollar_round, pool_percent: 65 }) fails Overpromised { .. }
  expect settle(Terms { ..dollar_round, pool_percent: 64.9999 }).total.to_int() == 5_500_000_000_000
}

test "a pool or a note can be too much by itself" {
  expect settle(Terms { ..dollar_round, pool_percent: each(100, 250) }) fails Overpromised { .. }
  expect settle(Terms {
    ..dollar_round,
    notes: [Note { ..angel, cap: 500_000 }],
  }) fails Overpromised { .. }
}

test "unused shares are topped up, and a cap that excludes the pool still covers them" {
  // $500,000 on a $5,000,000 cap is a tenth of 6,260,000 + 400,000 + 740,000 shares.
  expect counts(safe_round) == "740000 2000000 600000 10000000"
}

test "no share is added to unused shares that reach the percentage, and none is cut" {
  terms = Terms { ..dollar_round, notes: [], holders: [Holder { name: "Ada", shares: 700 }] }
  expect counts(Terms { ..terms, unused_pool: 99 }) == "200 1 1000"
  expect counts(Terms { ..terms, unused_pool: 100 }) == "200 0 1000"
  expect counts(Terms { ..terms, unused_pool: 900 }) == "400 0 2000"
  expect counts(Terms { ..terms, unused_pool: 100, pool_percent: 0 }) == "200 0 1000"
}

test "a top-up that's needed exactly may not be once the buyers are rounded down" {
  // At 9%, the exact total is 11.27 shares, of which one share is too little.
  holders: List<Holder> = [Holder { name: "Ada", shares: 8 }]
  terms = Terms { ..dollar_round, unused_pool: 1, holders, notes: [] }
  expect counts(terms) == "2 1 12"
  expect counts(Terms { ..terms, pool_percent: 9 }) == "2 0 11"
}

test "unused shares don't decide whether a round is refused" {
  terms = Terms { ..dollar_round, unused_pool: each(1, 50_000_000, Int.max_value()) }
  expect settle(Terms { ..terms, pool_percent: each(65, 100, 250) }) fails Overpromised { .. }
  expect settle(Terms { ..terms, pool_percent: 64.9999 }).unused_pool == terms.unused_pool
}

test "share counts can outgrow 64 bits" {
  giant = Holder { name: "Ada", shares: Int.max_value() }
  terms = Terms {
    pre_money: 1,
    investor: Investor { name: "Fund", amount: 1 },
    pool_percent: 0,
    holders: [giant, giant],
  }

  expect counts(terms) == "18446744073709551614 0 36893488147419103228"
}

fn is_same_price(found: Fraction, expected: model.Ratio) -> Bool {
  found.numerator.mul(expected.bottom) == expected.top.mul(found.denominator)
}

fn expect_model_agrees(terms: Terms) {
  expected = model.solve(terms, samples.cents(terms.pre_money)) else {
    expect settle(terms) fails Overpromised { .. }
    return
  }

  settled = settle(terms)
  expect is_same_price(settled.price, expected.price)
  expect settled.investor == expected.investor.floor()
  for at, note in expected.notes {
    expect (settled.notes[at].term is :cap(_)) == note.takes_cap
    expect is_same_price(settled.notes[at].price, note.price)
    expect settled.notes[at].shares == note.shares.floor()
  }
}

test "lifelike and uneven rounds match the model" (sketch: Sketch) {
  expect_model_agrees(sketch.terms())
}

test "rounds with an unused pool match the model" (sketch: Sketch, size: u8) {
  expect_model_agrees(sketch.terms_with_unused_pool(size))
}

test "extreme rounds match the model" (terms: Terms) {
  expect_model_agrees(Terms { ..terms, notes: terms.notes.first_items(max_model_notes) })
}
