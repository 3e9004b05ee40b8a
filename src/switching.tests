import ./model
import ./samples { Sketch, angel, cents, dollar_round }
import ./terms { Holder, Note }

test "a note switches where the discounted valuation meets its cap" {
  expect find(dollar_round) == [
    Switch { valuation: cents(5_000_000), is_refused: false },
    Switch { valuation: cents(11_250_000), is_refused: false },
  ]
}

test "a switch is marked if the round would be refused there" {
  friend = Note { name: "Friend", amount: 10_000, cap: 200_000 }
  expect find(Terms { ..dollar_round, notes: [friend, angel, friend] })
      .map(switch => switch?.is_refused)
    == [true, false, true]
}

const safe = Note { ..angel, cap_excludes_pool: true }

test "a smaller top-up brings the switch forward, as far as that of a cap that covers the pool" {
  // At the switch, the existing shares are worth $5,000,000 - $625,000. An eighth of them are
  // unused, so the top-up is 10% of $7,170,138.89, less $546,875.
  holders: List<Holder> = [Holder { name: "Ada", shares: 700 }]
  terms = Terms { ..dollar_round, holders, unused_pool: 100, notes: [safe] }
  expect find(terms)[0]?.valuation == cents(5_170_138.88)
  expect find(Terms { ..terms, unused_pool: 700 })[0]?.valuation == cents(5_000_000)
  expect find(Terms { ..terms, notes: [angel] })[0]?.valuation == cents(5_000_000)
}

test "a switch that's marked without unused shares is the same with them" {
  friend = Note { name: "Friend", amount: 10_000, cap: 200_000, cap_excludes_pool: true }
  terms = Terms { ..dollar_round, notes: [friend, safe] }
  marked = Switch { valuation: cents(444_444.44), is_refused: true }
  expect find(Terms { ..terms, unused_pool: each(0, 1, 500_000, Int.max_value()) })[0] == marked
}

test "a note that's on its cap as soon as the round is solved switches where it's last refused" {
  // Up to $1,000,000, the pool and the note leave nothing. A cent later, the pool needs no top-up.
  terms = Terms {
    ..dollar_round,
    notes: [Note { name: "Safe", amount: 700_000, cap: 900_000, cap_excludes_pool: true }],
  }

  vast = Terms { ..terms, unused_pool: Int.max_value() }
  expect find(terms) == [Switch { valuation: cents(1_222_222.22), is_refused: false }]
  expect find(vast) == [Switch { valuation: cents(1_000_000), is_refused: true }]
  expect_model_switches(vast)
}

fn expect_model_switches(terms: Terms) {
  for at, found in find(terms) {
    expect (found is none) == (terms.notes[at].cap is none)
    switch = found else continue
    at_switch = model.solve(terms, switch.valuation)
    expect switch.is_refused == (at_switch is none)
    next_cent = switch.valuation.add_int(1)
    expect at_switch is none or model.solve(terms, next_cent) is not none
    expect not model.takes_cap(terms, switch.valuation, at)
    expect model.takes_cap(terms, next_cent, at)
  }
}

test "the model changes a note's term between its switch and the next cent" (sketch: Sketch) {
  expect_model_switches(sketch.terms())
}

test "with an unused pool, the model changes a note's term just above its switch" (
  sketch: Sketch,
  size: u8,
) {
  expect_model_switches(sketch.terms_with_unused_pool(size))
}

test "unused shares leave every marked switch as it was" (sketch: Sketch, size: u8) {
  terms = sketch.terms_with_unused_pool(size)
  with_unused = find(terms)
  for at, found in find(Terms { ..terms, unused_pool: 0 }) {
    if found?.is_refused == true { expect with_unused[at] == found }
  }
}

test "the switches match the model when the unused shares dwarf the holders'" (
  sketch: Sketch,
  unused_pool: u32,
) {
  terms = Sketch { ..sketch, shares: 0, other_holders: [] }.terms_with_unused_pool(0)
  expect_model_switches(Terms { ..terms, unused_pool })
}
