import ./model
import ./samples { Sketch, angel, cents, dollar_round }

test "a note switches where the discounted valuation meets its cap" {
  expect find(dollar_round) == [
    Switch { valuation: cents(5_000_000), is_refused: false },
    Switch { valuation: cents(11_250_000), is_refused: false },
  ]
}

test "a switch between two cents is given as the lower one" {
  expect last_on_discount(dollar_round, Note { ..angel, discount_percent: 40 })
    == cents(6_666_666.66)
}

test "with no discount a note switches at its cap, and with no cap it never does" {
  expect last_on_discount(dollar_round, Note { ..angel, discount_percent: 0 }) == cents(4_000_000)
  expect last_on_discount(dollar_round, Note { ..angel, cap: none }) is none
}

test "a cap that excludes the pool switches later" {
  // At $5,777,777.78 the pool is worth $777,777.78, which leaves $5,000,000.
  expect last_on_discount(dollar_round, Note { ..angel, cap_excludes_pool: true })
    == cents(5_777_777.77)
}

test "a switch is marked if the round would be refused there" {
  friend = Note { name: "Friend", amount: 10_000, cap: 200_000 }
  expect find(Terms { ..dollar_round, notes: [friend, angel, friend] })
      .map(switch => switch?.is_refused)
    == [true, false, true]
}

test "the model changes a note's term between its switch and the next cent" (sketch: Sketch) {
  terms = sketch.terms()
  for at, found in find(terms) {
    expect (found is none) == (terms.notes[at].cap is none)
    switch = found else continue
    at_switch = model.solve(terms, switch.valuation)
    expect switch.is_refused == (at_switch is none)
    if at_switch is some(outcome) {
      above =
        model.solve(terms, switch.valuation.add_int(1)) else panic("a higher valuation was refused")
      expect not outcome.notes[at].takes_cap and above.notes[at].takes_cap
    }
  }
}
