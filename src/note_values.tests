import ./samples { angel, cents, dollar_round }
import ./terms { Amount }

// The whole dollars that the notes with one kind of cap are worth.
fn worth(notes: [Note], cap_excludes_pool: Bool, covered: Amount) -> Int? {
  stakes = Stakes(notes)
  total = stakes.total(cap_excludes_pool, fraction.whole(cents(covered)))
  scaled = total.on_discount.add(total.on_cap.mul(cents(covered)))
  Fraction(scaled, stakes.common.mul_int(100)).floor().to_int()
}

test "each note counts on its better term" {
  expect worth(dollar_round.notes, false, 4_000_000) == 625_000 + 500_000
  expect worth(dollar_round.notes, false, 8_000_000) == 1_000_000 + 500_000
  expect worth(dollar_round.notes, false, 18_000_000) == 2_250_000 + 800_000
}

test "the two kinds of cap are added up apart" {
  notes: List<Note> = [Note { ..angel, cap: none }, Note { ..angel, cap_excludes_pool: true }]
  expect worth(notes, false, 8_000_000) == 625_000
  expect worth(notes, true, 8_000_000) == 1_000_000
  expect worth(dollar_round.notes, true, 8_000_000) == 0
}
