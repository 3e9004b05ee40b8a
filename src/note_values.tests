import ./samples { angel, cents, dollar_round }
import ./terms { Amount }

// The whole dollars that the notes with one kind of cap are worth.
fn worth(notes: [Note], kind: CapKind, covered: Amount) -> Int? {
  stakes = Stakes(notes)
  total = stakes.total(kind, fraction.whole(cents(covered)))
  scaled = total.on_discount.add(total.on_cap.mul(cents(covered)))
  Fraction(scaled, stakes.common.mul_int(100)).floor().to_int()
}

test "each note counts on its better term" {
  expect worth(dollar_round.notes, :ordinary, 4_000_000) == 625_000 + 500_000
  expect worth(dollar_round.notes, :ordinary, 8_000_000) == 1_000_000 + 500_000
  expect worth(dollar_round.notes, :ordinary, 18_000_000) == 2_250_000 + 800_000
}

test "the two kinds of cap are added up apart" {
  notes: List<Note> = [Note { ..angel, cap: none }, Note { ..angel, cap_excludes_pool: true }]
  expect worth(notes, :ordinary, 8_000_000) == 625_000
  expect worth(notes, :safe, 8_000_000) == 1_000_000
  expect worth(dollar_round.notes, :safe, 8_000_000) == 0
}
