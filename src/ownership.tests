import ./samples { cents, dollar_round }

fn Split.is_percent(self, slices: Integer, percent: Int) -> Bool {
  slices.mul_int(100) == @whole.mul_int(percent)
}

test "one note takes its cap while another takes its discount" {
  split = divide(dollar_round, cents(8_000_000))
  expect split.is_percent(split.investor, 20)
  expect split.is_percent(split.new_pool, 10)
  expect split.is_percent(split.notes[0], 10)
  expect split.is_percent(split.notes[1], 5)
  expect split.is_percent(split.promised(), 45)
}

test "at a low valuation, the promises come to more than the company" {
  split = divide(dollar_round, cents(500_000))
  expect split.is_percent(split.promised(), 80 + 10 + 25 + 20)
}
