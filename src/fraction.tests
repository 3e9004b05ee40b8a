import ./samples { over }

test "a fraction rounds down" {
  expect over(8, 3).floor().to_int() == 2
  expect over(24, 3).floor().to_int() == 8
  expect over(-1, 3).floor().to_int() == -1
}

test "a fraction rounds up" {
  expect over(7, 3).ceiling().to_int() == 3
  expect over(6, 3).ceiling().to_int() == 2
  expect over(-4, 3).ceiling().to_int() == -1
}

test "a denominator that repeats doesn't make the common one grow" {
  expect common_denominator([]).to_int() == 1
  expect common_denominator([over(1, 4), over(1, 3), over(3, 4), over(1, 6)]).to_int() == 12
}

test "a fraction is taken from a whole number" {
  expect over(1, 3).taken_from(Integer.from_int(2)) == over(5, 3)
  expect over(7, 3).taken_from(Integer.from_int(2)) == over(-1, 3)
}
