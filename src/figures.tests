import ./samples { over }

test "dollars show cents only if there are some" {
  expect amount(1_200_000) == "$1,200,000"
  expect amount(1_000.5) == "$1,000.50"
  expect amount(0.01) == "$0.01"
}

test "a price is rounded to the nearest, and a tiny one doesn't show as zero" {
  expect price(over(200, 3)) == "$0.666667"
  expect price(over(123_456, 1)) == "$1,234.560000"
  expect price(over(1, 3_000_000)) == "$0.00000000333333"
}

test "an exact price is in lowest terms" {
  expect exact_price(over(200, 3)) == "$2/3"
  expect exact_price(over(1_400, 7)) == "$2"
}

test "a percentage has four places" {
  expect percent(Integer.from_int(2), Integer.from_int(3)) == "66.6667%"
  expect percent(Integer.from_int(0), Integer.from_int(3)) == "0.0000%"
}

test "a refusal's percentage may need commas" {
  expect percent(Integer.from_int(100), Integer.from_int(3)) == "3,333.3333%"
}

test "a plain figure has the same digits, and nothing but a point among them" {
  expect plain_price(over(123_456, 1)) == "1234.560000"
  expect plain_price(over(1, 3_000_000)) == "0.00000000333333"
  expect plain_percent(Integer.from_int(2), Integer.from_int(3)) == "66.6667"
}

test "a plain amount always has two places" {
  expect plain_amount(1_200_000) == "1200000.00"
  expect plain_amount(1_000.5) == "1000.50"
  expect plain_amount(0.01) == "0.01"
}
