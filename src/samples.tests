// Rounds that the tests of several modules share.
import big { Integer }
import ./fraction { Fraction }
import ./terms { Amount, Holder, Investor, Note, Terms }

// Its cap and its discount tie at a valuation of $5,000,000.
pub const angel = Note { name: "Angel", amount: 500_000, discount_percent: 20, cap: 4_000_000 }

// The investor gets 20%, the pool 10%, Angel 10% by its cap and Uncle 5% by its discount. That
// leaves 55% for 5,500,000 shares, so a share costs exactly $1.
pub const dollar_round = Terms {
  pre_money: 8_000_000,
  investor: Investor { name: "Fund", amount: 2_000_000 },
  pool_percent: 10,
  holders: [Holder { name: "Ada", shares: 3_000_000 }, Holder { name: "Ben", shares: 2_500_000 }],
  notes: [angel, Note { name: "Uncle", amount: 400_000, discount_percent: 20, cap: 9_000_000 }],
}

pub fn cents(dollars: Amount) -> Integer { Integer.from_int(dollars.units) }

pub fn over(numerator: Int, denominator: Int) -> Fraction {
  Fraction(Integer.from_int(numerator), Integer.from_int(denominator))
}
