// Exact fractions of any size.
import big { Integer }

// It isn't kept in lowest terms, so `==` compares the spelling and not the value.
pub data Fraction { numerator: Integer, denominator: Integer } where denominator.sign() > 0

pub fn Fraction.new(take numerator: Integer, take denominator: Integer) -> Fraction {
  require denominator.sign() > 0

  Fraction { numerator, denominator }
}

pub fn whole(number: Integer) -> Fraction { Fraction(number, Integer.from_int(1)) }

// Whether this fraction equals `top / bottom`.
pub spec fn Fraction.has_value(self, top: Int, bottom: Int) -> Bool {
  @numerator.value() * bottom == top * @denominator.value()
}

pub fn Fraction.taken_from(self, number: Integer) -> Fraction {
  Fraction(number.mul(@denominator).sub(@numerator), @denominator)
}

pub fn Fraction.exceeds(self, other: Fraction) -> Bool {
  claim result
    == (@numerator.value() * other.denominator.value()
      > other.numerator.value() * @denominator.value())

  @numerator.mul(other.denominator).compare(other.numerator.mul(@denominator)) > 0
}

pub fn Fraction.floor(self) -> Integer {
  claim 0 <= @numerator.value() - result.value() * @denominator.value() < @denominator.value()

  division = @numerator.div_rem_floor(@denominator) else panic("a denominator isn't 0")
  division.quotient
}

pub fn Fraction.ceiling(self) -> Integer {
  claim 0 <= result.value() * @denominator.value() - @numerator.value() < @denominator.value()

  @numerator.div_rounded(@denominator, :ceiling) else panic("a denominator isn't 0")
}

pub fn Fraction.in_lowest_terms(self) -> Fraction {
  claim result.has_value(@numerator.value(), @denominator.value())

  factor = @numerator.magnitude.gcd(@denominator.magnitude).to_integer()
  Fraction(without_factor(@numerator, factor), without_factor(@denominator, factor))
}

// The library's `gcd` is only tested, so its answer is checked here.
fn without_factor(number: Integer, factor: Integer) -> Integer {
  claim factor.value() != 0 and result.value() * factor.value() == number.value()

  division = number.div_rem_floor(factor) else panic("a common factor isn't 0")
  if not division.remainder.is_zero() { panic("a common factor leaves no remainder") }
  division.quotient
}

// Returns the numerator that this fraction has when it's written over a common denominator.
pub fn Fraction.numerator_over(self, common: Integer) -> Integer {
  proved require common.value() > 0 and common.value() % @denominator.value() == 0
  claim result.value() * @denominator.value() == @numerator.value() * common.value()

  Fraction(common, @denominator).floor().mul(@numerator)
}

pub fn total<T>(items: [T], number: fn(T) -> Integer) -> Integer {
  claim result.value() == items.sum(item => number(item).value())

  var sum = Integer.from_int(0)
  for item in items { sum = sum.add(number(item)) }
  sum
}

// Returns a positive number that all of the denominators divide. It needn't be the smallest.
pub fn common_denominator(fractions: [Fraction]) -> Integer {
  claim result.value() > 0
  claim every fraction in fractions { result.value() % fraction.denominator.value() == 0 }

  var common = Integer.from_int(1)
  for at, fraction in fractions {
    invariant every i in 0..at { common.value() % fractions[i].denominator.value() == 0 }

    division = common.div_rem_floor(fraction.denominator) else panic("a denominator isn't 0")
    if not division.remainder.is_zero() {
      prove every i in 0..at {
        common.value() * fraction.denominator.value() % fractions[i].denominator.value() == 0
      }

      common = common.mul(fraction.denominator)
    }
  }

  common
}

pub proof fn multiple_is_divisible(number: Int, divisor: Int, factor: Int) {
  require divisor > 0, number % divisor == 0
  claim number * factor % divisor == 0
}

// Rounding `a / b` and `c / d` down never reverses their order.
pub proof fn rounding_keeps_order(a: Int, b: Int, c: Int, d: Int) {
  require a >= 0, b > 0, c >= 0, d > 0
  claim if a * d <= c * b { a / b <= c / d }
  claim if a * d >= c * b { a / b >= c / d }
}

// Numbers that differ only by positive factors have the same sign.
pub proof fn same_sign(a: Int, a_factor: Int, b: Int, b_factor: Int) {
  require a_factor > 0, b_factor > 0, a * a_factor == b * b_factor
  claim (a > 0) == (b > 0) and (a < 0) == (b < 0)
}
