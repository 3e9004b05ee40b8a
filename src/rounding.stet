// What the buyers lose by getting only whole shares, and which of them must be warned of.
import big { Integer }
import ./cap_table { CapTable }
import ./fraction { Fraction }
import ./terms { Amount, Terms }

// A buyer can lose this much of its amount without a warning.
const tolerated_loss_percent = 1

// A note or the investor, with its own exact price in cents. That's borrowed, since it's very long
// when there are many different caps.
pub data Buyer { name: Str, amount: Amount, price: read Fraction, shares: Integer }

// The cents that bought nothing.
fn Buyer.loss(self) -> Fraction {
  paid = @price.denominator.mul_int(@amount.units)
  Fraction(paid.sub(@shares.mul(@price.numerator)), @price.denominator)
}

// Whether the buyer's shares cost less than `top / bottom` cents at its price.
spec fn Buyer.gets_less_than(self, top: Int, bottom: Int) -> Bool {
  @shares.value() * @price.numerator.value() * bottom < top * @price.denominator.value()
}

pub fn Buyer.loss_rounded_up(self) -> Integer {
  // These are the fewest whole cents that would make up the loss.
  claim not @gets_less_than(@amount.units - result.value(), 1)
  claim @gets_less_than(@amount.units - result.value() + 1, 1)

  @loss().ceiling()
}

pub spec fn Buyer.loses_over_one_percent(self) -> Bool { @gets_less_than(99 * @amount.units, 100) }

fn Buyer.needs_warning(self) -> Bool {
  claim result == @loses_over_one_percent()

  tolerated = Integer.from_int(@amount.units).mul_int(tolerated_loss_percent)
  @loss().exceeds(Fraction(tolerated, Integer.from_int(100)))
}

spec fn Buyer.has(self, name: Str, amount: Amount, price: Fraction, shares: Integer) -> Bool {
  @name == name and @amount == amount and @price == price and @shares == shares
}

fn buyers(terms: Terms, settled: CapTable) -> List<Buyer> {
  // The notes come first and then the investor, as in the holdings, each with its own figures.
  spec investor = terms.investor
  claim result.size == settled.notes.size + 1
  claim every i, converted in settled.notes {
    result[i].has(converted.note.name, converted.note.amount, converted.price, converted.shares)
  }

  claim result[settled.notes.size].has(
    investor.name, investor.amount, settled.price, settled.investor,
  )

  var all = settled.notes.map(converted => Buyer {
    name: converted.note.name,
    amount: converted.note.amount,
    price: converted.price,
    shares: converted.shares,
  })

  all.push(Buyer {
    name: terms.investor.name,
    amount: terms.investor.amount,
    price: settled.price,
    shares: settled.investor,
  })

  all
}

pub fn buyers_to_warn_of(terms: Terms, settled: CapTable) -> List<Buyer> {
  claim result == buyers(terms, settled).filter(buyer => buyer.loses_over_one_percent())

  // Nobody pays for no shares without a warning.
  claim every converted in settled.notes {
    if converted.shares.value() == 0 {
      any buyer in result {
        buyer.name == converted.note.name and buyer.shares.value() == 0
      }
    }
  }

  claim if settled.investor.value() == 0 {
    any buyer in result {
      buyer.name == terms.investor.name and buyer.shares.value() == 0
    }
  }

  buyers(terms, settled).filter(buyer => buyer.needs_warning())
}
