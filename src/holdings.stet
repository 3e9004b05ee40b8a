// Who owns what after the round, as the rows that the report and the CSV both show.
import big { Integer }
import ./cap_table { CapTable }
import ./fraction { Fraction }
import ./ownership
import ./terms { Amount, Terms }

pub table Kind | label: Str {
  existing     | "existing"
  note         | "note"
  investor     | "investor"
  unused_pool  | "old pool"
  new_pool     | "new pool"
}

// The notes and the investor are the buyers, and only they have a payment.
pub data Holding { name: Str, kind: Kind, shares: Integer, payment: Payment? = none }

// A buyer's money, and its exact price in cents. That's borrowed, since it can be very long.
pub data Payment { amount: Amount, price: read Fraction }

// What the output needs of the table, all of which `settle` claims.
pub spec fn is_table_for(terms: Terms, settled: CapTable) -> Bool {
  settled.is_sound()
    and terms.pool_percent < 100
    and ownership.keeps_promises(settled.split, terms, terms.pre_money.units)
    and settled.holders == terms.holders
    and settled.unused_pool == terms.unused_pool
    and settled.notes.size == terms.notes.size
    and (every i, note in terms.notes {
      post_money = terms.pre_money.units + terms.investor.amount.units
      settled.notes[i].note == note
        and (settled.notes[i].term is :cap(_)) == settled.split.favors_cap(note, post_money)
    })
    and settled.total.value()
      == settled.holders.sum(holder => holder.shares)
        + settled.notes.sum(note => note.shares.value())
        + settled.investor.value()
        + settled.unused_pool
        + settled.new_pool.value()
}

spec fn Holding.shows(self, name: Str, kind: Kind, shares: Int) -> Bool {
  @name == name and @kind == kind and @shares.value() == shares
}

spec fn Holding.pays(self, amount: Amount, price: Fraction) -> Bool {
  @payment is some(payment) and payment.amount == amount and payment.price == price
}

// Nobody owes shares, and no share is free.
pub spec fn Holding.is_sound(self) -> Bool {
  @shares.value() >= 0 and (if @payment is some(payment) { payment.price.numerator.value() > 0 })
}

pub fn list(terms: Terms, settled: CapTable) -> List<Holding> {
  proved require is_table_for(terms, settled)

  // Everyone has one row, in the order given, with their own name and shares.
  spec first_note = terms.holders.size
  spec investor_row = first_note + terms.notes.size
  spec new_pool_row = investor_row + if terms.unused_pool > 0 { 2 } else { 1 }
  claim result.size == new_pool_row + 1
  claim every i, holder in terms.holders { result[i].shows(holder.name, :existing, holder.shares) }
  claim every i, note in terms.notes {
    result[first_note + i].shows(note.name, :note, settled.notes[i].shares.value())
  }

  claim result[investor_row].shows(terms.investor.name, :investor, settled.investor.value())
  claim if terms.unused_pool > 0 {
    result[investor_row + 1].shows("Unused pool", :unused_pool, terms.unused_pool)
  }

  claim result[new_pool_row].shows("Employee pool", :new_pool, settled.new_pool.value())

  // Each buyer's row has its own money and price, and no other row has any.
  claim every i, note in terms.notes {
    result[first_note + i].pays(note.amount, settled.notes[i].price)
  }

  claim result[investor_row].pays(terms.investor.amount, settled.price)
  claim every row in result { (row.payment is not none) == (row.kind is :note | :investor) }

  claim every row in result { row.is_sound() }
  claim result.sum(row => row.shares.value()) == settled.total.value()

  var rows = settled.holders.map(holder => Holding {
    name: holder.name,
    kind: :existing,
    shares: Integer.from_int(holder.shares),
  })

  // Summing each group of rows as it's added keeps the proof of the total short.
  spec held = settled.holders.sum(holder => holder.shares)
  prove rows.sum(row => row.shares.value()) == held
  rows.append(settled.notes.map(converted => Holding {
    name: converted.note.name,
    kind: :note,
    shares: converted.shares,
    payment: Payment { amount: converted.note.amount, price: converted.price },
  }))

  // And now the notes' rows.
  prove rows.sum(row => row.shares.value()) == held + settled.notes.sum(note => note.shares.value())
  rows.push(Holding {
    name: terms.investor.name,
    kind: :investor,
    shares: settled.investor,
    payment: Payment { amount: terms.investor.amount, price: settled.price },
  })

  if settled.unused_pool > 0 {
    unused = Integer.from_int(settled.unused_pool)
    rows.push(Holding { name: "Unused pool", kind: :unused_pool, shares: unused })
  }

  rows.push(Holding { name: "Employee pool", kind: :new_pool, shares: settled.new_pool })
  rows
}
