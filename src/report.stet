// What the founder reads: the solved round, or why it was refused.
import big { Integer }
import unicode
import ./cap_table { CapTable, ConvertedNote }
import ./conversion { Term }
import ./figures
import ./fraction { Fraction }
import ./ownership { Split }
import ./rounding { Buyer }
import ./switching { Switch }
import ./terms { Amount, Note, Terms }

pub table Kind | label: Str {
  existing     | "existing"
  note         | "note"
  investor     | "investor"
  old_pool     | "old pool"
  pool         | "new pool"
}

pub data Holding { name: Str, kind: Kind, shares: Integer, payment: Payment? = none }

// A buyer's money, and its exact price in cents. That's borrowed, since it can be very long.
pub data Payment { amount: Amount, price: read Fraction }

// What the report needs of the table, all of which `settle` claims.
pub spec fn is_table_for(terms: Terms, settled: CapTable) -> Bool {
  settled.is_sound()
    and terms.pool_percent < 100
    and ownership.keeps_promises(settled.split, terms, terms.pre_money.units)
    and settled.holders == terms.holders
    and settled.unused_pool == terms.unused_pool
    and settled.notes.size == terms.notes.size
    and (every i, note in terms.notes {
      post_money = terms.pre_money.units + terms.investor.amount.units
      settled.notes[i].note == note
        and (settled.notes[i].term is :cap(_)) == settled.split.favors_cap(note, post_money)
    })
    and settled.total.value()
      == settled.holders.sum(holder => holder.shares)
        + settled.notes.sum(note => note.shares.value())
        + settled.investor.value()
        + settled.unused_pool
        + settled.pool.value()
}

pub fn solved(terms: Terms, settled: CapTable) -> Text {
  proved require is_table_for(terms, settled)

  claim if not rounding.buyers_to_warn_of(terms, settled).is_empty() {
    result.ends_with(warnings(rounding.buyers_to_warn_of(terms, settled)))
  }

  var sections: List<Text> = [summary(terms, settled), holdings_table(terms, settled)]
  if not terms.notes.is_empty() { sections.push(conversions(terms, settled)) }

  warned_of = rounding.buyers_to_warn_of(terms, settled)
  if not warned_of.is_empty() { sections.push(warnings(warned_of)) }
  sections.join("\n")
}

pub fn refusal(terms: Terms, split: Split) -> Text {
  proved require ownership.keeps_promises(split, terms, terms.pre_money.units)
  proved require split.left_over() <= 0

  proof ownership.parts_are_not_negative(terms, terms.pre_money.units, split)
  promised = figures.percent(split.promised(), split.whole)
  investor = figures.percent(split.investor, split.whole)
  notes = figures.percent(fraction.total(split.notes, slices => slices), split.whole)
  pool = figures.percent(split.pool, split.whole)
  "the terms promise {promised} of the company (investor {investor}, notes {notes}, pool {pool}), "
    + "which leaves nothing for the existing holders"
}

fn summary(terms: Terms, settled: CapTable) -> Text {
  proved require is_table_for(terms, settled)

  post_money = Integer.from_int(terms.pre_money.units).add_int(terms.investor.amount.units)
  var rows: List<List<Text>> = [
    [
      "Price per share",
      "{figures.price(settled.price)} (exactly {figures.exact_price(settled.price)})",
    ],
    ["Pre-money valuation", figures.amount(terms.pre_money)],
    ["Post-money valuation", figures.dollars(post_money)],
  ]
  if settled.unused_pool > 0 {
    reserved = settled.pool.add_int(settled.unused_pool)
    part = figures.percent(reserved, settled.total)
    rows.push(["Pool after the round", "{figures.shares(reserved)} ({part})"])
  }

  unicode.format_table(rows, [])
}

spec fn Holding.shows(self, name: Str, kind: Kind, shares: Int) -> Bool {
  @name == name and @kind == kind and @shares.value() == shares
}

spec fn Holding.pays(self, amount: Amount, price: Fraction) -> Bool {
  @payment is some(payment) and payment.amount == amount and payment.price == price
}

// Nobody owes shares, and no share is free.
pub spec fn Holding.is_sound(self) -> Bool {
  @shares.value() >= 0 and (if @payment is some(payment) { payment.price.numerator.value() > 0 })
}

pub fn holdings(terms: Terms, settled: CapTable) -> List<Holding> {
  proved require is_table_for(terms, settled)

  // Everyone has one row, in the order given, with their own name and shares.
  spec first_note = terms.holders.size
  spec investor_row = first_note + terms.notes.size
  spec pool_row = investor_row + if terms.unused_pool > 0 { 2 } else { 1 }
  claim result.size == pool_row + 1
  claim every i, holder in terms.holders { result[i].shows(holder.name, :existing, holder.shares) }
  claim every i, note in terms.notes {
    result[first_note + i].shows(note.name, :note, settled.notes[i].shares.value())
  }

  claim result[investor_row].shows(terms.investor.name, :investor, settled.investor.value())
  claim if terms.unused_pool > 0 {
    result[investor_row + 1].shows("Unused pool", :old_pool, terms.unused_pool)
  }

  claim result[pool_row].shows("Employee pool", :pool, settled.pool.value())

  // Each buyer's row has its own money and price, and no other row has any.
  claim every i, note in terms.notes {
    result[first_note + i].pays(note.amount, settled.notes[i].price)
  }

  claim result[investor_row].pays(terms.investor.amount, settled.price)
  claim every row in result { (row.payment is not none) == (row.kind is :note | :investor) }

  claim every row in result { row.is_sound() }
  claim result.sum(row => row.shares.value()) == settled.total.value()

  var rows = settled.holders.map(holder => Holding {
    name: holder.name,
    kind: :existing,
    shares: Integer.from_int(holder.shares),
  })

  // Summing each group of rows as it's added keeps the proof of the total short.
  spec held = settled.holders.sum(holder => holder.shares)
  prove rows.sum(row => row.shares.value()) == held
  rows.append(settled.notes.map(converted => Holding {
    name: converted.note.name,
    kind: :note,
    shares: converted.shares,
    payment: Payment { amount: converted.note.amount, price: converted.price },
  }))

  // And now the notes' rows.
  prove rows.sum(row => row.shares.value()) == held + settled.notes.sum(note => note.shares.value())
  rows.push(Holding {
    name: terms.investor.name,
    kind: :investor,
    shares: settled.investor,
    payment: Payment { amount: terms.investor.amount, price: settled.price },
  })

  if settled.unused_pool > 0 {
    unused = Integer.from_int(settled.unused_pool)
    rows.push(Holding { name: "Unused pool", kind: :old_pool, shares: unused })
  }

  rows.push(Holding { name: "Employee pool", kind: :pool, shares: settled.pool })
  rows
}

fn holdings_table(terms: Terms, settled: CapTable) -> Text {
  proved require is_table_for(terms, settled)

  total = settled.total
  var rows: List<List<Text>> = [["Holder", "Kind", "Shares", "Ownership"]]
  for row in holdings(terms, settled) {
    rows.push(cells(row.name, row.kind.label, row.shares, total))
  }

  rows.push(cells("Total", "", total, total))
  unicode.format_table(rows, [:left, :left, :right, :right])
}

fn cells(name: Str, kind: Str, shares: Integer, total: Integer) -> List<Text> {
  proved require shares.value() >= 0, total.value() > 0

  [name, kind, figures.shares(shares), figures.percent(shares, total)]
}

fn conversions(terms: Terms, settled: CapTable) -> Text {
  proved require is_table_for(terms, settled)

  switches = switching.find(terms)
  var rows: List<List<Text>> = [["Note", "Amount", "Price", "Converts on", "Switches (pre-money)"]]
  for at, converted in settled.notes {
    rows.push([
      converted.note.name,
      figures.amount(converted.note.amount),
      figures.price(converted.price),
      describe_term(terms, converted.note, converted.term),
      describe_switch(terms, converted, switches[at]),
    ])
  }

  unicode.format_table(rows, [:left, :right, :right])
}

fn describe_term(terms: Terms, note: Note, term: Term) -> Text {
  pool = if terms.unused_pool > 0 { "new pool" } else { "pool" }
  match term {
    :cap(cap) if note.cap_excludes_pool => "{figures.amount(cap)} cap before {pool}"
    :cap(cap) => "{figures.amount(cap)} cap"
    :discount if note.discount_percent == 0 => "round price"
    :discount => "{note.discount_percent.text().without_trailing_zeros()}% discount"
  }
}

fn describe_switch(terms: Terms, converted: ConvertedNote, found: Switch?) -> Text {
  // The switch is this note's own, and the term, which chooses the words, is on the right side of
  // it.
  proved require switching.is_last_on_discount(terms, converted.note, found?.valuation)
  proved require switching.is_on_its_side(converted.term, found, terms.pre_money.units)

  switch = found else return "never (no cap)"
  valuation = figures.dollars(switch.valuation)
  if converted.term is :discount { return "to cap above {valuation}" }

  other_term = if converted.note.discount_percent == 0 { "round price" } else { "discount" }
  warning = if switch.is_refused { " (round refused there)" } else { "" }
  "to {other_term} at {valuation} or less{warning}"
}

pub fn warnings(buyers: [Buyer]) -> Text {
  proved require buyers.size > 0, every buyer in buyers { buyer.loses_over_one_percent() }

  // As a table of one column, they show a name's control characters just as the other tables do.
  rows: List<List<Text>> = buyers.map(buyer => [describe_loss(buyer)])
  unicode.format_table(rows, [])
    + "Split the existing shares before the round to make these losses smaller.\n"
}

fn describe_loss(buyer: Buyer) -> Text {
  proved require buyer.loses_over_one_percent()

  loss = figures.dollars(buyer.loss_rounded_up())
  "Warning: {buyer.name} loses {loss} of {figures.amount(buyer.amount)} to rounding."
}
