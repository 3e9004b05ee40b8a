// What the founder reads: the solved round, or why it was refused.
import big { Integer }
import unicode
import ./cap_table { CapTable, ConvertedNote }
import ./conversion { Term }
import ./figures
import ./fraction
import ./holdings { Holding, is_table_for }
import ./names
import ./ownership { Split }
import ./rounding { loses_over_one_percent }
import ./switch_search
import ./switching { Switch }
import ./terms { Amount, Note, Terms }

pub fn solved(terms: Terms, settled: CapTable) -> Text {
  proved require is_table_for(terms, settled)

  spec buyers = rounding.buyers_to_warn_of(holdings.list(terms, settled))
  claim if not buyers.is_empty() { result.ends_with(warnings(buyers)) }

  rows = holdings.list(terms, settled)
  warned_of = rounding.buyers_to_warn_of(rows)
  warning_text: Text? = if warned_of.is_empty() { none } else { warnings(warned_of) }

  var sections: List<Text> = [summary(terms, settled), holdings_table(rows, settled.total)]
  if not terms.notes.is_empty() { sections.push(conversions(terms, settled)) }
  if take warning_text is some(text) { sections.push(text) }
  sections.join("\n")
}

pub fn refusal(terms: Terms, split: Split) -> Text {
  proved require ownership.keeps_promises(split, terms, terms.pre_money.units)
  proved require split.left_over() <= 0

  proof ownership.parts_are_not_negative(terms, terms.pre_money.units, split)
  promised = figures.percent(split.promised(), split.whole)
  investor = figures.percent(split.investor, split.whole)
  notes = figures.percent(fraction.total(split.notes, slices => slices), split.whole)
  new_pool = figures.percent(split.new_pool, split.whole)
  "the terms promise {promised} of the company (investor {investor}, notes {notes}, "
    + "pool {new_pool}), which leaves nothing for the existing holders"
}

fn summary(terms: Terms, settled: CapTable) -> Text {
  proved require is_table_for(terms, settled)

  post_money = Integer.from_int(terms.pre_money.units).add_int(terms.investor.amount.units)
  var rows: List<List<Text>> = [
    [
      "Price per share",
      "{figures.price(settled.price)} (exactly {figures.exact_price(settled.price)})",
    ],
    ["Pre-money valuation", figures.amount(terms.pre_money)],
    ["Post-money valuation", figures.dollars(post_money)],
  ]
  if settled.unused_pool > 0 {
    reserved = settled.new_pool.add_int(settled.unused_pool)
    part = figures.percent(reserved, settled.total)
    rows.push(["Pool after the round", "{figures.shares(reserved)} ({part})"])
  }

  unicode.format_table(rows, [])
}

// It takes the rows so that their memory is free again before the table is laid out.
fn holdings_table(take rows: List<Holding>, total: Integer) -> Text {
  proved require total.value() > 0, every row in rows { row.is_sound() }

  var lines: List<List<Text>> = [["Holder", "Kind", "Shares", "Ownership"]]
  for row in take rows {
    lines.push(cells(row.name, row.kind.label, row.shares, total))
  }

  lines.push(cells("Total", "", total, total))
  unicode.format_table(lines, [:left, :left, :right, :right])
}

fn cells(name: Str, kind: Str, shares: Integer, total: Integer) -> List<Text> {
  proved require shares.value() >= 0, total.value() > 0

  [names.shown(name), kind, figures.shares(shares), figures.percent(shares, total)]
}

fn conversions(terms: Terms, settled: CapTable) -> Text {
  proved require is_table_for(terms, settled)

  switches = switching.find(terms)
  var rows: List<List<Text>> = [["Note", "Amount", "Price", "Converts on", "Switches (pre-money)"]]
  for at, converted in settled.notes {
    rows.push([
      names.shown(converted.note.name),
      figures.amount(converted.note.amount),
      figures.price(converted.price),
      describe_term(terms, converted.note, converted.term),
      describe_switch(terms, converted, switches[at]),
    ])
  }

  unicode.format_table(rows, [:left, :right, :right])
}

fn describe_term(terms: Terms, note: Note, term: Term) -> Text {
  pool = if terms.unused_pool > 0 { "new pool" } else { "pool" }
  match term {
    :cap(cap) if note.cap_excludes_pool => "{figures.amount(cap)} cap before {pool}"
    :cap(cap) => "{figures.amount(cap)} cap"
    :discount if note.discount_percent == 0 => "round price"
    :discount => "{note.discount_percent.text().without_trailing_zeros()}% discount"
  }
}

fn describe_switch(terms: Terms, converted: ConvertedNote, found: Switch?) -> Text {
  // The switch is this note's own, and the term, which chooses the words, is on the right side of
  // it.
  proved require switch_search.is_last_on_discount(terms, converted.note, found?.valuation)
  proved require switching.is_on_its_side(converted.term, found, terms.pre_money.units)

  switch = found else return "never (no cap)"
  valuation = figures.dollars(switch.valuation)
  if converted.term is :discount { return "to cap above {valuation}" }

  other_term = if converted.note.discount_percent == 0 { "round price" } else { "discount" }
  warning = if switch.is_refused { " (round refused there)" } else { "" }
  "to {other_term} at {valuation} or less{warning}"
}

pub fn warnings(buyers: [Holding]) -> Text {
  proved require buyers.size > 0, every buyer in buyers { loses_over_one_percent(buyer) }

  buyers.map(buyer => warning_line(buyer)).join("")
    + "Split the existing shares before the round to make these losses smaller.\n"
}

fn warning_line(buyer: Holding) -> Text {
  proved require loses_over_one_percent(buyer)

  payment = buyer.payment else never
  loss = figures.dollars(rounding.loss_rounded_up(payment, buyer.shares))
  name = names.shown(buyer.name)
  "Warning: {name} loses {loss} of {figures.amount(payment.amount)} to rounding.\n"
}
