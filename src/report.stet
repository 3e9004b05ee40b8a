// What the founder reads: the solved round, or why it was refused.
import big { Integer }
import unicode
import ./cap_table { CapTable, ConvertedNote }
import ./conversion { Term }
import ./figures
import ./fraction
import ./ownership { Split }
import ./switching { Switch }
import ./terms { Note, Terms }

pub fn solved(terms: Terms, settled: CapTable) -> Text {
  var sections: List<Text> = [summary(terms, settled), holdings(terms, settled)]
  if not terms.notes.is_empty() { sections.push(conversions(settled, switching.find(terms))) }
  sections.join("\n")
}

pub fn refusal(split: Split) -> Text {
  promised = figures.percent(split.promised(), split.whole)
  investor = figures.percent(split.investor, split.whole)
  notes = figures.percent(fraction.total(split.notes, slices => slices), split.whole)
  pool = figures.percent(split.pool, split.whole)
  "the terms promise {promised} of the company (investor {investor}, notes {notes}, pool {pool}), "
    + "which leaves nothing for the existing holders"
}

fn summary(terms: Terms, settled: CapTable) -> Text {
  post_money = Integer.from_int(terms.pre_money.units).add_int(terms.investor.amount.units)
  rows: List<List<Text>> = [
    [
      "Price per share",
      "{figures.price(settled.price)} (exactly {figures.exact_price(settled.price)})",
    ],
    ["Pre-money valuation", figures.amount(terms.pre_money)],
    ["Post-money valuation", figures.dollars(post_money)],
  ]
  unicode.format_table(rows, [])
}

fn holdings(terms: Terms, settled: CapTable) -> Text {
  total = settled.total
  var rows: List<List<Text>> = [["Holder", "Kind", "Shares", "Ownership"]]
  for holder in settled.holders {
    rows.push(holding(holder.name, "existing", Integer.from_int(holder.shares), total))
  }

  for converted in settled.notes {
    rows.push(holding(converted.note.name, "note", converted.shares, total))
  }

  rows.push(holding(terms.investor.name, "investor", settled.investor, total))
  rows.push(holding("Employee pool", "new pool", settled.pool, total))
  rows.push(holding("Total", "", total, total))
  unicode.format_table(rows, [:left, :left, :right, :right])
}

fn holding(name: Str, kind: Str, shares: Integer, total: Integer) -> List<Text> {
  [name, kind, figures.shares(shares), figures.percent(shares, total)]
}

fn conversions(settled: CapTable, switches: [Switch?]) -> Text {
  var rows: List<List<Text>> = [["Note", "Amount", "Price", "Converts on", "Switches (pre-money)"]]
  for at, converted in settled.notes {
    rows.push([
      converted.note.name,
      figures.amount(converted.note.amount),
      figures.price(converted.price),
      describe_term(converted.note, converted.term),
      describe_switch(converted, switches[at]),
    ])
  }

  unicode.format_table(rows, [:left, :right, :right])
}

fn describe_term(note: Note, term: Term) -> Text {
  match term {
    :cap(cap) if note.cap_excludes_pool => "{figures.amount(cap)} cap before pool"
    :cap(cap) => "{figures.amount(cap)} cap"
    :discount if note.discount_percent == 0 => "round price"
    :discount => "{note.discount_percent.text().without_trailing_zeros()}% discount"
  }
}

fn describe_switch(converted: ConvertedNote, found: Switch?) -> Text {
  switch = found else return "never (no cap)"
  valuation = figures.dollars(switch.valuation)
  if converted.term is :discount { return "to cap above {valuation}" }

  other_term = if converted.note.discount_percent == 0 { "round price" } else { "discount" }
  warning = if switch.is_refused { " (round refused there)" } else { "" }
  "to {other_term} at {valuation} or less{warning}"
}
