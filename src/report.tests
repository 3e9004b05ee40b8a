// These tests read the report's text back, as the founder would, and hold each figure in it against
// the model. Then they hold the CSV against the report.
import csv
import ./model { Choice, Outcome, Ratio, exactly, whole }
import ./samples { Sketch, cents, dollar_round }
import ./spreadsheet
import ./terms { Amount, Dollars, Holder, Investor }

// The cells of each line. Columns are at least two spaces apart.
fn read_table(text: Str) -> List<List<Str>> {
  text.lines()
    .map(line => line.split_text("  ").map(cell => cell.trim()).filter(cell => cell != ""))
}

fn between(text: Str, before: Str, after: Str) -> Str {
  (_, some(rest)) = text.cut_text(before) else panic("no '{before}' in '{text}'")
  (found, some(_)) = rest.cut_text(after) else panic("no '{after}' in '{text}'")
  found
}

// A printed number, which is `digits` with the last `places` of them after the point.
data Figure { digits: Integer, places: Size }

fn read_figure(text: Str, prefix: Str = "", suffix: Str = "") -> Figure {
  number = text.strip_prefix(prefix)?.strip_suffix(suffix) else panic("'{text}' lacks its sign")
  (_, decimals) = number.cut('.')
  digits = Integer.parse_decimal(number.replace(",", "").replace(".", ""))
    else panic("'{text}' isn't a number")
  Figure { digits, places: decimals?.size else 0 }
}

fn Figure.is_nearest_to(self, exact: Ratio) -> Bool {
  error = exact.times(exactly(Integer.from_int(10).pow(@places))).minus(exactly(@digits))
  error.top.abs().mul_int(2).compare(error.bottom.abs()) <= 0
}

fn read_shares(text: Str) -> Integer {
  figure = read_figure(text)
  expect figure.places == 0
  figure.digits
}

fn read_cents(text: Str) -> Integer {
  figure = read_figure(text, "$")
  expect figure.places is 0 | 2
  if figure.places == 0 { figure.digits.mul_int(100) } else { figure.digits }
}

fn expect_price(text: Str, exact_cents: Ratio) {
  figure = read_figure(text, "$")
  expect figure.places >= 6 and figure.digits.decimal().size >= 6
  expect figure.is_nearest_to(exact_cents.over(whole(100)))
}

fn expect_percent(text: Str, part: Ratio) {
  figure = read_figure(text, suffix: "%")
  expect figure.places == 4 and figure.is_nearest_to(part.times(whole(100)))
}

fn expect_summary(rows: [List<Str>], terms: Terms, price: Ratio) {
  expect rows.size == if terms.unused_pool > 0 { 4 } else { 3 }
  expect rows[..3].map(row => row[0])
    == ["Price per share", "Pre-money valuation", "Post-money valuation"]
  expect_price(rows[0][1].cut(' ').0, price)

  (above, below) = between(rows[0][1], "(exactly $", ")").cut('/')
  (top, bottom) = (read_shares(above), read_shares(below else "1"))
  expect top.mul_int(100).mul(price.bottom) == price.top.mul(bottom)
  expect top.magnitude.gcd(bottom.magnitude).to_u64() == 1

  expect read_cents(rows[1][1]) == cents(terms.pre_money)
  expect read_cents(rows[2][1]) == cents(terms.pre_money).add(cents(terms.investor.amount))
}

fn expect_pool_line(line: [Str], rows: [List<Str>]) {
  [.., unused_row, new_row, total_row] = rows else panic("the holdings have too few rows")
  reserved = read_shares(unused_row[2]).add(read_shares(new_row[2]))
  part = between(line[1], "(", ")")
  expect line == ["Pool after the round", "{reserved.decimal().with_commas()} ({part})"]
  expect_percent(part, exactly(reserved).over(exactly(read_shares(total_row[1]))))
}

fn expect_holdings(rows: [List<Str>], terms: Terms, exact: Outcome) {
  var owed =
    terms.holders.map(holder => (holder.name[..], "existing", Integer.from_int(holder.shares)))
  for at, note in terms.notes {
    owed.push((note.name, "note", exact.notes[at].shares.floor()))
  }

  owed.push((terms.investor.name, "investor", exact.investor.floor()))
  unused = Integer.from_int(terms.unused_pool)
  if terms.unused_pool > 0 { owed.push(("Unused pool", "old pool", unused)) }

  expect rows.size == owed.size + 3
  (pool_row, total_row) = (rows[rows.size - 2], rows[rows.size - 1])
  expect total_row[0] == "Total" and total_row[2] == "100.0000%"
  total = read_shares(total_row[1])

  // The pools reach their percentage, and wouldn't with one new share fewer.
  new_pool = read_shares(pool_row[2])
  (reserved, percent) = (unused.add(new_pool), terms.pool_percent.units)
  expect new_pool.sign() >= 0 and reserved.mul_int(1_000_000).compare(total.mul_int(percent)) >= 0
  expect new_pool.is_zero()
    or reserved.sub_int(1).mul_int(1_000_000).compare(total.sub_int(1).mul_int(percent)) < 0
  owed.push(("Employee pool", "new pool", new_pool))

  var sum = Integer.from_int(0)
  for at, row in rows[1..rows.size - 1] {
    shares = read_shares(row[2])
    expect (row[0], row[1], shares) == owed[at]
    expect_percent(row[3], exactly(shares).over(exactly(total)))
    sum = sum.add(shares)
  }

  expect sum == total
}

fn expect_term(text: Str, terms: Terms, note: Note, choice: Choice) {
  if choice.takes_cap {
    before_pool = if terms.unused_pool > 0 { " cap before new pool" } else { " cap before pool" }
    words = if note.cap_excludes_pool { before_pool } else { " cap" }
    expect text.strip_suffix(words).map(cap => read_cents(cap)) == note.cap.map(cap => cents(cap))
  } else if note.discount_percent == 0 {
    expect text == "round price"
  } else {
    figure = read_figure(text, suffix: "% discount")
    expect figure.digits.mul_int(10.pow(4 - figure.places)).to_int() == note.discount_percent.units
  }
}

// Returns the valuation that's printed, if there is one.
fn expect_switch(text: Str, terms: Terms, at: Size, choice: Choice) -> Integer? {
  note = terms.notes[at]
  if note.cap is none {
    expect text == "never (no cap)"
    return none
  }

  figure = text.split(' ').first_where(word => word.starts_with("$"))
    else panic("no valuation in '{text}'")
  valuation = read_cents(figure)
  expect not model.takes_cap(terms, valuation, at)
  expect model.takes_cap(terms, valuation.add_int(1), at)

  is_refused = model.solve(terms, valuation) is none
  if choice.takes_cap {
    other_term = if note.discount_percent == 0 { "round price" } else { "discount" }
    remark = if is_refused { " (round refused there)" } else { "" }
    expect text == "to {other_term} at {figure} or less{remark}"
  } else {
    expect text == "to cap above {figure}" and not is_refused
  }

  valuation
}

// Returns the rest of the report, above any warnings and their blank line.
fn expect_warnings(text: Str, terms: Terms, exact: Outcome) -> Str {
  var buyers = List<(Str, Amount, Ratio)>()
  for at, note in terms.notes { buyers.push((note.name, note.amount, exact.notes[at].price)) }
  buyers.push((terms.investor.name, terms.investor.amount, exact.price))

  var lines = ""
  for (name, amount, price) in buyers {
    loss = model.large_loss(whole(amount.units), price) else continue
    shown = figures.dollars(loss.ceiling())
    lines.add("Warning: {name} loses {shown} of {figures.amount(amount)} to rounding.\n")
  }

  if lines.is_empty() { return text }
  ending = "\n{lines}Split the existing shares before the round to make these losses smaller.\n"
  expect text.ends_with("\n{ending}")
  text.trim_suffix(ending)
}

fn expect_refusal(text: Str, terms: Terms) {
  parts = model.promises(terms, cents(terms.pre_money))
  var notes = whole(0)
  for note in parts.notes { notes = notes.plus(note.shares) }

  expect_percent(between(text, "promise ", " of"), parts.investor.plus(notes).plus(parts.new_pool))
  expect_percent(between(text, "(investor ", ", "), parts.investor)
  expect_percent(between(text, "notes ", ", "), notes)
  expect_percent(between(text, "pool ", ")"), parts.new_pool)
}

fn without_signs(figure: Str) -> Text { figure.replace("$", "").replace("%", "").replace(",", "") }

// The amount and price cells for a buyer, from the report's words for them.
fn payment_cells(amount: Str, price: Str) -> List<Text> {
  [without_signs(amount) + if amount.contains(".") { "" } else { ".00" }, without_signs(price)]
}

fn expect_same_in_csv(text: Str, terms: Terms, tables: [List<List<Str>>]) {
  (reported, total_row) = (tables[1][1..tables[1].size - 1], tables[1][tables[1].size - 1])
  rows = csv.rows(text, ',')
  expect rows.size == reported.size + 1
  expect rows[0] == ["holder", "kind", "shares", "percent", "amount", "price"]

  var sum = Integer.from_int(0)
  for at, holding in reported {
    payment: List<Text> = match holding[1] {
      "note" => {
        conversion = tables[2][1 + at - terms.holders.size]
        payment_cells(conversion[1], conversion[2])
      }
      "investor" => payment_cells(figures.amount(terms.investor.amount), tables[0][0][1].cut(' ').0)
      else => ["", ""]
    }

    row = rows[at + 1]
    expect row[..4]
      == [holding[0], holding[1], without_signs(holding[2]), without_signs(holding[3])]
    expect row[4..] == payment
    sum = sum.add(read_shares(row[2]))
  }

  expect sum == read_shares(total_row[1])
}

// Returns the switches that were printed.
fn expect_true_report(terms: Terms) -> List<Integer> {
  solution = model.solve(terms, cents(terms.pre_money))
  settled = cap_table.settle(terms) catch e {
    expect solution is none
    expect_refusal(refusal(terms, e.split), terms)
    return []
  }

  exact = solution else panic("the model refuses these terms")
  text = solved(terms, settled)
  tables =
    expect_warnings(text, terms, exact).split_text("\n\n").map(section => read_table(section))
  expect tables.size == if terms.notes.is_empty() { 2 } else { 3 }
  expect_summary(tables[0], terms, exact.price)
  expect_holdings(tables[1], terms, exact)
  if terms.unused_pool > 0 { expect_pool_line(tables[0][3], tables[1]) }
  csv_text = spreadsheet.holdings_csv(holdings.list(terms, settled), settled.total)
  expect_same_in_csv(csv_text, terms, tables)
  if terms.notes.is_empty() { return [] }

  var switches = List<Integer>()
  expect tables[2].size == terms.notes.size + 1
  for at, row in tables[2][1..] {
    (note, choice) = (terms.notes[at], exact.notes[at])
    expect row.size == 5 and row[0] == note.name and read_cents(row[1]) == cents(note.amount)
    expect_price(row[2], choice.price)
    expect_term(row[3], terms, note, choice)
    if expect_switch(row[4], terms, at, choice) is some(valuation) { switches.push(valuation) }
  }

  switches
}

test "every figure in a report or a refusal is the model's" (sketch: Sketch) {
  _ = expect_true_report(sketch.terms())
}

test "every figure that's reported for extreme terms is the model's" (terms: Terms) {
  // A name may hold the spaces that `read_table` splits on.
  _ = expect_true_report(Terms {
    ..terms,
    investor: Investor { ..terms.investor, name: "Fund" },
    holders: terms.holders.map(holder => Holder { ..holder, name: "Ada" }),
    notes: terms.notes.first_items(samples.max_model_notes)
      .map(note => Note { ..note, name: "Angel" }),
  })
}

test "every warning in a round of few shares is the model's" (sketch: Sketch, shares: u8) {
  _ = expect_true_report(Sketch { ..sketch, shares, other_holders: [] }.terms())
}

fn expect_true_around_switch(terms: Terms, pick: u8) {
  switches = expect_true_report(terms)
  if switches.is_empty() { return }
  valuation =
    switches[Int(pick) % switches.size].to_int() else panic("a sketch's switch fits an Int")
  for pre_money in [valuation, valuation + 1] {
    _ = expect_true_report(Terms { ..terms, pre_money: Dollars.units(pre_money) })
  }
}

test "the report is still true at a printed switch, and a cent above it" (
  sketch: Sketch,
  pick: u8,
) {
  expect_true_around_switch(sketch.terms(), pick)
}

test "with an unused pool, the report is true at a switch and a cent above it" (
  sketch: Sketch,
  size: u8,
  pick: u8,
) {
  expect_true_around_switch(sketch.terms_with_unused_pool(size), pick)
}

test "the report is true for an unused pool among few shares" (
  sketch: Sketch,
  shares: u8,
  size: u8,
) {
  few = Sketch { ..sketch, shares, other_holders: [] }
  _ = expect_true_report(few.terms_with_unused_pool(size))
}

test "entries with the same name each get their own row" {
  _ = expect_true_report(Terms {
    ..dollar_round,
    holders: dollar_round.holders.map(holder => Holder { ..holder, name: "Fund" }),
    notes: dollar_round.notes.map(note => Note { ..note, name: "Fund" }),
  })
}
