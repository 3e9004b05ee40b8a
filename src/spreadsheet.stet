// The holdings as one CSV table, for a spreadsheet.
import big { Integer }
import unicode
import ./figures
import ./holdings { Holding }
import ./names

const header = "holder,kind,shares,percent,amount,price\n"

pub fn holdings_csv(rows: [Holding], total: Integer) -> Text {
  proved require total.value() > 0, every row in rows { row.is_sound() }

  // After the header, each holding has one line, in order, and there's no other.
  claim result.bytes == header.bytes + rows.flat_map(row => line(row, total).bytes)

  var text: Text = header
  for row in rows { text.add(line(row, total)) }
  text
}

fn line(holding: Holding, total: Integer) -> Text {
  proved require holding.is_sound(), total.value() > 0

  name = quoted_if_needed(guarded_if_needed(names.shown(holding.name)))
  percent = figures.plain_percent(holding.shares, total)
  amount = holding.payment.map(payment => figures.plain_amount(payment.amount)) else ""
  price = holding.payment.map(payment => figures.plain_price(payment.price)) else ""
  "{name},{holding.kind.label},{holding.shares},{percent},{amount},{price}\n"
}

// A spreadsheet may run a cell that begins with a sign as a formula, unless a ' comes first.
fn guarded_if_needed(cell: Str) -> Text {
  if unicode.trim(cell).get(0) is some('=' | '+' | '-' | '@') { "'{cell}" } else { cell }
}

// Some readers split at semicolons too. The library's writer isn't used, since it would also quote
// a name that begins with U+FEFF.
fn quoted_if_needed(cell: Str) -> Text {
  if not (cell.has(',') or cell.has(';') or cell.has('"')) { return cell }
  "\"" + cell.replace("\"", "\"\"") + "\""
}
