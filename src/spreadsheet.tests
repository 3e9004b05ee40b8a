// These tests are about names. The figures are held against the report's in report.tests.
import csv
import ./cap_table
import ./report
import ./samples { chars_in, dollar_round, name_with_plane }
import ./terms { Holder, Investor, Name, Note, Terms }

// Both holders, both notes and the investor get the name.
fn round_with_name(name: Name) -> Terms {
  Terms {
    ..dollar_round,
    investor: Investor { ..dollar_round.investor, name },
    holders: dollar_round.holders.map(holder => Holder { ..holder, name }),
    notes: dollar_round.notes.map(note => Note { ..note, name }),
  }
}

fn csv_for(terms: Terms) -> Text {
  settled = cap_table.settle(terms)
  holdings_csv(holdings.list(terms, settled), settled.total)
}

fn expect_cell(name: Name, cell: Str) {
  expect csv_for(round_with_name(name)).split('\n').get(1) == "{cell},existing,3000000,30.0000,,"
}

test "a name is quoted just when it has a comma, a semicolon or a double quote" {
  expect_cell("Fund II, L.P.", `"Fund II, L.P."`)
  expect_cell(`Robert "Bob" Lee`, `"Robert ""Bob"" Lee"`)
  expect_cell(`"`, `""""`)
  expect_cell(`a","b`, `"a"",""b"`)
  expect_cell("O'Neil & Sons 100% $", "O'Neil & Sons 100% $")
  expect_cell("O'Neil & Sons; 100% $", `"O'Neil & Sons; 100% $"`)
  expect_cell(" 山田  Zoë ", " 山田  Zoë ")
  expect_cell("\u{feff}Ada", "\u{feff}Ada")
}

test "a name that could run as a formula gets one ', inside any quotes" {
  expect_cell("=1+1", "'=1+1")
  expect_cell("\u{a0}-1;", "\"'\u{a0}-1;\"")
  expect_cell("'=1+1", "'=1+1")
}

test "a name's control characters are replaced in its cell, and its direction marks left out" {
  expect_cell("Joe\r\nTotal\t", "Joe\u{fffd}\u{fffd}Total\u{fffd}")
  expect_cell("Joe,\nTotal", "\"Joe,\u{fffd}Total\"")
  expect_cell("J\u{200e}oe\u{202e}", "Joe\u{fffd}")
}

const signs: List<Char> = ['=', '+', '-', '@']

fn could_run(cell: Str) -> Bool {
  cell.chars.first_where(char => not char.is_space()) is some(first) and signs.has(first)
}

// The library's strict reader stands in for a spreadsheet.
fn expect_name_stays_in_its_cell(name: Name) {
  terms = round_with_name(name)
  text = csv_for(terms)
  expect text.count("\n") == 7 and text.ends_with("\n")
  expect text.chars.all(char => char == '\n' or not char.is_unsafe_to_print())

  rows = csv.rows(text, ',')
  expect rows.size == 7 and rows.all(row => row.size == 6)
  expect rows.map(row => row[1..].join(","))
    == csv.rows(csv_for(dollar_round), ',').map(row => row[1..].join(","))

  expect rows.all(row => not row.any(cell => could_run(cell)))

  // A reader that also splits at semicolons finds the same cells.
  expect csv.rows(text.replace(";", ","), ',')
    == rows.map(row => row.map(cell => cell.replace(";", ",")))

  // A name gets one ' just when it could run. In the report, only padding comes between the name
  // and the kind.
  report_lines = report.solved(terms, cap_table.settle(terms)).lines()
  for at, row in rows[1..6] {
    shown = report_lines[5 + at]
    guarded = if could_run(shown) { "'{shown}" } else { "{shown}" }
    expect guarded.strip_prefix(row[0]) is some(rest) and rest.trim_start().starts_with(row[1])
  }
}

test "whatever the name, each holding is one row of six cells, none of which could run" (
  name: Name,
) {
  expect_name_stays_in_its_cell(name)
}

test "a name stays in its cell with any short run of the characters that matter to a reader" {
  awkward = ["", ",", ";", "=", "'", "\"", "\n", "\r", " ", "\\", "\u{200e}"]
  (first, second, last) = (each(awkward), each(awkward), each(awkward))
  expect_name_stays_in_its_cell("{first}{second}A{last}")
}

test "no space, control or formatting code before a sign lets a name run" {
  category = each("Z", "Cc", "Cf")
  sign = each(signs)
  for char in chars_in(category) { expect_name_stays_in_its_cell("{char} {char}{sign}1") }
}

test "a name stays in its cell with every character there is" {
  expect_name_stays_in_its_cell(name_with_plane(each(0..=16)))
}
