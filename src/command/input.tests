// Which input is bad, and what the complaint says.
import json
import server/scenarios
import ../main { bad_input, printed, run, run_on, seed_report }
import ../samples { dollar_round, seed_round, seed_source }
import ../terms { Terms }

with scenarios

test "input that can't be read exits with 2" {
  expect run("x") == bad_input(`"x": no such file or folder`)
  expect run(input: `{}`) == bad_input(`"pre_money": is needed`)
  expect run(input: "\{\n\"pre_money\": $8}")
    == bad_input("line 2, column 14: the terms aren't valid JSON")
}

test "a Windows line end counts as one line" {
  expect run(input: "\{\r\n\"pre_money\": $8000000}\r\n")
    == bad_input("line 2, column 14: the terms aren't valid JSON")
}

test "a syntax error is placed where an editor shows it" (blank_lines: u8?, letters: u8) {
  mark = each("", "\u{feff}")
  lines_above = Int(blank_lines else 0)
  above = each("\n", "\r\n").repeat(lines_above)
  word = each("a", "é", "€").repeat(letters)

  // A bracket and two quotes come before the dollar sign too.
  place = "line {lines_above + 1}, column {Int(letters) + 4}"
  expect run(input: "{mark}{above}[\"{word}\"$]")
    == bad_input("{place}: the terms aren't valid JSON")
}

test "a byte-order mark isn't counted as a column" {
  expect run(input: "\u{feff}\{x}") == bad_input("line 1, column 2: the terms aren't valid JSON")
}

test "a misspelled field is bad input" {
  expect run(input: seed_source.replace(`"cap": 5000000`, `"cpa": 5000000`))
    == bad_input(`"notes[0]": line 10: cpa isn't allowed here. Did you mean cap?`)
}

test "a forgotten cap is bad input, even in terms that would be refused" {
  source = json.encode(Terms { ..seed_round, pool_percent: each(10, 80) })
  (place, cap) = each(("notes[0]", `"cap":5000000.00,`), ("notes[1]", `"cap":14000000.00,`))
  no_cap = each("", `"cap":null,`)
  input = source.replace(cap + `"cap_excludes_pool":false`, no_cap + `"cap_excludes_pool":true`)
  expect run(input: input) == bad_input("\"{place}\": cap_excludes_pool needs a cap")
}

test "a note with no cap may say that it doesn't leave out the pool" {
  expect json.encode(seed_round).contains(`"discount_percent":10.0000,"cap_excludes_pool":false`)
  expect run_on(seed_round) == printed(seed_report)
}

test "a negative unused pool is bad input" {
  input = json.encode(seed_round).replace(`"unused_pool":0`, `"unused_pool":-1`)
  expect run(input: input) == bad_input(`"unused_pool": can't be negative`)
}

test "a point between thousands is bad input" {
  (from, to, place) = each(
    (`"amount": 500000`, `"amount": 500.000`, "notes[0].amount"),
    (`"cap": 5000000`, `"cap": 750.000`, "notes[0].cap"),
    ("12000000", "12000000.0000", "pre_money"),
  )
  expect run(each("", "--csv"), input: seed_source.replace(from, to))
    == bad_input("\"{place}\": must have at most 2 digits after the point")
}

test "an exponent, a percentage or a name may have more digits after a point" {
  input = seed_source
    .replace("12000000", "12000000.00")
    .replace("3000000", "3.125e6")
    .replace(`"pool_percent": 10`, `"pool_percent": 10.00000`)
    .replace(`"amount": 500000`, `"amount": 500000.50`)
    .replace(`"discount_percent": 15`, `"discount_percent": 15.000`)
    .replace("Uncle Joe", "Fund 500.000")
  expected = """
    Price per share       $0.993092 (exactly $3418718291/3442500000)
    Pre-money valuation   $12,000,000
    Post-money valuation  $15,125,000

    Holder         Kind          Shares  Ownership
    Ada            existing   5,000,000   32.8295%
    Ben            existing   4,000,000   26.2636%
    Angel          note       1,208,348    7.9339%
    Bridge         note         296,163    1.9446%
    Fund 500.000   note          55,942    0.3673%
    Birch Capital  investor   3,146,738   20.6612%
    Employee pool  new pool   1,523,022   10.0000%
    Total                    15,230,213  100.0000%

    Note               Amount      Price  Converts on     Switches (pre-money)
    Angel         $500,000.50  $0.413788  $5,000,000 cap  to discount at $6,250,000 or less
    Bridge           $250,000  $0.844128  15% discount    to cap above $16,470,588.23
    Fund 500.000      $50,000  $0.893783  10% discount    never (no cap)

    """
  expect run(input: input) == printed(expected)
}

test "damaged terms give a report or a complaint, and never both" (position: u16, new_byte: u8?) {
  var source = json.encode(dollar_round).into_bytes()
  index = Int(position) % source.size
  if new_byte is some(byte) { source[index] = byte } else { source.truncate(index) }
  outcome = run("damaged.json", files: [("damaged.json", source)])
  expect outcome.exit_code is 0..=2
  expect outcome.stderr.is_empty() == (outcome.exit_code == 0)
  expect outcome.stdout.is_empty() == (outcome.exit_code != 0)
}
