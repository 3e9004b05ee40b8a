// These tests run the real main on a simulated machine.
import server/scenarios { CommandResult, run_command }
import ./samples { dollar_round, seed_round, seed_with_shares }
import ./terms { Amount, Holder, Investor, Note, Terms }

fn with_tool(scene: fn()) {
  scenarios.run(main, autostart: false, files: [("terms.json", json.encode(dollar_round))], scene)
}

const dollar_report = """
  Price per share       $1.000000 (exactly $1)
  Pre-money valuation   $8,000,000
  Post-money valuation  $10,000,000

  Holder         Kind          Shares  Ownership
  Ada            existing   3,000,000   30.0000%
  Ben            existing   2,500,000   25.0000%
  Angel          note       1,000,000   10.0000%
  Uncle          note         500,000    5.0000%
  Fund           investor   2,000,000   20.0000%
  Employee pool  new pool   1,000,000   10.0000%
  Total                    10,000,000  100.0000%

  Note     Amount      Price  Converts on     Switches (pre-money)
  Angel  $500,000  $0.500000  $4,000,000 cap  to discount at $5,000,000 or less
  Uncle  $400,000  $0.800000  20% discount    to cap above $11,250,000

  """

test "the terms come from a file or from standard input" with scenarios {
  with_tool(() => {
    expect run_command("terms.json") == CommandResult { stdout: dollar_report }
    expect run_command("", input: json.encode(dollar_round))
      == CommandResult { stdout: dollar_report }
    expect run_command("-", input: json.encode(dollar_round))
      == CommandResult { stdout: dollar_report }
  })
}

test "each kind of note is described in its own words" with scenarios {
  notes: List<Note> = [
    Note { name: "Plain", amount: 1_000 },
    Note { name: "Early", amount: 1_000, cap: 100_000 },
    Note { name: "Safe", amount: 500_000, cap: 3_500_000, cap_excludes_pool: true },
  ]
  round = Terms { ..dollar_round, notes, holders: [Holder { name: "Ada", shares: 5_919_000 }] }
  with_tool(() => {
    expect run_command("", input: json.encode(round)).stdout.lines().last_items(3).join("\n") == """
      Plain    $1,000   $1.000000  round price                 never (no cap)
      Early    $1,000  $0.0125000  $100,000 cap                to round price at $100,000 or less (round refused there)
      Safe   $500,000   $0.500000  $3,500,000 cap before pool  to round price at $4,111,111.11 or less
      """
  })
}

fn expect_solved(round: Terms, stdout: Str) {
  with_tool(() => {
    expect run_command("", input: json.encode(round)) == CommandResult { stdout }
  })
}

test "a round with 100 shares is solved, and says what each buyer lost" with scenarios {
  expected = """
    Price per share       $89,503.267974 (exactly $13694000/153)
    Pre-money valuation   $12,000,000
    Post-money valuation  $15,000,000

    Holder         Kind      Shares  Ownership
    Ada            existing      60   36.1446%
    Ben            existing      40   24.0964%
    Angel          note          13    7.8313%
    Bridge         note           3    1.8072%
    Uncle Joe      note           0    0.0000%
    Birch Capital  investor      33   19.8795%
    Employee pool  new pool      17   10.2410%
    Total                       166  100.0000%

    Note         Amount           Price  Converts on     Switches (pre-money)
    Angel      $500,000  $37,293.028322  $5,000,000 cap  to discount at $6,250,000 or less
    Bridge     $250,000  $76,077.777778  15% discount    to cap above $16,470,588.23
    Uncle Joe   $50,000  $80,552.941176  10% discount    never (no cap)

    Warning: Angel loses $15,190.64 of $500,000 to rounding.
    Warning: Bridge loses $21,766.67 of $250,000 to rounding.
    Warning: Uncle Joe loses $50,000 of $50,000 to rounding.
    Warning: Birch Capital loses $46,392.16 of $3,000,000 to rounding.
    Split the existing shares before the round to make these losses smaller.

    """
  expect_solved(seed_with_shares(60, 40), expected)
}

test "buyers who lose little are left out of the warnings" with scenarios {
  expected = """
    Price per share       $8,950.326797 (exactly $1369400/153)
    Pre-money valuation   $12,000,000
    Post-money valuation  $15,000,000

    Holder         Kind      Shares  Ownership
    Ada            existing     600   35.8209%
    Ben            existing     400   23.8806%
    Angel          note         134    8.0000%
    Bridge         note          32    1.9104%
    Uncle Joe      note           6    0.3582%
    Birch Capital  investor     335   20.0000%
    Employee pool  new pool     168   10.0299%
    Total                     1,675  100.0000%

    Note         Amount          Price  Converts on     Switches (pre-money)
    Angel      $500,000  $3,729.302832  $5,000,000 cap  to discount at $6,250,000 or less
    Bridge     $250,000  $7,607.777778  15% discount    to cap above $16,470,588.23
    Uncle Joe   $50,000  $8,055.294118  10% discount    never (no cap)

    Warning: Bridge loses $6,551.12 of $250,000 to rounding.
    Warning: Uncle Joe loses $1,668.24 of $50,000 to rounding.
    Split the existing shares before the round to make these losses smaller.

    """
  expect_solved(seed_with_shares(600, 400), expected)
}

fn round_at_9900_a_share(amount: Amount) -> Terms {
  Terms {
    pre_money: 990_000,
    investor: Investor { name: "Birch Capital", amount },
    pool_percent: 0,
    holders: [Holder { name: "Ada", shares: 100 }],
  }
}

test "a loss of exactly 1% gets no warning" with scenarios {
  expected = """
    Price per share       $9,900.000000 (exactly $9900)
    Pre-money valuation   $990,000
    Post-money valuation  $1,000,000

    Holder         Kind      Shares  Ownership
    Ada            existing     100   99.0099%
    Birch Capital  investor       1    0.9901%
    Employee pool  new pool       0    0.0000%
    Total                       101  100.0000%

    """
  expect_solved(round_at_9900_a_share(10_000), expected)
}

test "a loss of a cent more gets a warning" with scenarios {
  expected = """
    Price per share       $9,900.000000 (exactly $9900)
    Pre-money valuation   $990,000
    Post-money valuation  $1,000,000.01

    Holder         Kind      Shares  Ownership
    Ada            existing     100   99.0099%
    Birch Capital  investor       1    0.9901%
    Employee pool  new pool       0    0.0000%
    Total                       101  100.0000%

    Warning: Birch Capital loses $100.01 of $10,000.01 to rounding.
    Split the existing shares before the round to make these losses smaller.

    """
  expect_solved(round_at_9900_a_share(10_000.01), expected)
}

test "a refusal says who was promised what" with scenarios {
  with_tool(() => {
    expect run_command("", input: json.encode(Terms { ..dollar_round, pool_percent: 70 }))
      == CommandResult {
        exit_code: 1,
        stderr: "round: the terms promise 105.0000% of the company (investor 20.0000%, "
          + "notes 15.0000%, pool 70.0000%), which leaves nothing for the existing holders\n",
      }
  })
}

fn bad_input(message: Str) -> CommandResult {
  CommandResult { exit_code: 2, stderr: "round: {message}\n" }
}

test "input that can't be read exits with 2" with scenarios {
  with_tool(() => {
    expect run_command("x") == bad_input(`"x": no such file or folder`)
    expect run_command("", input: `{}`) == bad_input(`"pre_money": is needed`)
    expect run_command("", input: "\{\n\"pre_money\": $8}")
      == bad_input("line 2, column 14: the terms aren't valid JSON")
  })
}

test "a forgotten cap is bad input, even in terms that would be refused" with scenarios {
  source = json.encode(Terms { ..seed_round, pool_percent: each(10, 80) })
  (place, cap) = each(("notes[0]", `"cap":5000000.00,`), ("notes[1]", `"cap":14000000.00,`))
  no_cap = each("", `"cap":null,`)
  input = source.replace(cap + `"cap_excludes_pool":false`, no_cap + `"cap_excludes_pool":true`)
  with_tool(() => {
    expect run_command("", input: input) == bad_input("\"{place}\": cap_excludes_pool needs a cap")
  })
}

const seed_report = """
  Price per share       $0.994481 (exactly $6847/6885)
  Pre-money valuation   $12,000,000
  Post-money valuation  $15,000,000

  Holder         Kind          Shares  Ownership
  Ada            existing   5,000,000   33.1494%
  Ben            existing   4,000,000   26.5195%
  Angel          note       1,206,659    8.0000%
  Bridge         note         295,749    1.9608%
  Uncle Joe      note          55,863    0.3704%
  Birch Capital  investor   3,016,649   20.0000%
  Employee pool  new pool   1,508,325   10.0000%
  Total                    15,083,245  100.0000%

  Note         Amount      Price  Converts on     Switches (pre-money)
  Angel      $500,000  $0.414367  $5,000,000 cap  to discount at $6,250,000 or less
  Bridge     $250,000  $0.845309  15% discount    to cap above $16,470,588.23
  Uncle Joe   $50,000  $0.895033  10% discount    never (no cap)

  """

test "a note with no cap may say that it doesn't leave out the pool" with scenarios {
  expect json.encode(seed_round).contains(`"discount_percent":10.0000,"cap_excludes_pool":false`)
  expect_solved(seed_round, seed_report)
}

test "a byte-order mark isn't counted as a column" with scenarios {
  with_tool(() => {
    expect run_command("", input: "\u{feff}\{x}")
      == bad_input("line 1, column 2: the terms aren't valid JSON")
  })
}

test "a syntax error is placed where an editor shows it" (blank_lines: u8?, letters: u8)
    with scenarios {
  mark = each("", "\u{feff}")
  lines_above = Int(blank_lines else 0)
  above = each("\n", "\r\n").repeat(lines_above)
  word = each("a", "é", "€").repeat(letters)

  // A bracket and two quotes come before the dollar sign too.
  place = "line {lines_above + 1}, column {Int(letters) + 4}"
  with_tool(() => {
    expect run_command("", input: "{mark}{above}[\"{word}\"$]")
      == bad_input("{place}: the terms aren't valid JSON")
  })
}

test "the terms shown by --help can be solved" with scenarios {
  with_tool(() => {
    help = run_command("--help").stdout
    start = help.find('{') else panic("the help has a sample")
    end = help.find_last('}') else panic("the help has a sample")
    expect run_command("", input: help[start..=end]).stdout.contains("(exactly $1)")
  })
}

test "a name can't add a line to the report" with scenarios {
  with_tool(() => {
    forged = run_command("", input: json.encode(dollar_round).replace("Angel", `A\nTotal`))
    expect forged.stdout.lines().size == dollar_report.lines().size
  })
}

test "a warning shows a name as the tables do" with scenarios {
  (name, shown) = each(
    ("Joe\nTotal", "Joe\u{fffd}Total"),
    ("\u{1b}[8mJoe", "\u{fffd}[8mJoe"),
    ("Joe\u{202e}", "Joe\u{fffd}"),
    ("J\u{200e}oe", "Joe"),
    ("山田  \"Joé\"", "山田  \"Joé\""),
  )
  input = json.encode(seed_with_shares(60, 40)).replace(`"Uncle Joe"`, json.quote(name))
  with_tool(() => {
    stdout = run_command("", input: input).stdout
    expect stdout.count("\n{shown}  ") == 2
    expect stdout.contains("\nWarning: {shown} loses $50,000 of $50,000 to rounding.\n")
  })
}

test "damaged terms give a report or a complaint, and never both" (position: u16, new_byte: u8?)
    with scenarios {
  var source = json.encode(dollar_round).into_bytes()
  index = Int(position) % source.size
  if new_byte is some(byte) { source[index] = byte } else { source.truncate(index) }
  with_tool(() => {
    scenarios.write_file("damaged.json", source)
    run = run_command("damaged.json")
    expect run.exit_code is 0..=2
    expect run.stderr.is_empty() == (run.exit_code == 0)
    expect run.stdout.is_empty() == (run.exit_code != 0)
  })
}
