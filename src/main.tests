// These tests run the real main on a simulated machine.
import server/scenarios { CommandResult, run_command }
import ./samples { dollar_round, seed_round }
import ./terms { Holder, Note, Terms }

fn with_tool(scene: fn()) {
  scenarios.run(main, autostart: false, files: [("terms.json", json.encode(dollar_round))], scene)
}

const dollar_report = """
  Price per share       $1.000000 (exactly $1)
  Pre-money valuation   $8,000,000
  Post-money valuation  $10,000,000

  Holder         Kind          Shares  Ownership
  Ada            existing   3,000,000   30.0000%
  Ben            existing   2,500,000   25.0000%
  Angel          note       1,000,000   10.0000%
  Uncle          note         500,000    5.0000%
  Fund           investor   2,000,000   20.0000%
  Employee pool  new pool   1,000,000   10.0000%
  Total                    10,000,000  100.0000%

  Note     Amount      Price  Converts on     Switches (pre-money)
  Angel  $500,000  $0.500000  $4,000,000 cap  to discount at $5,000,000 or less
  Uncle  $400,000  $0.800000  20% discount    to cap above $11,250,000

  """

test "the terms come from a file or from standard input" with scenarios {
  with_tool(() => {
    expect run_command("terms.json") == CommandResult { stdout: dollar_report }
    expect run_command("", input: json.encode(dollar_round))
      == CommandResult { stdout: dollar_report }
    expect run_command("-", input: json.encode(dollar_round))
      == CommandResult { stdout: dollar_report }
  })
}

test "each kind of note is described in its own words" with scenarios {
  notes: List<Note> = [
    Note { name: "Plain", amount: 1_000 },
    Note { name: "Early", amount: 1_000, cap: 100_000 },
    Note { name: "Safe", amount: 500_000, cap: 3_500_000, cap_excludes_pool: true },
  ]
  round = Terms { ..dollar_round, notes, holders: [Holder { name: "Ada", shares: 5_919_000 }] }
  with_tool(() => {
    expect run_command("", input: json.encode(round)).stdout.lines().last_items(3).join("\n") == """
      Plain    $1,000   $1.000000  round price                 never (no cap)
      Early    $1,000  $0.0125000  $100,000 cap                to round price at $100,000 or less (round refused there)
      Safe   $500,000   $0.500000  $3,500,000 cap before pool  to round price at $4,111,111.11 or less
      """
  })
}

test "a refusal says who was promised what" with scenarios {
  with_tool(() => {
    expect run_command("", input: json.encode(Terms { ..dollar_round, pool_percent: 70 }))
      == CommandResult {
        exit_code: 1,
        stderr: "round: the terms promise 105.0000% of the company (investor 20.0000%, "
          + "notes 15.0000%, pool 70.0000%), which leaves nothing for the existing holders\n",
      }
  })
}

fn bad_input(message: Str) -> CommandResult {
  CommandResult { exit_code: 2, stderr: "round: {message}\n" }
}

test "input that can't be read exits with 2" with scenarios {
  with_tool(() => {
    expect run_command("x") == bad_input(`"x": no such file or folder`)
    expect run_command("", input: `{}`) == bad_input(`"pre_money": is needed`)
    expect run_command("", input: "\{\n\"pre_money\": $8}")
      == bad_input("line 2, column 14: the terms aren't valid JSON")
  })
}

test "a forgotten cap is bad input, even in terms that would be refused" with scenarios {
  source = json.encode(Terms { ..seed_round, pool_percent: each(10, 80) })
  (place, cap) = each(("notes[0]", `"cap":5000000.00,`), ("notes[1]", `"cap":14000000.00,`))
  no_cap = each("", `"cap":null,`)
  input = source.replace(cap + `"cap_excludes_pool":false`, no_cap + `"cap_excludes_pool":true`)
  with_tool(() => {
    expect run_command("", input: input) == bad_input("\"{place}\": cap_excludes_pool needs a cap")
  })
}

const seed_report = """
  Price per share       $0.994481 (exactly $6847/6885)
  Pre-money valuation   $12,000,000
  Post-money valuation  $15,000,000

  Holder         Kind          Shares  Ownership
  Ada            existing   5,000,000   33.1494%
  Ben            existing   4,000,000   26.5195%
  Angel          note       1,206,659    8.0000%
  Bridge         note         295,749    1.9608%
  Uncle Joe      note          55,863    0.3704%
  Birch Capital  investor   3,016,649   20.0000%
  Employee pool  new pool   1,508,325   10.0000%
  Total                    15,083,245  100.0000%

  Note         Amount      Price  Converts on     Switches (pre-money)
  Angel      $500,000  $0.414367  $5,000,000 cap  to discount at $6,250,000 or less
  Bridge     $250,000  $0.845309  15% discount    to cap above $16,470,588.23
  Uncle Joe   $50,000  $0.895033  10% discount    never (no cap)

  """

test "a note with no cap may say that it doesn't leave out the pool" with scenarios {
  input = json.encode(seed_round)
  expect input.contains(`"discount_percent":10.0000,"cap_excludes_pool":false`)
  with_tool(() => {
    expect run_command("", input: input) == CommandResult { stdout: seed_report }
  })
}

test "a byte-order mark isn't counted as a column" with scenarios {
  with_tool(() => {
    expect run_command("", input: "\u{feff}\{x}")
      == bad_input("line 1, column 2: the terms aren't valid JSON")
  })
}

test "a syntax error is placed where an editor shows it" (blank_lines: u8?, letters: u8)
    with scenarios {
  mark = each("", "\u{feff}")
  lines_above = Int(blank_lines else 0)
  above = each("\n", "\r\n").repeat(lines_above)
  word = each("a", "é", "€").repeat(letters)

  // A bracket and two quotes come before the dollar sign too.
  place = "line {lines_above + 1}, column {Int(letters) + 4}"
  with_tool(() => {
    expect run_command("", input: "{mark}{above}[\"{word}\"$]")
      == bad_input("{place}: the terms aren't valid JSON")
  })
}

test "the terms shown by --help can be solved" with scenarios {
  with_tool(() => {
    help = run_command("--help").stdout
    start = help.find('{') else panic("the help has a sample")
    end = help.find_last('}') else panic("the help has a sample")
    expect run_command("", input: help[start..=end]).stdout.contains("(exactly $1)")
  })
}

test "a name can't add a line to the report" with scenarios {
  with_tool(() => {
    forged = run_command("", input: json.encode(dollar_round).replace("Angel", `A\nTotal`))
    expect forged.stdout.lines().size == dollar_report.lines().size
  })
}

test "damaged terms give a report or a complaint, and never both" (position: u16, new_byte: u8?)
    with scenarios {
  var source = json.encode(dollar_round).into_bytes()
  index = Int(position) % source.size
  if new_byte is some(byte) { source[index] = byte } else { source.truncate(index) }
  with_tool(() => {
    scenarios.write_file("damaged.json", source)
    run = run_command("damaged.json")
    expect run.exit_code is 0..=2
    expect run.stderr.is_empty() == (run.exit_code == 0)
    expect run.stdout.is_empty() == (run.exit_code != 0)
  })
}
