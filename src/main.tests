// These tests run the real main on a simulated machine.
import server/scenarios { CommandResult }
import ./samples { dollar_round, safe_round, seed_round, seed_source, seed_with_shares }
import ./terms { Amount, Holder, Investor, Name, Note, Terms, UnusedShares }

with scenarios

fn run(arguments: Str = "", input: [u8] = [], files: [(Str, [u8])] = []) -> CommandResult {
  var outcome: CommandResult? = none
  scenarios.run(main, autostart: false, files: files, () => {
    outcome = scenarios.run_command(arguments, input)
  })

  outcome else panic("the command wasn't run")
}

fn run_on(round: Terms, arguments: Str = "") -> CommandResult { run(arguments, json.encode(round)) }

fn printed(stdout: Str) -> CommandResult { CommandResult { stdout } }

fn bad_input(message: Str) -> CommandResult {
  CommandResult { exit_code: 2, stderr: "round: {message}\n" }
}

const dollar_report = """
  Price per share       $1.000000 (exactly $1)
  Pre-money valuation   $8,000,000
  Post-money valuation  $10,000,000

  Holder         Kind          Shares  Ownership
  Ada            existing   3,000,000   30.0000%
  Ben            existing   2,500,000   25.0000%
  Angel          note       1,000,000   10.0000%
  Uncle          note         500,000    5.0000%
  Fund           investor   2,000,000   20.0000%
  Employee pool  new pool   1,000,000   10.0000%
  Total                    10,000,000  100.0000%

  Note     Amount      Price  Converts on     Switches (pre-money)
  Angel  $500,000  $0.500000  $4,000,000 cap  to discount at $5,000,000 or less
  Uncle  $400,000  $0.800000  20% discount    to cap above $11,250,000

  """

test "the terms come from a file or from standard input" {
  source = json.encode(dollar_round)
  expect run("terms.json", files: [("terms.json", source)]) == printed(dollar_report)
  expect run(input: source) == printed(dollar_report)
  expect run("-", input: source) == printed(dollar_report)
}

test "each kind of note is described in its own words" {
  notes: List<Note> = [
    Note { name: "Plain", amount: 1_000 },
    Note { name: "Early", amount: 1_000, cap: 100_000 },
    Note { name: "Safe", amount: 500_000, cap: 3_500_000, cap_excludes_pool: true },
  ]
  round = Terms { ..dollar_round, notes, holders: [Holder { name: "Ada", shares: 5_919_000 }] }
  expect run_on(round).stdout.lines().last_items(3).join("\n") == """
    Plain    $1,000   $1.000000  round price                 never (no cap)
    Early    $1,000  $0.0125000  $100,000 cap                to round price at $100,000 or less (round refused there)
    Safe   $500,000   $0.500000  $3,500,000 cap before pool  to round price at $4,111,111.11 or less
    """
}

test "a round with 100 shares is solved, and says what each buyer lost" {
  expected = """
    Price per share       $89,503.267974 (exactly $13694000/153)
    Pre-money valuation   $12,000,000
    Post-money valuation  $15,000,000

    Holder         Kind      Shares  Ownership
    Ada            existing      60   36.1446%
    Ben            existing      40   24.0964%
    Angel          note          13    7.8313%
    Bridge         note           3    1.8072%
    Uncle Joe      note           0    0.0000%
    Birch Capital  investor      33   19.8795%
    Employee pool  new pool      17   10.2410%
    Total                       166  100.0000%

    Note         Amount           Price  Converts on     Switches (pre-money)
    Angel      $500,000  $37,293.028322  $5,000,000 cap  to discount at $6,250,000 or less
    Bridge     $250,000  $76,077.777778  15% discount    to cap above $16,470,588.23
    Uncle Joe   $50,000  $80,552.941176  10% discount    never (no cap)

    Warning: Angel loses $15,190.64 of $500,000 to rounding.
    Warning: Bridge loses $21,766.67 of $250,000 to rounding.
    Warning: Uncle Joe loses $50,000 of $50,000 to rounding.
    Warning: Birch Capital loses $46,392.16 of $3,000,000 to rounding.
    Split the existing shares before the round to make these losses smaller.

    """
  expect run_on(seed_with_shares(60, 40)) == printed(expected)
}

test "buyers who lose little are left out of the warnings" {
  expected = """
    Price per share       $8,950.326797 (exactly $1369400/153)
    Pre-money valuation   $12,000,000
    Post-money valuation  $15,000,000

    Holder         Kind      Shares  Ownership
    Ada            existing     600   35.8209%
    Ben            existing     400   23.8806%
    Angel          note         134    8.0000%
    Bridge         note          32    1.9104%
    Uncle Joe      note           6    0.3582%
    Birch Capital  investor     335   20.0000%
    Employee pool  new pool     168   10.0299%
    Total                     1,675  100.0000%

    Note         Amount          Price  Converts on     Switches (pre-money)
    Angel      $500,000  $3,729.302832  $5,000,000 cap  to discount at $6,250,000 or less
    Bridge     $250,000  $7,607.777778  15% discount    to cap above $16,470,588.23
    Uncle Joe   $50,000  $8,055.294118  10% discount    never (no cap)

    Warning: Bridge loses $6,551.12 of $250,000 to rounding.
    Warning: Uncle Joe loses $1,668.24 of $50,000 to rounding.
    Split the existing shares before the round to make these losses smaller.

    """
  expect run_on(seed_with_shares(600, 400)) == printed(expected)
}

fn round_at_9900_a_share(amount: Amount) -> Terms {
  Terms {
    pre_money: 990_000,
    investor: Investor { name: "Birch Capital", amount },
    pool_percent: 0,
    holders: [Holder { name: "Ada", shares: 100 }],
  }
}

test "a loss of exactly 1% gets no warning" {
  expected = """
    Price per share       $9,900.000000 (exactly $9900)
    Pre-money valuation   $990,000
    Post-money valuation  $1,000,000

    Holder         Kind      Shares  Ownership
    Ada            existing     100   99.0099%
    Birch Capital  investor       1    0.9901%
    Employee pool  new pool       0    0.0000%
    Total                       101  100.0000%

    """
  expect run_on(round_at_9900_a_share(10_000)) == printed(expected)
}

test "a loss of a cent more gets a warning" {
  expected = """
    Price per share       $9,900.000000 (exactly $9900)
    Pre-money valuation   $990,000
    Post-money valuation  $1,000,000.01

    Holder         Kind      Shares  Ownership
    Ada            existing     100   99.0099%
    Birch Capital  investor       1    0.9901%
    Employee pool  new pool       0    0.0000%
    Total                       101  100.0000%

    Warning: Birch Capital loses $100.01 of $10,000.01 to rounding.
    Split the existing shares before the round to make these losses smaller.

    """
  expect run_on(round_at_9900_a_share(10_000.01)) == printed(expected)
}

test "a refusal says who was promised what" {
  expect run_on(Terms { ..dollar_round, pool_percent: 70 }) == CommandResult {
    exit_code: 1,
    stderr: "round: the terms promise 105.0000% of the company (investor 20.0000%, "
      + "notes 15.0000%, pool 70.0000%), which leaves nothing for the existing holders\n",
  }
}

test "input that can't be read exits with 2" {
  expect run("x") == bad_input(`"x": no such file or folder`)
  expect run(input: `{}`) == bad_input(`"pre_money": is needed`)
  expect run(input: "\{\n\"pre_money\": $8}")
    == bad_input("line 2, column 14: the terms aren't valid JSON")
}

test "a forgotten cap is bad input, even in terms that would be refused" {
  source = json.encode(Terms { ..seed_round, pool_percent: each(10, 80) })
  (place, cap) = each(("notes[0]", `"cap":5000000.00,`), ("notes[1]", `"cap":14000000.00,`))
  no_cap = each("", `"cap":null,`)
  input = source.replace(cap + `"cap_excludes_pool":false`, no_cap + `"cap_excludes_pool":true`)
  expect run(input: input) == bad_input("\"{place}\": cap_excludes_pool needs a cap")
}

const seed_report = """
  Price per share       $0.994481 (exactly $6847/6885)
  Pre-money valuation   $12,000,000
  Post-money valuation  $15,000,000

  Holder         Kind          Shares  Ownership
  Ada            existing   5,000,000   33.1494%
  Ben            existing   4,000,000   26.5195%
  Angel          note       1,206,659    8.0000%
  Bridge         note         295,749    1.9608%
  Uncle Joe      note          55,863    0.3704%
  Birch Capital  investor   3,016,649   20.0000%
  Employee pool  new pool   1,508,325   10.0000%
  Total                    15,083,245  100.0000%

  Note         Amount      Price  Converts on     Switches (pre-money)
  Angel      $500,000  $0.414367  $5,000,000 cap  to discount at $6,250,000 or less
  Bridge     $250,000  $0.845309  15% discount    to cap above $16,470,588.23
  Uncle Joe   $50,000  $0.895033  10% discount    never (no cap)

  """

test "a point between thousands is bad input" {
  (from, to, place) = each(
    (`"amount": 500000`, `"amount": 500.000`, "notes[0].amount"),
    (`"cap": 5000000`, `"cap": 750.000`, "notes[0].cap"),
    ("12000000", "12000000.0000", "pre_money"),
  )
  expect run(each("", "--csv"), input: seed_source.replace(from, to))
    == bad_input("\"{place}\": must have at most 2 digits after the point")
}

test "an exponent, a percentage or a name may have more digits after a point" {
  input = seed_source
    .replace("12000000", "12000000.00")
    .replace("3000000", "3.125e6")
    .replace(`"pool_percent": 10`, `"pool_percent": 10.00000`)
    .replace(`"amount": 500000`, `"amount": 500000.50`)
    .replace(`"discount_percent": 15`, `"discount_percent": 15.000`)
    .replace("Uncle Joe", "Fund 500.000")
  expected = """
    Price per share       $0.993092 (exactly $3418718291/3442500000)
    Pre-money valuation   $12,000,000
    Post-money valuation  $15,125,000

    Holder         Kind          Shares  Ownership
    Ada            existing   5,000,000   32.8295%
    Ben            existing   4,000,000   26.2636%
    Angel          note       1,208,348    7.9339%
    Bridge         note         296,163    1.9446%
    Fund 500.000   note          55,942    0.3673%
    Birch Capital  investor   3,146,738   20.6612%
    Employee pool  new pool   1,523,022   10.0000%
    Total                    15,230,213  100.0000%

    Note               Amount      Price  Converts on     Switches (pre-money)
    Angel         $500,000.50  $0.413788  $5,000,000 cap  to discount at $6,250,000 or less
    Bridge           $250,000  $0.844128  15% discount    to cap above $16,470,588.23
    Fund 500.000      $50,000  $0.893783  10% discount    never (no cap)

    """
  expect run(input: input) == printed(expected)
}

test "a note with no cap may say that it doesn't leave out the pool" {
  expect json.encode(seed_round).contains(`"discount_percent":10.0000,"cap_excludes_pool":false`)
  expect run_on(seed_round) == printed(seed_report)
}

test "an unused pool is topped up to its percentage" {
  expected = """
    Price per share       $0.994481 (exactly $6847/6885)
    Pre-money valuation   $12,000,000
    Post-money valuation  $15,000,000
    Pool after the round  1,508,325 (10.0000%)

    Holder         Kind          Shares  Ownership
    Ada            existing   5,000,000   33.1494%
    Ben            existing   4,000,000   26.5195%
    Angel          note       1,206,659    8.0000%
    Bridge         note         295,749    1.9608%
    Uncle Joe      note          55,863    0.3704%
    Birch Capital  investor   3,016,649   20.0000%
    Unused pool    old pool   1,000,000    6.6299%
    Employee pool  new pool     508,325    3.3701%
    Total                    15,083,245  100.0000%

    Note         Amount      Price  Converts on     Switches (pre-money)
    Angel      $500,000  $0.414367  $5,000,000 cap  to discount at $6,250,000 or less
    Bridge     $250,000  $0.845309  15% discount    to cap above $16,470,588.23
    Uncle Joe   $50,000  $0.895033  10% discount    never (no cap)

    """
  expect run_on(Terms { ..seed_round, unused_pool: 1_000_000 }) == printed(expected)
}

test "a post-money SAFE's cap covers the unused pool" {
  expected = """
    Price per share       $1.000000 (exactly $1)
    Pre-money valuation   $8,000,000
    Post-money valuation  $10,000,000
    Pool after the round  1,000,000 (10.0000%)

    Holder         Kind          Shares  Ownership
    Ada            existing   6,260,000   62.6000%
    Safe           note         740,000    7.4000%
    Fund           investor   2,000,000   20.0000%
    Unused pool    old pool     400,000    4.0000%
    Employee pool  new pool     600,000    6.0000%
    Total                    10,000,000  100.0000%

    Note    Amount      Price  Converts on                     Switches (pre-money)
    Safe  $500,000  $0.675676  $5,000,000 cap before new pool  to round price at $5,477,477.47 or less

    """
  expect run_on(safe_round) == printed(expected)
}

// The seed round, with both of its caps leaving out the new pool.
fn seed_with_safes(unused_pool: UnusedShares) -> Terms {
  notes = seed_round.notes.map(note => Note { ..note, cap_excludes_pool: note.cap is not none })
  Terms { ..seed_round, notes, unused_pool }
}

test "the top-up and the SAFEs are solved together" {
  expected = """
    Price per share       $1.000036 (exactly $27847/27846)
    Pre-money valuation   $12,000,000
    Post-money valuation  $15,000,000
    Pool after the round  1,499,946 (10.0000%)

    Holder         Kind          Shares  Ownership
    Ada            existing   5,000,000   33.3345%
    Ben            existing   4,000,000   26.6676%
    Angel          note       1,149,962    7.6667%
    Bridge         note         294,107    1.9608%
    Uncle Joe      note          55,553    0.3704%
    Birch Capital  investor   2,999,892   20.0000%
    Unused pool    old pool   1,000,000    6.6669%
    Employee pool  new pool     499,946    3.3331%
    Total                    14,999,460  100.0000%

    Note         Amount      Price  Converts on                     Switches (pre-money)
    Angel      $500,000  $0.434797  $5,000,000 cap before new pool  to discount at $6,691,630.35 or less
    Bridge     $250,000  $0.850031  15% discount                    to cap above $17,025,780.68
    Uncle Joe   $50,000  $0.900032  10% discount                    never (no cap)

    """
  expect run_on(seed_with_safes(1_000_000)) == printed(expected)
}

test "a pool that needs no top-up may need one at a switch" {
  expected = """
    Price per share       $1.521444 (exactly $19937/13104)
    Pre-money valuation   $18,000,000
    Post-money valuation  $21,000,000
    Pool after the round  1,400,000 (10.1430%)

    Holder         Kind          Shares  Ownership
    Ada            existing   5,000,000   36.2249%
    Ben            existing   4,000,000   28.9799%
    Angel          note       1,183,086    8.5714%
    Bridge         note         211,265    1.5306%
    Uncle Joe      note          36,515    0.2646%
    Birch Capital  investor   1,971,811   14.2857%
    Unused pool    old pool   1,400,000   10.1430%
    Employee pool  new pool           0    0.0000%
    Total                    13,802,677  100.0000%

    Note         Amount      Price  Converts on                      Switches (pre-money)
    Angel      $500,000  $0.422623  $5,000,000 cap before new pool   to discount at $6,488,733.17 or less
    Bridge     $250,000  $1.183345  $14,000,000 cap before new pool  to discount at $16,470,588.23 or less
    Uncle Joe   $50,000  $1.369299  10% discount                     never (no cap)

    """
  expect run_on(Terms { ..seed_with_safes(1_400_000), pre_money: 18_000_000 }) == printed(expected)
}

test "notes on the same terms share a switch, whatever their amounts" {
  safe = Note {
    name: "A",
    amount: 250_000,
    discount_percent: 20,
    cap: 10_000_000,
    cap_excludes_pool: true,
  }

  round = Terms {
    pre_money: 13_000_000,
    investor: Investor { name: "Fund", amount: 3_000_000 },
    pool_percent: 12,
    unused_pool: 1_000_000,
    holders: [Holder { name: "Ada", shares: 10_000_000 }],
    notes: [
      safe,
      Note { ..safe, name: "B", cap_excludes_pool: false },
      Note { ..safe, name: "C", discount_percent: 10 },
      Note { ..safe, name: "D", cap: 8_000_000 },
      Note { ..safe, name: "E", amount: 1_000.5 },
      Note { ..safe, name: "F", amount: 75_000, discount_percent: 10 },
    ],
  }

  expected = """
    Price per share       $0.967323 (exactly $15575839/16102000)
    Pre-money valuation   $13,000,000
    Post-money valuation  $16,000,000
    Pool after the round  1,984,859 (12.0000%)

    Holder         Kind          Shares  Ownership
    Ada            existing  10,000,000   60.4577%
    A              note         323,056    1.9531%
    B              note         335,978    2.0312%
    C              note         311,357    1.8824%
    D              note         389,196    2.3530%
    E              note           1,292    0.0078%
    F              note          93,407    0.5647%
    Fund           investor   3,101,341   18.7500%
    Unused pool    old pool   1,000,000    6.0458%
    Employee pool  new pool     984,859    5.9542%
    Total                    16,540,486  100.0000%

    Note     Amount      Price  Converts on                      Switches (pre-money)
    A      $250,000  $0.773859  20% discount                     to cap above $13,471,841.07
    B      $250,000  $0.744095  $10,000,000 cap                  to discount at $12,500,000 or less
    C      $250,000  $0.802936  $10,000,000 cap before new pool  to discount at $12,025,381.72 or less
    D      $250,000  $0.642349  $8,000,000 cap before new pool   to discount at $10,873,952.65 or less
    E     $1,000.50  $0.773859  20% discount                     to cap above $13,471,841.07
    F       $75,000  $0.802936  $10,000,000 cap before new pool  to discount at $12,025,381.72 or less

    """
  expect run_on(round) == printed(expected)
}

test "a marked switch and the warnings follow their rules with an unused pool" {
  round = Terms {
    ..dollar_round,
    unused_pool: 10,
    holders: [Holder { name: "Ada", shares: 90 }],
    notes: [
      Note { name: "Early", amount: 50_000, cap: 500_000, cap_excludes_pool: true },
      Note { name: "Big", amount: 1_500_000, discount_percent: 20 },
    ],
  }

  expected = """
    Price per share       $48,626.373626 (exactly $4425000/91)
    Pre-money valuation   $8,000,000
    Post-money valuation  $10,000,000
    Pool after the round  21 (10.2439%)

    Holder         Kind      Shares  Ownership
    Ada            existing      90   43.9024%
    Early          note          15    7.3171%
    Big            note          38   18.5366%
    Fund           investor      41   20.0000%
    Unused pool    old pool      10    4.8780%
    Employee pool  new pool      11    5.3659%
    Total                       205  100.0000%

    Note       Amount           Price  Converts on                   Switches (pre-money)
    Early     $50,000   $3,247.706422  $500,000 cap before new pool  to round price at $777,777.77 or less (round refused there)
    Big    $1,500,000  $38,901.098901  20% discount                  never (no cap)

    Warning: Early loses $1,284.41 of $50,000 to rounding.
    Warning: Big loses $21,758.25 of $1,500,000 to rounding.
    Split the existing shares before the round to make these losses smaller.

    """
  expect run_on(round) == printed(expected)
}

test "an unused pool of 0 isn't mentioned" {
  expected = """
    Price per share       $1.011147 (exactly $27847/27540)
    Pre-money valuation   $12,000,000
    Post-money valuation  $15,000,000

    Holder         Kind          Shares  Ownership
    Ada            existing   5,000,000   33.7049%
    Ben            existing   4,000,000   26.9639%
    Angel          note       1,038,424    7.0000%
    Bridge         note         290,875    1.9608%
    Uncle Joe      note          54,943    0.3704%
    Birch Capital  investor   2,966,926   20.0000%
    Employee pool  new pool   1,483,464   10.0000%
    Total                    14,834,632  100.0000%

    Note         Amount      Price  Converts on                 Switches (pre-money)
    Angel      $500,000  $0.481499  $5,000,000 cap before pool  to discount at $7,277,777.77 or less
    Bridge     $250,000  $0.859475  15% discount                to cap above $18,633,986.92
    Uncle Joe   $50,000  $0.910033  10% discount                never (no cap)

    """
  expect run_on(seed_with_safes(0)) == printed(expected)
}

test "a refusal is the same with an unused pool as without" {
  round = Terms { ..seed_with_safes(each(0, 50_000_000)), pool_percent: 75 }
  expect run_on(round) == CommandResult {
    exit_code: 1,
    stderr: "round: the terms promise 101.4978% of the company (investor 20.0000%, "
      + "notes 6.4978%, pool 75.0000%), which leaves nothing for the existing holders\n",
  }
}

test "a negative unused pool is bad input" {
  input = json.encode(seed_round).replace(`"unused_pool":0`, `"unused_pool":-1`)
  expect run(input: input) == bad_input(`"unused_pool": can't be negative`)
}

test "a byte-order mark isn't counted as a column" {
  expect run(input: "\u{feff}\{x}") == bad_input("line 1, column 2: the terms aren't valid JSON")
}

test "a syntax error is placed where an editor shows it" (blank_lines: u8?, letters: u8) {
  mark = each("", "\u{feff}")
  lines_above = Int(blank_lines else 0)
  above = each("\n", "\r\n").repeat(lines_above)
  word = each("a", "é", "€").repeat(letters)

  // A bracket and two quotes come before the dollar sign too.
  place = "line {lines_above + 1}, column {Int(letters) + 4}"
  expect run(input: "{mark}{above}[\"{word}\"$]")
    == bad_input("{place}: the terms aren't valid JSON")
}

test "the terms shown by --help can be solved" {
  help = run("--help").stdout
  start = help.find('{') else panic("the help has a sample")
  end = help.find_last('}') else panic("the help has a sample")
  stdout = run(input: help[start..=end]).stdout
  expect stdout.contains("(exactly $1)") and stdout.contains("Unused pool")
}

test "a name can't add a line to the report" {
  forged = run(input: json.encode(dollar_round).replace("Angel", `A\nTotal`))
  expect forged.stdout.lines().size == dollar_report.lines().size
}

test "a warning shows a name as the tables do" {
  (name, shown) = each(
    ("Joe\nTotal", "Joe\u{fffd}Total"),
    ("\u{1b}[8mJoe", "\u{fffd}[8mJoe"),
    ("Joe\u{202e}", "Joe\u{fffd}"),
    ("J\u{200e}oe", "Joe"),
    ("山田  \"Joé\"", "山田  \"Joé\""),
  )
  input = json.encode(seed_with_shares(60, 40)).replace(`"Uncle Joe"`, json.quote(name))
  stdout = run(input: input).stdout
  expect stdout.count("\n{shown}  ") == 2
  expect stdout.contains("\nWarning: {shown} loses $50,000 of $50,000 to rounding.\n")
}

test "damaged terms give a report or a complaint, and never both" (position: u16, new_byte: u8?) {
  var source = json.encode(dollar_round).into_bytes()
  index = Int(position) % source.size
  if new_byte is some(byte) { source[index] = byte } else { source.truncate(index) }
  outcome = run("damaged.json", files: [("damaged.json", source)])
  expect outcome.exit_code is 0..=2
  expect outcome.stderr.is_empty() == (outcome.exit_code == 0)
  expect outcome.stdout.is_empty() == (outcome.exit_code != 0)
}

const seed_csv = """
  holder,kind,shares,percent,amount,price
  Ada,existing,5000000,33.1494,,
  Ben,existing,4000000,26.5195,,
  Angel,note,1206659,8.0000,500000.00,0.414367
  Bridge,note,295749,1.9608,250000.00,0.845309
  Uncle Joe,note,55863,0.3704,50000.00,0.895033
  Birch Capital,investor,3016649,20.0000,3000000.00,0.994481
  Employee pool,new pool,1508325,10.0000,,

  """

test "--csv prints the holdings and nothing else" {
  expect run_on(seed_round, "--csv") == printed(seed_csv)
}

test "--csv may come before or after the file's name" {
  round = Terms {
    ..safe_round,
    investor: Investor { ..safe_round.investor, name: "Fund II, L.P." },
  }

  expected = """
    holder,kind,shares,percent,amount,price
    Ada,existing,6260000,62.6000,,
    Safe,note,740000,7.4000,500000.00,0.675676
    "Fund II, L.P.",investor,2000000,20.0000,2000000.00,1.000000
    Unused pool,old pool,400000,4.0000,,
    Employee pool,new pool,600000,6.0000,,

    """
  arguments = each("safe.json --csv", "--csv safe.json")
  expect run(arguments, files: [("safe.json", json.encode(round))]) == printed(expected)
}

test "the CSV quotes the names that need it, and keeps repeated ones apart" {
  round = Terms {
    pre_money: 9_000_000,
    investor: Investor { name: "Zoë Müller", amount: 1_000_000.5 },
    pool_percent: 12.5,
    holders: [
      Holder { name: "Zoë Müller", shares: 4_000_000 },
      Holder { name: `Robert "Bob" Lee, Jr.`, shares: 3_000_000 },
      Holder { name: `"Q"`, shares: 250_000 },
      Holder { name: "O'Neil & Sons; 100% $", shares: 1_000 },
    ],
    notes: [
      Note { name: "Acme, Inc.", amount: 104_166.67, discount_percent: 20 },
      Note { name: "Acme, Inc.", amount: 75_000.1, cap: 4_000_000 },
    ],
  }

  expected = """
    holder,kind,shares,percent,amount,price
    Zoë Müller,existing,4000000,41.1035,,
    "Robert ""Bob"" Lee, Jr.",existing,3000000,30.8276,,
    \"\"\"Q\"\"\",existing,250000,2.5690,,
    "O'Neil & Sons; 100% $",existing,1000,0.0103,,
    "Acme, Inc.",note,126712,1.3021,104166.67,0.822070
    "Acme, Inc.",note,164219,1.6875,75000.10,0.456706
    Zoë Müller,investor,973153,10.0000,1000000.50,1.027588
    Employee pool,new pool,1216441,12.5000,,

    """
  expect run_on(round, "--csv") == printed(expected)
}

const round_with_formulas = Terms {
  pre_money: 8_000_000,
  investor: Investor { name: "@Fund", amount: 2_000_000 },
  pool_percent: 10,
  holders: [
    Holder { name: "=1+1", shares: 4_000_000 },
    Holder { name: "  +Ben", shares: 2_000_000 },
    Holder { name: `=SUM(1,"2")`, shares: 500_000 },
    Holder { name: "a;=1+1;c", shares: 250_000 },
    Holder { name: "Mary-Jo @ home", shares: 100_000 },
    Holder { name: "'t Hooft", shares: 50_000 },
    Holder { name: "007", shares: 1_000 },
  ],
  notes: [Note { name: "-Angel", amount: 500_000, discount_percent: 20, cap: 5_000_000 }],
}

test "the CSV keeps a name from running as a formula, or splitting at a semicolon" {
  expected = """
    holder,kind,shares,percent,amount,price
    '=1+1,existing,4000000,35.9368,,
    '  +Ben,existing,2000000,17.9684,,
    "'=SUM(1,""2"")",existing,500000,4.4921,,
    "a;=1+1;c",existing,250000,2.2461,,
    Mary-Jo @ home,existing,100000,0.8984,,
    't Hooft,existing,50000,0.4492,,
    007,existing,1000,0.0090,,
    '-Angel,note,890451,8.0000,500000.00,0.561513
    '@Fund,investor,2226129,20.0000,2000000.00,0.898421
    Employee pool,new pool,1113065,10.0000,,

    """
  expect run_on(round_with_formulas, "--csv") == printed(expected)
}

test "the report shows those names as they are" {
  expected = """
    Price per share       $0.898421 (exactly $6200/6901)
    Pre-money valuation   $8,000,000
    Post-money valuation  $10,000,000

    Holder          Kind          Shares  Ownership
    =1+1            existing   4,000,000   35.9368%
      +Ben          existing   2,000,000   17.9684%
    =SUM(1,"2")     existing     500,000    4.4921%
    a;=1+1;c        existing     250,000    2.2461%
    Mary-Jo @ home  existing     100,000    0.8984%
    't Hooft        existing      50,000    0.4492%
    007             existing       1,000    0.0090%
    -Angel          note         890,451    8.0000%
    @Fund           investor   2,226,129   20.0000%
    Employee pool   new pool   1,113,065   10.0000%
    Total                     11,130,645  100.0000%

    Note      Amount      Price  Converts on     Switches (pre-money)
    -Angel  $500,000  $0.561513  $5,000,000 cap  to discount at $6,250,000 or less

    """
  expect run_on(round_with_formulas) == printed(expected)
}

test "so do the warnings, even with --csv" {
  input = json.encode(seed_with_shares(60, 40)).replace("Uncle Joe", "=Joe;")
  warning = "\nWarning: =Joe; loses $50,000 of $50,000 to rounding.\n"
  expect run(input: input).stdout.contains(warning)
  expect run("--csv", input: input).stderr.contains(warning)
}

test "a direction mark can't hide a formula" {
  input = seed_source.replace("Ben", `\u200e=Ben`)
  expect run("--csv", input: input) == printed(seed_csv.replace("Ben", "'=Ben"))
}

test "a large price has no commas in the CSV" {
  round = Terms {
    pre_money: 90_000_000,
    investor: Investor { name: "Growth", amount: 10_000_000 },
    pool_percent: 5,
    unused_pool: 12_000,
    holders: [Holder { name: "Founders", shares: 58_000 }],
  }

  expected = """
    holder,kind,shares,percent,amount,price
    Founders,existing,58000,74.5722,,
    Growth,investor,7777,9.9991,10000000.00,1285.714286
    Unused pool,old pool,12000,15.4287,,
    Employee pool,new pool,0,0.0000,,

    """
  expect run_on(round, "--csv") == printed(expected)
}

test "a tiny price keeps its six digits in the CSV" {
  round = Terms {
    pre_money: 400_000,
    investor: Investor { name: "Fund", amount: 100_000 },
    pool_percent: 0,
    holders: [Holder { name: "Ada", shares: 9_000_000_000 }],
    notes: [
      Note { name: "Early", amount: 10_000, cap: 100_000 },
      Note { name: "Late", amount: 5_000 },
    ],
  }

  expected = """
    holder,kind,shares,percent,amount,price
    Ada,existing,9000000000,71.0000,,
    Early,note,1014084507,8.0000,10000.00,0.00000986111
    Late,note,126760563,1.0000,5000.00,0.0000394444
    Fund,investor,2535211267,20.0000,100000.00,0.0000394444
    Employee pool,new pool,0,0.0000,,

    """
  expect run_on(round, "--csv") == printed(expected)
}

test "with --csv, the warnings go to standard error" {
  table = """
    holder,kind,shares,percent,amount,price
    Ada,existing,60,36.1446,,
    Ben,existing,40,24.0964,,
    Angel,note,13,7.8313,500000.00,37293.028322
    Bridge,note,3,1.8072,250000.00,76077.777778
    Uncle Joe,note,0,0.0000,50000.00,80552.941176
    Birch Capital,investor,33,19.8795,3000000.00,89503.267974
    Employee pool,new pool,17,10.2410,,

    """
  warnings = """
    Warning: Angel loses $15,190.64 of $500,000 to rounding.
    Warning: Bridge loses $21,766.67 of $250,000 to rounding.
    Warning: Uncle Joe loses $50,000 of $50,000 to rounding.
    Warning: Birch Capital loses $46,392.16 of $3,000,000 to rounding.
    Split the existing shares before the round to make these losses smaller.

    """
  expect run_on(seed_with_shares(60, 40), "--csv")
    == CommandResult { stdout: table, stderr: warnings }
}

test "they're just the report's warnings, whatever the name" (name: Name, shares: u16) {
  round = seed_with_shares(Int(shares) + 1, 1)
  input = json.encode(Terms { ..round, investor: Investor { ..round.investor, name } })

  // The summary and the two tables come first.
  warnings = run(input: input).stdout.split_text("\n\n").get(3) else ""
  outcome = run("--csv", input: input)
  expect outcome.exit_code == 0 and outcome.stderr == warnings
}

test "with --csv, refused terms and bad input get the same complaint and no table" {
  overpromised = Terms {
    pre_money: 1_000_000,
    investor: Investor { name: "Fund", amount: 1_000_000 },
    pool_percent: 50,
    holders: [Holder { name: "Ada", shares: 1_000_000 }],
  }

  forgotten_cap = json.encode(Terms {
    ..seed_round,
    notes: [Note { name: "Safe", amount: 500_000 }],
  }).replace(`"cap_excludes_pool":false`, `"cap_excludes_pool":true`)

  (input, exit_code, word) = each(
    (json.encode(overpromised), 1, "promise"),
    (forgotten_cap, 2, "cap_excludes_pool"),
    ("\{x}", 2, "valid JSON"),
  )
  outcome = run("--csv", input: input)
  expect outcome == run(input: input)
  expect outcome.exit_code == exit_code and outcome.stdout == "" and outcome.stderr.contains(word)
}

test "the help shows --csv" { expect run("--help").stdout.contains("--csv") }

test "the help is whole lines on standard output, and exits with 0" {
  outcome = run(each("--help", "-h"))
  expect outcome.exit_code == 0 and outcome.stderr == ""
  expect outcome.stdout.starts_with("usage: round [options] [FILE]\nSolves")
  expect outcome.stdout.ends_with("\n  -h, --help\n")
}
