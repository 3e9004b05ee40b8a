// These tests run the real main on a simulated machine. So do those in command/, which are sorted
// by subject and use the helpers here.
import json
import server/scenarios { CommandResult }
import ./samples { dollar_round, seed_round, seed_source }
import ./terms { Holder, Note, Terms }

with scenarios

pub fn run(arguments: Str = "", input: [u8] = [], files: [(Str, [u8])] = []) -> CommandResult {
  var outcome: CommandResult? = none
  scenarios.run(main, autostart: false, files: files, () => {
    outcome = scenarios.run_command(arguments, input)
  })

  outcome else panic("the command wasn't run")
}

pub fn run_on(round: Terms, arguments: Str = "") -> CommandResult {
  run(arguments, json.encode(round))
}

pub fn printed(stdout: Str) -> CommandResult { CommandResult { stdout } }

pub fn bad_input(message: Str) -> CommandResult {
  CommandResult { exit_code: 2, stderr: "round: {message}\n" }
}

pub const dollar_report = """
  Price per share       $1.000000 (exactly $1)
  Pre-money valuation   $8,000,000
  Post-money valuation  $10,000,000

  Holder         Kind          Shares  Ownership
  Ada            existing   3,000,000   30.0000%
  Ben            existing   2,500,000   25.0000%
  Angel          note       1,000,000   10.0000%
  Uncle          note         500,000    5.0000%
  Fund           investor   2,000,000   20.0000%
  Employee pool  new pool   1,000,000   10.0000%
  Total                    10,000,000  100.0000%

  Note     Amount      Price  Converts on     Switches (pre-money)
  Angel  $500,000  $0.500000  $4,000,000 cap  to discount at $5,000,000 or less
  Uncle  $400,000  $0.800000  20% discount    to cap above $11,250,000

  """

test "the terms come from a file or from standard input" {
  source = json.encode(dollar_round)
  expect run("terms.json", files: [("terms.json", source)]) == printed(dollar_report)
  expect run(input: source) == printed(dollar_report)
  expect run("-", input: source) == printed(dollar_report)
}

pub const seed_report = """
  Price per share       $0.994481 (exactly $6847/6885)
  Pre-money valuation   $12,000,000
  Post-money valuation  $15,000,000

  Holder         Kind          Shares  Ownership
  Ada            existing   5,000,000   33.1494%
  Ben            existing   4,000,000   26.5195%
  Angel          note       1,206,659    8.0000%
  Bridge         note         295,749    1.9608%
  Uncle Joe      note          55,863    0.3704%
  Birch Capital  investor   3,016,649   20.0000%
  Employee pool  new pool   1,508,325   10.0000%
  Total                    15,083,245  100.0000%

  Note         Amount      Price  Converts on     Switches (pre-money)
  Angel      $500,000  $0.414367  $5,000,000 cap  to discount at $6,250,000 or less
  Bridge     $250,000  $0.845309  15% discount    to cap above $16,470,588.23
  Uncle Joe   $50,000  $0.895033  10% discount    never (no cap)

  """

test "the seed round gives the report that README.md shows" {
  expect run(input: seed_source) == printed(seed_report)
}

pub const seed_csv = """
  holder,kind,shares,percent,amount,price
  Ada,existing,5000000,33.1494,,
  Ben,existing,4000000,26.5195,,
  Angel,note,1206659,8.0000,500000.00,0.414367
  Bridge,note,295749,1.9608,250000.00,0.845309
  Uncle Joe,note,55863,0.3704,50000.00,0.895033
  Birch Capital,investor,3016649,20.0000,3000000.00,0.994481
  Employee pool,new pool,1508325,10.0000,,

  """

test "--csv prints the holdings and nothing else" {
  expect run_on(seed_round, "--csv") == printed(seed_csv)
}

test "each kind of note is described in its own words" {
  notes: List<Note> = [
    Note { name: "Plain", amount: 1_000 },
    Note { name: "Early", amount: 1_000, cap: 100_000 },
    Note { name: "Safe", amount: 500_000, cap: 3_500_000, cap_excludes_pool: true },
  ]
  round = Terms { ..dollar_round, notes, holders: [Holder { name: "Ada", shares: 5_919_000 }] }
  expect run_on(round).stdout.lines().last_items(3).join("\n") == """
    Plain    $1,000   $1.000000  round price                 never (no cap)
    Early    $1,000  $0.0125000  $100,000 cap                to round price at $100,000 or less (round refused there)
    Safe   $500,000   $0.500000  $3,500,000 cap before pool  to round price at $4,111,111.11 or less
    """
}

test "at its switch, a note is still on its discount" {
  expected = """
    Price per share       $0.483370 (exactly $3328/6885)
    Pre-money valuation   $6,250,000
    Post-money valuation  $9,250,000

    Holder         Kind          Shares  Ownership
    Ada            existing   5,000,000   26.1281%
    Ben            existing   4,000,000   20.9025%
    Angel          note       1,293,006    6.7568%
    Bridge         note         608,473    3.1796%
    Uncle Joe      note         114,933    0.6006%
    Birch Capital  investor   6,206,430   32.4324%
    Employee pool  new pool   1,913,650   10.0000%
    Total                    19,136,492  100.0000%

    Note         Amount      Price  Converts on   Switches (pre-money)
    Angel      $500,000  $0.386696  20% discount  to cap above $6,250,000
    Bridge     $250,000  $0.410864  15% discount  to cap above $16,470,588.23
    Uncle Joe   $50,000  $0.435033  10% discount  never (no cap)

    """
  expect run_on(Terms { ..seed_round, pre_money: 6_250_000 }) == printed(expected)
}

test "a cent above its switch, a note is reported on its cap" {
  expected = """
    Price per share       $0.483370 (exactly $83200000153/172125000000)
    Pre-money valuation   $6,250,000.01
    Post-money valuation  $9,250,000.01

    Holder         Kind          Shares  Ownership
    Ada            existing   5,000,000   26.1281%
    Ben            existing   4,000,000   20.9025%
    Angel          note       1,293,006    6.7568%
    Bridge         note         608,473    3.1796%
    Uncle Joe      note         114,933    0.6006%
    Birch Capital  investor   6,206,430   32.4324%
    Employee pool  new pool   1,913,650   10.0000%
    Total                    19,136,492  100.0000%

    Note         Amount      Price  Converts on     Switches (pre-money)
    Angel      $500,000  $0.386696  $5,000,000 cap  to discount at $6,250,000 or less
    Bridge     $250,000  $0.410864  15% discount    to cap above $16,470,588.23
    Uncle Joe   $50,000  $0.435033  10% discount    never (no cap)

    """
  expect run_on(Terms { ..seed_round, pre_money: 6_250_000.01 }, "-") == printed(expected)
}
