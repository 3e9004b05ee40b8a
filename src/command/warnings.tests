// The warnings of what a buyer loses to rounding.
import json
import server/scenarios { CommandResult }
import ../main { printed, run, run_on }
import ../samples { seed_with_shares }
import ../terms { Amount, Holder, Investor, Name, Terms }

with scenarios

test "a round with 100 shares is solved, and says what each buyer lost" {
  expected = """
    Price per share       $89,503.267974 (exactly $13694000/153)
    Pre-money valuation   $12,000,000
    Post-money valuation  $15,000,000

    Holder         Kind      Shares  Ownership
    Ada            existing      60   36.1446%
    Ben            existing      40   24.0964%
    Angel          note          13    7.8313%
    Bridge         note           3    1.8072%
    Uncle Joe      note           0    0.0000%
    Birch Capital  investor      33   19.8795%
    Employee pool  new pool      17   10.2410%
    Total                       166  100.0000%

    Note         Amount           Price  Converts on     Switches (pre-money)
    Angel      $500,000  $37,293.028322  $5,000,000 cap  to discount at $6,250,000 or less
    Bridge     $250,000  $76,077.777778  15% discount    to cap above $16,470,588.23
    Uncle Joe   $50,000  $80,552.941176  10% discount    never (no cap)

    Warning: Angel loses $15,190.64 of $500,000 to rounding.
    Warning: Bridge loses $21,766.67 of $250,000 to rounding.
    Warning: Uncle Joe loses $50,000 of $50,000 to rounding.
    Warning: Birch Capital loses $46,392.16 of $3,000,000 to rounding.
    Split the existing shares before the round to make these losses smaller.

    """
  expect run_on(seed_with_shares(60, 40)) == printed(expected)
}

test "buyers who lose little are left out of the warnings" {
  expected = """
    Price per share       $8,950.326797 (exactly $1369400/153)
    Pre-money valuation   $12,000,000
    Post-money valuation  $15,000,000

    Holder         Kind      Shares  Ownership
    Ada            existing     600   35.8209%
    Ben            existing     400   23.8806%
    Angel          note         134    8.0000%
    Bridge         note          32    1.9104%
    Uncle Joe      note           6    0.3582%
    Birch Capital  investor     335   20.0000%
    Employee pool  new pool     168   10.0299%
    Total                     1,675  100.0000%

    Note         Amount          Price  Converts on     Switches (pre-money)
    Angel      $500,000  $3,729.302832  $5,000,000 cap  to discount at $6,250,000 or less
    Bridge     $250,000  $7,607.777778  15% discount    to cap above $16,470,588.23
    Uncle Joe   $50,000  $8,055.294118  10% discount    never (no cap)

    Warning: Bridge loses $6,551.12 of $250,000 to rounding.
    Warning: Uncle Joe loses $1,668.24 of $50,000 to rounding.
    Split the existing shares before the round to make these losses smaller.

    """
  expect run_on(seed_with_shares(600, 400)) == printed(expected)
}

fn round_at_9900_a_share(amount: Amount) -> Terms {
  Terms {
    pre_money: 990_000,
    investor: Investor { name: "Birch Capital", amount },
    pool_percent: 0,
    holders: [Holder { name: "Ada", shares: 100 }],
  }
}

test "a loss of exactly 1% gets no warning" {
  expected = """
    Price per share       $9,900.000000 (exactly $9900)
    Pre-money valuation   $990,000
    Post-money valuation  $1,000,000

    Holder         Kind      Shares  Ownership
    Ada            existing     100   99.0099%
    Birch Capital  investor       1    0.9901%
    Employee pool  new pool       0    0.0000%
    Total                       101  100.0000%

    """
  expect run_on(round_at_9900_a_share(10_000)) == printed(expected)
}

test "a loss of a cent more gets a warning" {
  expected = """
    Price per share       $9,900.000000 (exactly $9900)
    Pre-money valuation   $990,000
    Post-money valuation  $1,000,000.01

    Holder         Kind      Shares  Ownership
    Ada            existing     100   99.0099%
    Birch Capital  investor       1    0.9901%
    Employee pool  new pool       0    0.0000%
    Total                       101  100.0000%

    Warning: Birch Capital loses $100.01 of $10,000.01 to rounding.
    Split the existing shares before the round to make these losses smaller.

    """
  expect run_on(round_at_9900_a_share(10_000.01)) == printed(expected)
}

test "with --csv, the warnings go to standard error" {
  table = """
    holder,kind,shares,percent,amount,price
    Ada,existing,60,36.1446,,
    Ben,existing,40,24.0964,,
    Angel,note,13,7.8313,500000.00,37293.028322
    Bridge,note,3,1.8072,250000.00,76077.777778
    Uncle Joe,note,0,0.0000,50000.00,80552.941176
    Birch Capital,investor,33,19.8795,3000000.00,89503.267974
    Employee pool,new pool,17,10.2410,,

    """
  warnings = """
    Warning: Angel loses $15,190.64 of $500,000 to rounding.
    Warning: Bridge loses $21,766.67 of $250,000 to rounding.
    Warning: Uncle Joe loses $50,000 of $50,000 to rounding.
    Warning: Birch Capital loses $46,392.16 of $3,000,000 to rounding.
    Split the existing shares before the round to make these losses smaller.

    """
  expect run_on(seed_with_shares(60, 40), "--csv")
    == CommandResult { stdout: table, stderr: warnings }
}

test "the warnings with --csv are the report's, whatever the name" (name: Name, shares: u16) {
  round = seed_with_shares(Int(shares) + 1, 1)
  input = json.encode(Terms { ..round, investor: Investor { ..round.investor, name } })

  // The summary and the two tables come first.
  warnings = run(input: input).stdout.split_text("\n\n").get(3) else ""
  outcome = run("--csv", input: input)
  expect outcome.exit_code == 0 and outcome.stderr == warnings
}
