// Names that could break a line, split a cell or run as a formula.
import json
import server/scenarios { CommandResult }
import ../main { dollar_report, printed, run, run_on, seed_csv }
import ../samples { dollar_round, safe_round, seed_source, seed_with_shares }
import ../terms { Holder, Investor, Note, Terms }

with scenarios

test "a name can't add a line to the report" {
  forged = run(input: json.encode(dollar_round).replace("Angel", `A\nTotal`))
  expect forged.stdout.lines().size == dollar_report.lines().size
}

test "a warning shows a name as the tables do" {
  (name, shown) = each(
    ("Joe\nTotal", "Joe\u{fffd}Total"),
    ("\u{1b}[8mJoe", "\u{fffd}[8mJoe"),
    ("Joe\u{202e}", "Joe\u{fffd}"),
    ("J\u{200e}oe", "Joe"),
    ("山田  \"Joé\"", "山田  \"Joé\""),
  )
  input = json.encode(seed_with_shares(60, 40)).replace(`"Uncle Joe"`, json.quote(name))
  stdout = run(input: input).stdout
  expect stdout.count("\n{shown}  ") == 2
  expect stdout.contains("\nWarning: {shown} loses $50,000 of $50,000 to rounding.\n")
}

test "the CSV quotes the names that need it, and keeps repeated ones apart" {
  round = Terms {
    pre_money: 9_000_000,
    investor: Investor { name: "Zoë Müller", amount: 1_000_000.5 },
    pool_percent: 12.5,
    holders: [
      Holder { name: "Zoë Müller", shares: 4_000_000 },
      Holder { name: `Robert "Bob" Lee, Jr.`, shares: 3_000_000 },
      Holder { name: `"Q"`, shares: 250_000 },
      Holder { name: "O'Neil & Sons; 100% $", shares: 1_000 },
    ],
    notes: [
      Note { name: "Acme, Inc.", amount: 104_166.67, discount_percent: 20 },
      Note { name: "Acme, Inc.", amount: 75_000.1, cap: 4_000_000 },
    ],
  }

  expected = """
    holder,kind,shares,percent,amount,price
    Zoë Müller,existing,4000000,41.1035,,
    "Robert ""Bob"" Lee, Jr.",existing,3000000,30.8276,,
    \"\"\"Q\"\"\",existing,250000,2.5690,,
    "O'Neil & Sons; 100% $",existing,1000,0.0103,,
    "Acme, Inc.",note,126712,1.3021,104166.67,0.822070
    "Acme, Inc.",note,164219,1.6875,75000.10,0.456706
    Zoë Müller,investor,973153,10.0000,1000000.50,1.027588
    Employee pool,new pool,1216441,12.5000,,

    """
  expect run_on(round, "--csv") == printed(expected)
}

const round_with_formulas = Terms {
  pre_money: 8_000_000,
  investor: Investor { name: "@Fund", amount: 2_000_000 },
  pool_percent: 10,
  holders: [
    Holder { name: "=1+1", shares: 4_000_000 },
    Holder { name: "  +Ben", shares: 2_000_000 },
    Holder { name: `=SUM(1,"2")`, shares: 500_000 },
    Holder { name: "a;=1+1;c", shares: 250_000 },
    Holder { name: "Mary-Jo @ home", shares: 100_000 },
    Holder { name: "'t Hooft", shares: 50_000 },
    Holder { name: "007", shares: 1_000 },
  ],
  notes: [Note { name: "-Angel", amount: 500_000, discount_percent: 20, cap: 5_000_000 }],
}

test "the CSV keeps a name from running as a formula, or splitting at a semicolon" {
  expected = """
    holder,kind,shares,percent,amount,price
    '=1+1,existing,4000000,35.9368,,
    '  +Ben,existing,2000000,17.9684,,
    "'=SUM(1,""2"")",existing,500000,4.4921,,
    "a;=1+1;c",existing,250000,2.2461,,
    Mary-Jo @ home,existing,100000,0.8984,,
    't Hooft,existing,50000,0.4492,,
    007,existing,1000,0.0090,,
    '-Angel,note,890451,8.0000,500000.00,0.561513
    '@Fund,investor,2226129,20.0000,2000000.00,0.898421
    Employee pool,new pool,1113065,10.0000,,

    """
  expect run_on(round_with_formulas, "--csv") == printed(expected)
}

test "the report doesn't guard or quote a name that looks like a formula" {
  expected = """
    Price per share       $0.898421 (exactly $6200/6901)
    Pre-money valuation   $8,000,000
    Post-money valuation  $10,000,000

    Holder          Kind          Shares  Ownership
    =1+1            existing   4,000,000   35.9368%
      +Ben          existing   2,000,000   17.9684%
    =SUM(1,"2")     existing     500,000    4.4921%
    a;=1+1;c        existing     250,000    2.2461%
    Mary-Jo @ home  existing     100,000    0.8984%
    't Hooft        existing      50,000    0.4492%
    007             existing       1,000    0.0090%
    -Angel          note         890,451    8.0000%
    @Fund           investor   2,226,129   20.0000%
    Employee pool   new pool   1,113,065   10.0000%
    Total                     11,130,645  100.0000%

    Note      Amount      Price  Converts on     Switches (pre-money)
    -Angel  $500,000  $0.561513  $5,000,000 cap  to discount at $6,250,000 or less

    """
  expect run_on(round_with_formulas) == printed(expected)
}

test "a warning doesn't guard or quote a name that looks like a formula, even with --csv" {
  input = json.encode(seed_with_shares(60, 40)).replace("Uncle Joe", "=Joe;")
  warning = "\nWarning: =Joe; loses $50,000 of $50,000 to rounding.\n"
  expect run(input: input).stdout.contains(warning)
  expect run("--csv", input: input).stderr.contains(warning)
}

test "a direction mark can't hide a formula" {
  input = seed_source.replace("Ben", `\u200e=Ben`)
  expect run("--csv", input: input) == printed(seed_csv.replace("Ben", "'=Ben"))
}

const round_with_hidden_chars = Terms {
  ..safe_round,
  investor: Investor { ..safe_round.investor, name: "Fu\u{200e}nd" },
  unused_pool: 2,
  holders: [Holder { name: "Ada", shares: 30 }],
  notes: [Note { name: "Joe\nTotal", amount: 50_000, discount_percent: 12.5 }] + safe_round.notes,
}

test "the whole report replaces a name's line break, and leaves out a direction mark" {
  expected = """
    Price per share       $206,717.123936 (exactly $218500000/1057)
    Pre-money valuation   $8,000,000
    Post-money valuation  $10,000,000
    Pool after the round  5 (10.6383%)

    Holder         Kind      Shares  Ownership
    Ada            existing      30   63.8298%
    Joe\u{fffd}Total      note           0    0.0000%
    Safe           note           3    6.3830%
    Fund           investor       9   19.1489%
    Unused pool    old pool       2    4.2553%
    Employee pool  new pool       3    6.3830%
    Total                        47  100.0000%

    Note         Amount            Price  Converts on                     Switches (pre-money)
    Joe\u{fffd}Total   $50,000  $180,877.483444  12.5% discount                  never (no cap)
    Safe       $500,000  $139,420.622767  $5,000,000 cap before new pool  to round price at $5,469,246.03 or less

    Warning: Joe\u{fffd}Total loses $50,000 of $50,000 to rounding.
    Warning: Safe loses $81,738.14 of $500,000 to rounding.
    Warning: Fund loses $139,545.89 of $2,000,000 to rounding.
    Split the existing shares before the round to make these losses smaller.

    """
  expect run_on(round_with_hidden_chars) == printed(expected)
}

test "the CSV and its warnings replace a name's line break, and leave out a direction mark" {
  table = """
    holder,kind,shares,percent,amount,price
    Ada,existing,30,63.8298,,
    Joe\u{fffd}Total,note,0,0.0000,50000.00,180877.483444
    Safe,note,3,6.3830,500000.00,139420.622767
    Fund,investor,9,19.1489,2000000.00,206717.123936
    Unused pool,old pool,2,4.2553,,
    Employee pool,new pool,3,6.3830,,

    """
  warnings = """
    Warning: Joe\u{fffd}Total loses $50,000 of $50,000 to rounding.
    Warning: Safe loses $81,738.14 of $500,000 to rounding.
    Warning: Fund loses $139,545.89 of $2,000,000 to rounding.
    Split the existing shares before the round to make these losses smaller.

    """
  expect run_on(round_with_hidden_chars, "--csv")
    == CommandResult { stdout: table, stderr: warnings }
}
