// Companies that already have a pool.
import server/scenarios { CommandResult }
import ../main { printed, run_on }
import ../samples { dollar_round, safe_round, seed_round }
import ../terms { Holder, Investor, Note, Terms, UnusedShares }

with scenarios

test "an unused pool is topped up to its percentage" {
  expected = """
    Price per share       $0.994481 (exactly $6847/6885)
    Pre-money valuation   $12,000,000
    Post-money valuation  $15,000,000
    Pool after the round  1,508,325 (10.0000%)

    Holder         Kind          Shares  Ownership
    Ada            existing   5,000,000   33.1494%
    Ben            existing   4,000,000   26.5195%
    Angel          note       1,206,659    8.0000%
    Bridge         note         295,749    1.9608%
    Uncle Joe      note          55,863    0.3704%
    Birch Capital  investor   3,016,649   20.0000%
    Unused pool    old pool   1,000,000    6.6299%
    Employee pool  new pool     508,325    3.3701%
    Total                    15,083,245  100.0000%

    Note         Amount      Price  Converts on     Switches (pre-money)
    Angel      $500,000  $0.414367  $5,000,000 cap  to discount at $6,250,000 or less
    Bridge     $250,000  $0.845309  15% discount    to cap above $16,470,588.23
    Uncle Joe   $50,000  $0.895033  10% discount    never (no cap)

    """
  expect run_on(Terms { ..seed_round, unused_pool: 1_000_000 }) == printed(expected)
}

test "a post-money SAFE's cap covers the unused pool" {
  expected = """
    Price per share       $1.000000 (exactly $1)
    Pre-money valuation   $8,000,000
    Post-money valuation  $10,000,000
    Pool after the round  1,000,000 (10.0000%)

    Holder         Kind          Shares  Ownership
    Ada            existing   6,260,000   62.6000%
    Safe           note         740,000    7.4000%
    Fund           investor   2,000,000   20.0000%
    Unused pool    old pool     400,000    4.0000%
    Employee pool  new pool     600,000    6.0000%
    Total                    10,000,000  100.0000%

    Note    Amount      Price  Converts on                     Switches (pre-money)
    Safe  $500,000  $0.675676  $5,000,000 cap before new pool  to round price at $5,477,477.47 or less

    """
  expect run_on(safe_round) == printed(expected)
}

// The seed round, with both of its caps leaving out the new pool.
fn seed_with_safes(unused_pool: UnusedShares) -> Terms {
  notes = seed_round.notes.map(note => Note { ..note, cap_excludes_pool: note.cap is not none })
  Terms { ..seed_round, notes, unused_pool }
}

test "the top-up and the SAFEs are solved together" {
  expected = """
    Price per share       $1.000036 (exactly $27847/27846)
    Pre-money valuation   $12,000,000
    Post-money valuation  $15,000,000
    Pool after the round  1,499,946 (10.0000%)

    Holder         Kind          Shares  Ownership
    Ada            existing   5,000,000   33.3345%
    Ben            existing   4,000,000   26.6676%
    Angel          note       1,149,962    7.6667%
    Bridge         note         294,107    1.9608%
    Uncle Joe      note          55,553    0.3704%
    Birch Capital  investor   2,999,892   20.0000%
    Unused pool    old pool   1,000,000    6.6669%
    Employee pool  new pool     499,946    3.3331%
    Total                    14,999,460  100.0000%

    Note         Amount      Price  Converts on                     Switches (pre-money)
    Angel      $500,000  $0.434797  $5,000,000 cap before new pool  to discount at $6,691,630.35 or less
    Bridge     $250,000  $0.850031  15% discount                    to cap above $17,025,780.68
    Uncle Joe   $50,000  $0.900032  10% discount                    never (no cap)

    """
  expect run_on(seed_with_safes(1_000_000)) == printed(expected)
}

test "a pool that needs no top-up may need one at a switch" {
  expected = """
    Price per share       $1.521444 (exactly $19937/13104)
    Pre-money valuation   $18,000,000
    Post-money valuation  $21,000,000
    Pool after the round  1,400,000 (10.1430%)

    Holder         Kind          Shares  Ownership
    Ada            existing   5,000,000   36.2249%
    Ben            existing   4,000,000   28.9799%
    Angel          note       1,183,086    8.5714%
    Bridge         note         211,265    1.5306%
    Uncle Joe      note          36,515    0.2646%
    Birch Capital  investor   1,971,811   14.2857%
    Unused pool    old pool   1,400,000   10.1430%
    Employee pool  new pool           0    0.0000%
    Total                    13,802,677  100.0000%

    Note         Amount      Price  Converts on                      Switches (pre-money)
    Angel      $500,000  $0.422623  $5,000,000 cap before new pool   to discount at $6,488,733.17 or less
    Bridge     $250,000  $1.183345  $14,000,000 cap before new pool  to discount at $16,470,588.23 or less
    Uncle Joe   $50,000  $1.369299  10% discount                     never (no cap)

    """
  expect run_on(Terms { ..seed_with_safes(1_400_000), pre_money: 18_000_000 }) == printed(expected)
}

test "notes on the same terms share a switch, whatever their amounts" {
  safe = Note {
    name: "A",
    amount: 250_000,
    discount_percent: 20,
    cap: 10_000_000,
    cap_excludes_pool: true,
  }

  round = Terms {
    pre_money: 13_000_000,
    investor: Investor { name: "Fund", amount: 3_000_000 },
    pool_percent: 12,
    unused_pool: 1_000_000,
    holders: [Holder { name: "Ada", shares: 10_000_000 }],
    notes: [
      safe,
      Note { ..safe, name: "B", cap_excludes_pool: false },
      Note { ..safe, name: "C", discount_percent: 10 },
      Note { ..safe, name: "D", cap: 8_000_000 },
      Note { ..safe, name: "E", amount: 1_000.5 },
      Note { ..safe, name: "F", amount: 75_000, discount_percent: 10 },
    ],
  }

  expected = """
    Price per share       $0.967323 (exactly $15575839/16102000)
    Pre-money valuation   $13,000,000
    Post-money valuation  $16,000,000
    Pool after the round  1,984,859 (12.0000%)

    Holder         Kind          Shares  Ownership
    Ada            existing  10,000,000   60.4577%
    A              note         323,056    1.9531%
    B              note         335,978    2.0312%
    C              note         311,357    1.8824%
    D              note         389,196    2.3530%
    E              note           1,292    0.0078%
    F              note          93,407    0.5647%
    Fund           investor   3,101,341   18.7500%
    Unused pool    old pool   1,000,000    6.0458%
    Employee pool  new pool     984,859    5.9542%
    Total                    16,540,486  100.0000%

    Note     Amount      Price  Converts on                      Switches (pre-money)
    A      $250,000  $0.773859  20% discount                     to cap above $13,471,841.07
    B      $250,000  $0.744095  $10,000,000 cap                  to discount at $12,500,000 or less
    C      $250,000  $0.802936  $10,000,000 cap before new pool  to discount at $12,025,381.72 or less
    D      $250,000  $0.642349  $8,000,000 cap before new pool   to discount at $10,873,952.65 or less
    E     $1,000.50  $0.773859  20% discount                     to cap above $13,471,841.07
    F       $75,000  $0.802936  $10,000,000 cap before new pool  to discount at $12,025,381.72 or less

    """
  expect run_on(round) == printed(expected)
}

test "a marked switch and the warnings follow their rules with an unused pool" {
  round = Terms {
    ..dollar_round,
    unused_pool: 10,
    holders: [Holder { name: "Ada", shares: 90 }],
    notes: [
      Note { name: "Early", amount: 50_000, cap: 500_000, cap_excludes_pool: true },
      Note { name: "Big", amount: 1_500_000, discount_percent: 20 },
    ],
  }

  expected = """
    Price per share       $48,626.373626 (exactly $4425000/91)
    Pre-money valuation   $8,000,000
    Post-money valuation  $10,000,000
    Pool after the round  21 (10.2439%)

    Holder         Kind      Shares  Ownership
    Ada            existing      90   43.9024%
    Early          note          15    7.3171%
    Big            note          38   18.5366%
    Fund           investor      41   20.0000%
    Unused pool    old pool      10    4.8780%
    Employee pool  new pool      11    5.3659%
    Total                       205  100.0000%

    Note       Amount           Price  Converts on                   Switches (pre-money)
    Early     $50,000   $3,247.706422  $500,000 cap before new pool  to round price at $777,777.77 or less (round refused there)
    Big    $1,500,000  $38,901.098901  20% discount                  never (no cap)

    Warning: Early loses $1,284.41 of $50,000 to rounding.
    Warning: Big loses $21,758.25 of $1,500,000 to rounding.
    Split the existing shares before the round to make these losses smaller.

    """
  expect run_on(round) == printed(expected)
}

test "a holder counts for nothing toward the pool, even if it's named like one" {
  round = Terms {
    ..safe_round,
    unused_pool: 1_000_000,
    holders: [
      Holder { name: "Ada", shares: 5_000_000 },
      Holder { name: "Unused pool", shares: 2_000_000 },
    ],
    notes: [
      Note { name: "Safe", amount: 700_000, cap: 900_000, cap_excludes_pool: true },
      Note { name: "Late", amount: 100_000, cap: 20_000_000, cap_excludes_pool: true },
    ],
  }

  expected = """
    Price per share       $0.187143 (exactly $131/700)
    Pre-money valuation   $8,000,000
    Post-money valuation  $10,000,000
    Pool after the round  5,343,512 (10.0000%)

    Holder         Kind          Shares  Ownership
    Ada            existing   5,000,000    9.3571%
    Unused pool    existing   2,000,000    3.7429%
    Safe           note      29,870,229   55.9000%
    Late           note         534,351    1.0000%
    Fund           investor  10,687,022   20.0000%
    Unused pool    old pool   1,000,000    1.8714%
    Employee pool  new pool   4,343,512    8.1286%
    Total                    53,435,114  100.0000%

    Note    Amount       Price  Converts on                   Switches (pre-money)
    Safe  $700,000  $0.0234347  $900,000 cap before new pool  to round price at $1,208,333.33 or less
    Late  $100,000   $0.187143  round price                   to cap above $21,841,049.38

    """
  expect run_on(round) == printed(expected)
}

test "an unused pool of 0 isn't mentioned" {
  expected = """
    Price per share       $1.011147 (exactly $27847/27540)
    Pre-money valuation   $12,000,000
    Post-money valuation  $15,000,000

    Holder         Kind          Shares  Ownership
    Ada            existing   5,000,000   33.7049%
    Ben            existing   4,000,000   26.9639%
    Angel          note       1,038,424    7.0000%
    Bridge         note         290,875    1.9608%
    Uncle Joe      note          54,943    0.3704%
    Birch Capital  investor   2,966,926   20.0000%
    Employee pool  new pool   1,483,464   10.0000%
    Total                    14,834,632  100.0000%

    Note         Amount      Price  Converts on                 Switches (pre-money)
    Angel      $500,000  $0.481499  $5,000,000 cap before pool  to discount at $7,277,777.77 or less
    Bridge     $250,000  $0.859475  15% discount                to cap above $18,633,986.92
    Uncle Joe   $50,000  $0.910033  10% discount                never (no cap)

    """
  expect run_on(seed_with_safes(0)) == printed(expected)
}

test "a refusal is the same with an unused pool as without" {
  round = Terms { ..seed_with_safes(each(0, 50_000_000)), pool_percent: 75 }
  expect run_on(round) == CommandResult {
    exit_code: 1,
    stderr: "round: the terms promise 101.4978% of the company (investor 20.0000%, "
      + "notes 6.4978%, pool 75.0000%), which leaves nothing for the existing holders\n",
  }
}
