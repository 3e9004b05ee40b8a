// Terms that promise the whole company or more.
import json
import server/scenarios { CommandResult }
import ../main { printed, run, run_on }
import ../samples { dollar_round, seed_round }
import ../terms { Holder, Investor, Note, Terms }

with scenarios

test "a refusal says who was promised what" {
  expect run_on(Terms { ..dollar_round, pool_percent: 70 }) == CommandResult {
    exit_code: 1,
    stderr: "round: the terms promise 105.0000% of the company (investor 20.0000%, "
      + "notes 15.0000%, pool 70.0000%), which leaves nothing for the existing holders\n",
  }
}

// The investor and the pool get half each.
const overpromised = Terms {
  pre_money: 1_000_000,
  investor: Investor { name: "Fund", amount: 1_000_000 },
  pool_percent: 50,
  holders: [Holder { name: "Ada", shares: 1_000_000 }],
}

test "terms that promise a hair less than the whole company are solved" {
  expected = """
    Price per share       $0.00000200000 (exactly $1/500000)
    Pre-money valuation   $1,000,000
    Post-money valuation  $2,000,000

    Holder         Kind                 Shares  Ownership
    Ada            existing          1,000,000    0.0001%
    Fund           investor    500,000,000,000   50.0000%
    Employee pool  new pool    499,999,000,000   49.9999%
    Total                    1,000,000,000,000  100.0000%

    """
  expect run_on(Terms { ..overpromised, pool_percent: 49.9999 }) == printed(expected)
}

test "with --csv, refused terms and bad input get the same complaint and no table" {
  forgotten_cap = json.encode(Terms {
    ..seed_round,
    notes: [Note { name: "Safe", amount: 500_000 }],
  }).replace(`"cap_excludes_pool":false`, `"cap_excludes_pool":true`)

  (input, exit_code, word) = each(
    (json.encode(overpromised), 1, "promise"),
    (forgotten_cap, 2, "cap_excludes_pool"),
    ("\{x}", 2, "valid JSON"),
  )
  outcome = run("--csv", input: input)
  expect outcome == run(input: input)
  expect outcome.exit_code == exit_code and outcome.stdout == "" and outcome.stderr.contains(word)
}
