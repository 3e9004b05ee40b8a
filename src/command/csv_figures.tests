// How --csv is asked for, and how it writes figures.
import json
import server/scenarios
import ../main { printed, run, run_on }
import ../samples { safe_round }
import ../terms { Holder, Investor, Note, Terms }

with scenarios

test "--csv may come before or after the file's name" {
  round = Terms {
    ..safe_round,
    investor: Investor { ..safe_round.investor, name: "Fund II, L.P." },
  }

  expected = """
    holder,kind,shares,percent,amount,price
    Ada,existing,6260000,62.6000,,
    Safe,note,740000,7.4000,500000.00,0.675676
    "Fund II, L.P.",investor,2000000,20.0000,2000000.00,1.000000
    Unused pool,old pool,400000,4.0000,,
    Employee pool,new pool,600000,6.0000,,

    """
  arguments = each("safe.json --csv", "--csv safe.json")
  expect run(arguments, files: [("safe.json", json.encode(round))]) == printed(expected)
}

test "a large price has no commas in the CSV" {
  round = Terms {
    pre_money: 90_000_000,
    investor: Investor { name: "Growth", amount: 10_000_000 },
    pool_percent: 5,
    unused_pool: 12_000,
    holders: [Holder { name: "Founders", shares: 58_000 }],
  }

  expected = """
    holder,kind,shares,percent,amount,price
    Founders,existing,58000,74.5722,,
    Growth,investor,7777,9.9991,10000000.00,1285.714286
    Unused pool,old pool,12000,15.4287,,
    Employee pool,new pool,0,0.0000,,

    """
  expect run_on(round, "--csv") == printed(expected)
}

test "a tiny price keeps its six digits in the CSV" {
  round = Terms {
    pre_money: 400_000,
    investor: Investor { name: "Fund", amount: 100_000 },
    pool_percent: 0,
    holders: [Holder { name: "Ada", shares: 9_000_000_000 }],
    notes: [
      Note { name: "Early", amount: 10_000, cap: 100_000 },
      Note { name: "Late", amount: 5_000 },
    ],
  }

  expected = """
    holder,kind,shares,percent,amount,price
    Ada,existing,9000000000,71.0000,,
    Early,note,1014084507,8.0000,10000.00,0.00000986111
    Late,note,126760563,1.0000,5000.00,0.0000394444
    Fund,investor,2535211267,20.0000,100000.00,0.0000394444
    Employee pool,new pool,0,0.0000,,

    """
  expect run_on(round, "--csv") == printed(expected)
}
