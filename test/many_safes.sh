#!/bin/sh
# Solves a round with an unused pool and 200 post-money SAFEs, each with its own cap and discount.
# The pool needs a top-up in the round and at the lower switches, but not at the higher ones.
set -eu

awk 'BEGIN {
  print "{\"pre_money\": 40000000, \"pool_percent\": 12.3457, \"unused_pool\": 1900000,"
  print "\"investor\": {\"name\": \"Fund\", \"amount\": 12345678.91},"
  print "\"holders\": [{\"name\": \"Ada\", \"shares\": 9000000}], \"notes\": ["
  for (i = 1; i <= 200; i++) {
    printf "%s{\"name\": \"n%d\", \"amount\": %d, \"discount_percent\": 20.%04d, ",
      (i > 1 ? "," : ""), i, 20000 + i, i
    printf "\"cap\": %d.37, \"cap_excludes_pool\": true}\n", 10000000 + 499979 * i
  }
  print "]}"
}' > terms.json

# It has to be answered within a few seconds.
timeout 5 "$PROGRAM" terms.json > out

# This finds the new pool by guessing again and again, in awk's numbers of about fifteen digits.
tr -d ',$' < out | awk '
  function cap(i) { return 10000000 + 499979 * i + 0.37 }
  function paid(i) { return 0.8 - i / 1000000 }
  function on_cap(i, covered) { return cap(i) < covered * paid(i) }
  function worth(i, covered) { return (20000 + i) * (on_cap(i, covered) ? covered / cap(i) : 1 / paid(i)) }
  function left_over(covered,   i, left) {
    left = covered
    for (i = 1; i <= 200; i++) left -= worth(i, covered)
    return left
  }
  function covered_at(valuation,   guess, pool) {
    for (guess = 0; guess < 25; guess++) {
      pool = 0.123457 * (valuation + 12345678.91) - left_over(valuation - pool) * 19 / 109
      if (pool < 0) pool = 0
    }
    return valuation - pool
  }
  BEGIN { covered = covered_at(40000000); price = left_over(covered) / 10900000 }
  $2 == "note" { shares[$1] = $3 }
  /^Unused pool/ { unused = $5 }
  /^Employee pool/ { new = $5 }
  /%$/ { if ($1 == "Total") total = $2; else sum += $(NF - 1) }
  / to (cap|discount) / {
    i = substr($1, 2)
    last = $5 == "cap" ? $(NF - 2) : $NF
    if (shares[$1] == int(worth(i, covered) / price) && ($5 == "cap") == on_cap(i, covered) &&
        !on_cap(i, covered_at(last)) && on_cap(i, covered_at(last + 0.01))) right++
    else print "wrong: " $0
    if (covered_at(last) < last + 0) topped_up++
  }
  END {
    printf "%d notes right, %d switches with a top-up, %d new shares\n", right, topped_up, new
    fewest = unused + new >= 0.123457 * total && unused + new - 1 < 0.123457 * (total - 1)
    exit !(right == 200 && topped_up > 0 && topped_up < 200 &&
      unused == 1900000 && new > 0 && fewest && sum == total)
  }'
