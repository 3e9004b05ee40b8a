#!/bin/sh
# Solves a round far larger than a real one. Every note has its own cap and discount, which is the
# worst case for exact fractions.
set -eu

awk 'BEGIN {
  print "{\"pre_money\": 900000000, \"pool_percent\": 12.3457,"
  print "\"investor\": {\"name\": \"Fund\", \"amount\": 123456789.01}, \"holders\": ["
  for (i = 1; i <= 100000; i++)
    printf "%s{\"name\": \"h%d\", \"shares\": %d}\n", (i > 1 ? "," : ""), i, i
  print "], \"notes\": ["
  for (i = 1; i <= 2000; i++)
    printf "%s{\"name\": \"n%d\", \"amount\": %d, \"discount_percent\": 20.%04d, \"cap\": %d.37}\n",
      (i > 1 ? "," : ""), i, 1000 + i, i, 499979 * i
  print "]}"
}' > terms.json

"$PROGRAM" terms.json > out

tr -d , < out | awk '
  $2 == "existing" && $1 == "h" $3 { kept++ }
  $2 == "note" { notes++ }
  /%$/ { if ($1 == "Total") total = $2; else sum += $(NF - 1) }
  END {
    printf "%d holders kept their shares, %d notes, sum %.0f, total %.0f\n", kept, notes, sum, total
    exit !(kept == 100000 && notes == 2000 && sum == total)
  }'

# Each note's price, shares, term and switch follow from its own terms. The printed prices have six
# digits, and awk's numbers about fifteen, so those comparisons allow for that much rounding.
tr -d ',$' < out | awk '
  function off(a, b) { return a > b ? a - b : b - a }
  /^Price per share/ { round_price = $4 }
  $2 == "note" { shares[$1] = $3 }
  / to (cap|discount) / {
    i = substr($1, 2)
    cap = 499979 * i + 0.37
    paid = 0.8 - i / 1000000
    on_cap = cap / paid < 900000000
    price = round_price * (on_cap ? cap / 900000000 : paid)
    exact = (1000 + i) / price
    if ($2 == 1000 + i && $5 == (on_cap ? "cap" : "discount") && $7 == (on_cap ? "discount" : "cap") &&
        off($3, price) <= price / 100000 &&
        off(shares[$1] + 0.5, exact) <= 0.5 + exact / 100000 &&
        off($9 + 0.005, cap / paid) <= 0.00501) right++
    else print "wrong: " $0
  }
  END { exit right != 2000 }'

# The CSV has each of the report's holdings, and each buyer's money and price.
"$PROGRAM" terms.json --csv > table.csv
tr -d ',$%' < out | awk '
  /^Price per share/ { round_price = $4 }
  $2 == "existing" || $2 == "note" || $2 == "investor" {
    name[++rows] = $1
    row[rows] = $1 "," $2 "," $3 "," $4
  }
  /^Employee pool/ { row[++rows] = "Employee pool,new pool," $5 "," $6 }
  / to (cap|discount) / { payment[$1] = $2 ".00," $3 }
  END {
    payment["Fund"] = "123456789.01," round_price
    print "holder,kind,shares,percent,amount,price"
    for (i = 1; i <= rows; i++) print row[i] "," (name[i] in payment ? payment[name[i]] : ",")
  }' | cmp - table.csv

# That round has too many shares for a warning. With only one, no buyer can afford a share, so each
# is said to lose its whole amount.
if grep '^Warning' out; then exit 1; fi
grep -v '^,{"name": "h' terms.json > one_share.json
"$PROGRAM" one_share.json > out

tr -d ',$' < out | awk '
  /^Warning/ {
    i = ++warnings
    name = i <= 2000 ? "n" i : "Fund"
    amount = i <= 2000 ? 1000 + i : "123456789.01"
    if ($0 == "Warning: " name " loses " amount " of " amount " to rounding.") right++
    else print "wrong: " $0
  }
  END { exit !(warnings == 2001 && right == 2001) }'

# With --csv, all of those warnings and their closing line go to standard error.
"$PROGRAM" --csv one_share.json > table.csv 2> warnings
tail -n 2002 out | cmp - warnings
