#!/bin/sh
# Solves a round far larger than a real one. Every note has its own cap and discount, which is the
# worst case for exact fractions.
set -eu

awk 'BEGIN {
  print "{\"pre_money\": 900000000, \"pool_percent\": 12.3457,"
  print "\"investor\": {\"name\": \"Fund\", \"amount\": 123456789.01}, \"holders\": ["
  for (i = 1; i <= 100000; i++)
    printf "%s{\"name\": \"h%d\", \"shares\": %d}\n", (i > 1 ? "," : ""), i, i
  print "], \"notes\": ["
  for (i = 1; i <= 2000; i++)
    printf "%s{\"name\": \"n%d\", \"amount\": %d, \"discount_percent\": 20.%04d, \"cap\": %d.37}\n",
      (i > 1 ? "," : ""), i, 1000 + i, i, 499979 * i
  print "]}"
}' > terms.json

"$PROGRAM" terms.json > out

tr -d , < out | awk '
  $2 == "existing" && $1 == "h" $3 { kept++ }
  $2 == "note" { notes++ }
  /%$/ { if ($1 == "Total") total = $2; else sum += $(NF - 1) }
  END {
    printf "%d holders kept their shares, %d notes, sum %.0f, total %.0f\n", kept, notes, sum, total
    exit !(kept == 100000 && notes == 2000 && sum == total)
  }'
