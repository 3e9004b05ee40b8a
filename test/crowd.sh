#!/bin/sh
# Solves a crowdfunded round: an unused pool, and 20,000 notes on two sets of terms.
set -eu

awk 'BEGIN {
  print "{\"pre_money\": 40000000, \"pool_percent\": 12, \"unused_pool\": 1000000,"
  print "\"investor\": {\"name\": \"Fund\", \"amount\": 10000000},"
  print "\"holders\": [{\"name\": \"Ada\", \"shares\": 10000000}], \"notes\": ["
  for (i = 0; i < 20000; i++) {
    printf "%s{\"name\": \"n%d\", \"amount\": 250, \"discount_percent\": 20, ", (i ? "," : ""), i
    printf "\"cap\": 10000000, \"cap_excludes_pool\": %s}\n", (i % 2 ? "false" : "true")
  }
  print "]}"
}' > terms.json

timeout 5 "$PROGRAM" terms.json > out

# This is the report that a separate search for each note's switch gives.
test "$(cksum < out)" = "3564913670 2870525"
