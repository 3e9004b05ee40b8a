#!/bin/sh
# Draws rounds of 20,000 backers, who paid different amounts in no order, on up to ten sets of terms.
# Each has to be reported within five seconds. It also has to agree with the same round in which
# each set's backers are one note, since pooling their money changes no price, term or switch.
set -eu

# Writes crowd.json and pooled.json. Each note is named after its set of terms.
draw() {
  awk -v seed="$1" -v sets="$2" -v safes="$3" -v unused="$4" '
    function begin(file) {
      print "{\"pre_money\": 40000000, \"pool_percent\": 12.3457, \"unused_pool\": " unused "," > file
      print "\"investor\": {\"name\": \"Fund\", \"amount\": 12345678.91}," > file
      print "\"holders\": [{\"name\": \"Ada\", \"shares\": 10000000}], \"notes\": [" > file
    }
    function note(file, at, set, cents) {
      printf "%s{\"name\": \"set%d\", \"amount\": %.2f, %s}\n",
        (at ? "," : ""), set, cents / 100, terms[set] > file
    }
    BEGIN {
      srand(seed)
      for (set = 0; set < sets; set++)
        terms[set] = sprintf("\"discount_percent\": %.4f, \"cap\": %.2f, \"cap_excludes_pool\": %s",
          30 * rand(), 8000000 + 50000000 * rand(), (set < safes ? "true" : "false"))

      begin("crowd.json")
      for (i = 0; i < 20000; i++) {
        set = int(sets * rand()) % sets
        cents = 1000 + int(49000 * rand())
        paid[set] += cents
        note("crowd.json", i, set, cents)
      }
      print "]}" > "crowd.json"

      begin("pooled.json")
      for (set = 0; set < sets; set++) note("pooled.json", set, set, paid[set])
      print "]}" > "pooled.json"
    }'
}

# The exact price, and each different row of the notes' table, without its amount.
outcomes() {
  awk '/^Price per share/ { print } /^set.* to / { $2 = ""; print }' "$1" | sort -u
}

check() {
  echo "seed $1: $2 sets of terms, $3 of them post-money SAFEs, and $4 unused shares"
  draw "$@"
  timeout 5 "$PROGRAM" crowd.json > crowd
  "$PROGRAM" pooled.json > pooled
  test "$(grep -c '^set.* to ' crowd)" = 20000
  outcomes pooled > expected
  outcomes crowd | diff expected -
}

check 1 1 1 1000000
check 2 10 10 1000000
check 3 10 5 1900000
check 4 10 1 1
check 5 4 3 50000000
check 6 10 5 0
