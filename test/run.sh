#!/bin/sh
# Tests the output and exit codes of the built program, $PROGRAM. It runs in an empty folder.
set -eu

# Runs the program with the remaining arguments, and checks its exit code and part of its output.
check() {
  expected_code=$1
  expected_text=$2
  shift 2
  code=0
  "$PROGRAM" "$@" > out 2>&1 || code=$?
  if [ "$code" != "$expected_code" ] || ! grep -qF -- "$expected_text" out; then
    echo "$*: expected exit code $expected_code and '$expected_text', but got $code: $(cat out)"
    exit 1
  fi
}

cat > terms.json <<'END'
{"pre_money": 8000000, "pool_percent": 10,
 "investor": {"name": "Fund", "amount": 2000000},
 "holders": [{"name": "Ada", "shares": 9000000}],
 "notes": [{"name": "Angel", "amount": 500000, "discount_percent": 20, "cap": 4000000}]}
END
sed 's/"pool_percent": 10/"pool_percent": 71/' terms.json > too_much.json
sed 's/9000000/9/' terms.json > few_shares.json

check 0 '$0.666667 (exactly $2/3)' terms.json
check 0 '15,000,000  100.0000%' < terms.json
check 0 'Fund,investor,3000000,20.0000,2000000.00,0.666667' --csv terms.json
check 1 'promise 101.0000% of the company' too_much.json
check 2 'no such file or folder' missing.json
check 0 usage --help
check 2 '--bogus' --bogus

if [ -w /dev/full ]; then
  # A report, a CSV or the help that couldn't be written mustn't look like a success or a crash.
  for option in '' --csv --help -h; do
    code=0
    "$PROGRAM" $option terms.json > /dev/full 2> out || code=$?
    if [ "$code" != 3 ] || ! grep -qF 'the output is incomplete' out; then
      echo "a full disk $option: expected exit code 3, but got $code: $(cat out)"
      exit 1
    fi
  done

  # A warning changes neither the CSV nor the exit code, even if it can't be written.
  "$PROGRAM" --csv few_shares.json > expected 2> out
  grep -q '^Warning' out
  "$PROGRAM" --csv few_shares.json > out 2> /dev/full
  cmp expected out
fi
