#!/bin/sh
# Tests the output and exit codes of the built program, $PROGRAM. It runs in an empty folder.
set -eu
example=$(dirname "$0")/../examples/family.json

# Runs a command, saves what it prints in the files out and err, and checks its exit code.
expect_exit() {
  expected_code=$1
  shift
  code=0
  "$@" > out 2> err || code=$?
  if [ "$code" != "$expected_code" ]; then
    echo "$*: expected exit code $expected_code, but got $code: $(cat err)"
    exit 1
  fi
}

expect_text() {
  grep -qF -- "$2" "$1" || { echo "expected '$2' in $1, but got: $(cat "$1")"; exit 1; }
}

cp "$example" family.json
expect_exit 0 "$PROGRAM" divide family.json
expect_text out 'Piano           Ben    reassigned'
expect_text out '50,675.00  50,675.00'

expect_exit 0 "$PROGRAM" statement family.json Ann
expect_text out 'You pay 23,675.00. Your limit is 25,000.00.'

expect_exit 1 "$PROGRAM" statement family.json Dan
expect_text err 'no heir is named "Dan"'

sed 's/Dining set/piano/' family.json > namesake.json
expect_exit 1 "$PROGRAM" divide namesake.json
expect_text err '"Piano" has the name of a set'

cp "$(dirname "$0")/../examples/instalments.json" .
expect_exit 0 "$PROGRAM" divide instalments.json
expect_text out 'Total  14,373.34        1,540.00  14,373.34        1,540.00'

expect_exit 0 "$PROGRAM" statement instalments.json Ben
expect_text out 'You receive 4,872.96 in cash now, and 25,877.04 later, plus 2,070.15 in interest.'

sed 's/"4%"/"20.01%"/' instalments.json > usury.json
expect_exit 1 "$PROGRAM" divide usury.json
expect_text err '"terms.interest": must be from "0%" to "20%"'

sed '/"terms"/d' instalments.json > no_terms.json
expect_exit 1 "$PROGRAM" divide no_terms.json
expect_text err '"Ann" has a yearly_limit, but the inventory has no terms'

cp "$(dirname "$0")/../examples/marked.json" .
expect_exit 0 "$PROGRAM" divide marked.json
expect_text out "Car       sold   for 12,000.00, by the executor's choice"

cat > unvalued.json <<'JSON'
{"cash": 0,
 "items": [
   {"name": "Lamp", "sale_price": 60, "sell": true},
   {"name": "Rug", "sale_price": 40, "sell": true}],
 "heirs": [
   {"name": "Ann", "share": "1/3", "cash_limit": 0},
   {"name": "Ben", "share": "1/3", "cash_limit": 0},
   {"name": "Cleo", "share": "1/3", "cash_limit": 0}]}
JSON
for due in Ann:33.33 Ben:33.33 Cleo:33.34; do
  expect_exit 0 "$PROGRAM" statement unvalued.json "${due%:*}"
  expect_text out "Sold by the executor's choice                    100.00"
  expect_text out "You receive ${due#*:} in cash."
done

expect_exit 2 "$PROGRAM" divide missing
expect_text err 'no such file or folder'

expect_exit 3 sh -c '"$PROGRAM" divide family.json > /dev/full'
expect_text err 'the output is incomplete'

expect_exit 0 "$PROGRAM" --help
expect_text out usage
