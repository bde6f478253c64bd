#!/bin/sh
# Runs README.md's examples on the sample files, whose undo file has a damaged end.
set -eu
project=$(dirname "$0")/..
cp "$project/examples/memoir.undo" "$project/examples/memoir.txt" .

run() {
  code=0
  "$PROGRAM" "$@" > report || code=$?
  [ "$code" = 1 ] || { echo "$*: expected exit code 1, but got $code"; exit 1; }
}

run memoir.undo
grep -qxF 'Found 2 possibly lost passages.' report
grep -q '^The river came into the kitchen' report
if grep -q '^Tom and I' report; then echo 'the wedding was only moved'; exit 1; fi

run memoir.undo --document memoir.txt --about shop
sed -n '/^```text$/,/^```$/p' "$project/README.md" | sed '1d;$d' | diff - report

cmp memoir.undo "$project/examples/memoir.undo"
cmp memoir.txt "$project/examples/memoir.txt"
