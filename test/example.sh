#!/bin/sh
# Runs the built program, $PROGRAM, on the example, and checks its output and exit codes.
set -eu

example=$(dirname "$0")/../example
cp "$example/rules.json" "$example/log.jsonl" .

expect_exit() {
  expected=$1
  shift
  code=0
  "$PROGRAM" "$@" --at 2027-01-06T06:00:00Z > out 2> err || code=$?
  [ "$code" = "$expected" ] || { echo "$*: exited with $code, not $expected: $(cat err)"; exit 1; }
}

expect_exit 0 show rules.json log.jsonl
diff "$example/register.txt" out
[ ! -s err ]

# An entry that's left out changes nothing but standard error.
echo '{"at":"2027-01-06T06:02:00Z","by":"Ann","event":"fault","device":"SD-402","reason":""}' |
  cat log.jsonl - > later.jsonl
expect_exit 0 show rules.json later.jsonl
diff "$example/register.txt" out
echo "override-register: later.jsonl: later entries aren't counted, the last at 2027-01-06 06:02Z" |
  diff - err

expect_exit 0 check rules.json - GD-103 --for 4h --role operator < log.jsonl
grep -q '^Permitted' out

expect_exit 1 check rules.json log.jsonl GD-103 --for 5h --role operator
grep -q '^Refused' out

expect_exit 1 ahead rules.json log.jsonl --for 12h
diff "$example/ahead.txt" out

expect_exit 2 show rules.json missing
[ ! -s out ]

expect_exit 2 check rules.json - FD-303 --for 8h --role operator < /dev/null
[ ! -s out ]
grep -q 'it has no entries$' err

# A permission that nobody could read mustn't look like one that was given.
if [ -w /dev/full ]; then
  code=0
  "$PROGRAM" check rules.json log.jsonl SD-401 --for 1h --role operator \
    --at 2027-01-06T06:00:00Z > /dev/full 2> err || code=$?
  [ "$code" = 3 ] || { echo "with its output lost, it exited with $code: $(cat err)"; exit 1; }
fi
