#!/bin/sh
# Audits 10,000 records that each carry a trace id, with one uncommitted key planted among them.
set -eu

mkdir outputs
awk 'BEGIN {
  print "WATERMARK w1" > "outputs/part-1"
  for (n = 0; n <= 10000; n++) {
    key = sprintf("%016x%016x", 1, n)
    if (n != 5000) print key, "w1" > "log"
    printf "{\"id\":\"%s\",\"trace\":\"%016x%016x\"}\n", key, 2, n > "outputs/part-1"
  }
}'

# Takes the number of uncommitted keys to expect, and then the options.
expect_uncommitted() {
  uncommitted=$1
  shift
  code=0
  "$PROGRAM" "$@" log outputs > report || code=$?
  test "$code" = 1
  test "$(tail -n 1 report)" = \
    "FAIL: 10000 committed (10000 clean, 0 duplicated, 0 missing, 0 early), $uncommitted uncommitted, 1 file read"
}

expect_uncommitted 10002
expect_uncommitted 1 --ignore-after '"trace":"'
test "$(sed '$d' report)" = 'uncommitted 00000000000000010000000000001388 at part-1:5002:8'
