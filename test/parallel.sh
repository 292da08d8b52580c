#!/bin/sh
# Audits 10,000 keys from 8 parallel tasks, each of which writes 10 keys before its own watermark.
set -eu

awk 'BEGIN {
  for (hour = 0; hour < 10; hour++) {
    system("mkdir -p outputs/hour=" hour)
    for (task = 0; task < 8; task++) {
      file = "outputs/hour=" hour "/part-" task "-" hour
      for (i = 0; i < 125; i++) {
        key = sprintf("%016x%016x", task, hour * 125 + i)
        print key, "w" hour > "log"
        printf "{\"type\":\"event\",\"window\":\"w%d\",\"id\":\"%s\"}\n", hour, key > file
        if (i == 0) printf "{\"type\":\"watermark\",\"at\":905,\"window\":\"w%d\"}\n", hour > file
      }
      close(file)
    }
  }
}'

# Takes the number of early keys to expect, and then the options.
expect_early() {
  early=$1
  shift
  code=0
  "$PROGRAM" "$@" log outputs > report || code=$?
  test "$code" = 1
  test "$(tail -n 1 report)" = \
    "FAIL: 10000 committed ($((10000 - early)) clean, 0 duplicated, 0 missing, $early early), 0 uncommitted, 80 files read"
}

watermark='"type":"watermark"*"window":"{name}"'
expect_early 10000
expect_early 10 --watermark "$watermark"
expect_early 80 --watermark "$watermark" --partition 'part-{name}-'

for task in 0 1 2 3 4 5 6 7; do echo "partition $task: 10 files, 1240 clean, 10 early"; done > expected
sed '1,80d;$d' report | diff expected -
