#!/bin/sh
# Audits 50,000 keys in some 60 MB of output, with one fault of each kind planted.
set -eu

awk 'function key(n) { return sprintf("%08x%08x%08x%08x", n * 40503 % 2147483647, n, n * 7, n * 13) }
BEGIN {
  system("mkdir outputs")
  filler = sprintf("%500s", "")
  gsub(/     /, "a deed 42, ", filler)
  for (window = 0; window < 50; window++) {
    file = "outputs/part-" window
    if (window == 30) print "too soon " key(30000) > file
    print "WATERMARK w" window > file
    for (n = window * 1000; n < (window + 1) * 1000; n++) {
      print key(n), "w" window > "log"

      # Half of the keys touch the hex digit d, so they have to be searched for and not just read.
      if (n != 20000 && n != 30000) print filler (n % 2 ? "id" : "id=") key(n) > file
    }
    close(file)
  }

  # The last file is one line of 5 MB, with no line break at its end.
  for (n = 0; n < 5000; n++) printf "%s", filler > "outputs/part-50"
  printf "%s %s", key(10000), key(60000) > "outputs/part-50"

  width = length(filler)
  print "duplicated", key(10000), "window w10, at part-10:2:" width + 4, "and part-50:1:" 5000 * width + 1 > "expected"
  print "missing", key(20000), "window w20" > "expected"
  print "early", key(30000), "window w30, at part-30:1:10, before the watermark at part-30:2" > "expected"
  print "uncommitted", key(60000), "at part-50:1:" 5000 * width + 34 > "expected"
}'

code=0
"$PROGRAM" log outputs > report || code=$?
test "$code" = 1
sed '$d' report | diff expected -
test "$(tail -n 1 report)" = \
  'FAIL: 50000 committed (49997 clean, 1 duplicated, 1 missing, 1 early), 1 uncommitted, 51 files read'
