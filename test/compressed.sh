#!/bin/sh
# Whatever the real tools write has to be refused as compressed, though its name doesn't say so.
set -eu

for tool in gzip zstd lz4 xz bzip2 zip; do
  command -v "$tool" > /dev/null || { echo "$tool isn't installed" > "$SKIP_FILE"; exit 0; }
done

key=7c4e1a90d2b64f35b8a07e6d5c4b3a29
echo "$key w1" > log
mkdir outputs
printf 'WATERMARK w1\nid=%s\n' "$key" > outputs/part-1
"$PROGRAM" log outputs > /dev/null

: > empty
(cat outputs/part-1; seq 100) > replay
missed=0

# Takes the file that has to be named, and how it was made. Then it clears that case away.
expect_refused() {
  code=0
  "$PROGRAM" log outputs > stdout 2> stderr || code=$?
  if [ "$code" != 2 ] || [ -s stdout ] || ! grep -qF "the output $1 is compressed" stderr; then
    echo "$2: exit code $code: $(cat stdout stderr)"
    missed=$((missed + 1))
  fi
  rm outputs/part-2*
}

# A job appends a stream for each batch, and any batch may be empty.
for tool in gzip zstd lz4 'lz4 -l' xz bzip2; do
  for level in 1 2 3 4 5 6 7 8 9; do
    for batches in empty replay 'empty replay' 'replay empty' 'empty empty replay'; do
      for batch in $batches; do $tool -c "-$level" < "$batch"; done > outputs/part-2
      expect_refused part-2 "$tool -$level of $batches"
    done
  done
done

# An archive has no entries if its pattern matches no file.
for limit in '' '-s 1m'; do
  for option in '' -0 -9 -fz -fd '-Z bzip2' '-P secret'; do
    for entries in empty replay 'empty replay' '. -i nothing'; do
      zip -q $limit $option archive.zip $entries
      mv archive.zip outputs/part-2
      expect_refused part-2 "zip $limit $option of $entries"
    done
  done
done

# A split archive is named by its first piece, even if it has more than 99.
for count in 50000 3500000; do
  seq "$count" > large
  zip -q -1 -s 64k outputs/part-2.zip large replay
  expect_refused part-2.z01 "zip -s 64k of $count lines"
done

test "$missed" = 0
