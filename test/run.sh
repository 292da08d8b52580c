#!/bin/sh
# Tests the output and exit codes of the built program, $PROGRAM. It runs in an empty folder.
set -eu

# Runs a command, saves what it prints in the files stdout and stderr, and checks its exit code.
expect_exit() {
  expected_code=$1
  shift
  code=0
  "$@" > stdout 2> stderr || code=$?
  if [ "$code" != "$expected_code" ]; then
    echo "$*: expected exit code $expected_code, but got $code: $(cat stderr)"
    exit 1
  fi
}

expect_text() {
  grep -qF -- "$2" "$1" || { echo "expected '$2' in $1, but got: $(cat "$1")"; exit 1; }
}

key=0123456789abcdef0123456789abcdef
mkdir outputs
echo "$key w1" > log

expect_exit 1 "$PROGRAM" log outputs
expect_text stdout "missing $key window w1"

printf 'WATERMARK w1\nid=%s\n' "$key" > outputs/part-1
expect_exit 0 "$PROGRAM" log outputs
expect_text stdout 'PASS: 1 committed (1 clean,'

cat log | expect_exit 0 "$PROGRAM" /dev/stdin outputs

# A file is read even if its name isn't UTF-8.
odd_name=$(printf 'outputs/replay-\377')
if echo "$key" 2> /dev/null > "$odd_name"; then
  expect_exit 1 "$PROGRAM" log outputs
  expect_text stdout "duplicated $key window w1, at part-1:2:4 and replay-"
  rm "$odd_name"
fi

gzip -c outputs/part-1 > outputs/part-2.gz
expect_exit 2 "$PROGRAM" log outputs
expect_text stderr "part-2.gz is compressed"
rm outputs/part-2.gz

# An ending is recognized even in a name that isn't UTF-8.
if echo 2> /dev/null > "$odd_name.br"; then
  expect_exit 2 "$PROGRAM" log outputs
  expect_text stderr "unpack it or convert it to text"
  rm "$odd_name.br"
fi

# A form is matched as bytes, even if it isn't UTF-8.
mkdir marked
printf '\377w1\nid=%s\n' "$key" > marked/part-1
expect_exit 0 "$PROGRAM" --watermark "$(printf '\377{name}')" log marked

# So is a text to ignore after, which has to be the very same bytes.
printf 'WATERMARK w1\nid=%s \377%032d\n' "$key" 0 > marked/part-1
expect_exit 0 "$PROGRAM" --ignore-after "$(printf '\377')" log marked
expect_exit 1 "$PROGRAM" --ignore-after "$(printf '\376')" log marked

ln -s part-1 outputs/latest
expect_exit 2 "$PROGRAM" log outputs
expect_text stderr "latest isn't a regular file"
rm outputs/latest

mkfifo outputs/pipe
expect_exit 2 "$PROGRAM" log outputs
expect_text stderr "pipe isn't a regular file"

expect_exit 0 "$PROGRAM" --help
expect_text stdout usage
expect_text stdout '--watermark FORM'
expect_text stdout '--partition FORM'
expect_text stdout '--ignore-after TEXT'
