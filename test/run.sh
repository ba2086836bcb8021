#!/bin/sh
# Tests the output and exit codes of the built program, $PROGRAM. It runs in an empty folder.
set -eu

# Runs a command, saves what it prints in the files out and err, and checks its exit code.
expect_exit() {
  expected_code=$1
  shift
  code=0
  "$@" > out 2> err || code=$?
  if [ "$code" != "$expected_code" ]; then
    echo "$*: expected exit code $expected_code, but got $code: $(cat err)"
    exit 1
  fi
}

expect_text() {
  grep -qF -- "$2" "$1" || { echo "expected '$2' in $1, but got: $(cat "$1")"; exit 1; }
}

printf 'home A\nwalk A -4- B\ndestination B\n' > in
expect_exit 0 "$PROGRAM" in -o in.svg
expect_text in.svg "<svg"

expect_exit 0 "$PROGRAM" in --list
expect_text out "B: 4 min"

# However the input arrives, and whichever of its names --out uses, it's still there afterward.
cp in original
ln -s in link
ln in twin
for out in in ./in link twin; do
  for run in '"$0" in' '"$0" link' '"$0" /dev/stdin < in' '"$0" - < in' 'cat in | "$0" -'; do
    for format in '' --list '--home C --walk "C -1- B"'; do
      expect_exit 2 sh -c "$run $format -o $out" "$PROGRAM"
      cmp original "$out"
    done
  done
done

# Any other file can be replaced, even one of the same size.
tr 4 5 < in > other
expect_exit 0 "$PROGRAM" - -o other < in
cmp other in.svg

expect_exit 2 "$PROGRAM" --home "$(printf 'Caf\351')" in
expect_text err "--home: it isn't UTF-8 text"

expect_exit 2 "$PROGRAM" missing
expect_text err 'no such file or folder'

expect_exit 0 "$PROGRAM" --help
expect_text out usage
