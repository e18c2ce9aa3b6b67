#!/bin/sh
# Tests the output and exit codes of the built program, $PROGRAM. It runs in an empty folder.
set -eu

# Runs a command, saves what it prints in the files out and err, and checks its exit code.
expect_exit() {
  expected_code=$1
  shift
  code=0
  "$@" > out 2> err || code=$?
  if [ "$code" != "$expected_code" ]; then
    echo "$*: expected exit code $expected_code, but got $code: $(cat err)"
    exit 1
  fi
}

expect_text() {
  grep -qF -- "$2" "$1" || { echo "expected '$2' in $1, but got: $(cat "$1")"; exit 1; }
}

printf 'Part,Load,Price\na,1,2\nb,2,1\n' > in.csv
expect_exit 0 "$PROGRAM" in.csv
expect_text out '</svg>'

expect_exit 2 "$PROGRAM" missing
expect_text err 'no such file or folder'

expect_exit 0 "$PROGRAM" --help
expect_text out usage

# However the catalog arrives, and whichever of its names -o has, the catalog survives.
cp in.csv original
ln -s in.csv soft.csv
ln in.csv hard.csv
for name in in.csv ./in.csv soft.csv hard.csv; do
  for command in '"$0" in.csv' '"$0" soft.csv' '"$0" < in.csv' 'cat in.csv | "$0"' \
    '"$0" /dev/stdin < in.csv' 'cat in.csv | "$0" /dev/stdin'; do
    expect_exit 2 sh -c "$command -o $name" "$PROGRAM"
    expect_text err 'would overwrite the catalog'
    cmp "$name" original
  done
done

# Any other file is replaced, even one of the catalog's size, and -o may name a pipe.
tr a z < in.csv > chart.svg
expect_exit 0 "$PROGRAM" in.csv -o chart.svg
expect_text chart.svg '</svg>'
"$PROGRAM" in.csv -o /dev/stdout | cmp - chart.svg

# A catalog that can't be read is the catalog's fault, even with -o.
ln -s loop loop
expect_exit 2 "$PROGRAM" loop -o chart.svg
