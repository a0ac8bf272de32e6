#!/bin/sh
# Tests the output and exit codes of the built program, $PROGRAM. It runs in an empty folder.
set -eu

# Runs a command, saves what it prints in the files out and err, and checks its exit code.
expect_exit() {
  expected_code=$1
  shift
  code=0
  "$@" > out 2> err || code=$?
  if [ "$code" != "$expected_code" ]; then
    echo "$*: expected exit code $expected_code, but got $code: $(cat err)"
    exit 1
  fi
}

expect_text() {
  grep -qF -- "$2" "$1" || { echo "expected '$2' in $1, but got: $(cat "$1")"; exit 1; }
}

printf 'sku,style,price,quantity,Size\nA,Tee,9.50,1,S\nB,Tee,9.50,0,M\n' > in
expect_exit 0 "$PROGRAM" in --out new/shop
expect_text new/shop/catalog.csv 'tee,Tee,Size,M,,,,,B,Tee,9.50,0,M'
expect_text new/shop/report.txt '2 items in 1 style became 1 product'

# The list isn't overwritten, even through a link.
mkdir linked
ln -s ../in linked/catalog.csv
cp in before
"$PROGRAM" in --out linked 2> err && exit 1
cmp in before

# Nor is the values file, even under another name.
printf 'column,value,shown\nSize,M,Medium\n' > values
expect_exit 0 "$PROGRAM" in --out new/worded --values values
expect_text new/worded/catalog.csv 'tee,Tee,Size,Medium,,,,,1,,,B,Tee,9.50,0,M'
ln -f values new/worded/report.txt
cp values before
expect_exit 2 "$PROGRAM" in --out new/worded --values values
cmp new/worded/report.txt before

expect_exit 2 "$PROGRAM" missing --out new
expect_text err 'no such file or folder'

expect_exit 0 "$PROGRAM" --help
expect_text out usage
