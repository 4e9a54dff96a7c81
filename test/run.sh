#!/bin/sh
# Tests the output and exit codes of the built program, $PROGRAM. It runs in an empty folder.
set -eu

# Runs a command, saves what it prints in the files out and err, and checks its exit code.
expect_exit() {
  expected_code=$1
  shift
  code=0
  "$@" > out 2> err || code=$?
  if [ "$code" != "$expected_code" ]; then
    echo "$*: expected exit code $expected_code, but got $code: $(cat err)"
    exit 1
  fi
}

expect_text() {
  grep -qF -- "$2" "$1" || { echo "expected '$2' in $1, but got: $(cat "$1")"; exit 1; }
}

mkdir source
printf 'configuration,market,slots\nde,DE,engine\njp,JP,engine\n' > source/configurations.csv
echo 'delivery,supplier,slot,file,condition,replaces' > source/deliveries.csv
echo 'v1,Acme,engine,v1.bin,market = DE,' >> source/deliveries.csv
head -c 1000000 /dev/urandom > source/v1.bin

expect_exit 1 "$PROGRAM" preview source
expect_text out 'when: market = JP'

# A link that a supplier planted can't bring in a file from elsewhere.
echo key > secret
ln -s ../secret source/v2.bin
echo 'v2,Acme,engine,v2.bin,always,v1' >> source/deliveries.csv
expect_exit 2 "$PROGRAM" preview source
expect_text err 'deliveries.csv:3: source/v2.bin'

rm source/v2.bin
head -c 1000000 /dev/urandom > source/v2.bin
expect_exit 0 "$PROGRAM" stage source --out first/
cmp source/v2.bin first/set-*/engine/v2.bin
expect_exit 2 "$PROGRAM" stage source --out first
expect_text err 'already exists'

echo patch >> source/v2.bin
expect_exit 0 "$PROGRAM" stage source --out second --last first
expect_text out 'Since the last release: 2 changed, 0 unchanged.'
cmp source/v2.bin second/set-*/engine/v2.bin

# A flat set has no slot folder, not even an empty one.
expect_exit 0 "$PROGRAM" stage source --flat --out flat
[ "$(ls -A flat/set-*)" = v2.bin ]
cmp source/v2.bin flat/set-*/v2.bin
cmp second/index.csv flat/index.csv
cmp second/release.json flat/release.json

# One byte is a change, wherever it is in a file that's read in many pieces.
head -c 3000000 /dev/zero > source/v2.bin
expect_exit 0 "$PROGRAM" stage source --out zeros
expect_text zeros/release.json 35bce4eae54ec8e6cc2868baa8d157914d6ae2858811b4cc0c078c94460fa26f  # by sha256sum
for offset in 0 1500000 2999999; do
  head -c 3000000 /dev/zero > source/v2.bin
  printf x | dd of=source/v2.bin bs=1 seek=$offset conv=notrunc 2> /dev/null
  expect_exit 0 "$PROGRAM" preview source --last zeros
  expect_text out 'Since the last release: 2 changed, 0 unchanged.'
done

# Looking through the source's names doesn't trip on one that isn't UTF-8, or skip a dead link.
touch "source/$(printf 'Anh\344nger.csv')"
expect_exit 0 "$PROGRAM" preview source
ln -s nowhere source/OPTIONS.CSV
expect_exit 2 "$PROGRAM" preview source
expect_text err 'the source has OPTIONS.CSV'
rm source/OPTIONS.CSV

# A link takes up its name, even if it leads nowhere.
ln -s nowhere latest
expect_exit 2 "$PROGRAM" stage source --out latest
expect_text err 'a release is never overwritten'
[ ! -e nowhere ]

expect_exit 0 "$PROGRAM" --help
expect_text out usage
expect_text out --flat
