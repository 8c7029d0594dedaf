#!/bin/sh
# Runs the built program, $PROGRAM, on real files and pipes. It starts in an empty folder.
set -eu

example="$(dirname "$0")/../examples/panel.txt"

expect_text() {
  grep -qF -- "$2" "$1" || { echo "expected '$2' in $1"; exit 1; }
}

expect_refusal() {
  code=0
  "$PROGRAM" "$@" 2> err || code=$?
  [ "$code" = 2 ] || { echo "$*: expected exit code 2, but got $code"; exit 1; }
  expect_text err 'would overwrite the pattern file'
}

# The example in README.md gives the same picture from a file, a redirection and a pipe.
cp "$example" panel.txt
site='--height 30 --tilts 0,3,6,9 --range 150-600'
"$PROGRAM" panel.txt $site -o panel.svg
expect_text panel.svg 'Best tilt: 3°, which covers 89.6% of 150 to 600 m'
"$PROGRAM" $site < panel.txt | cmp - panel.svg
cat panel.txt | "$PROGRAM" $site | cmp - panel.svg
cat panel.txt | "$PROGRAM" /dev/stdin $site | cmp - panel.svg

# The example has no holes, until its horizontal cut stops at 280 degrees.
[ "$(grep -c 'filled in' panel.svg)" = 0 ]
sed '/^284 /,/^356 /d' panel.txt | "$PROGRAM" --text > stopped.out
expect_text stopped.out 'half-power width 44.4°'
expect_text stopped.out '  No readings from 280° to 0°: filled in'

# The measurements aren't overwritten, however they're named.
ln -s panel.txt link
expect_refusal panel.txt -o link
expect_refusal -o panel.txt < panel.txt
cat panel.txt | expect_refusal -o panel.txt
cmp panel.txt "$example"

# A comb with a reading every thousandth of a degree, in which every other reading is a lobe.
awk 'BEGIN {
  for (cut = 0; cut < 2; cut++) {
    print cut ? "vertical" : "horizontal"
    for (n = 0; n < 360000; n++) printf "%d.%03d %d\n", n / 1000, n % 1000, -20 * (n % 2)
  }
}' > comb.txt
"$PROGRAM" comb.txt $site -o comb.svg
expect_text comb.svg 'No room for 359,919 of the lesser lobes and gaps'
[ "$(grep -c "<rect class='beam'" comb.svg)" -le 5640 ]  # Four rows, each 1,410 pixels wide.
"$PROGRAM" comb.txt --text -o comb.out
[ "$(grep -c 'side lobe' comb.out)" = 359998 ]
