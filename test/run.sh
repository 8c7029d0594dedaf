#!/bin/sh
# Runs the built program, $PROGRAM, on real files and pipes. It starts in an empty folder.
set -eu

example="$(dirname "$0")/../examples/panel.txt"

expect_text() {
  grep -qF -- "$2" "$1" || { echo "expected '$2' in $1"; exit 1; }
}

expect_refusal() {
  code=0
  "$PROGRAM" "$@" 2> err || code=$?
  [ "$code" = 2 ] || { echo "$*: expected exit code 2, but got $code"; exit 1; }
  expect_text err 'would overwrite the pattern file'
}

# README.md's first example runs as it's shown there, and gives the answer that's shown.
readme="$(dirname "$0")/../README.md"
mkdir tmp examples
ln -s "$PROGRAM" tmp/main
cp "$example" examples/
sh -c "$(grep -m 1 '^    tmp/main ' "$readme")" > answer
sed -n '/^The answer is:/,/^    Best tilt/s/^    //p' "$readme" | cmp - answer
expect_text answer 'Best tilt: 3°'

# It gives the same picture from a file, a redirection and a pipe.
cp "$example" panel.txt
site='--height 30 --tilts 0,3,6,9 --range 150-600'
"$PROGRAM" panel.txt $site -o panel.svg
expect_text panel.svg 'Best tilt: 3°, which covers 89.6% of 150 to 600 m'
"$PROGRAM" $site < panel.txt | cmp - panel.svg
cat panel.txt | "$PROGRAM" $site | cmp - panel.svg
cat panel.txt | "$PROGRAM" /dev/stdin $site | cmp - panel.svg

# Its example of a link gives the answer that it shows too.
link='--power 15 --need -95 --gain 17 --frequency 1800 --exponent 3'
"$PROGRAM" panel.txt $site $link -o signal.svg
expect_text signal.svg 'Signal from 15 dBm and 17 dBi at 1800 MHz, exponent 3, needing -95 dBm'
expect_text signal.svg "$(grep '^    Best tilt' "$readme" | sed -n '2s/^ *//p')"

# The example has no holes, until its horizontal cut stops at 280 degrees.
[ "$(grep -c 'filled in' panel.svg)" = 0 ]
sed '/^284 /,/^356 /d' panel.txt | "$PROGRAM" --text > stopped.out
expect_text stopped.out 'half-power width 44.4°'
expect_text stopped.out '  No readings from 280° to 0°: filled in'

# The measurements aren't overwritten, however they're named.
ln -s panel.txt link
expect_refusal panel.txt -o link
expect_refusal -o panel.txt < panel.txt
cat panel.txt | expect_refusal -o panel.txt
expect_refusal panel.txt -o panel.svg --report
expect_refusal -o panel.svg --report < panel.txt
cat panel.txt | expect_refusal -o panel.svg --report
cmp panel.txt "$example"
"$PROGRAM" panel.txt $site | cmp - panel.svg

# Nor are measurements that are only a pattern after a filter.
sed 's/\./,/' panel.txt > north.txt
cp north.txt commas.txt
code=0
tr , . < north.txt | "$PROGRAM" -o north.svg --report 2> err || code=$?
[ "$code" = 2 ]
expect_text err '"north.txt", which isn'
cmp north.txt commas.txt
[ ! -e north.svg ]

# The limits let a report be saved outside the working folder.
mkdir work plots
(cd work && "$PROGRAM" ../panel.txt $site -o ../plots/north.svg --report > ../printed 2>&1)
[ ! -s printed ]
cmp plots/north.svg panel.svg
"$PROGRAM" panel.txt $site --text | cmp - plots/north.txt

# A comb with a reading every thousandth of a degree, in which every other reading is a lobe.
awk 'BEGIN {
  for (cut = 0; cut < 2; cut++) {
    print cut ? "vertical" : "horizontal"
    for (n = 0; n < 360000; n++) printf "%d.%03d %d\n", n / 1000, n % 1000, -20 * (n % 2)
  }
}' > comb.txt
"$PROGRAM" comb.txt $site -o comb.svg
expect_text comb.svg 'No room for 359,919 of the lesser lobes and gaps'
[ "$(grep -c "<rect class='beam'" comb.svg)" -le 5640 ]  # Four rows, each 1,410 pixels wide.
"$PROGRAM" comb.txt --text -o comb.out
[ "$(grep -c 'side lobe' comb.out)" = 359998 ]

# Each of the comb's gaps leaves its own weak stretch. The range is from 2.863 to 11.309 degrees down.
faint='--power 15 --need -62 --gain 17 --frequency 1800'
"$PROGRAM" comb.txt --height 30 --tilts 0 --range 150-600 $faint --text -o comb.out
[ "$(grep -c 'too weak' comb.out)" = 4224 ]
"$PROGRAM" comb.txt $site $faint -o comb.svg
[ "$(grep -c "<rect class='weak'" comb.svg)" -le 5280 ]  # Four rows, each 1,320 pixels wide.

# Its report is whole, though its picture leaves most of the lobes out.
"$PROGRAM" comb.txt $site $faint -o both.svg --report
cmp both.svg comb.svg
"$PROGRAM" comb.txt $site $faint --text | cmp - both.txt

# As an MSI file whose vertical cut is 10 dB down at best, it takes 10 dB more gain to give the same
# report, which replaces the earlier one.
awk 'BEGIN { print "GAIN 27 dBi" }
  NF == 1 { print $1, 360000; least = $1 == "vertical" ? 10 : 0; next }
  { print $1, least - $2 }' comb.txt > comb.msi
cp both.txt earlier.txt
echo 'out of date' >> both.txt
"$PROGRAM" comb.msi $site --power 15 --need -62 --frequency 1800 -o both.svg --report
cmp both.txt earlier.txt
