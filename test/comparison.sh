#!/bin/sh
# Checks the built program's comparison against the old limiter's arithmetic, redone in awk.
set -eu

printf 'paper matte 612\ntrade 0 0\ntrade 60 0\ntrade 255 150\n' > printer
awk 'BEGIN {
  for (c = 0; c < 256; c += 15) for (m = 0; m < 256; m += 15) for (y = 0; y < 256; y += 15)
    for (k = 0; k < 256; k += 15) print c "," m "," y "," k
}' > colors

awk -F, -v OFS=, '{
  total = $1 + $2 + $3 + $4
  scale = int(612 * 256 / (int(total / 32) * 32 + 31))
  if (total > 612) for (ink = 1; ink <= 4; ink++) $ink = int($ink * scale / 256)
  print
}' colors > old
"$PROGRAM" limit printer --paper matte --colors colors > new
paste colors old new | awk '$2 != $3' > expected
test -s expected

# The default grid is the same colors, in the same order.
"$PROGRAM" changes printer --paper matte > changes
tail -n +2 changes | cut -f 1-3 | cmp - expected

ink_in() { awk -F, '{ sum += $1 + $2 + $3 + $4 } END { printf "%d", sum }' "$1"; }

"$PROGRAM" compare printer > report
tr -d , < report | tr -s ' ' > plain_report
grep -qx "Printed differently: $(($(wc -l < expected)))" plain_report
grep -q "^all $(ink_in colors) $(ink_in old) $(ink_in new) " plain_report

# A fine grid is streamed.
"$PROGRAM" compare printer --step 3 > report
grep -qx 'Colors sampled: 54,700,816' report
