#!/bin/sh
# Limits a list of a million colors, on a paper with no ceiling and on one that has one.
set -eu

printf 'paper matte 240%%\npaper satin 240%% black 90%%\ntrade 0 0\ntrade 255 255\n' > printer
awk 'BEGIN {
  for (c = 0; c < 256; c += 8) for (m = 0; m < 256; m += 8) for (y = 0; y < 256; y += 8)
    for (k = 7; k < 256; k += 8) print c "," m "," y "," k
}' > colors

# On the paper $1, every color comes out within the limit, and one that was within it is unchanged.
# Black is never cut, or raised past $2. A second pass changes nothing.
check_paper() {
  "$PROGRAM" limit printer --paper "$1" --colors colors > once
  test "$(wc -l < once)" -eq 1048576
  paste -d, colors once | awk -F, -v ceiling="$2" '
    $5 + $6 + $7 + $8 > 612 || $8 < $4 || ($8 > $4 && $8 > ceiling) { print "wrong: " $0; exit 1 }
    $1 + $2 + $3 + $4 <= 612 && ($1 != $5 || $2 != $6 || $3 != $7 || $4 != $8) { print "changed: " $0; exit 1 }'
  "$PROGRAM" limit printer --paper "$1" < once > twice
  cmp once twice
}

check_paper matte 255
check_paper satin 229

# Some colors do come up to the ceiling.
grep -q ',229$' once
