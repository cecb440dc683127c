#!/bin/sh
# Tries the built program, $PROGRAM, on real files. It runs in an empty folder.
set -eu

printf 'paper matte 240%%\ntrade 0 0\ntrade 255 255\n' > printer

# A million colors come out within the limit, with black text untouched, and a second pass changes
# nothing.
awk 'BEGIN {
  for (c = 0; c < 256; c += 8) for (m = 0; m < 256; m += 8) for (y = 0; y < 256; y += 8)
    for (k = 7; k < 256; k += 8) print c "," m "," y "," k
}' > colors
"$PROGRAM" limit printer --paper matte --colors colors > once
test "$(wc -l < once)" -eq 1048576
paste -d, colors once | awk -F, '
  $5 + $6 + $7 + $8 > 612 || $8 < $4 { print "wrong: " $0; exit 1 }
  $1 + $2 + $3 + $4 <= 612 && ($1 != $5 || $2 != $6 || $3 != $7 || $4 != $8) { print "changed: " $0; exit 1 }'
"$PROGRAM" limit printer --paper matte < once > twice
cmp once twice

# The same holds with a ceiling, which black never rises past. Some colors do come up to it.
printf 'paper matte 240%% black 90%%\ntrade 0 0\ntrade 255 255\n' > ceiling
"$PROGRAM" limit ceiling --paper matte --colors colors > once
test "$(wc -l < once)" -eq 1048576
paste -d, colors once | awk -F, '
  $5 + $6 + $7 + $8 > 612 || $8 < $4 || ($8 > $4 && $8 > 229) { print "wrong: " $0; exit 1 }
  $1 + $2 + $3 + $4 <= 612 && ($1 != $5 || $2 != $6 || $3 != $7 || $4 != $8) { print "changed: " $0; exit 1 }'
grep -q ',229$' once
"$PROGRAM" limit ceiling --paper matte < once > twice
cmp once twice

# Output that's lost isn't reported as a success.
if [ -w /dev/full ]; then
  for command in limit compare changes; do
    code=0
    "$PROGRAM" "$command" printer --paper matte --colors colors > /dev/full 2> err || code=$?
    test "$code" = 2
  done
fi
