#!/bin/sh
# Pipes the largest page through each command. It's white, apart from its last two pixels.
set -eu

printf 'paper thin 300\ntrade 0 0\ntrade 60 0\ntrade 160 60\ntrade 255 150\n' > printer

page() {
  printf 'P7\nWIDTH 20000\nHEIGHT 20000\nDEPTH 4\nMAXVAL 255\nTUPLTYPE CMYK\nENDHDR\n'
  head -c $((4 * 20000 * 20000 - 8)) /dev/zero
  printf %s "$1"
}

test "$(page WWWWXXXX | "$PROGRAM" limit printer --paper thin --pages - | cksum)" \
  = "$(page AAAgAAAi | cksum)"

page WWWWXXXX | "$PROGRAM" changes printer --paper thin --pages - > changes
test "$(cut -f 5,6 changes | tr '\t\n' '  ')" = 'pixels first 1 1:19998,19999 1 1:19999,19999 '

page WWWWXXXX | "$PROGRAM" compare printer --pages - > report
grep -qx 'Colors sampled: 400,000,000' report
tr -s ' ' < report | grep -qx 'page 1 6 1:19999,19999 2 1:19999,19999'
