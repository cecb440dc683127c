#!/bin/sh
# Pipes a job of A4 pages at 600 dpi through each command.
set -eu

printf 'paper thin 300\ntrade 0 0\ntrade 60 0\ntrade 160 60\ntrade 255 150\n' > printer

# Prints a page that repeats $3 and then the byte $4. Read as bytes, WWWW is 87,87,87,87.
page() {
  printf 'P7\nWIDTH %d\nHEIGHT %d\nDEPTH 4\nMAXVAL 255\nTUPLTYPE CMYK\nENDHDR\n' "$1" "$2"
  yes "$3" | tr '\n' "$4" | head -c $((4 * $1 * $2))
}

# 88,88,88,88 first comes after 87,87,87,87, and the last page makes it the more used. So `changes`
# has to sort counts of millions.
job() {
  page 4961 7016 ddd '\012'
  page 7016 4961 'WWWWXXXX!!!' '\000'
  page 4961 7016 ddd '\012'
  page 4961 7016 XXX X
}

limited() {
  page 4961 7016 ___ '\017'
  page 7016 4961 'AAAgAAAi!!!' '\000'
  page 4961 7016 ___ '\017'
  page 4961 7016 AAA i
}

test "$(job | "$PROGRAM" limit printer --paper thin --pages - | cksum)" = "$(limited | cksum)"

job | "$PROGRAM" changes printer --paper thin --pages - > changes
tr ' ' '\t' <<END | cmp - changes
color old new difference pixels first
100,100,100,10 93,93,93,9 95,95,95,15 6 69612752 1:0,0
88,88,88,88 68,68,68,68 65,65,65,105 37 46408501 2:1,0
87,87,87,87 74,74,74,74 65,65,65,103 29 11602126 2:0,0
END

job | "$PROGRAM" compare printer --pages - > report
tr -d , < report | tr -s ' ' > plain_report
grep -qx "Colors sampled: $((4 * 4961 * 7016))" plain_report
grep -qx "Printed differently: $((69612752 + 46408501 + 11602126))" plain_report
tr -s ' ' < report | grep '^page' > jumps
cmp - jumps <<END
page 1 0 - 0 -
page 2 6 2:1,0 2 2:1,0
page 3 0 - 0 -
page 4 0 - 0 -
END
