#!/bin/sh
# Output that's lost isn't reported as a success.
set -eu

if [ ! -w /dev/full ]; then
  echo "there's no /dev/full" > "$SKIP_FILE"
  exit 0
fi

printf 'paper thin 300\ntrade 0 0\ntrade 60 0\ntrade 160 60\ntrade 255 150\n' > printer

# The list's output fills the buffer many times over, and the page's fits in it.
yes 100,100,100,40 | head -n 1048576 > colors
printf 'P7\nWIDTH 2\nHEIGHT 2\nDEPTH 4\nMAXVAL 255\nTUPLTYPE CMYK\nENDHDR\nddd(ddd(ddd(ddd(' > pages

for command in limit compare changes; do
  for samples in colors pages; do
    code=0
    "$PROGRAM" "$command" printer --paper thin "--$samples" "$samples" > /dev/full 2> err || code=$?
    test "$code" = 2
  done
done
