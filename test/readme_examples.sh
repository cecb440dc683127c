#!/bin/sh
# Runs each example in README.md that begins with `$`, and expects the output that's shown below it.
set -eu

project=$(dirname "$0")/..
mkdir out examples
ln -s "$PROGRAM" out/inklimit
cp "$project"/examples/* examples

sed -n '/^    \$ /,/^$/s/^    //p' "$project/README.md" > shown
test -s shown
sed -n 's/^\$ //p' shown | while read -r command; do
  printf '$ %s\n' "$command"
  sh -c "$command" < /dev/null || echo "exit $?"
done | diff shown -

test -s limited.pam
