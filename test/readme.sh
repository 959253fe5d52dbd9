#!/bin/sh
# Checks that README.md shows Mina's timesheet as it is, and that its commands print what it shows.
set -eu

project=$(dirname "$0")/..
mkdir out
ln -s "$PROGRAM" out/hours
cp -R "$project/examples" .

# Prints what's inside the README's code blocks of this kind.
blocks() { sed -n "/^\`\`\`$1\$/,/^\`\`\`\$/p" "$project/README.md" | grep -v '^```'; }

blocks json | diff - examples/mina.json

blocks sh | sh -e > /dev/null

blocks console > shown
sed -n 's/^\$ //p' shown | while read -r command; do
  printf '$ %s\n' "$command"
  sh -c "$command" < /dev/null
done > printed
grep -q '^\$ ' printed
diff shown printed
