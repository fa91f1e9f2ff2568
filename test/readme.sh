#!/bin/sh
# Runs README.md's examples with the built program, $PROGRAM, and compares what they print.
set -eu
project=$(dirname "$0")/..
cp -R "$project/examples" .
mkdir out
cp "$PROGRAM" out/molcheck

# An example is an indented command after a $, and the lines below it.
awk '/^    \$ / { inside = 1 } /^$/ { inside = 0 } inside { print substr($0, 5) }' \
  "$project/README.md" > shown
test -s shown

sed -n 's/^\$ //p' shown | while read -r command; do
  echo "\$ $command"
  sh -c "$command" 2>&1 || true
done > printed
diff shown printed
