#!/bin/sh
# Runs the commands in README.md's console blocks, and checks that they print what it shows.
set -e

project="$(dirname "$0")/.."
cp -r "$project/examples" .
mkdir out
ln -s "$PROGRAM" out/listing-check

awk '/^```/ { is_inside = ($0 == "```console"); next } is_inside' "$project/README.md" > shown
grep -q '^\$ out/listing-check' shown

# A check exits with 1 if it finds a contradiction.
sed -n 's/^\$ //p' shown | while read -r command; do
  printf '$ %s\n' "$command"
  sh -c "$command" 2>&1 || [ $? = 1 ]
done > printed
diff shown printed
