#!/bin/sh
# Runs the examples in README.md, in order, and checks that they print just what it shows.
set -e

sed -n 's/^    //p' "$(dirname "$0")/../README.md" > shown
grep -q '^\$ takeaway return' shown

takeaway() { "$PROGRAM" "$@"; }

mkdir trip
cd trip
sed -n 's/^\$ //p' ../shown | while read -r command; do
  printf '$ %s\n' "$command"
  eval "$command" 2>&1 || echo "exit $?"
done > ../printed

diff ../shown ../printed
