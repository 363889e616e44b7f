#!/bin/sh
# Runs the demo on a real folder that has links, and on includes that step back very often.
set -e
work=$(mktemp -d)
trap 'rm -rf "$work"' EXIT
stet build demo/main.stet -o "$work/demo"
mkdir -p "$work/lab/v2/study"
cp -r demo/methods/. "$work/lab"
cp -r demo/methods/. "$work/lab/v2"
cd "$work"
sed 's/5 ppm/2 ppm/' lab/lipids.method > lab/v2/lipids.method
echo 'include ../lipids.method' > lab/v2/study/m
ln -s v2 lab/now
ln -s v2/study lab/cur

./demo lab now/study/m | grep -q '^precursor_tolerance = 2 ppm$'
if ./demo lab cur/m > refusal.txt; then exit 1; fi
test "$(wc -l < refusal.txt)" -eq 1
grep -q '^cur/m:1: .* "cur", which is a link$' refusal.txt

# Each takes under a second, unless the whole name is gone through again for each step.
steps() { yes "$1" | head -n 200000 | tr -d '\n'; }
for way in "$(steps a/)$(steps ../)" "$(steps v2/../)"; do
  echo "include ${way}lipids.method" > lab/long
  timeout 30 ./demo lab long | grep -q '^precursor_tolerance = 5 ppm$'
done
