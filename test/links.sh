#!/bin/sh
# Runs the demo on a real folder that has links, and on includes that step back very often.
. test/common.sh
set_up_demo
cp -r "$package/demo/methods" methods/v2
mkdir methods/v2/study
sed 's/5 ppm/2 ppm/' methods/lipids.method > methods/v2/lipids.method
echo 'include ../lipids.method' > methods/v2/study/m
ln -s v2 methods/now
ln -s v2/study methods/cur

load now/study/m | grep -q '^precursor_tolerance = 2 ppm$'
expect_refusal cur/m 1
grep -q '^cur/m:1: .* "cur", which is a link$' refusal.txt

# Each takes under a second, unless the whole name is gone through again for each step.
steps() { yes "$1" | head -n 200000 | tr -d '\n'; }
for way in "$(steps a/)$(steps ../)" "$(steps v2/../)"; do
  echo "include ${way}lipids.method" > methods/long
  load long | grep -q '^precursor_tolerance = 5 ppm$'
done
