#!/bin/sh
# Runs the demo on README.md's study, and on one that has very many overrides.
set -e
work=$(mktemp -d)
trap 'rm -rf "$work"' EXIT
stet build demo/main.stet -o "$work/demo"
cp -r demo/methods "$work/methods"
sed -n '/^```text$/,/^```$/p' README.md | grep -v '^```' | cmp - demo/methods/study.method
cd "$work"

./demo methods study.method > study.txt
sed 's/5 ppm/3 ppm/; s/18 min/25 min/' methods/lipids.method > methods/edited.method
./demo methods edited.method | cmp - study.txt

# Writes a study with 200,000 lines that say $1, where & is the line's count. Reading it takes a
# second or so, unless the earlier lines are gone through again for each.
many() { { echo 'include study.method'; seq 200000 | sed "s/.*/$1/"; } > methods/many.method; }

many 'override name = Study &'
timeout 30 ./demo methods many.method > many.txt
sed 's/Plasma lipids/Study 200000/' study.txt | cmp - many.txt

many 'override min_charge = 3, override max_charge = 7'
echo 'override max_charge = 2' >> methods/many.method
status=0
timeout 30 ./demo methods many.method > refusal.txt || status=$?
test "$status" = 1
test "$(wc -l < refusal.txt)" -eq 200001
test "$(grep -c 'max_charge: .* but is 7$' refusal.txt)" -eq 200000
grep -q '^many.method:200001: min_charge: .* min_charge is 3 and max_charge is 2$' refusal.txt
