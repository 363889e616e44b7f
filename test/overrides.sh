#!/bin/sh
# Runs the demo on README.md's study, and on one that has very many overrides.
. test/common.sh
set_up_demo
readme_block text | cmp - methods/study.method

load study.method > study.txt
sed 's/5 ppm/3 ppm/; s/18 min/25 min/' methods/lipids.method > methods/edited.method
load edited.method | cmp - study.txt

# Writes a study with 200,000 lines that say $1, where & is the line's count. Reading it takes a
# second or so, unless the earlier lines are gone through again for each.
many() { { echo 'include study.method'; seq 200000 | sed "s/.*/$1/"; } > methods/many.method; }

many 'override name = Study &'
load many.method > many.txt
sed 's/Plasma lipids/Study 200000/' study.txt | cmp - many.txt

many 'override min_charge = 3, override max_charge = 7'
echo 'override max_charge = 2' >> methods/many.method
expect_refusal many.method 200001
expect_problems 200000 'max_charge: .* but is 7$'
grep -q '^many.method:200001: min_charge: .* min_charge is 3 and max_charge is 2$' refusal.txt
