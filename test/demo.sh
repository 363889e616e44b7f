#!/bin/sh
# Runs the demo on real files: its samples, a link out of the folder, a very long list, very deep
# nesting and very long lines.
. test/common.sh
set_up_demo

load lipids.method > methods/copy.method
grep -qx 'fragment_tolerance = 10 mDa' methods/copy.method
load copy.method | cmp - methods/copy.method

expect_refusal mistakes.method
cut -d: -f1,2 refusal.txt > cited.txt
diff - cited.txt <<'END'
mistakes.method:3
mistakes.method:4
mistakes.method:5
mistakes.method:6
mistakes.method:11
lists/mistakes.adducts:1
lists/mistakes.adducts:2
END

list=methods/lists/positive.adducts
mv "$list" outside.adducts
ln -s ../../outside.adducts "$list"
expect_refusal lipids.method
grep -q "^lipids.method:10: can't include" refusal.txt
rm "$list"

seq 200000 | sed 's/.*/{ name = [M+&]+, shift = & mDa }/' > "$list"
test "$(load lipids.method | grep -c shift)" = 200001

seq 200000 | sed 's/.*/{ name = [M+&]+, shift = & ppm, charge = 7 }/' > "$list"
expect_refusal lipids.method 400000

yes , | head -n 200000 | tr '\n' ' ' > "$list"
expect_refusal lipids.method
expect_problems 200000 'nothing before this comma'

# Prints the character $1 a million times.
million() { head -c 1000000 /dev/zero | tr '\0' "$1"; }

# The nesting is in a value, and then in a key.
for after in '' ' = 1'; do
  { million '{'; million '}'; echo "$after"; } > "$list"
  expect_refusal lipids.method
  grep -qx 'lists/positive.adducts:1: blocks and includes can only be nested 100 deep' refusal.txt
done

# Expects the list that's piped in to be refused within 15 seconds, for the reason $1.
time_limit=15
refuse_quickly() {
  cat > "$list"
  expect_refusal lipids.method
  grep -q "^lists/positive.adducts:[12]: $1\$" refusal.txt
}

long() { for _ in 1 2 3 4; do million "$1"; done; }
many() { yes "$1" | head -n 300000; }

# The long line opens a block, is a block's last entry, or has the tokens itself.
for filler in ' ' x 1; do
  { long "$filler"; echo '{'; many x; } | refuse_quickly 'this { is never closed'
  { echo '{'; long "$filler"; echo x; many ' ,'; } | refuse_quickly 'this { is never closed'
  { echo '{'; long "$filler"; many '}' | tr -d '\n'; } | refuse_quickly 'this } has no { to close'
done

# Each of many rows has a slip, and is told of just that.
for row in '{ name = A,shift = 1 Da }' '{ name = "A, shift = 1 Da }'; do
  many "$row" | refuse_quickly '.*\(comma\|quote\).*'
  expect_problems 300000
done

{ printf '"'; million '{'; million '}'; echo; } | refuse_quickly "a quote isn't closed on its line"
expect_problems 1
