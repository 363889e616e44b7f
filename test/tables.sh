#!/bin/sh
# Runs the demo on real tables: README.md's, a link out of the folder, and very long and wide ones.
. test/common.sh
set_up_demo
table=methods/lists/anions.csv
readme_block csv | cmp - "$table"

# Expects the table that's piped in to have $1 problems, all of which say $2. That takes a second or
# two, unless the rows are gone through again for each column, or the lines for each row.
refuse() {
  cat > "$table"
  expect_refusal acids.method "$1"
  expect_problems "$1" "$2"
}

mv "$table" outside.csv
ln -s ../../outside.csv "$table"
load acids.method | grep -q "^acids.method:10: can't include"
rm "$table"

rows() { echo "$1"; seq 200000 | sed "s/.*/$2/"; }
rows 'name,shift (mDa)' '[M+&]+,&' > "$table"
load acids.method > from_table.txt
test "$(grep -c shift from_table.txt)" = 200000

seq 200000 | sed 's/.*/{ name = [M+&]+, shift = & mDa }/' > methods/lists/anions.adducts
sed 's/anions.csv/anions.adducts/' methods/acids.method > methods/typed.method
load typed.method | cmp - from_table.txt

rows 'name,shift (Da),charge' 'a,&,7' | refuse 200000 'but is 7$'
rows 'name,shift (ppm)' 'a,&' | refuse 1 'needs a mass$'
rows 'name,shift (Da)' 'a",&' | refuse 200000 'stray quote'
rows 'name,shift (Da)
"' 'a,&' | refuse 1 'never closed$'

wide() { printf %s "$1"; yes "$2" | head -n 200000 | tr -d '\n'; echo; }
{ wide 'name,shift (Da)' ,; seq 200000; } | refuse 200000 'but found 1$'
{ wide 'name,shift (Da)' ,; wide a,1 ,x; } | refuse 200000 'but no heading$'
{ wide 'name,shift (Da)' ,name; wide a,1 ,x; } | refuse 200000 'second one'
{ wide 'shift (Da),name' .name; echo 1,a; } | refuse 1 "isn't a field here"
