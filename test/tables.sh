#!/bin/sh
# Runs the demo on real tables: README.md's, a link out of the folder, and very long and wide ones.
set -e
work=$(mktemp -d)
trap 'rm -rf "$work"' EXIT
stet build demo/main.stet -o "$work/demo"
cp -r demo/methods "$work/methods"
table=methods/lists/anions.csv
sed -n '/^```csv$/,/^```$/p' README.md | grep -v '^```' | cmp - "demo/$table"
cd "$work"

# Expects the table that's piped in to have $1 problems, all of which say $2. That takes a second or
# two, unless the rows are gone through again for each column, or the lines for each row.
refuse() {
  cat > "$table"
  status=0
  timeout 30 ./demo methods acids.method > refusal.txt || status=$?
  test "$status" = 1 || { echo "exit code $status: $2"; exit 1; }
  test "$(wc -l < refusal.txt)" -eq "$1"
  test "$(grep -c "$2" refusal.txt)" -eq "$1"
}

mv "$table" outside.csv
ln -s ../../outside.csv "$table"
./demo methods acids.method | grep -q "^acids.method:10: can't include"
rm "$table"

rows() { echo "$1"; seq 200000 | sed "s/.*/$2/"; }
rows 'name,shift (mDa)' '[M+&]+,&' > "$table"
./demo methods acids.method > from_table.txt
test "$(grep -c shift from_table.txt)" = 200000

seq 200000 | sed 's/.*/{ name = [M+&]+, shift = & mDa }/' > methods/lists/anions.adducts
sed 's/anions.csv/anions.adducts/' methods/acids.method > methods/typed.method
./demo methods typed.method | cmp - from_table.txt

rows 'name,shift (Da),charge' 'a,&,7' | refuse 200000 'but is 7$'
rows 'name,shift (ppm)' 'a,&' | refuse 1 'needs a mass$'
rows 'name,shift (Da)' 'a",&' | refuse 200000 'stray quote'
rows 'name,shift (Da)
"' 'a,&' | refuse 1 'never closed$'

wide() { printf %s "$1"; yes "$2" | head -n 200000 | tr -d '\n'; echo; }
{ wide 'name,shift (Da)' ,; seq 200000; } | refuse 200000 'but found 1$'
{ wide 'name,shift (Da)' ,; wide a,1 ,x; } | refuse 200000 'but no heading$'
{ wide 'name,shift (Da)' ,name; wide a,1 ,x; } | refuse 200000 'second one'
{ wide 'shift (Da),name' .name; echo 1,a; } | refuse 1 "isn't a field here"
