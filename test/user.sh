#!/bin/sh
# Adds the package to another project, which sees only what a user would.
. test/common.sh
head -n 1 "$package/package.stet" > package.stet
stet add "$package" lab/methodfile > added.txt 2>&1

# README.md quotes all that `stet add` says could panic or hang.
risks=$(sed -n 's/^`lab.methodfile` has \(.*could panic[^.]*\)\..*/\1/p' added.txt)
test -n "$risks" && grep -qF "\"$risks\"" "$package/README.md" || { cat added.txt; exit 1; }

echo '  may use files.read' >> package.stet
mkdir src

# README.md's program builds, and loads its method file.
readme_block stet > src/main.stet
cp -r "$package/demo/methods" methods
readme_block method > methods/lipids.method
stet build -o program
test "$(./program)" = "Plasma lipids: 4 adducts"

# Expects the build to stop with the words $1, given the declarations $2 of a type Method.
refused() {
  cat > src/main.stet <<END
import lab/methodfile
$2
fn main() { _ = methodfile.from_text<Method>("m", "x = 1") }
END
  if stet build -o program > build.txt 2>&1; then exit 1; fi
  grep -q "$1" build.txt
}

refused 'Only a number that has no unit yet' 'type Relabeled = distinct methodfile.Ppm
Relabeled is methodfile.Field { unit = :millidaltons }
data Method { x: Relabeled }'

refused 'Only a number that has no unit yet' 'type Label = distinct Text
Label is methodfile.Field { unit = :ppm }
data Method { x: Label }'

refused 'holds a record or a collection' 'type Method = Int'
refused 'an array of no items' 'data Method { x: [Int; 0] }'
