#!/bin/sh
# Adds the package to another project, which sees only what a user would.
. test/common.sh
head -n 1 "$package/package.stet" > package.stet
stet add "$package" lab/methodfile > added.txt 2>&1

# README.md quotes all that `stet add` says could panic or hang.
risks=$(sed -n 's/^`lab.methodfile` has \(.*could panic[^.]*\)\..*/\1/p' added.txt)
test -n "$risks" && grep -qF "\"$risks\"" "$package/README.md" || { cat added.txt; exit 1; }

# A program that only reads from memory needs no grant.
mkdir src
cat > src/main.stet <<'END'
import lab/methodfile
fn main() { _ = methodfile.from_text<List<Int>>("m", "1") }
END
stet run src/main.stet

echo '  may use files.read' >> package.stet

# README.md's example runs as it's shown, with good tolerances and then with bad ones.
mkdir -p methods/lists
readme_block stet > src/main.stet
readme_block method > methods/lipids.method
readme_block adducts > methods/lists/positive.adducts
test "$(stet run src/main.stet)" = "Plasma lipids: 4 adducts"
stet build -o program
test "$(./program)" = "Plasma lipids: 4 adducts"
readme_block method | sed 's/5 ppm/80 ppm/; s/0.01 Da/10 ppm/' > methods/lipids.method
test "$(./program)" = "$(readme_block problems)"

# Expects the build to stop with the words $1, given the declarations $2 of a type Method.
refused() {
  cat > src/main.stet <<END
import lab/methodfile
$2
fn main() { _ = methodfile.from_text<Method>("m", "x = 1") }
END
  if stet build -o program > build.txt 2>&1; then exit 1; fi
  grep -q "$1" build.txt
}

refused 'Only a number that has no unit yet' 'type Relabeled = distinct methodfile.Ppm
Relabeled is methodfile.Field { unit = :millidaltons }
data Method { x: Relabeled }'

refused 'Only a number that has no unit yet' 'type Label = distinct Text
Label is methodfile.Field { unit = :ppm }
data Method { x: Label }'

refused 'holds a record or a collection' 'type Method = Int'
refused 'an array of no items' 'data Method { x: [Int; 0] }'
