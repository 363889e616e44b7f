// A brace that has no partner is blamed, and the good blocks around it aren't.
import system { FakeDisk }
import ../demo/main as demo
import ./helpers { in_full }
import ./study_helpers { base, study }

with Fs, Disk, FileInfo, FileControl = FakeDisk.new()

const extra_brace = `this } has no { to close`
const never_closed = `this { is never closed`

test "a wrapped block isn't blamed for an extra brace further down" {
  wrapped = "override retention = \{ start = 1 min,\n  end = 12 min }"
  expect in_full<demo.Method>(study(["include base", wrapped, `override max_charge = 9 }`])) == [
    "syntax m:4: {extra_brace}",
    "unmet_rule m:4: max_charge: must be at least 1 and at most 6, but is 9",
  ]
  expect in_full<demo.Method>(study([base.replace("min, end", "min,\n  end") + ` }`]))
    == ["syntax m:8: {extra_brace}"]
}

test "a wrapped block isn't blamed for a brace that's missing further down" {
  expect in_full<demo.Method>(study([
    "include base",
    `override retention = { start = 1 min,`,
    `end = 12 min }`,
    `override adducts = { { name = A, shift = 1 Da }`,
  ])) == ["syntax m:4: {never_closed}"]
}

test "a row that isn't closed is still found by its indentation" {
  expect in_full<demo.Method>(study([
    "include base",
    `override adducts = {`,
    `  { name = A, shift = 1 Da`,
    `  { name = B, shift = 2 Da }`,
    `}`,
  ])) == ["syntax m:3: {never_closed}"]
}

test "an unclosed quote and an extra brace hide neither each other nor the values around them" {
  expect in_full<demo.Method>(study([
    "include base",
    `override adducts = { { name = "A, shift = 1 Da },`,
    `{ name = B, shift = 2 ppm } }`,
    `override max_charge = 9 }`,
  ]))
    == [
      "syntax m:2: a quote isn't closed on its line",
      "wrong_unit m:3: adducts[2].shift: expected a number and then mDa or Da, "
        + `but found "2 ppm", and converting that needs a mass`,
      "syntax m:4: {extra_brace}",
      "unmet_rule m:4: max_charge: must be at least 1 and at most 6, but is 9",
    ]
}
