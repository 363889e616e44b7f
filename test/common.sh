# What the scripts here share. Each reads it from the project's top, and is left in a folder of its
# own. It has no #! line, so it isn't run as a test.
set -e
package=$PWD
work=$(mktemp -d)
trap 'rm -rf "$work"' EXIT
cd "$work"

# Builds ./demo, and copies its samples to methods/.
set_up_demo() {
  (cd "$package" && stet build demo/main.stet -o "$work/demo")
  cp -r "$package/demo/methods" methods
}

# Prints README.md's code block whose language is $1.
readme_block() { sed -n "/^\`\`\`$1\$/,/^\`\`\`\$/p" "$package/README.md" | grep -v '^```'; }

# Runs the demo on the method file $1. No file here takes more than a second or two, unless some of
# it is gone through again for each of its lines or tokens.
time_limit=30
load() { timeout "$time_limit" ./demo methods "$1"; }

# Expects the method file $1 to be refused, with $2 problems if that's given. They're left in
# refusal.txt.
expect_refusal() {
  status=0
  load "$1" > refusal.txt || status=$?
  test "$status" = 1 || { echo "$1 gave the exit code $status"; exit 1; }
  if [ $# -gt 1 ]; then expect_problems "$2"; fi
}

# Expects the last refusal to have $1 problems, or that many that match the pattern $2.
expect_problems() {
  found=$(grep -c "$2" refusal.txt || true)
  test "$found" -eq "$1" || { echo "expected $1 problems that match '$2', but found $found"; exit 1; }
}
