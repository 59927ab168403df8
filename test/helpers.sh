# What the scripts here share. Each reads this file first, and is then in a new shop's project. That
# has the package, and README.md's first example as its program.
set -e

package=$PWD
scratch=$(mktemp -d)
trap 'rm -rf "$scratch"' EXIT

# Prints the block of README.md that's marked with the given words.
readme_block() { sed -n "/^\`\`\`$1\$/,/^\`\`\`\$/p" "$package/README.md" | sed '1d;$d'; }

two_fingers='backgauge.plan(gauge, die, blank)'
one_finger='backgauge.plan_allowing_single_finger(gauge, die, blank, [1])'

# Prints README.md's first example, making the given call.
example_calling() { readme_block stet | sed "s/$two_fingers/$1/"; }

# Prints README.md's first example, with the `main` from the block that's marked with these words.
example_with_main() {
  readme_block stet | sed '/^fn main() {/,$d'
  readme_block "$1"
}

# Gives the shop the limits that are on standard input, in place of any that it had.
set_limits() {
  { sed '/^limits/,/^$/d' package.stet; echo; cat; } > edited
  mv edited package.stet
}

# The build has to fail, with a message that matches the pattern. Other arguments go to the build.
expect_refusal() {
  pattern=$1
  shift
  if stet build "$@" > refusal 2>&1; then
    echo "It was built, and should have been refused."
    exit 1
  fi
  grep "$pattern" refusal || { cat refusal; exit 1; }
}

mkdir -p "$scratch/shop/src"
cd "$scratch/shop"
cp "$package/package.stet" .
readme_block stet > src/main.stet
stet add "$package" shop/backgauge
