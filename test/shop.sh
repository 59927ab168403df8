#!/bin/sh
# Adds the package to a shop's project, and tries README.md's example and its ban there.
set -e

package=$PWD
shop=$(mktemp -d)
trap 'rm -rf "$shop"' EXIT

# Prints the block of README.md that's marked with the given word.
readme_block() { sed -n "/^\`\`\`$1\$/,/^\`\`\`\$/p" "$package/README.md" | sed '1d;$d'; }

cd "$shop"
mkdir src
cp "$package/package.stet" .
readme_block stet > src/main.stet
stet add "$package" shop/backgauge
cp package.stet without-ban
{ cat without-ban; echo; readme_block limits; } > with-ban

echo "The example builds under the ban, and prints what README.md says."
cp with-ban package.stet
stet build
tmp/main > printed
readme_block text | diff - printed

echo "The ban stops a program that makes the single-finger call."
sed 's/plan(gauge, die, blank)/plan_allowing_single_finger(gauge, die, blank, [1])/' src/main.stet > edited
mv edited src/main.stet
if stet build > refusal 2>&1; then
  echo "It was built in spite of the ban."
  exit 1
fi
grep 'plan_allowing_single_finger, which nobody may use' refusal

echo "Without the ban, that program gauges the tab on one finger."
cp without-ban package.stet
stet build
tmp/main | grep -x 'only the left finger'
