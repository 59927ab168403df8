#!/bin/sh
# Tries README.md's ban in a shop's project that has a web page, with a limits block of its own.
set -e

package=$PWD
shop=$(mktemp -d)
trap 'rm -rf "$shop"' EXIT

# Prints the block of README.md that's marked with the given words.
readme_block() { sed -n "/^\`\`\`$1\$/,/^\`\`\`\$/p" "$package/README.md" | sed '1d;$d'; }

two_fingers='plan(gauge, die, blank)'
one_finger='plan_allowing_single_finger(gauge, die, blank, [1])'

# Each of these prints README.md's first example, making the given call.
program() { readme_block stet | sed "s/$two_fingers/$1/"; }
page() {
  readme_block stet | sed '/^  for outcome in/,$d; s/^fn main() {/fn bend_count() -> Int {/'
  echo "  (backgauge.$1.size)$2"
  printf '}\n\nview Page() {\n  <p>{bend_count()}</p>\n}\n'
}

# The build has to fail, because of the call in the given file.
expect_ban() {
  file=$1
  shift
  if stet build "$@" > refusal 2>&1; then
    echo "It was built, and should have been refused."
    exit 1
  fi
  grep "^$file:.*over-limits.*plan_allowing_single_finger" refusal || { cat refusal; exit 1; }
}

cd "$shop"
mkdir src
cp "$package/package.stet" .
program "$two_fingers" > src/main.stet
stet add "$package" shop/backgauge
stet new site web
rm site/src/app.tests
page "$two_fingers" > site/src/app.stet

# The page's block gains its line, and the main program gets a block.
sed '/^limits site$/,/^$/d' package.stet > without-blocks
{ cat without-blocks; echo; readme_block 'limits with a page'; } > package.stet

echo "It builds if the program and the page both plan on two fingers."
stet build

echo "The page can't make the single-finger call."
page "$one_finger" ' catch _ { 0 }' > site/src/app.stet
expect_ban site/src/app.stet
page "$two_fingers" > site/src/app.stet

echo "Nor can the main program."
program "$one_finger" > src/main.stet
expect_ban src/main.stet
program "$two_fingers" > src/main.stet

for folder in src/report tools/report; do
  echo "Nor can a program that's added later in $folder, though it builds on two fingers."
  mkdir -p $folder
  program "$two_fingers" > $folder/main.stet
  stet build $folder/main.stet --dev -o tmp/report
  program "$one_finger" > $folder/main.stet
  expect_ban $folder/main.stet $folder/main.stet -o tmp/report
  rm -r $folder
done
