#!/bin/sh
# Tries README.md's ban in a shop's project that has a web page, with a limits block of its own.
. test/helpers.sh

# Prints README.md's first example as a page that makes the given call.
page_calling() {
  readme_block stet | sed '/^  for outcome in/,$d; s/^fn main() {/fn bend_count() -> Int {/'
  echo "  ($1.size)$2"
  printf '}\n\nview Page() {\n  <p>{bend_count()}</p>\n}\n'
}

# What the build says if the ban stops a call in the given file.
banned_in() { echo "^$1:.*over-limits.*plan_allowing_single_finger"; }

stet new site web
rm site/src/app.tests
page_calling "$two_fingers" > site/src/app.stet
readme_block 'limits with a page' | set_limits

echo "It builds if the program and the page both plan on two fingers."
stet build

echo "The page can't make the single-finger call."
page_calling "$one_finger" ' catch _ { 0 }' > site/src/app.stet
expect_refusal "$(banned_in site/src/app.stet)"
page_calling "$two_fingers" > site/src/app.stet

echo "Nor can the main program."
example_calling "$one_finger" > src/main.stet
expect_refusal "$(banned_in src/main.stet)"
example_calling "$two_fingers" > src/main.stet

for folder in src/report tools/report; do
  echo "Nor can a program that's added later in $folder, though it builds on two fingers."
  mkdir -p $folder
  example_calling "$two_fingers" > $folder/main.stet
  stet build $folder/main.stet --dev -o tmp/report
  example_calling "$one_finger" > $folder/main.stet
  expect_refusal "$(banned_in $folder/main.stet)" $folder/main.stet -o tmp/report
  rm -r $folder
done
