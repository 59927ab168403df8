#!/bin/sh
# Runs README.md's examples in a shop's project. None uses one finger, so they're run under the ban.
. test/helpers.sh

# The program has to print the block of README.md that's marked with the given words.
expect_output() {
  stet build
  tmp/main > printed
  readme_block "$1" | diff - printed
}

readme_block limits | set_limits

echo "The first example prints what README.md says."
expect_output text

echo "So does the profile's."
example_with_main 'stet profile' > src/main.stet
expect_output 'text profile'

echo "So does the correction's."
example_with_main 'stet correction' > src/main.stet
expect_output 'text correction'

echo "The first example doesn't build if its die has no width."
readme_block stet | sed '/^const die = /s/, width: 60_000//' > src/main.stet
expect_refusal 'missing-field: This `Die`'

echo "Nor does a program that puts an outcome in a JSON record, as README.md warns."
{
  echo 'import json { Json }'
  readme_block stet
  echo 'data Saved is Json { outcome: backgauge.Outcome }'
} > src/main.stet
expect_refusal 'refused: This is about `Refusal`, inside `Outcome`'
