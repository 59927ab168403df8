#!/bin/sh
# Adds the package to a shop's project, and tries README.md's examples and its ban there.
set -e

package=$PWD
shop=$(mktemp -d)
vendor=$(mktemp -d)
trap 'rm -rf "$shop" "$vendor"' EXIT

# Prints the block of README.md that's marked with the given words.
readme_block() { sed -n "/^\`\`\`$1\$/,/^\`\`\`\$/p" "$package/README.md" | sed '1d;$d'; }

# The build has to fail, with a message that matches the given pattern.
expect_refusal() {
  if stet build > refusal 2>&1; then
    echo "It was built, and should have been refused."
    exit 1
  fi
  grep "$1" refusal
}

cd "$shop"
mkdir src
cp "$package/package.stet" .
readme_block stet > src/main.stet
stet add "$package" shop/backgauge
cp package.stet without-ban
{ cat without-ban; echo; readme_block limits; } > with-ban

echo "The example builds under the ban, and prints what README.md says."
cp with-ban package.stet
stet build
tmp/main > printed
readme_block text | diff - printed

echo "It doesn't build if its die has no width."
readme_block stet | sed '/^  die = /s/, width: 60_000//' > src/main.stet
expect_refusal 'missing-field: This `Die`'

echo "The ban stops a program that makes the single-finger call."
readme_block stet | sed 's/plan(gauge, die, blank)/plan_allowing_single_finger(gauge, die, blank, [1])/' > src/main.stet
expect_refusal 'plan_allowing_single_finger, which nobody may use'

echo "So does a ban on every opt-out, which doesn't name the call."
{ cat without-ban; printf '\nlimits\n  nobody may use other opt-outs\n'; } > package.stet
expect_refusal 'refuses .*plan_allowing_single_finger'

echo "Without the ban, that program gauges the tab on one finger."
cp without-ban package.stet
stet build
tmp/main | grep -x 'only the left finger'

echo "The correction's example prints what README.md says."
{
  readme_block stet | sed '/^  die = /q'
  readme_block 'stet correction'
  echo '}'
} > src/main.stet
stet build
tmp/main > printed
readme_block 'text correction' | diff - printed

echo "The profile's example builds under the ban too, and prints what README.md says."
cp with-ban package.stet
{
  readme_block stet | sed 's/Bend, Blank, Die, Finger, Span/Die, Finger, Profile, Span, Step/; /^  die = /q'
  readme_block 'stet profile'
  echo '}'
} > src/main.stet
stet build
tmp/main > printed
readme_block 'text profile' | diff - printed

echo "The same ban stops a program that chooses a step."
{
  sed '/^  for answer in/,$d; s/min: 425_000, max: 825_000/min: 595_000, max: 655_000/' src/main.stet
  echo '  outcomes = backgauge.plan_allowing_single_finger(gauge, die, backgauge.fold(profile, steps), [0])'
  echo '  if outcomes[0] is :one_finger(side, _, _) { Console.print("only the {side} finger") }'
  echo '}'
} > edited
mv edited src/main.stet
expect_refusal 'plan_allowing_single_finger, which nobody may use'

echo "Without the ban, that program gauges the step on one finger."
cp without-ban package.stet
stet build
tmp/main | grep -x 'only the left finger'

echo "Even with no ban, someone else's package needs the shop's grant to make the call."
cp "$package/package.stet" "$vendor"
cat > "$vendor/cam.stet" <<'END'
pub module

import shop/backgauge { Backgauge, Blank, Die, NoSuchBend, Outcome }

pub fn plan(gauge: Backgauge, die: Die, blank: Blank) -> List<Outcome> fails NoSuchBend
  uses backgauge.plan_allowing_single_finger {
  backgauge.plan_allowing_single_finger(gauge, die, blank, [1])
}
END
(cd "$vendor" && stet add "$package" shop/backgauge)
stet add "$vendor" acme/cam
{ echo 'import acme/cam'; readme_block stet | sed 's/backgauge.plan(/cam.plan(/'; } > src/main.stet
expect_refusal 'package-not-granted.*plan_allowing_single_finger'
