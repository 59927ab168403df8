#!/bin/sh
# Tries each way that a shop with one program can stop the single-finger call.
. test/helpers.sh

banned='plan_allowing_single_finger, which nobody may use'

ban_every_opt_out() { printf 'limits\n  nobody may use other opt-outs\n' | set_limits; }

expect_one_finger() {
  stet build
  tmp/main | grep -x 'only the left finger'
}

echo "With no ban, a program can gauge the tab on one finger."
example_calling "$one_finger" > src/main.stet
expect_one_finger

echo "README.md's ban stops that program."
readme_block limits | set_limits
expect_refusal "$banned"

echo "So does a ban on every opt-out, which doesn't name the call."
ban_every_opt_out
expect_refusal 'refuses .*plan_allowing_single_finger'

echo "With no ban, a program can gauge a step on one finger."
set_limits < /dev/null
{
  example_with_main 'stet profile' |
    sed '/^  for answer in/,$d; s/min: 425_000, max: 825_000/min: 595_000, max: 655_000/'
  echo '  outcomes = backgauge.plan_allowing_single_finger(gauge, die, backgauge.fold(profile, steps), [0])'
  echo '  if outcomes[0] is :one_finger(side, _, _) { Console.print("only the {side} finger") }'
  echo '}'
} > src/main.stet
expect_one_finger

echo "README.md's ban stops that program too."
readme_block limits | set_limits
expect_refusal "$banned"

# Has the shop's program plan through a vendor's package, which makes the single-finger call. The
# vendor bundles this package under the given name.
plan_through_vendor() {
  vendor=$(mktemp -d "$scratch/vendor.XXXXXX")
  cp "$package/package.stet" "$vendor"
  cat > "$vendor/cam.stet" <<END
pub module

import $1 { Backgauge, Blank, Die, NoSuchBend, Outcome }

pub fn plan(gauge: Backgauge, die: Die, blank: Blank) -> List<Outcome> fails NoSuchBend
  uses backgauge.plan_allowing_single_finger {
  $one_finger
}
END
  (cd "$vendor" && stet add "$package" "$1")
  stet add "$vendor" acme/cam
  {
    echo 'import acme/cam'
    example_calling 'cam.plan(gauge, die, blank)' | sed "s,shop/backgauge,$1,"
  } > src/main.stet
}

echo "Even with no ban, someone else's package needs the shop's grant to make the call."
set_limits < /dev/null
plan_through_vendor shop/backgauge
expect_refusal 'package-not-granted.*plan_allowing_single_finger'

echo "Once it's granted, a copy under another name gets past README.md's ban."
stet add "$package" acme/backgauge
plan_through_vendor acme/backgauge
sed '/^package acme\/cam /a\
  may use backgauge.plan_allowing_single_finger' package.stet > edited
mv edited package.stet
readme_block limits | set_limits
expect_one_finger

echo "A ban on every opt-out still stops it."
ban_every_opt_out
expect_refusal 'refuses acme/backgauge.*plan_allowing_single_finger'
