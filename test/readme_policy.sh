#!/bin/sh
# Checks that the policy that users copy from README.md is the one that demo/main.tests tries.
set -eu

in_readme=$(sed -n '/^    fn cautious_policy/,/^    }/p' README.md | sed 's/^    //')
in_demo=$(sed -n '/^fn cautious_policy/,/^}/p' demo/main.stet)
if [ -z "$in_demo" ] || [ "$in_readme" != "$in_demo" ]; then
  printf 'README.md has:\n%s\nbut demo/main.stet has:\n%s\n' "$in_readme" "$in_demo"
  exit 1
fi
