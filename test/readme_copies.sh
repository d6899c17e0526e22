#!/bin/sh
# Checks that the functions that users copy from README.md are the ones that the tests try.
set -eu

# expect_same FUNCTION FILE compares README.md's copy of a function with the one in that file.
expect_same() {
  in_readme=$(sed -n "/^fn $1(/,/^}/p" README.md)
  in_file=$(sed -n "/^fn $1(/,/^}/p" "$2")
  if [ -z "$in_file" ] || [ "$in_readme" != "$in_file" ]; then
    printf 'README.md has:\n%s\nbut %s has:\n%s\n' "$in_readme" "$2" "$in_file"
    exit 1
  fi
}

expect_same cautious_policy demo/main.stet
expect_same check_build tests/between_builds.tests
