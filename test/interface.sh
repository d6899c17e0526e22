#!/bin/sh
# Checks that the package offers no function but those below. The claim that history only grows
# covers Budgets' methods on `edit self`. Any other function could go around it, by editing a
# Budgets, replacing it or returning a changed copy, and its name wouldn't show that.
set -eu

# Before you add a line, make sure that it's a method on `edit self`, or can't change a history.
allowed='pub fn Budgets.new() -> Budgets
pub fn Budgets.from_json(source: [u8]) -> Budgets fails LoadError
pub fn Budgets.to_json(self) -> Text
pub fn Budgets.names(self) -> List<Text>
pub fn Budgets.budget(self, name: Str) -> Budget?
pub fn Budgets.open_exception(self, name: Str) -> Exception?
pub fn Budgets.is_retired(self, name: Str) -> Bool
pub fn Budgets.history(self, name: Str) -> [Entry]
pub fn Budgets.evaluate<E>(edit self, name: Str, build: Str, size: Size, policy: readonly fn(Review) -> Advice fails E = default_policy) -> Evaluation fails E
pub fn Budgets.evaluate_build<E>(edit self, build: Str, sizes: Map<Text, Size>, policy: readonly fn(Review) -> Advice fails E = default_policy) -> Report fails E
pub fn default_policy(review: Review) -> Advice
pub fn Budgets.record_exception(edit self, name: Str, exception: Exception) fails Refusal
pub fn Budgets.withdraw_exception(edit self, name: Str, withdrawal: Withdrawal) fails Refusal
pub fn Budgets.retire(edit self, name: Str, retirement: Retirement) fails Refusal
pub fn Budgets.rename(edit self, old_name: Str, new_name: Str, renaming: Renaming) fails Refusal
pub fn Evaluation.passed(self) -> Bool
pub fn Review.recent_sizes(self, count: Size) -> List<Size>
pub fn Review.percent_headroom(self, percent: Percent) -> Advice'

folder=$(mktemp -d)
trap 'rm -rf "$folder"' EXIT
printf '%s\n' "$allowed" | sort > "$folder/allowed"

# Prints how the package in this folder differs from the list, by the compiler's account of it.
# A constant counts, since it can hold a function.
differences() {
  stet doc ratchet.stet --quiet | grep -Ew 'fn|const' | sort | diff "$folder/allowed" - |
    grep '^[<>]' || true
}

found=$(differences)
if [ -n "$found" ]; then
  echo "The package's functions (>) aren't those that test/interface.sh knows keep every history (<):"
  printf '%s\n' "$found"
  exit 1
fi

# expect_caught SIGNATURE BODY adds a function to a copy of the package, to test the check itself.
expect_caught() {
  mkdir -p "$folder/copy"
  cp ./*.stet "$folder/copy"
  printf '\n%s { %s }\n' "$1" "$2" >> "$folder/copy/ratchet.stet"
  found=$(cd "$folder/copy" && differences)
  if [ "$found" != "> $1" ]; then
    printf 'Expected to catch just %s, but got:\n%s\n' "$1" "$found"
    exit 1
  fi
}

expect_caught 'pub fn forget(edit budgets: Budgets, name: Str)' \
  '_ = budgets.components.swap_remove(name)'
expect_caught 'export fn tidy(edit all: List<Budgets>)' \
  'for edit budgets in all { budgets = Budgets.new() }'
expect_caught 'pub fn without(budgets: Budgets, name: Str) -> Budgets' \
  'var rest = copy budgets; _ = rest.components.swap_remove(name); rest'
