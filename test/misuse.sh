#!/bin/sh
# Checks that a caller's code can't rewrite a history. No test or claim can say that a program
# doesn't compile, so this gives small programs to the compiler, and expects one exact error each.
set -eu

mkdir -p tmp
folder=$(mktemp -d tmp/misuse.XXXXXX)
trap 'rm -rf "$folder"' EXIT
status=0

# expect_errors WHAT CODES BODY checks a main with that body. With no codes, it has to compile.
expect_errors() {
  cat > "$folder/main.stet" <<END
import io
import ratchet { Budgets }

fn main() {
  var budgets = Budgets.from_json(io.read("budgets.json"))
$3
  io.save("budgets.json", budgets.to_json())
}
END

  if output=$(stet check "$folder/main.stet" 2>&1); then
    codes=""
  else
    codes=$(printf '%s\n' "$output" | sed -n 's/^[^ ]*: error: \([a-z-]*\):.*/\1/p')
    codes=${codes:-"a failure with no code"}
  fi

  if [ "$codes" != "$2" ]; then
    printf '%s: expected %s, but got %s\n%s\n' "$1" "${2:-no error}" "${codes:-no error}" "$output"
    status=1
  fi
}

# The same, where the last argument is the start of a policy's body. It tries both calls that take one.
expect_policy_errors() {
  for call in 'evaluate("web", "b1", 100' 'evaluate_build("b1", Map<Text, Size>()'; do
    expect_errors "$1, in ${call%%(*}" "$2" "  _ = budgets.$call, review => {
    $3
    review.percent_headroom(1)
  })"
  done
}

expect_policy_errors "a policy logs and reads a file" "" \
  'Log.line("{review.history.size} entries, {io.read("notes.txt").size} bytes of notes")'

# Only `readonly` on the policy's parameter stops these two.
expect_policy_errors "a policy overwrites the saved file" effect-not-allowed \
  'io.save("budgets.json", "")'
expect_policy_errors "a policy removes the saved file" effect-not-allowed \
  'io.remove("budgets.json")'

expect_policy_errors "a policy edits the history that it's shown" edit-exact \
  'review.history.reverse()'
expect_policy_errors "a policy replaces the budgets" edit-overlap \
  'budgets = Budgets.new()'

expect_errors "a caller edits a history" edit-exact \
  '  budgets.history("web").reverse()'
expect_errors "a caller reaches the components" private-field \
  '  budgets.components.clear()'

exit $status
