#!/bin/sh
# Runs README.md's main example, and checks that it does what README.md says. It builds the program
# inside this package, unless it's given --as-new-user, which follows every step as it's written.
set -eu

package=$PWD
mkdir -p tmp
inside=$(mktemp -d "$package/tmp/readme.XXXXXX")
folder=$(mktemp -d)
trap 'rm -rf "$inside" "$folder"' EXIT

# block LANGUAGE N prints README.md's Nth block of code in that language.
block() {
  awk -v opening='```'"$1" -v wanted="$2" '
    $0 == "```" { inside = 0 }
    inside { print }
    $0 == opening && ++seen == wanted { inside = 1 }
  ' "$package/README.md"
}

if [ "${1:-}" = --as-new-user ]; then
  cd "$folder"
  eval "$(block sh 1 | sed 's|PATH/TO/THIS/FOLDER|"$package"|')"
  block stet 1 > src/main.stet
  commands=$(block sh 2)
else
  block stet 1 | sed 's|tools/ratchet|ratchet|' > "$inside/main.stet"
  stet build "$inside/main.stet" --dev -o "$folder/sizes"
  cd "$folder"
  commands=$(block sh 2 | sed -e '/^stet needs/d' -e 's|^stet run --|./sizes|')
fi

status=0
sh -ec "$commands" > "$folder/printed" || status=$?

# `stet needs` also prints the lines that it adds to package.stet.
grep -v '^package.stet:' "$folder/printed" > "$folder/reports" || true
block text 1 | diff - "$folder/reports"
if [ "$status" != 1 ]; then
  echo "The build that failed should exit with 1, but the commands ended with $status."
  exit 1
fi
