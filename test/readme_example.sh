#!/bin/sh
# Follows README.md's main example as a new user would, and checks that it does what README.md says.
# That includes `stet add`, which has to prove the package without the help of proofs/found.
set -eu

package=$PWD
folder=$(mktemp -d)
trap 'rm -rf "$folder"' EXIT

# block LANGUAGE N prints README.md's Nth block of code in that language.
block() {
  awk -v opening='```'"$1" -v wanted="$2" '
    $0 == "```" { inside = 0 }
    inside { print }
    $0 == opening && ++seen == wanted { inside = 1 }
  ' "$package/README.md"
}

cd "$folder"
eval "$(block sh 1 | sed 's|PATH/TO/THIS/FOLDER|"$package"|')"
block stet 1 > src/main.stet

status=0
sh -ec "$(block sh 2)" > "$folder/printed" || status=$?

# `stet needs` also prints the lines that it adds to package.stet.
grep -v '^package.stet:' "$folder/printed" > "$folder/reports" || true
block text 1 | diff - "$folder/reports"
if [ "$status" != 1 ]; then
  echo "The build that failed should exit with 1, but the commands ended with $status."
  exit 1
fi
