#!/bin/sh
# Follows README.md's main example as a new user would. Run it after changing a claim or a proof,
# since `stet add` has to prove the package without the help of proofs/found.
set -eu

cd "$(dirname "$0")/.."
exec test/readme_example.sh --as-new-user
