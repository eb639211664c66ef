#!/bin/sh
# Proves the demo in a project that has added this package. There the package's claims aren't
# proved again, so `must not panic` has to hold for the demo's own type of total without them.
set -e
package=$(cd "$(dirname "$0")/.." && pwd)
project=$(mktemp -d)
trap 'rm -rf "$project"' EXIT

cd "$project"
stet new . tool empty
stet add "$package" local/dateword
rm -f src/*.tests
sed 's|^import dateword|import local/dateword|' "$package/demo/main.stet" > src/main.stet
stet prove
