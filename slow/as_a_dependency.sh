#!/bin/sh
# Proves the demo in a project that has added this package. There the package's claims aren't
# proved again, so `must not panic` has to hold for the demo's own type of total without them.
set -e
package=$(cd "$(dirname "$0")/.." && pwd)
project=$(mktemp -d)
trap 'rm -rf "$project"' EXIT

cd "$project"
stet new . tool empty
stet add "$package" local/dateword > added.txt 2>&1

# Users are told of any loop that isn't proved to end.
if grep "may not terminate" added.txt; then exit 1; fi

rm -f src/*.tests
sed 's|^import dateword|import local/dateword|' "$package/demo/main.stet" > src/main.stet
stet prove
