#!/bin/sh
# Proves the demo and the sales report in a project that has added this package. There the
# package's `must` lines have to hold for the caller's own types of total and closures.
set -e
package=$(cd "$(dirname "$0")/.." && pwd)
project=$(mktemp -d)
trap 'rm -rf "$project"' EXIT

cd "$project"
stet new . tool empty
stet add "$package" local/dateword > added.txt 2>&1

# Users are told of any loop that isn't proved to end.
if grep "may not terminate" added.txt; then exit 1; fi

rm -f src/*.tests
for program in demo/main.stet bench/sales_report.stet; do
  sed 's|^import dateword|import local/dateword|' "$package/$program" > src/main.stet
  stet prove
done
