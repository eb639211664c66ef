#!/bin/sh
# The other tests run as native code. A Text has other costs in JavaScript, so this builds for that.
set -e
if ! command -v node > /dev/null; then echo "node isn't installed" > "$SKIP_FILE"; exit 0; fi
out=$(mktemp -d)
trap 'rm -rf "$out"' EXIT

expect() {
  if [ "$1" != "$2" ]; then echo "expected $2, and got $1"; exit 1; fi
}

# An export takes about 0.3 s, so only a stall meets the limit.
run_export() {
  timeout 10 node "$out/export.js" "$@" > "$out/text" || { echo "the export failed or stalled"; exit 1; }
  "$out/native" "$@" | cmp - "$out/text"
}

stet test --js tests/text.tests

stet build tests/javascript/appending_speed.stet --js "$out"
node "$out/appending_speed.js"

stet build tests/javascript/export.stet --js "$out"
stet build tests/javascript/export.stet -o "$out/native"

run_export 1 ""
expect $(wc -c < "$out/text") 2399600
expect "$(sed -n 1p "$out/text")" 2027-01-07T00:00:00
expect "$(sed -n 2p "$out/text")" 2027-01-07T00:00:00.001
expect "$(tail -n 1 "$out/text")" 2027-01-07T00:01:39.999

run_export 1000 "Zoë €,"
expect $(wc -c < "$out/text") 2900000
expect "$(tail -n 1 "$out/text")" "Zoë €,2027-01-08T03:46:39"
