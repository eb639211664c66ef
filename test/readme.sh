#!/bin/sh
# Runs each program in README.md, and expects the output that's shown below it.
set -e
examples=tmp/readme
trap 'rm -rf "$examples"' EXIT
rm -rf "$examples"
mkdir -p "$examples"

awk -v folder="$examples" '
  $0 == "```stet" { file = folder "/example_" ++count ".stet"; next }
  $0 == "```text" { file = folder "/example_" count ".txt"; next }
  $0 == "```" { file = "" }
  file { sub("^import local/", "import "); print > file }
' README.md

for program in "$examples"/*.stet; do
  stet run "$program" > "$examples/output"
  diff "${program%.stet}.txt" "$examples/output"
done
