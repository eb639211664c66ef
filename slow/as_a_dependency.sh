#!/bin/sh
# Proves four programs in a project that has added this package. There the package's `must` lines
# have to hold for the caller's own types of total and closures.
set -e
package=$(cd "$(dirname "$0")/.." && pwd)
project=$(mktemp -d)
trap 'rm -rf "$project"' EXIT

cd "$project"
stet new . tool empty
stet add "$package" local/dateword > added.txt 2>&1

# Users are told of any loop that isn't proved to end.
if grep "may not terminate" added.txt; then exit 1; fi

rm -f src/*.tests
cp "$package/bench/timing.stet" src/
for program in demo/main.stet bench/sales_report.stet bench/kinds.stet; do
  sed 's|^import dateword|import local/dateword|' "$package/$program" > src/main.stet
  stet prove
done

# An inline function's guards are proved as part of its caller, so several calls in one are harder.
cat > src/main.stet <<'END'
import local/dateword { DateTime, Groups }
import local/dateword/totals { total_by }

fn main() {
  first = DateTime.parse("2024-01-31 23:45")
  times = List.filled_by(200_000, n => first.plus(n * 1m))
  days = total_by(times, :day, 0, (edit n, _) => { n += 1 }, (edit n, more) => { n += more })
  Console.print("{days.size} days")
  weeks = total_by(times, :week, 0, (edit n, _) => { n += 1 }, (edit n, more) => { n += more })
  Console.print("{weeks.size} weeks")
  months = total_by(times, :month, 0, (edit n, _) => { n += 1 }, (edit n, more) => { n += more })
  Console.print("{months.size} months")

  var logs = Groups.new(:week, Text(""))
  for time in times { time.add_to(edit logs.total(time)) }
  Console.print("{logs.get(first)?.size else 0} bytes in the first week")
}
END
stet prove
