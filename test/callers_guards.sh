#!/bin/sh
# Generic code is checked again in each caller's program. A guard there that needs a long proof can
# get that program's release rejected, however well it proves here. So this checks a caller that
# groups several types of total in one function, and expects no guard in the generic modules.
set -e
mkdir -p tmp
program=tmp/callers_guards.stet
trap 'rm -f "$program"' EXIT

# Prints code that groups in each way, given an empty total, how to add to one and how to join two.
group() {
  cat <<END
  for unit in Unit.all {
    var groups = Groups.new(unit, $1)
    for at, time in times {
      edit sum = groups.total(time)
      $2
    }

    Console.print("{groups.in_order().size} {groups.get(start) is none}")
  }

  _ = total_by(times, :week, $1, (edit sum, at) => { $2 }, (edit sum, more) => { $3 })
  _ = total_by_kind(times, kind, $1, (edit sum, at) => { $2 }, (edit sum, more) => { $3 })
  _ = total_report(times, kind, start, end, $1, (edit sum, at) => { $2 }, (edit sum, more) => { $3 })
END
}

cat > "$program" <<END
import dateword { DateTime, Groups, Kind, Unit }
import dateword/totals { total_by, total_by_kind, total_report }

fn main() {
  times = Env.args().map(arg => DateTime.parse(arg.bytes))
  (kind, start, end) = (Kind.slots(times.size), times[0], times[1])
$(group '0' 'sum += times[at].since(times[0]).ms() * at' 'sum += more')
$(group '(0.0, false)' 'sum = (F64(at), true)' 'sum = more')
$(group 'Text("")' 'times[at].add_to(edit sum)' 'sum.add(more)')
$(group 'Set<Int>()' 'sum.add(at)' 'sum.add_all(more)')
}
END

report=$(stet check -v "$program" 2>&1) || { echo "$report"; exit 1; }
if echo "$report" | grep -E '^(groups|totals)\.stet:'; then exit 1; fi
