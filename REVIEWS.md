# Reviews

## 2027-01-07, of ccd2d2e
One bug found. This review looked where the one below didn't.

### Bug: in a JavaScript build, `add_to` takes over a minute to print 100,000 times
**Input.** In a project that has added the package, build this with `stet build FILE --js DIR`, and run it with node (22 here).

```stet
import local/dateword { DateTime }

fn main() {
  start = DateTime(2027, 1, 7)
  var text = ""
  for n in 0..100_000 {
    start.plus(n * 1ms).add_to(edit text)
    text.add("\n")
  }

  Console.print("{text.size}")
}
```

**Right answer.** It should print 2399600 in well under a second. README.md calls `add_to` "the fast way to print many times", and doesn't limit that or the package to native builds. The same loop with `text.add("{t}")` takes 0.3 s in JavaScript.

**What it did.** It printed 2399600 after 83 s. Twice the times take about four times as long, so a million would take hours. These are from `stet release FILE --js DIR`:

| Times | 10,000 | 20,000 | 40,000 | 100,000 |
|-|-:|-:|-:|-:|
| `add_to` | 0.8 s | 2.9 s | 14 s | 72 s |

A library built with `--lib js` does it too: 40,000 times took 16 s by `add_to` and 0.1 s by `"{t}"`, and the texts were the same. Native and Wasm builds aren't affected, and print a million in under 0.1 s.

### What else was tried
- One program that prints, parses, adds, labels, groups, reports and sorts, with all 74 kinds. Its answers were the same in a plain build, `--dev`, `--min`, `--no-avx512`, JavaScript, Wasm and on one core. In JavaScript, parsing, grouping and sorting 400,000 times each took under 3 s. Builds for arm64, macOS and Windows couldn't be tried, since their runtimes aren't installed.
- 22 orders of list aimed at `sort_times`'s pivots and seams, of up to ten million times, and 9 aimed at the index of periods, of four million. All gave the right answer, in at most 0.2 s to sort and about 1 s to group.
- 32 jobs that each count, total, report and sort a long list, run at once from tasks and from a parallel loop, and a `total_by` inside another's `add`.
- Releases of callers whose `add` loops, recurses, fails or is passed on through a generic helper, and whose totals are trees, Maps or optionals. `stet prove deps`, `stet publish`, and a release of a caller that added the published archive.
- The memory that sorting and counting ten million times take. It's as README.md says.

### For the owner to decide
1. **Reading a total adds its period.** After `sales.total(t) += 40`, printing `sales.total(t.plus_days(-7))` to compare with last week makes `in_order()` list that week too, with 0. A count of weeks or an average is then off, and there's no call that only looks a period up. NOTES.md says so, but README.md says that grouping leaves out empty periods.
2. **The limit on rows doesn't limit a report's memory.** `total_report` by day from 2020 to 9999-12-31, as "no end", with an `empty` of 100 Ints, took 2.7 GB for ten times. README.md warns that memory grows with the range, but gives 320 MB for the longest.
3. **`stet publish` passes, but says that programs that trust the package will have to prove the claims that they rely on.** It names ten lines in counting.stet, groups.stet, report_counts.stet, sorting.stet and timestamps.stet. No caller's release failed here, but most took 20 to 45 s.

## 2027-01-07, of e7d00bb
No bug found.

### What was tried
The calls were made from built programs in a project that had added the package.
- 2.6 million answers against Python's calendar: printing every fraction of a second in each way, parsing damaged texts and which problem each gives, additions up to the ends of Int, differences, and the labels, ends and steps of every kind of period, with many in the years 1 and 9999.
- Sorting, counting, totaling and both reports against a plain Map, for 14 kinds, at the sizes where a list is split. The 13 shapes of list included ties, reversed and nearly sorted times, placeholder dates and all 9,999 years. The totals were lists of positions, so a time that was lost, added twice or joined out of order would show. Sorting ten million of any shape took under 0.1 s, and grouping them at most 3.6 s.
- Times as JSON fields and keys, in CSV, in bytes, in a log and in a Set. Totals of money, sets and nested `Groups`. An `add` that fails in several parts, impossible kinds, and ranges on each side of the limit on rows.
- The README's two programs, and a release of a caller under `must only panic explicitly`.
- Printing ten million times in milliseconds, before the last ticket and after it. It's no slower.

### For the owner to decide
Both are deliberate, and are in NOTES.md.
1. **A time that's finer than a millisecond still prints with six places.** The last ticket asks for three, and names no exception. `DateTime.from_moment(Clock.now())` printed as `2027-01-07T12:55:36.107027`, and every `period.last()` ends in `.999999`, so an export with those keeps its wide lines. With three places they would read back as other times. This is the open question in NOTES.md.
2. **After `add` fails, a long list still has later times added.** With an `add` that fails at position 5 and panics at 100,000, `total_by` gives that failure for 131,071 times, and panics for 131,072. So a caller that counts on the first bad row to stop the call can pass its small tests and crash on a real list. README.md doesn't warn of this.

An `empty` total of 100 came back as 100, 200 and 400 for 131,071, 131,072 and 262,144 times. README.md warns of that, and the owner accepted it in the ticket on reporting periods.
