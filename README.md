# dateword
This Stet package reads timestamps and totals them by period, such as sales by day, by week or by fiscal quarter. It's for reporting code that has millions of them. It also sorts and prints times, adds durations and months to them, and measures the time between them.

A `DateTime` packs its calendar fields into one integer, so none of that needs a conversion from a count of seconds. It covers the years 1 to 9999 to the microsecond, and has no time zones or leap seconds.

## Read timestamps and total them by period
In your project, run `stet add PATH/TO/dateword local/dateword`. Then save this program as src/main.stet, and run it with `stet run src/main.stet`.

```stet
import local/dateword { DateTime }
import local/dateword/totals { total_by }

fn main() {
  placed = ["2027-01-04 09:15", "2026-12-31T23:59:59.5", "2027-01-07", "2027-01-03 18:30"]
  cents = [4000, 2500, 1250, 1000]

  times = placed.map(text => DateTime.parse(text))
  weeks = total_by(
    times,
    :week,
    0,
    (edit sum, at) => { sum += cents[at] },
    (edit sum, more) => { sum += more },
  )

  for week in weeks {
    Console.print("The week from {week.start.date_text()} has {week.total} cents.")
  }
}
```
```text
The week from 2026-12-28 has 3500 cents.
The week from 2027-01-04 has 5250 cents.
```

`DateTime.parse` reads one timestamp, and fails if it's malformed or impossible. `total_by` takes the times in any order, and gives a total for each period that has one, earliest first. After the times, you give it four things:

1. The unit is `:year`, `:quarter`, `:month`, `:week`, `:day`, `:hour`, `:minute` or `:second`. Weeks start on Monday.
2. `empty` is what each total starts as. Here it's 0, but it can be a record, a list or any other value that can be copied.
3. `add` adds one row to its period's total. It gets that row's position in `times`.
4. `join` adds one total to another, since a long list is split among several cores.

Before you use it on real data, read the warnings under [Long lists and failures](#long-lists-and-failures) and [Memory](#memory). demo/main.stet is a longer example, which also handles bad input. In this repository, you can run it with `stet build demo/main.stet -o tmp/demo && tmp/demo`.

## What's proved and what's only tested
In short, it's proved that times are read, printed, ordered and added as the calendar says, and that grouping gives the right periods and counts. The totals that `total_by`, `total_by_kind` and `total_report` put in those periods are only tested, and so is speed. The calls that are named here are described further down.

**Your program has to prove again the claims that it relies on.** They're proved here only for this package's own code, and Stet doesn't take them on trust in yours. It does that work by itself when you prove or release your program, which can take most of a minute. To rely on a claim, put one on your own function that calls the package.

### What's proved
These are proved of times:
- Every `DateTime` is a date and time that exists. `DateTime(…)` accepts exactly those and keeps their fields, and `from_word` accepts exactly their words.
- `word()` has the layout that's shown below, and `from_word` gives the same time back.
- Integer order is time order, and `<` agrees with it.
- `plus`, `minus` and `plus_days` move a time by exactly the amount given, and `since` is the exact difference.
- `plus_months` and `plus_years` keep the day and the time, or land on the last day of a shorter month.
- Those five additions fail exactly when the result is outside the years 1 to 9999.
- `months_since` is the most months that fit between two times, and undoes `plus_months`. `periods_since`, `weekday` and `quarter` follow the calendar.
- `truncate` gives the start of the period, for every unit.
- `moment` is Unix time, and `from_moment` undoes it, failing only outside those years.
- `parse` accepts exactly the well-formed texts of real times, and gives the time that's in the text. iso_text.stet says what's well formed.
- What's printed by `"{t}"`, `add_to` or `ascii` reads back as the same time, and `date_text` as the same date.
- `"{t}"` and `add_to` print no point for a whole second, three places for whole milliseconds, and six for any other time. `add_to` keeps what the text had, and its two ways of appending, for builds with vectors and without, give the same text.
- `sort_times` gives the same times, in order.

These are proved of periods, groups and reports:
- A kind can be chosen for exactly the months, weekdays and minutes given below, and its periods begin just where the table of kinds says. `kind.truncate` gives the start of a time's period, and `periods_between` is how many periods apart two times are.
- Every time is between the first and last microsecond of just one period of a kind, and the next period begins a microsecond after that one's last. `period.plus` moves by that many periods, and fails exactly when there's no such period.
- `count_by` and `count_by_kind` give one group for each period that has a time, earliest first, with exactly its number of times. The counts add up to the list's size.
- `Groups` finds the total of a time's own period, or adds an empty one, and leaves the others alone. `in_order` lists each period once, earliest first, with its total.
- `Groups.get` gives the total that `in_order` lists for a time's period, and none exactly if that isn't listed. It can't change the `Groups`, which it only borrows to read.
- `total_by` and `total_by_kind` give one group for each period that has a time, and no others, earliest first.
- `count_report` has one row for each period that overlaps the range, in order, which is partial exactly if some of it is outside. Each row has exactly its number of times in the range, and the rows and `left_out` add up to the list's size. It fails exactly when the end is before the start or there are too many rows.
- When `total_report` succeeds, so would `count_report`, with the same periods, partial rows and `left_out`.

These are proved of how the calls run:
- Making, parsing or truncating a time never allocates. Nor do the five additions, the differences, `ascii` or `Groups.get`.
- Every loop ends, and nothing in the main module panics, short of running out of memory. `total_by`, `total_by_kind` and `total_report` aren't in that module. They pass on a panic of your own `add` or `join`, and only end if those do.

### Where the proofs stop
- For `total_by`, `total_by_kind` and `total_report`, the periods are proved, but the totals in them are only tested.
- The proofs rely on what the tables for the calendar, parsing and printing hold, which every build checks item by item.
- They rely on Stet's own sorts and parallel loops doing what they say.
- `Groups` is proved with Int totals, and that includes its not panicking. The three calls that total a whole list are proved with the totals and closures that this repository's programs pass. Other types of total, such as lists and texts, are only tested.
- That a call never allocates is checked in this package's own native build, and not again in yours.
- Your own `must not panic` can't use the package's proof. It refuses `count_by`, `total_by` and `sort_times`, and may refuse others, such as `truncate`, `plus`, `from_moment` and the calls for kinds and reports. `must only panic explicitly` accepts them all.
- The proofs are of the Stet source. The JavaScript that's generated from it is only tested.
- `Groups.total` has no claim of its own. What's proved is the private call that finds its total, and `count_by`, which counts through it.

### What's only tested
- Tests show that `total_by` adds each time once, to its own period's total, and joins the parts that have that period in order. They also show that it fails with the earliest failure, after which a list of under 131,072 times has nothing added. It's compared with `Groups`, and checked on ten million times.
- They show the same of `total_by_kind` and `total_report`, that all three split a list in the same places, and that `total_report` only fails for its range or for `add`.
- Labels are compared with a plain calendar's. To show that no two periods of a kind share one, every kind's labels are checked to keep rising over 1,500 periods at the start, the middle and the end of the years.
- Grouping is tested to allocate nothing for a value. Tests count the bytes that each way of grouping takes as the same times repeat, with the periods close together and far apart, and that a report takes as its times double. One part is proved: `Groups` adds nothing to its index for a plain day, month, quarter or year that it has already seen.
- The fast paths are tested to accept ordinary input. The proofs show that the answer is right on any path. No test has a time limit for grouping or sorting, so only the benchmarks would show that a call had stopped using one.
- A script looks up ten million times among five million, to show that `Groups.get` doesn't search the periods.
- test/javascript.sh checks that appending in JavaScript doesn't slow down as the text grows, and gives the same text as a native build. It needs node.
- Tests show which `Problem`, `KindProblem` or `RangeProblem` a failure has, what each prints, and that JSON uses a time's printed text.

The tests also compare the package with a plain calendar, a plain parser and printer, and std's calendar. test/callers_guards.sh checks that the generic code leaves no guard for a caller to prove, and slow/as_a_dependency.sh proves four programs in a project that has added the package. test/readme.sh runs each program on this page, and compares its output.

## Working with times
```stet
import local/dateword { DateTime }

fn main() {
  placed = DateTime.parse("2024-01-31 23:45")
  Console.print("{placed.plus(30m)}")
  Console.print("{placed.plus_months(1)}")
  Console.print("{placed.truncate(:quarter)}")
  Console.print("{DateTime(2024, 2, 1).since(placed)}")
}
```
```text
2024-02-01T00:15:00
2024-02-29T23:45:00
2024-01-01T00:00:00
900s
```

| Call | What it gives |
|-|-|
| `DateTime(year, month, day, …)` | A time. The hour, minute, second and microsecond default to 0. |
| `DateTime.parse(text)` | Reads `2024-02-29`, with an optional `T13:45`, `T13:45:59` or `T13:45:59.25`. A space can replace the T. |
| `"{t}"`, `date_text()`, `ascii()` | ISO 8601 text, just the date, or all 26 characters in an array. JSON uses the first. |
| `add_to(edit text)` | Appends `"{t}"` to a Text. It's the fast way to print many times, in JavaScript too, however long the text is. |
| `word()`, `DateTime.from_word(n)` | The integer, and back. `orders.sort_by_int(o => o.placed.word())` is a fast sort of records. |
| `sort_times(edit times)` | Sorts a list of times in place, and is faster still. |
| `moment()`, `DateTime.from_moment(m)` | Unix time, and back, taking the fields as UTC. |
| `year()` to `microsecond()`, `quarter()`, `weekday()` | A field. Monday is 1. |
| `truncate(unit)` | The start of the `:year`, `:quarter`, `:month`, `:week`, `:day`, `:hour`, `:minute` or `:second`. Weeks start on Monday. |
| `plus(duration)`, `minus(duration)`, `plus_days(n)` | A time that's exactly that far away. |
| `plus_months(n)`, `plus_years(n)` | The same day in another month, or that month's last day if it's shorter. |
| `since(start)` | The exact difference, as a Duration. |
| `months_since(start)` | The whole months that have passed. |
| `periods_since(start, unit)` | How many periods later a time's is. From 23:59 to 00:01 is one day. |

A call that can't give a real time fails with a `Problem`: `:impossible_date`, `:impossible_time`, `:year_out_of_range`, `:malformed` (which includes a time zone) or `:too_precise` (finer than a microsecond).

A time prints the same way by `"{t}"`, by `add_to` and as JSON, and always reads back as the same time. `ascii()` always has six places.

| Its fraction of a second | Places | Example |
|-|-|-|
| None | None, and no point | `2027-01-07T09:15:30` |
| Whole milliseconds | Three | `2027-01-07T09:15:30.250`, `2027-01-07T09:15:30.007` |
| Anything finer | Six, since three would change the time | `2027-01-07T09:15:30.250001` |

## Grouping
There are three ways to group times. `count_by` counts a whole list, `total_by` totals one, and a `Groups` takes times one by one. `total_by` is in a module of its own, dateword/totals.

| Call | What it gives |
|-|-|
| `count_by(times, unit)` | The number of times in each period, earliest first. |
| `Groups.new(unit, empty)`, `in_order()` | A total of your own for each period, and the list of them, earliest first. |
| `groups.total(time)` | The total of a time's period, to change. It adds that period if it's new, even if you only read the total. The times can come in any order. |
| `groups.get(time)` | That total, to read, or none if the period isn't listed. It changes nothing. |
| `total_by(times, unit, empty, add, join)` | The same totals for a whole list at once, earliest first. |

To compare with last week, use `get`. Reading `sales.total(…)` would add that week to the list, with 0.

```stet
import local/dateword { DateTime, Groups }

fn main() {
  today = DateTime(2027, 1, 7)
  var sales = Groups.new(:week, 0)
  sales.total(today) += 40

  if sales.get(today.plus_days(-7)) is some(last_week) {
    Console.print("Last week had {last_week}.")
  } else {
    Console.print("Last week had no sales.")
  }

  for week in sales.in_order() { Console.print("{week.start.date_text()} {week.total}") }
}
```
```text
Last week had no sales.
2027-01-04 40
```

`get` works for any kind of period and type of total, and on a `Groups` that you can only read. It goes straight to the period, however many there are. It lends you the total, so to keep a list or a text while you change the `Groups`, write `copy names.get(time)`.

### Long lists and failures
`count_by`, `total_by` and `sort_times` share a long list among several cores. `total_by` splits a list of 131,072 times or more into two to four parts, by its size alone, so a total of floats is the same on every machine. `total_by_kind` and `total_report` split it in the same places, and times outside a report's range count toward that size.

The parts are joined in order. Where two have the same period, `join` adds the later one's total to the earlier one's. Both started as `empty`, so add anything that should count just once, such as an opening balance, afterward.

**A failure of `add` may not stop a long list.** With up to 131,071 times, nothing is added after the first failure. In a longer list, a failure stops only its own part. So `add` may still be called for later positions, and if it panics for one, the call panics and you get no failure. Otherwise you get the failure at the earliest position, whichever happened first. So have `add` fail, and not panic, for every bad row. The same goes for `total_by_kind` and `total_report`.

## Reporting periods
A `Kind` is a way to divide time into periods, which can follow a business's own calendar. A report has a row for every period of a range, even one with no times. Here the year begins in April:

```stet
import local/dateword { DateTime, Kind }
import local/dateword/totals { total_report }

fn main() {
  placed = ["2026-05-12", "2027-01-07", "2026-03-31", "2026-06-30"].map(text => DateTime.parse(text))
  dollars = [40, 25, 99, 10]

  report = total_report(
    placed,
    Kind.fiscal_quarters(4),
    DateTime(2026, 4, 1),
    DateTime(2027, 2, 1),
    0,
    (edit sum, at) => { sum += dollars[at] },
    (edit sum, more) => { sum += more },
  )

  for row in report.rows {
    Console.print("{row.period.label()} ${row.total}{if row.is_partial { " so far" } else { "" }}")
  }

  Console.print("{report.left_out} left out")
}
```
```text
FY2027-Q1 $50
FY2027-Q2 $0
FY2027-Q3 $0
FY2027-Q4 $25 so far
1 left out
```

| Kind | Its periods | Label |
|-|-|-|
| `Kind.of(unit)` | Those of a plain unit. | `2027`, `2027-Q1`, `2027-01`, `2026-W53` (ISO 8601), `2027-01-07`, `2027-01-07T09:15` for an hour or a minute, `2027-01-07T09:15:30` |
| `Kind.fiscal_years(month)` | Years that begin on the first of a month. | `FY2027`, for the year in which it ends |
| `Kind.fiscal_quarters(month)` | The quarters of those years. | `FY2027-Q4` |
| `Kind.weeks(weekday)` | Weeks that begin on a weekday, from 1 for Monday to 7 for Sunday. | Its first date, or from Monday `2026-W53` |
| `Kind.slots(minutes)` | Equal parts of a day, from midnight. The minutes have to divide 1,440. | `2027-01-07T22:30` |

| Call | What it gives |
|-|-|
| `kind.truncate(time)` | The start of the time's period. |
| `kind.periods_between(start, end)` | How many periods later `end`'s is. |
| `kind.period(time)` | The time's `Period`. One that would reach outside the years 1 to 9999 is cut short there. |
| `period.first()`, `last()` | Its first and last microsecond. |
| `period.label()`, `"{period}"` | Its name, which no other period of its kind has. |
| `period.plus(steps)` | A later period, or an earlier one. It fails with `:year_out_of_range` if that's wholly outside the years. |
| `count_by_kind`, `Groups.by_kind`, `total_by_kind` | The three ways of grouping, with a kind in place of the unit. They leave out empty periods, except one that you've asked `Groups.total` for. |
| `count_report(times, kind, start, end)` | A `Report` of counts. |
| `total_report(times, kind, start, end, empty, add, join)` | A `Report` of your own totals, which are made, and fail, as `total_by`'s do. It's in that module. |

A range has its start and not its end. A report's `rows` are the periods that overlap it, earliest first, each with its `period`, its `total` and whether it `is_partial`, meaning that some of the period is outside the range. A row with no times has 0 or `empty`. A time outside the range adds to no row and isn't passed to `add`, and `left_out` is how many there were.

Choosing a kind can fail with a `KindProblem`: `:impossible_month`, `:impossible_weekday` or `:impossible_slot`. A report can fail with a `RangeProblem`, before it reads any time: `:end_before_start`, or `:too_many_rows` for more than 10,000,000. Every row has its own total, so a long report of large totals can take gigabytes (see [Memory](#memory)).

## Memory
**A report's memory grows with its range, even where that has no times.** The longest has ten million rows, which take 320 MB if each total is one Int or F64, as a count is.

For other totals, multiply the number of rows by 24 bytes plus the size of one total, since even a row with no times has its own copy of `empty`. An Int or an F64 is 8 bytes, and a record or an array is the sum of its parts. A List or a Text is 24 bytes plus what it holds, which the allocator may round up by a quarter, or to 16 bytes. The limit on rows doesn't limit this, so end a range where your data ends. These were measured for ten times, by day from 2020-01-01 up to 9999-12-31, which is 2,914,634 rows:

| `empty` | Bytes for a row | In all |
|-|-|-:|
| `0` | 24 + 8 | 95 MB |
| A record of four Ints | 24 + 32 | 165 MB |
| An array of 100 Ints | 24 + 800 | 2.4 GB |
| A List of 100 Ints | 24 + 24 + 800, and rounding | 2.8 GB |

Until `total_report` returns, each of a list's parts also keeps a total for every period that it has a time in, and a few dozen bytes to find it. So if most rows have times, allow for up to four more totals for each.

Grouping allocates for a new period, a new day of a week or a new month of a fiscal period, and not for a value. An hour, a minute, a second or a slot may allocate once more when it's seen again, and `count_by` may give a longer list a wider table of counts, of up to 4 MB for each part. `sort_times` normally needs about 2 MB for each core.

The tables add about 180 KB to a program, and a call that can use several cores adds about 1 MB.

## Speed
These times are for ten million timestamps in random order over ten years, on a shared Xeon with four cores and AVX-512, where runs vary by half.

| Job | One core | Four cores |
|-|-:|-:|
| `count_by` day, week or quarter | 14 ms | 4 ms |
| `count_by` hour | 22 ms | 10 ms |
| Total a record by day, week or quarter, in `Groups` or by `total_by` | 35 ms | 11 ms |
| The same by hour | 90 ms | 45 ms |
| Count or total by fiscal quarter or Sunday week | As for plain ones | As for plain ones |
| `count_report` by those, or by plain ones | 24 ms | 6 ms |
| `total_report` by the same | 45 ms | 11 ms |
| `sort_times`, and the same when they're nearly in order | 200 ms, 80 ms | 80 ms, 23 ms |
| Truncate to a quarter, or a week | 6 ms, 14 ms | |
| Add 90 minutes, a month, or 1000 hours | 30 ms, 30 ms, 70 ms | |
| Parse | 90 ms | |
| Print by `add_to`, or by `"{t}"` | 65 ms, 330 ms | |

Grouping is quickest when the periods are close together. With millions of groups it takes seconds: about 1.2 s by day with the times spread over all 9,999 years, and 2 to 3 s by minute or second over the ten years. Slots are slower than hours too: those of 90 minutes take about 0.5 s, or 20 ms in `count_report`.

A report's time also grows with its range. One of 200 years by week takes about 9 ms to count. The longest takes about 0.5 s to count and 2.5 s to total.

`add_to` takes the same time for any precision in a native release. In a plain `stet build` of your own project it branches on the precision, as it does in JavaScript, so a random mix of whole seconds, milliseconds and finer times takes about 150 ms. In JavaScript, 100,000 times take about 0.3 s.

To measure on your own machine, run `stet build bench/main.stet -o tmp/bench && tmp/bench`, which times counting, arithmetic, parsing and sorting. bench/kinds.stet times the other kinds of period and the reports, and bench/printing.stet times each way to print. bench/sales_report.stet times a whole report, from parsing to printing, which takes about 0.6 s. They all use the timer in bench/timing.stet.

## The word
These are the fields of the integer that `word()` gives. Integer order is time order, and the start of an hour, a month or a quarter is one mask away.

    bits   59-46   45-44     43-42              41-37   36-32   31-26    25-20    19-0
    field  year    quarter   month in quarter   day     hour    minute   second   microsecond

All but the year count from 0. A duration of under 28 days is added in one addition, with the fields biased so that the carries ripple (carries.stet). A longer one moves its whole days first. A date's day number, its Monday and its month's length come from tables that its bits index (almanac.stet).
