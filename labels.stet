// The name of a period, for a report's row. No two periods of one kind have the same.

part of dateword

pub fn Period.label(self) -> Text {
  first = @first()
  match @kind.rule {
    :plain(:year) => year_text(first.year())
    :plain(:quarter) => "{year_text(first.year())}-Q{first.quarter()}"
    :plain(:month) => first.text_up_to("YYYY-MM".size)
    :plain(:week) => iso_week_text(first)
    :plain(:day) | :weeks(_) => first.date_text()
    :plain(:hour) | :plain(:minute) | :slots(_) => first.text_up_to(minutes_size)
    :plain(:second) => first.text_up_to(seconds_size)
    :fiscal_years(month) => "FY{year_text(fiscal_month(first, month) / 12)}"
    :fiscal_quarters(month) => {
      months = fiscal_month(first, month)
      "FY{year_text(months / 12)}-Q{months % 12 / 3 + 1}"
    }
  }
}

// A period prints as its label.
pub Period is Shown {
  fn text(self) -> Text { @label() }
}

fn year_text(year: Int) -> Text { year.zero_pad(4) }

fn DateTime.text_up_to(self, size: Size) -> Text {
  require size <= full_size

  @ascii()[..size].as_str()
}

// A time's month as a count from a year 0, once its fiscal year is moved to end in December.
fn fiscal_month(time: DateTime, first_month: Month) -> Int {
  time.year() * 12 + time.month() - 1 + months_cut(first_month)
}

// A week belongs to the year that has its Thursday. The last week's is 9999-12-30.
fn iso_week_text(monday: DateTime) -> Text {
  proved require days(monday) % 7 == 0

  thursday = monday.on_day(monday.day_number() + 3)
  week = (thursday.day_number() - thursday.truncate(:year).day_number()) / 7 + 1
  "{year_text(thursday.year())}-W{week.zero_pad(2)}"
}
