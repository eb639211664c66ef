// What the tables of pieces hold. A proof only knows a large table by its type, so each has a
// `where`, which the build tests on every item.

part of dateword

type YearTexts = List<[Ascii; 4]>
  where it.size == max_year + 1 and every n in 0..it.size {
    is_pair(it[n][0], it[n][1], n / 100) and is_pair(it[n][2], it[n][3], n % 100)
  }

type DateTexts = List<[Ascii; 6]>
  where it.size == 512 and every slot in 0..it.size { is_date_text(it[slot], slot) }

type ClockTexts = List<[Ascii; 6]>
  where it.size == 2048 and every slot in 0..it.size { is_clock_text(it[slot], slot) }

type SecondTexts = List<[Ascii; 4]>
  where it.size == 64 and every n in 0..it.size {
    it[n][0] == ':' and is_pair(it[n][1], it[n][2], n) and it[n][3] == '.'
  }

type TripleTexts = List<[Ascii; 4]>
  where it.size == 1049 and every n in 0..1000 {
    is_pair(it[n][0], it[n][1], n / 10) and it[n][2] == '0' + n % 10
  }

fn is_pair(tens: Ascii, ones: Ascii, n: Int) -> Bool {
  '0' <= tens <= '9' and '0' <= ones <= '9' and (Int(tens) - 48) * 10 + Int(ones) - 48 == n
}

fn is_date_text(text: [Ascii; 6], slot: Int) -> Bool {
  date = (slot & 511) << layout.day_shift
  text[0] == '-'
    and is_pair(text[1], text[2], layout.month(date))
    and text[3] == '-'
    and is_pair(text[4], text[5], layout.day(date))
}

fn is_clock_text(text: [Ascii; 6], slot: Int) -> Bool {
  text[0] == 'T'
    and is_pair(text[1], text[2], slot / 64)
    and text[3] == ':'
    and is_pair(text[4], text[5], slot % 64)
}

proof fn pieces_spell(t: DateTime) {
  spec (year, date) = (year_texts[t.year()], date_texts[(t.word >> layout.day_shift) & 511])
  spec clock = clock_texts[(t.word >> layout.minute_shift) & 2047]
  spec second = second_texts[t.second()]
  spec high = triple_texts[t.microsecond() / 1000]
  spec low = triple_texts[t.microsecond() - 1000 * (t.microsecond() / 1000)]

  claim is_pair(year[0], year[1], t.year() / 100), is_pair(year[2], year[3], t.year() % 100)
  claim date[0] == '-', is_pair(date[1], date[2], t.month())
  claim date[3] == '-', is_pair(date[4], date[5], t.day())
  claim clock[0] == 'T', is_pair(clock[1], clock[2], t.hour())
  claim clock[3] == ':', is_pair(clock[4], clock[5], t.minute())
  claim second[0] == ':', is_pair(second[1], second[2], t.second()), second[3] == '.'
  claim is_pair(high[0], high[1], t.microsecond() / 10_000)
  claim is_pair(high[2], low[0], t.microsecond() / 100 % 100)
  claim is_pair(low[1], low[2], t.microsecond() % 100)
}
