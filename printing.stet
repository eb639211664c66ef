// Writing ISO 8601 text, a piece at a time from tables that the word's fields index.

part of dateword

type PrintedSize = Size where it == seconds_size or it == milliseconds_size or it == full_size

// All 26 characters, as in `2024-02-29T13:45:59.000000`, for a caller that mustn't allocate or
// wants a fixed width. A prefix of it names a period: the first 7 are the month, for instance.
pub inline fn DateTime.ascii(self) -> [Ascii; 26] {
  claim spells(result.as_str(), self)
  claim never allocates

  var out = [Ascii(0); 26]
  proof pieces_spell(self)
  @each_piece(full_size, (at, piece) => out[at..at + piece.size].copy_from(piece))
  out
}

// Just the date, as in `2024-02-29`.
pub fn DateTime.date_text(self) -> Text {
  claim result.size == 10, iso_text.is_well_formed(result)
  claim iso_text.numbers_in(result) == start_fields(self, :day)

  @ascii()[..date_size].as_str()
}

// Appends what `"{time}"` gives, without making a Text for it. It's the fast way to print many.
pub inline fn DateTime.add_to(self, edit text: Text) {
  claim (old text).is_prefix_of(text), is_printed(text[old text.size..], self)

  // A release needs these to know that both ways below give the same text.
  claim text == old text + @ascii()[..@printed_size()].as_str()
  claim never panics
  claim terminates

  // In JavaScript, cutting a text copies all of it. Stet can't say whether this is JavaScript, only
  // that such a build has no vectors. A caller's plain `stet build` gives a package none either, so
  // it takes JavaScript's way until it's released. This can't be a function of its own, since one
  // that calls `has_vectors` has to prove that it gives the same answer in every build.
  is_cutting_cheap = has_vectors()

  proof pieces_spell(self)
  if is_cutting_cheap { @append_all_then_cut(edit text) } else { @append_only_needed(edit text) }
}

// Appends all six places, and then cuts off the unwanted zeros. That takes no branch, so natively
// it's over twice as fast for a list that mixes precisions. A JavaScript build warns of the cut,
// but only reaches it with a new text.
//
// The pieces go straight into the text, since copying them from `ascii` stalls on their stores.
inline fn DateTime.append_all_then_cut(self, edit text: Text) {
  start = text.size
  text.reserve(full_size)
  @each_piece(full_size, (_, piece) => text.add(piece.as_str()))
  text.truncate(start + @printed_size())
}

// Appends the same text without a cut, by branching on the precision.
inline fn DateTime.append_only_needed(self, edit text: Text) {
  @each_piece(@printed_size(), (_, piece) => text.add(piece.as_str()))
}

inline fn DateTime.printed_size(self) -> PrintedSize {
  // The division is shared with `each_piece`, where `% 1000` would be worked out afresh.
  is_whole_ms = @microsecond() == 1000 * (@microsecond() / 1000)
  with_fraction = if is_whole_ms { milliseconds_size } else { full_size }
  if @microsecond() == 0 { seconds_size } else { with_fraction }
}

// A time prints as `2024-02-29T13:45:59`, or with a fraction as `2024-02-29T13:45:59.250`. One
// that's finer than a millisecond has six places, so that it reads back as the same time. JSON and
// the other formats use the same text.
pub DateTime is Shown, FromText {
  inline fn text(self) -> Text {
    claim is_printed(result, self)

    var text = ""
    proof pieces_spell(self)
    @append_all_then_cut(edit text)
    text
  }

  fn read(text: Str) -> DateTime? {
    claim (result is not none)
      == (iso_text.is_well_formed(text) and exists(iso_text.numbers_in(text)))
    claim if result is some(time) { fields(time) == iso_text.numbers_in(text) }

    DateTime.parse(text) catch _ { return none }
  }
}

// Calls `put` with the position and the characters of each piece, in order, until there are `size`
// characters.
inline fn DateTime.each_piece(self, size: PrintedSize, put: fn(Size, [Ascii])) {
  thousands = @microsecond() / 1000
  put(0, year_texts[@year()])
  put(4, date_texts[(@word >> layout.day_shift) & 511])
  put(10, clock_texts[(@word >> layout.minute_shift) & 2047])

  // Each shorter size returns as soon as it's complete. The point comes with the seconds, since
  // printing it with the fraction is slower, so whole seconds need that piece without it.
  if size == seconds_size {
    put(16, second_texts[@second()][..3])
    return
  }

  put(16, second_texts[@second()])
  put(20, triple_texts[thousands][..3])
  if size == milliseconds_size { return }

  put(23, triple_texts[@microsecond() - 1000 * thousands][..3])
}

// Each table covers every value of its field's bits, so that reading it needs no bounds check.
const year_texts: YearTexts =
  List.filled_by(max_year + 1, n => [digit(n / 1000), digit(n / 100), digit(n / 10), digit(n)])

const clock_texts: ClockTexts = List.filled_by(2048, slot => {
  (hour, minute) = (slot / 64, slot % 64)
  [Ascii('T'), digit(hour / 10), digit(hour), ':', digit(minute / 10), digit(minute)]
})

const second_texts: SecondTexts =
  List.filled_by(64, n => [Ascii(':'), digit(n / 10), digit(n), '.'])

// The space is never printed. It makes an item four bytes, which is quicker to index than three.
const triple_texts: TripleTexts =
  List.filled_by(1049, n => [digit(n / 100), digit(n / 10), digit(n), ' '])

const date_texts: DateTexts = List.filled_by(512, slot => {
  (month, day) = (layout.month(slot << layout.day_shift), layout.day(slot << layout.day_shift))
  [Ascii('-'), digit(month / 10), digit(month), '-', digit(day / 10), digit(day)]
})

// The last digit of a number.
fn digit(n: Size) -> Ascii { Ascii('0' + n % 10) }

// Whether a text has a time's numbers, in the form that's printed, to the second or further.
spec fn spells(text: [u8], t: DateTime) -> Bool {
  iso_text.is_well_formed(text)
    and iso_text.numbers_in(text) == fields(t)
    and text.size >= 19
    and text[10] == 'T'
    and (text.size == 19 or text[19] == '.')
}

spec fn is_printed(text: [u8], t: DateTime) -> Bool {
  size = if t.microsecond() == 0 { 19 } else if t.microsecond() % 1000 == 0 { 23 } else { 26 }
  spells(text, t) and text.size == size
}

pub proof fn what_is_printed_reads_back(time: DateTime) {
  claim DateTime.parse("{time}") == time
  claim DateTime.read("{time}") == time
  claim DateTime.parse(time.ascii().as_str()) == time
  claim fields(DateTime.parse(time.date_text())) == start_fields(time, :day)

  prove every other: DateTime {
    if fields(other) == fields(time) { other == time }
  }
}
