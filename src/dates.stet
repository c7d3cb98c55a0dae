// Finds the dates in a name: "2026-11-02", "2.11.2026" or "20261102", and the times that end them.
import ./numbers { digit_bytes }
import ./revisions { is_letter, separators }

const min_date_size = 8          // as in "1.1.2026"
pub const min_timed_digits = 10  // as in "1.1.2026_1030"

pub fn is_year(text: [u8]) -> Bool {
  text.size == 4 and text.parse_digits(10) is some(1980..=2099)
}

fn is_compact_date(number: [u8]) -> Bool {
  number.size == 8 and is_year(number[..4]) and number[4..].parse_digits(10) is some(101..=1231)
}

fn first_number(text: [u8]) -> [u8] { text[..text.skip(0, digit_bytes)] }

// Reads three numbers that hyphens or dots join from the start of the text, and returns their end.
fn three_numbers(text: [u8]) -> ([u8], [u8], [u8], Size)? {
  first = first_number(text)
  second = try joined_number(text[first.size..])
  third = try joined_number(text[first.size + 1 + second.size..])
  (first, second, third, first.size + second.size + third.size + 2)
}

fn joined_number(text: [u8]) -> [u8]? {
  if text is ['-' | '.', '0'..='9', ..] { first_number(text[1..]) } else { none }
}

// A time or a lone letter may follow, as in "2026-11-02T1030" or "2026-11-02b".
fn year_first_size(text: [u8]) -> Size? {
  (year, month, day, end) = try three_numbers(text)
  if not is_year(year) or month.size > 2 or day.size > 2 { return none }

  match text[end..] {
    ['T', '0'..='9', ..] => text.skip(end + 1, digit_bytes)
    [letter] if letter.is_letter() => end + 1
    else => end
  }
}

fn year_last_size(text: [u8]) -> Size? {
  (day, month, year, end) = try three_numbers(text)
  if not is_year(year) or month.size > 2 or day.size > 2 { return none }

  // In "1.5-2026-11-02", the year goes with what follows it.
  if year_first_size(text[end - year.size..]) is none { end } else { none }
}

// Returns the size of the date that starts at this position. None starts partway through a number.
pub fn date_at(text: [u8], at: Size) -> Size? {
  rest = text[at..]
  if rest.size < min_date_size or not rest[0].is_digit() { return none }
  if at > 0 and text[at - 1].is_digit() { return none }

  number = first_number(rest)
  if is_compact_date(number) { return number.size }
  year_first_size(rest) else year_last_size(rest)
}

// Each digit here is the highest that a time may have in its place.
table TimeForm    | highest: Str | has_seconds: Bool {
  long_hyphenated | "29-59-59"   | true
  long            | "295959"     | true
  hyphenated      | "29-59"      | false
  short           | "2959"       | false
}

// Whether the text starts with a time in this form, and no other date starts inside that.
fn TimeForm.starts(self, text: [u8]) -> Bool {
  for at, highest in @highest.bytes {
    byte = text.get(at) else return false
    fits = if highest == '-' { byte == '-' } else { byte.is_digit() and byte <= highest }
    if not fits or date_at(text, at) is not none { return false }
  }

  text[..2].parse_digits(10) is some(0..=23) and text[@highest.size..] is not ['0'..='9', ..]
}

const max_unit_letters = 3

// Returns the size of the time that starts the text, with the character that joins it to its date.
fn time_size(text: [u8]) -> Size? {
  if text is not ['_' | '-' | 'T' | ' ', ..] { return none }
  form = try TimeForm.all.first_where(form => form.starts(text[1..]))
  size = 1 + form.highest.size

  // "1200rpm" and "10-30mm" aren't times.
  letters = text[size..].find_where(byte => not is_letter(byte)) else (text.size - size)
  has_unit = 0 < letters <= max_unit_letters and not form.has_seconds and text[0] != 'T'
  if has_unit { none } else { size }
}

// A date and the time that follows it, as in "20261102_1030".
pub data TimedDate { start: Size, date_end: Size, end: Size }

fn timed_date_at(text: [u8], start: Size) -> TimedDate? {
  rest = text[start..]
  if rest.size <= min_date_size or not rest[0].is_digit() { return none }

  // The date may end with a letter.
  number = first_number(rest)
  digits_end = start
    + if is_compact_date(number) { number.size } else { (try three_numbers(rest)).3 }
  for date_end in digits_end..min(digits_end + 2, text.size) {
    size = time_size(text[date_end..]) else continue
    if date_at(text[..date_end], start) == date_end - start and not lends_year(text, start) {
      return TimedDate { start, date_end, end: date_end + size }
    }
  }

  none
}

// Whether the year that would end this date starts another instead. "2.11.2026-10-30" ends with a
// time, but "1.5-2026-10-30" and "4471-01-02-2026-10-30" end with a month and a day.
fn lends_year(text: [u8], start: Size) -> Bool {
  (first, _, year, size) = three_numbers(text[start..]) else return false
  year_start = start + size - year.size
  (_, month, day, _) = three_numbers(text[year_start..]) else return false

  joiner = text[start + first.size]
  goes_on = text[..start] is [.., '0'..='9', previous] and previous == joiner
  (goes_on or text[year_start - 1] != joiner)
    and date_at(text, start) is none
    and month.parse_digits(10) is some(1..=12)
    and day.parse_digits(10) is some(1..=31)
}

pub fn find_timed_dates(text: [u8]) -> List<TimedDate> {
  var found = List<TimedDate>(), at = 0
  while at < text.size {
    if timed_date_at(text, at) is some(timed) {
      found.push(timed)
      at = timed.end
    } else {
      at += date_at(text, at) else 1
    }
  }

  found
}

pub fn is_date(word: Str) -> Bool {
  date_at(word, 0) == word.size or timed_date_at(word, 0)?.end == word.size
}

// Whether the word has a date in it, and is long enough to have something else too.
pub fn may_join_date(word: Str) -> Bool {
  if word.size <= min_date_size { return false }
  for at in 0..word.size {
    if date_at(word, at) is not none { return true }
  }

  false
}

// Parts the dates in a word from what they're joined to, as in "4471-2026-11-02".
pub fn split_at_dates(word: Str) -> List<Text> {
  var parts = List<Text>(), start = 0, at = 0
  while at < word.size {
    if date_at(word, at) is some(size) {
      parts.push(word[start..at].trim_chars(separators))
      parts.push(word[at..at + size])
      at += size
      start = at
    } else {
      at += 1
    }
  }

  parts.push(word[start..].trim_chars(separators))
  parts.retain(part => not part.is_empty())
  parts
}

// What the ways to write one date, and any time that it has, have in common.
pub fn date_key(date: Str) -> Text {
  timed = timed_date_at(date, 0) else return day_key(date)
  "{day_key(date[..timed.date_end])}t{date[timed.date_end + 1..].replace("-", "")}"
}

// What "2026-01-08", "2026.1.8" and "20260108" have in common. A date that ends with its year never
// matches those, since it may start with its day or its month.
fn day_key(date: Str) -> Text {
  fields: List<Str> = if is_compact_date(date) {
    [date[..4], date[4..6], date[6..]]
  } else {
    date.split_in(separators).list()
  }

  fields.map(field => field.trim_prefix("0").lower_ascii()).join("-")
}
