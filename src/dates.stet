// Finds the dates in a name: "2026-11-02", "2.11.2026" or "20261102".
import ./numbers { digit_bytes }
import ./revisions { separators }

pub const min_date_size = 8  // as in "1.1.2026"

pub fn is_year(text: [u8]) -> Bool {
  text.size == 4 and text.parse_digits(10) is some(1980..=2099)
}

fn is_compact_date(number: [u8]) -> Bool {
  number.size == 8 and is_year(number[..4]) and number[4..].parse_digits(10) is some(101..=1231)
}

fn first_number(text: [u8]) -> [u8] { text[..text.skip(0, digit_bytes)] }

// Reads three numbers that hyphens or dots join from the start of the text, and returns their end.
fn three_numbers(text: [u8]) -> ([u8], [u8], [u8], Size)? {
  first = first_number(text)
  second = try joined_number(text[first.size..])
  third = try joined_number(text[first.size + 1 + second.size..])
  (first, second, third, first.size + second.size + third.size + 2)
}

fn joined_number(text: [u8]) -> [u8]? {
  if text is ['-' | '.', '0'..='9', ..] { first_number(text[1..]) } else { none }
}

// A time or a lone letter may follow, as in "2026-11-02T1030" or "2026-11-02b".
fn year_first_size(text: [u8]) -> Size? {
  (year, month, day, end) = try three_numbers(text)
  if not is_year(year) or month.size > 2 or day.size > 2 { return none }

  match text[end..] {
    ['T', '0'..='9', ..] => text.skip(end + 1, digit_bytes)
    [letter] if letter.is_letter() => end + 1
    else => end
  }
}

fn year_last_size(text: [u8]) -> Size? {
  (day, month, year, end) = try three_numbers(text)
  if not is_year(year) or month.size > 2 or day.size > 2 { return none }

  // In "1.5-2026-11-02", the year goes with what follows it.
  if year_first_size(text[end - year.size..]) is none { end } else { none }
}

// Returns the size of the date that starts at this position. None starts partway through a number.
pub fn date_at(text: [u8], at: Size) -> Size? {
  rest = text[at..]
  if rest.size < min_date_size or not rest[0].is_digit() { return none }
  if at > 0 and text[at - 1].is_digit() { return none }

  number = first_number(rest)
  if is_compact_date(number) { return number.size }
  year_first_size(rest) else year_last_size(rest)
}

pub fn is_date(word: Str) -> Bool { date_at(word, 0) == word.size }

// Parts the dates in a word from what they're joined to, as in "4471-2026-11-02".
pub fn split_at_dates(word: Str) -> List<Text> {
  var parts = List<Text>(), start = 0, at = 0
  while at < word.size {
    if date_at(word, at) is some(size) {
      parts.push(word[start..at].trim_chars(separators))
      parts.push(word[at..at + size])
      at += size
      start = at
    } else {
      at += 1
    }
  }

  parts.push(word[start..].trim_chars(separators))
  parts.retain(part => not part.is_empty())
  parts
}

// What "2026-01-08", "2026.1.8" and "20260108" have in common. A date that ends with its year never
// matches those, since it may start with its day or its month.
pub fn date_key(date: Str) -> Text {
  fields: List<Str> = if is_compact_date(date) {
    [date[..4], date[4..6], date[6..]]
  } else {
    date.split_in(separators).list()
  }

  fields.map(field => field.trim_prefix("0").lower_ascii()).join("-")
}
