// Splits a name into tokens, which are the smallest parts that may be a word or the pattern number.
// "stock_-1,5" has three. Whether the last two make one number depends on which token is the
// pattern number, so each only notes its joint, and names.stet decides.
import ./dates {
  TimedDate, date_at, find_timed_dates, is_date, may_join_date, min_timed_digits, split_at_dates,
}
import ./numbers { digit_bytes }
import ./patterns {
  find_pattern, is_pattern_prefix, main_digits, may_be_pattern, min_pattern_digits,
}
import ./revision_marks { may_be_code }
import ./revisions { Mark, continues_word, find_marks, is_letter, separators }

// What's just before a token, if that may be part of its number. A date has no such joint.
pub type Joint = apart | sign(Text) | decimal_comma

pub data Token { text: Text, start: Size, joint: Joint = :apart }

pub fn Token.end(self) -> Size { @start + @text.size }

// Up to this many letters belong to the number that they touch, as in "HX4471A".
const max_code_letters = 3

// Returns the tokens outside these marks. A date is one token, with its time.
pub fn tokens_of(stem: [u8], marks: [Mark]) -> List<Token> {
  with_joints(split_around(blanked(stem, marks), timed_dates(stem)), stem)
}

// Returns the token that would be the pattern number, if the name stopped at `end` and had none of
// these marks. No time is read as part of its date.
pub fn pattern_before(stem: [u8], marks: [Mark], end: Size) -> Token? {
  tokens = with_joints(split(blanked(stem, marks)[..end]), stem)
  tokens[try find_pattern(tokens)]
}

// Turns the marks into separators, so that all else keeps its place.
fn blanked(stem: [u8], marks: [Mark]) -> Text {
  var bytes = copy stem
  for mark in marks { bytes[mark.start..mark.end].fill('_') }
  bytes.into_text() else panic("a stem is text, and a mark is ASCII")
}

// A time is part of its date only after a pattern number, since "20261102_1030_cope" may be of
// pattern 1030. A mark such as "V4471" counts as one.
fn timed_dates(stem: [u8]) -> List<TimedDate> {
  if stem.count(byte => byte.is_digit()) < min_timed_digits { return [] }

  marks = find_marks(stem)
  find_timed_dates(blanked(stem, marks)).filter(timed => {
    sure_marks = marks.filter(mark => not may_be_code(stem, mark))
    pattern_before(stem, sure_marks, timed.date_end) is some(pattern)
      and pattern.end() <= timed.start
  })
}

// `stem` is the name with its marks, since the "-" of "r1-2" would be a sign without them.
fn with_joints(take tokens: List<Token>, stem: [u8]) -> List<Token> {
  for at in 0..tokens.size {
    if sign_before(stem, tokens[at].start) is some(sign) and not is_date(tokens[at].text) {
      tokens[at].joint = :sign(sign)
    } else if at > 0 and has_decimal_comma(stem, tokens[at - 1], tokens[at]) {
      tokens[at].joint = :decimal_comma
    }
  }

  tokens
}

// Returns the "-", "." or "-." that's between "_" or a space and a digit at this position.
// These are the only signs that are separators too, and so would be lost. It takes one only where
// it can't be a hyphen or a dot between words, since this decides which names are of one job. The
// `signs` of terms.stet only protect a number in a new name, so they can take in more.
pub fn sign_before(text: [u8], at: Size) -> Text? {
  if text[at..] is not ['0'..='9', ..] { return none }
  match text[..at] {
    [.., '_' | ' ', '-'] => "-"
    [.., '_' | ' ', '.'] => "."
    [.., '_' | ' ', '-', '.'] => "-."
    else => none
  }
}

fn has_decimal_comma(stem: [u8], left: Token, right: Token) -> Bool {
  right.start == left.end() + 1
    and stem[left.end() - 1..] is ['0'..='9', ',', '0'..='9', ..]
    and not is_date(left.text)
    and not is_date(right.text)
}

// Each of these dates is one token, with its time.
fn split_around(text: Str, timed: [TimedDate]) -> List<Token> {
  if timed.is_empty() { return split(text) }

  var rest = copy text.bytes
  for date in timed { rest[date.start..date.end].fill('_') }
  var tokens = split(rest.utf8() else panic("a date is ASCII"))
  for date in timed {
    tokens.push(Token { text: text[date.start..date.end], start: date.start })
  }

  tokens.sort_by_int(token => token.start)
  tokens
}

fn split(text: Str) -> List<Token> { with_dates_apart(split_at_boundaries(text)) }

fn split_at_boundaries(text: Str) -> List<Token> {
  var tokens = List<Token>(), start = 0, date_end = 0
  for at, byte in text.bytes {
    if at < date_end { continue }  // No token starts inside a date.
    date_end = at + (date_at(text, at) else 0)

    (word, rest) = (text.bytes[start..at], text.bytes[at..])
    is_separator = separators.has(byte)
    is_boundary = if is_separator { not joins(word, rest) } else { starts_word(word, rest) }
    if not is_boundary { continue }
    if start < at { tokens.push(Token { text: text[start..at], start }) }
    start = if is_separator { at + 1 } else { at }
  }

  if start < text.size { tokens.push(Token { text: text[start..], start }) }
  tokens
}

fn with_dates_apart(take tokens: List<Token>) -> List<Token> {
  if not tokens.any(token => may_join_date(token.text)) { return tokens }

  has_pattern =
    tokens.flat_map(token => split_at_dates(token.text)).any(part => may_be_pattern(part))
  tokens.flat_map(token => {
    parts = split_at_dates(token.text)
    if is_date_like_pattern(parts, has_pattern) { [token] } else { token.split_into(parts) }
  })
}

// The parts are all of this token but some separators.
fn Token.split_into(self, take parts: List<Text>) -> List<Token> {
  var tokens = List<Token>(), end = 0
  for text in take parts {
    offset = @text.skip(end, separators)
    end = offset + text.size
    tokens.push(Token { text, start: @start + offset })
  }

  tokens
}

// "P20260301" is a pattern number. With no other beside it, so is "HX-20260301" or "pattern
// 20260301".
fn is_date_like_pattern(parts: [Text], has_other_pattern: Bool) -> Bool {
  [code, number] = parts else return false
  is_one_number = number.bytes.all(byte => byte.is_digit())
  if has_other_pattern {
    is_one_number and is_pattern_prefix(code) and code.size <= max_code_letters
  } else {
    is_pattern_prefix(code) or (is_one_number and code.bytes.all(byte => byte is 'A'..='Z'))
  }
}

// Whether the separator that begins `rest` is inside a word, as in "4471-02", "HX-4471" or "PN 12".
fn joins(word: [u8], rest: [u8]) -> Bool {
  if rest is not [separator, '0'..='9', ..] { return false }
  last = word.last() else return false
  if last.is_digit() { return separator is '-' | '.' }

  is_code = word.size <= max_code_letters and word.all(byte => byte is 'A'..='Z')
  is_pattern_prefix(word) or (is_code and separator == '-')
}

// Whether `rest` starts a word with no separator, as it does three times in "PumpHousing4471cope".
fn starts_word(word: [u8], rest: [u8]) -> Bool {
  last = word.last() else return false
  if is_letter(last) and is_letter(rest[0]) { return not continues_word(last, rest[0]) }

  (is_letter(last) and is_long_word(word) and not is_pattern_prefix(word) and is_long_number(rest))
    or (last.is_digit() and main_digits(word).size >= min_pattern_digits and is_long_word(rest))
}

fn is_long_word(text: [u8]) -> Bool {
  text.size > max_code_letters and text[..max_code_letters + 1].all(byte => is_letter(byte))
}

fn is_long_number(text: [u8]) -> Bool { text.skip(0, digit_bytes) >= min_pattern_digits }
