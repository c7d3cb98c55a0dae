// Says which words may be pattern numbers, and which of those is the likeliest.
import ./dates { is_date, is_year }
import ./numbers { digit_bytes }
import ./revisions { is_letter, separators }
import ./tokens { Token }

const pattern_prefixes: List<Text> = ["p", "pn", "pat", "pattern"]

// A shorter number that has letters around it, as "op10" does, isn't taken for a pattern's.
pub const min_pattern_digits = 3

// Returns the position of the token that's the pattern number. A short number after a word such as
// "V4471LH" isn't one, though that word seems to have a unit.
pub fn find_pattern(tokens: [Token]) -> Size? {
  var candidates = List<Size>(), follows_code = false
  for at, token in tokens {
    if not may_be_pattern(token.text) or is_part_of_size(tokens, at) { continue }
    if not (follows_code and is_short_number(token.text)) { candidates.push(at) }
    follows_code = follows_code or has_long_code_at(token.text, 0)
  }

  candidates.min_by(at => doubts(tokens[at].text))
}

// The 1 of "1,5mm" and the "125in" of "_.125in" are no pattern numbers, as the 4471 of "4471,5" is.
fn is_part_of_size(tokens: [Token], at: Size) -> Bool {
  token = tokens[at]
  is_in_decimal = (token.joint is :sign(sign) and sign.ends_with("."))
    or token.joint is :decimal_comma
    or tokens.get(at + 1)?.joint is some(:decimal_comma)
  is_in_decimal and (is_short_number(token.text) or has_unit(token.text))
}

pub fn is_pattern_prefix(text: [u8]) -> Bool {
  pattern_prefixes.any(prefix => text.equals_no_case_ascii(prefix))
}

// Turns "PN-4471" into "4471", but leaves "HX-4471" as it is.
pub fn without_prefix(word: Str) -> Str {
  start = word.find_in(digit_bytes) else return word
  if is_pattern_prefix(word[..start].trim_chars(separators)) { word[start..] } else { word }
}

// Returns the longest run of digits.
pub fn main_digits(word: [u8]) -> [u8] {
  var longest = word[..0]
  for run in word.split_where(byte => not byte.is_digit()) {
    if run.size > longest.size { longest = run }
  }

  longest
}

pub fn is_short_number(word: [u8]) -> Bool {
  word.size < min_pattern_digits and word.all(byte => byte.is_digit())
}

fn has_unit(word: [u8]) -> Bool { word.last_items(2).all(byte => is_letter(byte)) }

// How many digits the number at this position has, without its leading zeros.
pub fn significant_digits(text: [u8], at: Size) -> Int {
  text.skip(at, digit_bytes) - text.skip(at, "0")
}

// A word such as "V4471" is far likelier to be a pattern number than a revision.
pub fn has_long_code_at(text: [u8], start: Size) -> Bool {
  text[start..] is ['r' | 'R' | 'v' | 'V', ..] and significant_digits(text, start + 1) > 3
}

pub fn may_be_pattern(word: Str) -> Bool {
  digits = main_digits(word).size
  without_prefix(word) != word
    or ((digits >= min_pattern_digits or digits == word.size) and not resembles_date(word))
}

// This takes in more than dates, such as "4471-03-2026".
fn resembles_date(word: Str) -> Bool {
  if is_date(word) { return true }
  [first, month, last] = word.split_in(separators).list() else return false
  month.size <= 2 and (is_year(first) or is_year(last))
}

// The candidate with the fewest doubts is the pattern number. They're in order of weight.
fn doubts(word: Str) -> (Bool, Bool, Bool, Int) {
  (without_prefix(word) == word, has_unit(word), is_year(word), -main_digits(word).size)
}

// What all the jobs of one pattern have in common, which is the longest run of digits.
pub fn number_key(word: Str) -> Text {
  digits = main_digits(word)
  digits[digits.skip(0, "0")..].utf8_lossy()
}
