// Takes a name apart into its pattern number, its revision and the words that describe it.
import unicode
import ./numbers { digit_bytes }
import ./revisions { Mark, Revision, continues_word, find_mark, is_letter, separators }
import ./tree { split_extension }

// The texts are as the name writes them, and are empty for a part that it lacks.
pub data Name {
  pattern: Text,
  revision_text: Text,
  revision: Revision,
  words: List<Text>,
  extension: Text,
}

const pattern_prefixes: List<Text> = ["p", "pn", "pat", "pattern"]

// A shorter number that has letters around it, as "op10" does, isn't taken for a pattern's.
const min_pattern_digits = 3

// Up to this many letters belong to the number that they touch, as in "HX4471A".
const max_code_letters = 3

pub fn parse(name: Str, is_folder: Bool) -> Name {
  (stem, extension) = split_extension(name, is_folder)
  mark = find_mark(stem) else return without_revision(stem, extension)
  rest = without_revision("{stem[..mark.start]}__{stem[mark.end..]}", extension)
  revision_text = stem[mark.start..mark.end]

  // With no other number beside it, "V4471" is a pattern.
  is_code = revision_text.skip(1, digit_bytes) > min_pattern_digits
  if rest.pattern.is_empty() and is_code { return without_revision(stem, extension) }
  Name { ..rest, revision_text, revision: mark.revision }
}

fn without_revision(stem: Str, extension: Str) -> Name {
  var words = split_words(stem), pattern = ""
  candidates = words.filter(word => may_be_pattern(word))
  if candidates.min_by(word => doubts(word)) is some(best) {
    pattern = words.remove(words.find(best) else panic("a candidate is one of the words"))
  }

  Name { pattern, revision_text: "", revision: :unmarked, words, extension }
}

fn split_words(stem: Str) -> List<Text> {
  var words = List<Text>(), start = 0
  for at, byte in stem.bytes {
    (word, rest) = (stem.bytes[start..at], stem.bytes[at..])
    if separators.has(byte) {
      if joins(word, rest) { continue }
      words.push(stem[start..at])
      start = at + 1
    } else if starts_word(word, rest) {
      words.push(stem[start..at])
      start = at
    }
  }

  words.push(stem[start..])
  words.filter(word => not word.is_empty())
}

// Whether the separator that begins `rest` is inside a word, as in "4471-02", "HX-4471" or "PN 12".
fn joins(word: [u8], rest: [u8]) -> Bool {
  if rest is not [separator, '0'..='9', ..] { return false }
  last = word.last() else return false
  if last.is_digit() { return separator is '-' | '.' }

  is_code = word.size <= max_code_letters and word.all(byte => byte is 'A'..='Z')
  is_pattern_prefix(word) or (is_code and separator == '-')
}

// Whether `rest` starts a word with no separator, as it does three times in "PumpHousing4471cope".
fn starts_word(word: [u8], rest: [u8]) -> Bool {
  last = word.last() else return false
  if is_letter(last) and is_letter(rest[0]) { return not continues_word(last, rest[0]) }

  (is_letter(last) and is_long_word(word) and not is_pattern_prefix(word) and is_long_number(rest))
    or (last.is_digit() and main_digits(word).size >= min_pattern_digits and is_long_word(rest))
}

fn is_long_word(text: [u8]) -> Bool {
  text.size > max_code_letters and text[..max_code_letters + 1].all(byte => is_letter(byte))
}

fn is_long_number(text: [u8]) -> Bool { text.skip(0, digit_bytes) >= min_pattern_digits }

fn is_pattern_prefix(text: [u8]) -> Bool {
  pattern_prefixes.any(prefix => text.equals_no_case_ascii(prefix))
}

// Turns "PN-4471" into "4471", but leaves "HX-4471" as it is.
fn without_prefix(word: Str) -> Str {
  start = word.find_in(digit_bytes) else return word
  if is_pattern_prefix(word[..start].trim_chars(separators)) { word[start..] } else { word }
}

// Returns the longest run of digits.
fn main_digits(word: [u8]) -> [u8] {
  var longest = word[..0]
  for run in word.split_where(byte => not byte.is_digit()) {
    if run.size > longest.size { longest = run }
  }

  longest
}

fn may_be_pattern(word: Str) -> Bool {
  digits = main_digits(word).size
  without_prefix(word) != word
    or ((digits >= min_pattern_digits or digits == word.size) and not is_date(word))
}

fn is_year(text: Str) -> Bool {
  text.size == 4 and text.parse_digits(10) is some(1980..=2099)
}

fn is_date(word: Str) -> Bool {
  match word.split_in(separators).list() {
    [first, month, last] => month.size <= 2 and (is_year(first) or is_year(last))
    else => word.size == 8
      and main_digits(word).size == 8
      and is_year(word[..4])
      and "0101" <= word[4..] <= "1231"
  }
}

// The candidate with the fewest doubts is the pattern number. They're in order of weight.
fn doubts(word: Str) -> (Bool, Bool, Bool, Int) {
  has_unit = word.bytes.last_items(2).all(byte => is_letter(byte))
  (without_prefix(word) == word, has_unit, is_year(word), -main_digits(word).size)
}

// Fills in what a name leaves to its folders, as in "4471/rev10/cope.nc".
pub fn Name.within(self, folder: Name) -> Name {
  var full = self
  if @revision is :unmarked {
    full.revision = copy folder.revision
    full.revision_text = folder.revision_text
  }

  if @pattern.is_empty() {
    full.pattern = folder.pattern
    full.words.extend(folder.words)
  } else if folder.pattern_key() is some(key) and @pattern_key() != key {
    full.words.push(folder.pattern)  // "4471/op100.nc" and "5000/op100.nc" are two jobs.
  }

  full
}

pub fn parse_folder_path(path: Str) -> Name {
  var context = without_revision("", "")
  for name in path.split('/') { context = parse(name, true).within(context) }
  context
}

// What the revisions of one job have in common, whatever the case and the order of their words.
pub fn Name.job_key(self) -> Text {
  words = @words.map(word => unicode.name_key(word)).sorted().join("/")
  "{unicode.name_key(without_prefix(@pattern))}/{words}"
}

// What all the jobs of one pattern have in common.
pub fn Name.pattern_key(self) -> Text? {
  if @pattern.is_empty() { return none }
  digits = main_digits(@pattern)
  digits[digits.skip(0, "0")..].utf8_lossy()
}
