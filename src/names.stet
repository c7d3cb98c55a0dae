// Takes a name apart into its pattern number, its revision and the words that describe it.
import unicode
import ./dates {
  TimedDate, date_at, find_timed_dates, is_date, min_date_size, min_timed_digits, split_at_dates,
}
import ./numbers { NaturalKey, digit_bytes, natural_key }
import ./patterns {
  doubts, has_long_code_at, has_unit, is_pattern_prefix, is_short_number, main_digits,
  may_be_pattern, min_pattern_digits, number_key, without_prefix,
}
import ./revision_marks { may_be_code, revision_mark }
import ./revisions {
  Mark, Revision, continues_word, find_marks, is_letter, is_marker_word, separators,
}
import ./tree { Entry, split_extension, stem_size }

// The texts are as the name writes them, and are empty for a part that it lacks.
pub data Name {
  pattern: Text,
  pattern_end: Size,  // where the name's own pattern number ends, or 0 if it has none
  revision_text: Text,
  revision: Revision,
  words: List<Text>,        // Each date, with any time, is a word of its own.
  word_starts: List<Size>,  // where the name's own words start
  extension: Text,
}

// Up to this many letters belong to the number that they touch, as in "HX4471A".
const max_code_letters = 3

// These are a common way to hide a file, so they stay at a name's start, ahead of any tag.
pub const hiding_marks = ascii_set("._")

pub const capitals = ascii_set_where(byte => byte is 'A'..='Z')
pub const max_tag_letters = 3

pub fn parse(name: Str, is_folder: Bool) -> Name {
  claim result.extension.bytes == name.bytes[stem_size(name, is_folder)..]

  claim if revision_mark(name.bytes[..stem_size(name, is_folder)]) is some(mark) {
    result.revision == mark.revision
      and result.revision_text.bytes == name.bytes[mark.start..mark.end]
  } else {
    result.revision is :unmarked
  }

  (stem, extension) = split_extension(name, is_folder)
  mark = revision_mark(stem) else return without_marks(stem, [], extension)
  rest = without_marks(stem, [mark], extension)
  Name { ..rest, revision_text: stem[mark.start..mark.end], revision: mark.revision }
}

// Reads a file's name without what may be a suggested tag, such as the "BA_" of ".BA_4471_cope.nc".
// Letters that belong to its pattern number or revision stay, as in "PN_12" and "REV_B_4471".
pub fn parse_untagged(name: Str) -> Name {
  whole = parse(name, false)
  start = name.skip(0, hiding_marks)
  end = name.skip(start, capitals)
  if not (1 <= end - start <= max_tag_letters and name[end..].starts_with("_")) { return whole }

  rest = parse(name[..start] + name[end..], false)
  if rest.pattern == whole.pattern and rest.revision == whole.revision { rest } else { whole }
}

// Turns the marks into separators, so that all else keeps its place.
pub fn blanked(stem: [u8], marks: [Mark]) -> Text {
  var bytes = copy stem
  for mark in marks { bytes[mark.start..mark.end].fill('_') }
  bytes.into_text() else panic("a stem is text, and a mark is ASCII")
}

pub fn name_of(entry: Entry) -> Name { parse(entry.name, entry.is_folder()) }

// Reads the name as if it had no revision, and none of these marks.
pub fn without_marks(stem: [u8], marks: [Mark], extension: Str) -> Name {
  without_revision(blanked(stem, marks), stem, extension, timed_dates(stem))
}

// A time is part of its date only after a pattern number, since "20261102_1030_cope" may be of
// pattern 1030. A mark such as "V4471" counts as one.
fn timed_dates(stem: [u8]) -> List<TimedDate> {
  if stem.count(byte => byte.is_digit()) < min_timed_digits { return [] }

  marks = find_marks(stem)
  find_timed_dates(blanked(stem, marks)).filter(timed => {
    rest = blanked(stem, marks.filter(mark => not may_be_code(stem, mark)))
    0 < without_revision(rest[..timed.date_end], stem, "", []).pattern_end <= timed.start
  })
}

// `stem` is the start of `written`, or all of it, with marks blanked out.
pub fn without_revision(stem: Str, written: [u8], extension: Str, timed: [TimedDate]) -> Name {
  words = words_of(stem, timed)
  word_starts = starts_of(words, stem)
  var name = Name {
    pattern: "",
    pattern_end: 0,
    revision_text: "",
    revision: :unmarked,
    words,
    word_starts,
    extension,
  }

  if name.pattern_candidates(written).min_by(at => doubts(name.words[at])) is some(best) {
    name.pattern_end = name.word_end(best)
    name.pattern = name.words.remove(best)
    _ = name.word_starts.remove(best)
  }

  name.make_numbers_whole(written)
  name
}

// Gives back the signs, points and commas that were taken for separators.
fn Name.make_numbers_whole(edit self, written: [u8]) {
  for at in reverse 0..@words.size {
    if @follows_decimal_comma(at, written) {
      decimals = @words.remove(at)
      _ = @word_starts.remove(at)
      @words[at - 1].add(",{decimals}")
    } else if @sign_of(at, written) is some(sign) {
      @words[at].insert(0, sign)
      @word_starts[at] -= sign.size
    }
  }
}

fn Name.sign_of(self, at: Size, written: [u8]) -> Text? {
  sign = try sign_before(written, @word_starts[at])
  if is_date(@words[at]) { none } else { sign }
}

// Returns the "-", "." or "-." that's between "_" or a space and a digit at this position.
pub fn sign_before(text: [u8], at: Size) -> Text? {
  if text[at..] is not ['0'..='9', ..] { return none }
  match text[..at] {
    [.., '_' | ' ', '-'] => "-"
    [.., '_' | ' ', '.'] => "."
    [.., '_' | ' ', '-', '.'] => "-."
    else => none
  }
}

fn Name.follows_decimal_comma(self, at: Size, written: [u8]) -> Bool {
  0 < at < @words.size
    and @word_starts[at] == @word_end(at - 1) + 1
    and written[@word_end(at - 1) - 1..] is ['0'..='9', ',', '0'..='9', ..]
    and not is_date(@words[at - 1])
    and not is_date(@words[at])
}

fn starts_of(words: [Text], stem: Str) -> List<Size> {
  var starts = List<Size>(), end = 0
  for word in words {
    start = stem.skip(end, separators)
    starts.push(start)
    end = start + word.size
  }

  starts
}

pub fn Name.word_end(self, at: Size) -> Size { @word_starts[at] + @words[at].size }

// Each of these dates is one word, with its time.
fn words_of(stem: Str, timed: [TimedDate]) -> List<Text> {
  if timed.is_empty() { return with_dates_apart(split_words(stem)) }

  var rest = copy stem.bytes
  for date in timed { rest[date.start..date.end].fill('_') }
  var words = with_dates_apart(split_words(rest.utf8() else panic("a date is ASCII")))

  var at = 0, start = stem.skip(0, separators)
  for date in timed {
    while start < date.start {
      start = stem.skip(start + words[at].size, separators)
      at += 1
    }

    words.insert(at, stem[date.start..date.end])
  }

  words
}

fn split_words(stem: Str) -> List<Text> {
  var words = List<Text>(), start = 0, date_end = 0
  for at, byte in stem.bytes {
    if at < date_end { continue }  // No word starts inside a date.
    date_end = at + (date_at(stem, at) else 0)

    (word, rest) = (stem.bytes[start..at], stem.bytes[at..])
    if separators.has(byte) {
      if joins(word, rest) { continue }
      words.push(stem[start..at])
      start = at + 1
    } else if starts_word(word, rest) {
      words.push(stem[start..at])
      start = at
    }
  }

  words.push(stem[start..])
  words.filter(word => not word.is_empty())
}

fn with_dates_apart(take words: List<Text>) -> List<Text> {
  if words.all(word => word.size <= min_date_size) { return words }

  has_pattern = words.flat_map(word => split_at_dates(word)).any(word => may_be_pattern(word))
  words.flat_map(word => {
    parts = split_at_dates(word)
    if is_date_like_pattern(parts, has_pattern) { [word] } else { parts }
  })
}

// "P20260301" is a pattern number. With no other beside it, so is "HX-20260301" or "pattern
// 20260301".
fn is_date_like_pattern(parts: [Text], has_other_pattern: Bool) -> Bool {
  [code, number] = parts else return false
  is_one_number = number.bytes.all(byte => byte.is_digit())
  if has_other_pattern {
    is_one_number and is_pattern_prefix(code) and code.size <= max_code_letters
  } else {
    is_pattern_prefix(code) or (is_one_number and code.bytes.all(byte => byte is 'A'..='Z'))
  }
}

// Whether the separator that begins `rest` is inside a word, as in "4471-02", "HX-4471" or "PN 12".
fn joins(word: [u8], rest: [u8]) -> Bool {
  if rest is not [separator, '0'..='9', ..] { return false }
  last = word.last() else return false
  if last.is_digit() { return separator is '-' | '.' }

  is_code = word.size <= max_code_letters and word.all(byte => byte is 'A'..='Z')
  is_pattern_prefix(word) or (is_code and separator == '-')
}

// Whether `rest` starts a word with no separator, as it does three times in "PumpHousing4471cope".
fn starts_word(word: [u8], rest: [u8]) -> Bool {
  last = word.last() else return false
  if is_letter(last) and is_letter(rest[0]) { return not continues_word(last, rest[0]) }

  (is_letter(last) and is_long_word(word) and not is_pattern_prefix(word) and is_long_number(rest))
    or (last.is_digit() and main_digits(word).size >= min_pattern_digits and is_long_word(rest))
}

fn is_long_word(text: [u8]) -> Bool {
  text.size > max_code_letters and text[..max_code_letters + 1].all(byte => is_letter(byte))
}

fn is_long_number(text: [u8]) -> Bool { text.skip(0, digit_bytes) >= min_pattern_digits }

// Returns their positions. A short number after a word such as "V4471LH" isn't one, though that
// word seems to have a unit.
fn Name.pattern_candidates(self, written: [u8]) -> List<Size> {
  var found = List<Size>(), follows_code = false
  for at, word in @words {
    if not may_be_pattern(word) or @is_part_of_size(at, written) { continue }
    if not (follows_code and is_short_number(word)) { found.push(at) }
    follows_code = follows_code or has_long_code_at(word, 0)
  }

  found
}

// The 1 of "1,5mm" and the "125in" of "_.125in" are no pattern numbers, as the 4471 of "4471,5" is.
fn Name.is_part_of_size(self, at: Size, written: [u8]) -> Bool {
  is_in_decimal = @sign_of(at, written)?.ends_with(".") == true
    or @follows_decimal_comma(at, written)
    or @follows_decimal_comma(at + 1, written)
  is_in_decimal and (is_short_number(@words[at]) or has_unit(@words[at]))
}

// Whether the word at this position may be part of a revision that isn't read, as both words of
// "rev_III" are, and as "REVIII" is. `written` is what this name was read from.
pub fn Name.may_be_revision(self, at: Size, written: Str) -> Bool {
  if letter_runs(@words[at]).any(run => is_marker_word(run) or starts_with_rev(run)) { return true }

  // The marker may be joined to the pattern number, as in "4001rev_III".
  follows_marker(@words[at], @pattern, written)
    or (at > 0 and follows_marker(@words[at], @words[at - 1], written))
}

fn starts_with_rev(word: [u8]) -> Bool { word.first_items(3).equals_no_case_ascii("rev") }

fn follows_marker(word: Str, other: Str, written: Str) -> Bool {
  letter_runs(other).last() is some(run)
    and is_marker_word(run)
    and written.split_in(separators).list().join("").bytes.contains(concat([run, word]))
}

fn letter_runs(word: [u8]) -> List<[u8]> { word.split_where(byte => not is_letter(byte)) }

// The words that aren't dates, in the form in which they're compared.
pub fn Name.word_keys(self) -> List<Text> {
  @words.filter_map(word => if is_date(word) { none } else { some(unicode.name_key(word)) })
}

// What all the jobs of one pattern have in common.
pub fn Name.pattern_key(self) -> Text? {
  if @pattern.is_empty() { none } else { number_key(@pattern) }
}

// What the ways to write one pattern number have in common. This tells "4471-01" from "4471-02".
pub fn Name.whole_pattern_key(self) -> NaturalKey? {
  if @pattern.is_empty() { return none }
  number = unicode.name_key(without_prefix(@pattern))
  number.split_in(separators).list().flat_map(part => natural_key(part))
}
