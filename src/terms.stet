// Groups a name's words into the terms that a suggestion may move or drop. A number stays with the
// word before it, since that says what it measures.
import unicode
import ./dates { is_date }
import ./names { Name, parse }
import ./revisions { is_letter, separators }
import ./tree { Entry }

// The name's words from `first` to `last`, with all that's written between them.
pub data Term { text: Text, start: Size, first: Size, last: Size }

pub fn Term.end(self) -> Size { @start + @text.size }

pub fn Term.has_number(self) -> Bool {
  @text.bytes.any(byte => byte.is_digit()) and not is_date(@text)
}

pub data Reading { written: Text, name: Name, terms: List<Term> }

pub fn Reading.new(written: Str, is_folder: Bool) -> Reading {
  name = parse(written, is_folder)
  var terms = List<Term>(), first = 0
  for at in 1..=name.words.size {
    if at < name.words.size and is_labeled(written, name, at) { continue }
    terms.push(term_of(written, name, first, at - 1))
    first = at
  }

  Reading { written, name, terms }
}

pub fn reading_of(entry: Entry) -> Reading { Reading(entry.name, entry.is_folder()) }

// All that a number may start with. This takes in more than `sign_before` in tokens.stet, which
// says what a word is. "+", "±" and "−" aren't separators, so they're in their words already. And a
// sign that's seen here only keeps a new name from parting a number, so a doubtful one counts too.
const signs: List<Text> = ["-", "+", "±", "−"]

fn starts_with_number(text: Str) -> Bool {
  unsigned = text[signs.first_where(sign => text.starts_with(sign))?.size else 0..]
  unsigned.trim_prefix(".").bytes is ['0'..='9', ..]
}

// Whether this word starts with a number, and no pattern number or revision is before it.
fn is_labeled(written: Str, name: Name, at: Size) -> Bool {
  start = name.word_starts[at]
  starts_with_number(written[start..])
    and written.skip(name.word_end(at - 1), separators) >= start
    and not is_date(name.words[at - 1])
    and not is_date(name.words[at])
}

fn term_of(written: Str, name: Name, first: Size, last: Size) -> Term {
  start = name.word_starts[first]
  Term { text: with_brackets_closed(written, start, name.word_end(last)), start, first, last }
}

// Returns this part of the name. "ball (6" goes on to "ball (6)".
fn with_brackets_closed(written: Str, start: Size, end: Size) -> Str {
  text = written[start..end]
  is_open = match written.get(end) {
    some(')') => text.count("(") > text.count(")")
    some(']') => text.count("[") > text.count("]")
    else => false
  }

  if is_open { written[start..end + 1] } else { text }
}

// Returns where a copy of the rest of the word at this position starts and ends. It takes in the
// numbers that stay with that word. It has all of a decimal, and is empty if it would lose a sign.
pub fn Reading.rest_from(self, position: Size) -> (Size, Size) {
  var start = position
  while @splits_number(start) { start -= 1 }

  end = start + (@written[start..].find_in(separators) else (@written.size - start))
  if start == end or @follows_sign(start) { return (start, start) }
  if @term_around(end) is some(term) {
    return (start, start + with_brackets_closed(@written, start, @name.word_end(term.last)).size)
  }

  (start, if @splits_number(end) { @name.pattern_end } else { end })
}

// The term that has characters on both sides of this position, unless it's a date.
fn Reading.term_around(self, at: Size) -> read Term? {
  @terms.first_where(term => term.start < at < term.end() and not is_date(term.text))
}

fn Reading.is_inside_part(self, at: Size) -> Bool {
  @name.pattern_end - @name.pattern.size < at < @name.pattern_end or @term_around(at) is not none
}

fn Reading.splits_number(self, at: Size) -> Bool {
  @is_inside_part(at) and match @written.bytes[..at] {
    [.., '0'..='9'] => @written.bytes[at..] is ['0'..='9', ..] | ['.' | ',', '0'..='9', ..]
    [.., '0'..='9', '.' | ','] => @written[at].is_digit()
    else => false
  }
}

// Whether a number starts here, after what may be its sign or its point. "op-10" has neither.
fn Reading.follows_sign(self, at: Size) -> Bool {
  if not @is_inside_part(at) or not starts_with_number(@written[at..]) { return false }
  before = @written[..at]
  if before.bytes is [.., previous, '-'] {
    return not is_letter(previous) and not previous.is_digit()
  }

  before.ends_with(".") or signs.any(sign => before.ends_with(sign))
}

// Returns this part of the name, without any separators at its ends that are part of no term.
pub fn Reading.trimmed(self, start: Size, end: Size) -> Str {
  var from = start, to = end
  while from < to and @is_gap(from) { from += 1 }
  while from < to and @is_gap(to - 1) { to -= 1 }
  @written[from..to]
}

fn Reading.is_gap(self, at: Size) -> Bool {
  separators.has(@written[at]) and not @terms.any(term => term.start <= at < term.end())
}

fn Reading.keys_with(self, take texts: List<Text>) -> List<Text> {
  parts = texts + [@name.pattern, @name.revision_text]
  parts.filter(part => not part.is_empty()).map(part => unicode.name_key(part))
}

// The pattern number, the revision and the terms, in the form in which they're compared.
pub fn Reading.part_keys(self) -> List<Text> { @keys_with(@terms.map(term => term.text)) }

pub fn Reading.sorted_keys(self) -> List<Text> { @part_keys().sorted() }

// The terms that aren't dates, in their order.
pub fn Reading.word_order(self) -> List<Text> {
  @terms.filter(term => not is_date(term.text)).map(term => unicode.name_key(term.text))
}

// Each run of words within a term. A number that had no word before it may have one in a new name,
// so two old terms may be one there.
pub fn Reading.runs(self) -> List<Text> {
  var runs = List<Text>()
  for term in @terms {
    for first in term.first..=term.last {
      for last in first..=term.last { runs.push(term_of(@written, @name, first, last).text) }
    }
  }

  runs
}

// The parts that an older name may have had, and this one keeps.
pub fn Reading.kept_keys(self) -> List<Text> { @keys_with(@runs()) }
