// A tag is the capitals that a suggestion puts in front of a name as a last resort, such as the
// "BA" of "BA_4471_cope.nc". This module makes tags, and recognizes them in names that were given
// earlier.
//
// A shop's own word, such as "LH", looks just like a tag, so recognizing one is a guess. There are
// two ways to guess, since a mistake costs `survey` and `apply` different things:
// - `survey` would raise a false alarm by dropping too much. So `parse_untagged` drops only a tag
//   of the usual length, and nothing else.
// - `apply` would bring out an old revision by dropping too little. So `without_tag_or_tail` drops
//   all that a suggestion could have put in front, including a tag that has grown.
import ./names { Name, parse }
import ./revisions { separators }
import ./tokens { sign_before }

// These can't be mistaken for a digit, or for the start of a pattern number or a revision.
pub const tag_letters = "ABCDEFGHJKLMNSTUWXYZ"

const capitals = ascii_set_where(byte => byte is 'A'..='Z')

// A longer word isn't taken for a tag, unless it may have grown from one.
const max_tag_size = 3

// These are a common way to hide a file, so they stay at a name's start, ahead of any tag.
const hiding_marks = ascii_set("._")

// The point of "_.25in" belongs to its number, so it isn't among them.
pub fn hiding_marks_of(name: Str) -> Str {
  end = name.skip(0, hiding_marks)
  name[..end].trim_suffix(sign_before(name, end) else "")
}

// Counts A to Z, then AA, BA and so on, since a screen shows the first letter best.
pub fn nth_tag(number: Int) -> Text {
  var tag = "", left = number
  while left >= 0 {
    tag.push(tag_letters[left % tag_letters.size])
    left = left / tag_letters.size - 1
  }

  tag
}

// A tag grows by repeating its first letter.
pub fn grown_tag(take tag: Text) -> Text {
  tag.push(tag[0])
  tag
}

// Reads a file's name without its tag, for `survey`. Capitals that belong to its pattern number or
// revision stay, as in "PN_12" and "REV_B_4471".
pub fn parse_untagged(name: Str) -> Name {
  whole = parse(name, false)
  start = name.skip(0, hiding_marks)
  end = name.skip(start, capitals)
  if not (1 <= end - start <= max_tag_size and name[end..].starts_with("_")) { return whole }

  rest = parse(name[..start] + name[end..], false)
  if rest.pattern == whole.pattern and rest.revision == whole.revision { rest } else { whole }
}

// Drops a name's tag, and then any tails, for `apply`. A tail is the end of a later word, which a
// suggestion has copied to the front. `written` is what the name was read from.
pub fn without_tag_or_tail(name: Name, written: Str) -> Name {
  var count = 0, end = 0
  while count < name.words.size and name.word_starts[count] <= written.skip(end, separators) {
    end = name.word_end(count)
    (word, rest) = (name.words[count], written[end..])
    is_tag = count == 0 and may_be_grown_tag(word) and rest.starts_with("_")
    if not is_tag and not may_be_tail(word, rest) { break }
    count += 1
  }

  Name { ..name, words: copy name.words[count..], word_starts: copy name.word_starts[count..] }
}

// Whether it's a tag of the usual length, with any number of repeats of its first letter.
fn may_be_grown_tag(word: [u8]) -> Bool {
  word.skip(0, capitals) == word.size
    and word[min(max_tag_size, word.size)..].all(letter => letter == word[0])
}

// Whether this ends a word of the text. A tail never starts partway through a run of digits.
fn may_be_tail(ending: Str, text: Str) -> Bool {
  for end in ending.size..=text.size {
    if not text.bytes[..end].ends_with(ending) { continue }
    is_last = end == text.size or separators.has(text[end])
    splits_digits = ending[0].is_digit() and text.bytes[..end - ending.size] is [.., '0'..='9']
    if is_last and not splits_digits { return true }
  }

  false
}
