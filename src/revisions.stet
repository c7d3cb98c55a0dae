// Finds the revision in a name, and says which of two is the later.
import ./dates { date_at }
import ./numbers { Digits, digit_bytes, is_greater, natural_key, value }

pub type Revision =
  | unmarked
  | numbered(number: Digits, minor: Text)  // In "2.10" and "2b", the minor part follows the 2.
  | lettered(capitals: Text, minor: Text)

// Whether this revision has a greater number than the other, or the other is unmarked.
pub spec fn Revision.outnumbers(self, other: Revision) -> Bool {
  self is :numbered(a, _)
    and (other is :unmarked or (other is :numbered(b, _) and value(a) > value(b)))
}

// Returns none for a letter against a number, since shops differ over which series comes first.
pub fn Revision.is_later_than(self, other: Revision) -> Bool? {
  // Revision ten is later than revision nine, and so on for any two numbers.
  claim if self is :numbered(a, _) and other is :numbered(b, _) and value(a) != value(b) {
    result == (value(a) > value(b))
  }

  // An unmarked name is the oldest, and only a letter and a number have no order.
  claim if self is :unmarked or other is :unmarked { result == (self is not :unmarked) }
  claim (result is none)
    == ((self, other) is (:numbered(_, _), :lettered(_, _)) | (:lettered(_, _), :numbered(_, _)))

  match (self, other) {
    (:unmarked, _) => false
    (_, :unmarked) => true
    (:numbered(a, a_minor), :numbered(b, b_minor)) =>
      is_greater(a, b) or (not is_greater(b, a) and natural_key(a_minor) > natural_key(b_minor))
    (:lettered(a, a_minor), :lettered(b, b_minor)) =>
      (a.size, a, natural_key(a_minor)) > (b.size, b, natural_key(b_minor))
    (:numbered(_, _), :lettered(_, _)) | (:lettered(_, _), :numbered(_, _)) => none
  }
}

pub const separators = ascii_set("_- .,#()[]")

// A name's revision is its strongest mark, since the R5 in "R5_ball_rev3" is a cutter's radius.
table Marker | strength: Int {
  revision   | 3
  rev        | 3
  version    | 2
  ver        | 2
  r          | 1
  v          | 0
}

// Whether this is "rev", "revision", "ver" or "version", in any case.
pub fn is_marker_word(word: [u8]) -> Bool {
  word.size > 1 and Marker.all.any(marker => word.equals_no_case_ascii(marker.name))
}

const marker_initials =
  ascii_set_where(byte => Marker.all.any(marker => marker.name[0] == byte.lower_ascii()))

// A revision, and the bytes of the name that spell it. In "rev2b", the value is "2b".
pub data Mark { revision: Revision, start: Size, value_start: Size, end: Size, strength: Int }

// Whether the text starts with this revision's digits and letters, which take `size` bytes. A
// number is read to its last digit, so "10" is never read as one.
spec fn Revision.starts(self, text: [u8], size: Int) -> Bool {
  0 < size <= text.size
    and is_alphanumeric(text[0])
    and is_alphanumeric(text[size - 1])
    and match self {
      :unmarked => false
      :numbered(number, minor) => not number.is_empty()
        and number == text[..text.skip(0, digit_bytes)]
        and number + minor.bytes == text[..size]
      :lettered(capitals, minor) =>
        capitals.bytes + minor.bytes == text[..size].map(byte => byte.upper_ascii())
    }
}

pub spec fn is_alphanumeric(byte: u8) -> Bool { byte.is_digit() or byte.is_letter() }

// The mark starts with an R or a V, and has no digit before its value.
pub spec fn Mark.is_written_in(self, stem: [u8]) -> Bool {
  opaque
  @start < @value_start < @end <= stem.size
    and stem[@start] is 'r' | 'R' | 'v' | 'V'
    and (every at in @start..@value_start { not stem[at].is_digit() })
    and @revision.starts(stem[@value_start..], @end - @value_start)
}

// Whether the marker is here, in either case, with a digit straight after it.
spec fn has_number_after(marker: Marker, stem: [u8], start: Int) -> Bool {
  end = start + marker.name.size
  0 <= start
    and end < stem.size
    and stem[start..end].equals_no_case_ascii(marker.name)
    and stem[end].is_digit()
}

spec fn is_marked_word(marker: Marker, stem: [u8], start: Int) -> Bool {
  has_number_after(marker, stem, start) and (start == 0 or not is_letter(stem[start - 1]))
}

// Whether this is the mark of the word that starts here, and takes in all of its number.
spec fn Mark.is_of_word(self, marker: Marker, stem: [u8], start: Int) -> Bool {
  @strength == marker.strength
    and @start == start
    and @value_start == start + marker.name.size
    and @end >= stem.skip(@value_start, digit_bytes)
}

// Whether this position is between two digits of a word such as "r10" or "rev10". One letter with
// more than three digits doesn't count, since "V4471" may be a pattern number.
pub spec fn splits_marked_number(stem: [u8], at: Int) -> Bool {
  any start in 0..stem.size {
    any marker: Marker {
      digits = start + marker.name.size
      is_marked_word(marker, stem, start)
        and digits < at < stem.skip(digits, digit_bytes)
        and (marker.name.size > 1 or stem.skip(digits, digit_bytes) - digits <= 3)
    }
  }
}

// Of several marks that are equally strong, returns the last.
pub fn find_mark(stem: [u8]) -> Mark? {
  claim if result is some(mark) { mark.is_written_in(stem) }

  // A word such as "r10" or "rev10" is passed over only for a mark that's at least as strong.
  claim every start in 0..stem.size {
    every marker: Marker {
      if is_marked_word(marker, stem, start) {
        result is some(mark) and mark.strength >= marker.strength
      }
    }
  }

  strongest(find_marks(stem))
}

pub fn strongest(marks: [Mark]) -> Mark? { marks.min_by(mark => -mark.strength) }

// Returns all that could be the name's revision, from its end to its start.
pub fn find_marks(stem: [u8]) -> List<Mark> {
  claim every mark in result { mark.is_written_in(stem) }
  claim every start in 0..stem.size {
    every marker: Marker {
      not is_marked_word(marker, stem, start)
        or any mark in result { mark.is_of_word(marker, stem, start) }
    }
  }

  var marks = List<Mark>()
  for start in reverse 0..stem.size {
    invariant every at in start..stem.size {
      every marker: Marker {
        not is_marked_word(marker, stem, at)
          or any mark in marks { mark.is_of_word(marker, stem, at) }
      }
    }

    if not marker_initials.has(stem[start]) { continue }
    if start > 0 and continues_word(stem[start - 1], stem[start]) { continue }
    marks.append(Marker.all.filter_map(marker => mark_at(stem, start, marker)))
  }

  marks
}

// Every byte of a character outside ASCII counts as a letter.
pub fn is_letter(byte: u8) -> Bool { byte.is_letter() or byte > 127 }

// A capital after a small letter starts a new word, as in "copeRev3".
pub fn continues_word(previous: u8, next: u8) -> Bool {
  is_letter(previous) and is_letter(next) and not (previous is 'a'..='z' and next is 'A'..='Z')
}

fn mark_at(stem: [u8], start: Size, marker: Marker) -> Mark? {
  claim if result is some(mark) {
    mark.is_written_in(stem) and mark.strength == marker.strength
  }

  claim if has_number_after(marker, stem, start) {
    result is some(mark) and mark.is_of_word(marker, stem, start)
  }

  if not stem[start..].first_items(marker.name.size).equals_no_case_ascii(marker.name) {
    return none
  }

  // A lone letter has to touch its number, since the R in "arm_R_4471" is for right.
  var at = start + marker.name.size
  if marker.name.size > 1 { at = stem.skip(at, separators) }

  rest = stem[at..]
  (revision, size) = if marker is :rev | :revision {
    try (read_numbered(rest) else read_lettered(rest))
  } else {
    try read_numbered(rest)
  }

  Mark { revision, start, value_start: at, end: at + size, strength: marker.strength }
}

// Reads "10", "2.10" or "2b" from the start of the text, and returns its size too.
fn read_numbered(text: [u8]) -> (Revision, Size)? {
  claim if result is some((revision, size)) { revision.starts(text, size) }
  claim (result is not none) == (text is ['0'..='9', ..])

  number_end = text.skip(0, digit_bytes)
  if number_end == 0 { return none }

  var end = number_end
  while text[end..] is ['.', '0'..='9', ..] and date_at(text, end + 1) is none {
    invariant number_end <= end <= text.size and text[end - 1].is_digit()
    invariant every byte in text[number_end..end] { byte < 128 }

    end = text.skip(end + 1, digit_bytes)
  }

  suffix = text[end..][..text[end..].find_in(separators) else (text.size - end)]
  if suffix is [letter] and letter.is_letter() { end += 1 }
  (:numbered(copy text[..number_end], text[number_end..end].utf8_lossy()), end)
}

const ascii_letters = ascii_set_where(byte => byte.is_letter())

// Reads "B", "B2" or "AB", in any case.
fn read_lettered(text: [u8]) -> (Revision, Size)? {
  claim if result is some((revision, size)) { revision.starts(text, size) }

  letters = text[..text.skip(0, ascii_letters)]
  if letters.size is not 1 | 2 { return none }
  if text.get(letters.size) is some(next) and is_letter(next) { return none }

  is_dated = date_at(text, letters.size) is not none
  end = if is_dated { letters.size } else { text.skip(letters.size, digit_bytes) }
  (:lettered(letters.upper_ascii().utf8_lossy(), text[letters.size..end].utf8_lossy()), end)
}
