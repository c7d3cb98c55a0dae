// Finds the revision in a name, and says which of two is the later.
import ./dates { date_at }
import ./numbers { Digits, digit_bytes, is_greater, natural_key, value }

pub type Revision =
  | unmarked
  | numbered(number: Digits, minor: Text)  // In "2.10" and "2b", the minor part follows the 2.
  | lettered(capitals: Text, minor: Text)

// Whether this revision has a greater number than the other, or the other is unmarked.
pub spec fn Revision.outnumbers(self, other: Revision) -> Bool {
  self is :numbered(a, _)
    and (other is :unmarked or (other is :numbered(b, _) and value(a) > value(b)))
}

// Returns none for a letter against a number, since shops differ over which series comes first.
pub fn Revision.is_later_than(self, other: Revision) -> Bool? {
  // Revision ten is later than revision nine, and so on for any two numbers.
  claim if self is :numbered(a, _) and other is :numbered(b, _) and value(a) != value(b) {
    result == (value(a) > value(b))
  }

  // An unmarked name is the oldest, and only a letter and a number have no order.
  claim if self is :unmarked or other is :unmarked { result == (self is not :unmarked) }
  claim (result is none)
    == ((self, other) is (:numbered(_, _), :lettered(_, _)) | (:lettered(_, _), :numbered(_, _)))

  match (self, other) {
    (:unmarked, _) => false
    (_, :unmarked) => true
    (:numbered(a, a_minor), :numbered(b, b_minor)) =>
      is_greater(a, b) or (not is_greater(b, a) and natural_key(a_minor) > natural_key(b_minor))
    (:lettered(a, a_minor), :lettered(b, b_minor)) =>
      (a.size, a, natural_key(a_minor)) > (b.size, b, natural_key(b_minor))
    (:numbered(_, _), :lettered(_, _)) | (:lettered(_, _), :numbered(_, _)) => none
  }
}

pub const separators = ascii_set("_- .,#()[]")

// A name's revision is its strongest mark, since the R5 in "R5_ball_rev3" is a cutter's radius.
table Marker | strength: Int {
  revision   | 3
  rev        | 3
  version    | 2
  ver        | 2
  r          | 1
  v          | 0
}

const marker_initials =
  ascii_set_where(byte => Marker.all.any(marker => marker.name[0] == byte.lower_ascii()))

// A revision, and the bytes of the name that spell it. In "rev2b", the value is "2b".
pub data Mark { revision: Revision, start: Size, value_start: Size, end: Size, strength: Int }

// Of several marks that are equally strong, returns the last.
pub fn find_mark(stem: [u8]) -> Mark? {
  var marks = List<Mark>()
  for start in reverse 0..stem.size {
    if not marker_initials.has(stem[start]) { continue }
    if start > 0 and continues_word(stem[start - 1], stem[start]) { continue }
    marks.append(Marker.all.filter_map(marker => mark_at(stem, start, marker)))
  }

  marks.min_by(mark => -mark.strength)
}

// Every byte of a character outside ASCII counts as a letter.
pub fn is_letter(byte: u8) -> Bool { byte.is_letter() or byte > 127 }

// A capital after a small letter starts a new word, as in "copeRev3".
pub fn continues_word(previous: u8, next: u8) -> Bool {
  is_letter(previous) and is_letter(next) and not (previous is 'a'..='z' and next is 'A'..='Z')
}

fn mark_at(stem: [u8], start: Size, marker: Marker) -> Mark? {
  if not stem[start..].first_items(marker.name.size).equals_no_case_ascii(marker.name) {
    return none
  }

  // A lone letter has to touch its number, since the R in "arm_R_4471" is for right.
  var at = start + marker.name.size
  if marker.name.size > 1 { at = stem.skip(at, separators) }

  rest = stem[at..]
  (revision, size) = if marker is :rev | :revision {
    try (read_numbered(rest) else read_lettered(rest, stem[at - 1]))
  } else {
    try read_numbered(rest)
  }

  Mark { revision, start, value_start: at, end: at + size, strength: marker.strength }
}

// Reads "10", "2.10" or "2b" from the start of the text, and returns its size too.
fn read_numbered(text: [u8]) -> (Revision, Size)? {
  number_end = text.skip(0, digit_bytes)
  if number_end == 0 { return none }

  var end = number_end
  while text[end..] is ['.', '0'..='9', ..] and date_at(text, end + 1) is none {
    end = text.skip(end + 1, digit_bytes)
  }

  suffix = text[end..][..text[end..].find_in(separators) else (text.size - end)]
  if suffix is [letter] and letter.is_letter() { end += 1 }
  (:numbered(copy text[..number_end], text[number_end..end].utf8_lossy()), end)
}

const ascii_letters = ascii_set_where(byte => byte.is_letter())

// Reads "B", "B2" or "AB". Two letters must be capitals that start a word, to leave "REVEL" alone.
fn read_lettered(text: [u8], previous: u8) -> (Revision, Size)? {
  letters = text[..text.skip(0, ascii_letters)]
  is_pair = letters is ['A'..='Z', 'A'..='Z'] and not continues_word(previous, letters[0])
  if letters.size != 1 and not is_pair { return none }
  if text.get(letters.size) is some(next) and is_letter(next) { return none }

  is_dated = date_at(text, letters.size) is not none
  end = if is_dated { letters.size } else { text.skip(letters.size, digit_bytes) }
  (:lettered(letters.upper_ascii().utf8_lossy(), text[letters.size..end].utf8_lossy()), end)
}
