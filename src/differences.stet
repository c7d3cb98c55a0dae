// Works out which parts of a troubled name tell it from the others in its folder.
import unicode
import ./dates { is_date }
import ./namings { Look, Naming, looks_of }
import ./revision_marks { marks_of }
import ./terms { Reading, reading_of }
import ./tree { Entry }
import ./troubles { Troubles }

pub type Role = pattern | revision | word | date

// The first of these that lacks a part of a name. The files and folders are those of its pattern.
// Another pattern in the folder counts only for the pattern number.
pub type LackedBy = other_pattern | look_alike | cutting_file | fellow_folder | nobody

pub data Piece {
  text: Text,
  role: Role,
  lacked_by: LackedBy,
  // It may be a revision that isn't read, or only the order of the words tells two names apart.
  must_stay: Bool = false,
}

pub fn Piece.is_distinguishing(self) -> Bool {
  @lacked_by is :other_pattern | :look_alike | :cutting_file
}

// An entry that needs a new name.
pub data Subject {
  at: Int,
  pieces: List<Piece>,  // the pattern number, the revision, and then the rest as it was written
  extension: Text,
  old_looks: List<Look>,
  tail: Text,      // the rest of the term in which it first differs from its look-alikes
  may_stay: Bool,  // whether renaming its look-alikes would be enough
}

// What a name has in common with all of its look-alikes, on every machine.
data Overlap { reading: Reading, common: List<Text>, tail: Text = "" }

// Returns the subjects of each pattern. Names with no pattern number count as one pattern.
pub fn subjects_by_pattern(naming: Naming, troubles: Troubles) -> List<List<Subject>> {
  unable_to_stay = troubles.unable_to_stay()
  var by_pattern = Map<Text?, List<Subject>>()
  for at, overlap in overlaps(naming, troubles.groups) {
    if not naming.entries[at].is_work { continue }
    subject = subject_of(naming, at, overlap, may_stay: not unable_to_stay.has(at))
    by_pattern.get_or_insert(overlap.reading.name.pattern_key(), []).push(subject)
  }

  by_pattern.values()
}

fn overlaps(naming: Naming, groups: [List<Int>]) -> Map<Int, Overlap> {
  var found = Map<Int, Overlap>()
  for group in groups {
    readings = group.map(at => reading_of(naming.entries[at]))
    parts = readings.map(reading => reading.part_keys())
    common = parts[0].filter(part => parts.all(others => others.has(part)))
    tails = differing_tails(group.map(at => naming.entries[at]), readings)

    for member, at in group {
      edit overlap =
        found.get_or_insert(at, Overlap { reading: readings[member], common: parts[member] })
      overlap.common.retain(part => common.has(part))
      if group.size > 1 and overlap.tail.is_empty() { overlap.tail = tails[member] }
    }
  }

  found
}

fn subject_of(naming: Naming, at: Int, overlap: Overlap, may_stay: Bool) -> Subject {
  entry = naming.entries[at]
  name = overlap.reading.name
  in_every_file = naming.shared_parts.get((false, name.pattern_key()))
  in_every_fellow = naming.shared_parts.get((entry.is_folder(), name.pattern_key()))

  var parts: List<(Text, Role, Bool)> = [
    (name.pattern, :pattern, false),
    (name.revision_text, :revision, false),
  ]
  needs_every_word = naming.needs_every_word(at)
  for term in overlap.reading.terms {
    role: Role = if is_date(term.text) { :date } else { :word }
    parts.push((term.text, role, needs_every_word or name.may_be_revision(term.first, entry.name)))
  }

  pieces = parts.filter(((text, _, _)) => not text.is_empty()).map(((text, role, must_stay)) => {
    if role is :pattern and naming.is_mixed {
      return Piece { text, role, lacked_by: :other_pattern }
    }

    key = unicode.name_key(text)
    lacked_by = who_lacks(
      overlap.common.has(key),
      in_every_file?.has(key) != false,
      in_every_fellow?.has(key) != false,
    )

    Piece { text, role, lacked_by, must_stay }
  })

  Subject {
    at,
    pieces,
    extension: name.extension,
    old_looks: looks_of(naming.machines, entry.name, entry.is_folder()),
    tail: overlap.tail,
    may_stay,
  }
}

table who_lacks(in_every_look_alike: Bool, in_every_file: Bool, in_every_fellow: Bool) -> LackedBy {
  false | _     | _     => :look_alike
  _     | false | _     => :cutting_file
  _     | _     | false => :fellow_folder
  _     | _     | _     => :nobody
}

// For each name, the rest of the term in which the names first differ. A number stays whole.
fn differing_tails(entries: [Entry], readings: [Reading]) -> List<Text> {
  first = entries[0].name
  var start = 0
  for (at, char) in unicode.char_indices(first) {
    end = at + char.utf8_size()
    if not entries.all(entry => entry.name.starts_with(first[..end])) { break }
    if not char.is_digit() { start = end }
  }

  List.filled_by(entries.size, at => tail_from(entries[at], readings[at], start))
}

// A tail is copied to the front of a name. It has all of the revision's digits and letters, with no
// mark, or none of them, since the 9 of "r1.9" would seem later than the 1 of "r2.1".
fn tail_from(entry: Entry, reading: Reading, position: Size) -> Text {
  (start, word_end) = reading.rest_from(position)
  var end = word_end
  for mark in marks_of(entry) {
    is_whole_value = (start, end) == (mark.value_start, mark.end)
    if start < mark.end and not is_whole_value { end = mark.start.clamp(start, end) }
  }

  entry.name[start..end]
}
