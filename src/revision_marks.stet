// Chooses which of a name's marks is its revision. One such as "V4471" may be its pattern number.
import ./dates { date_at }
import ./names { parse_outside_marks }
import ./patterns {
  has_long_code_at, is_short_number, may_be_pattern, min_pattern_digits, significant_digits,
}
import ./revisions { Mark, find_mark, find_marks, splits_marked_number, strongest }
import ./tokens { pattern_before }
import ./tree { Entry, split_extension, stem_size }

// Finds the mark that's read as the name's revision.
pub fn revision_mark(stem: [u8]) -> Mark? {
  claim if result is some(mark) { mark.is_written_in(stem) and find_marks(stem).has(mark) }

  // It's the strongest, unless that's one letter and a number of 100 or more.
  claim result == find_mark(stem) or (find_mark(stem) is some(best) and has_hundreds(stem, best))

  // Even then, no other mark is lost.
  claim result is not none or every mark in find_marks(stem) { has_hundreds(stem, mark) }

  best = try find_mark(stem)
  if not may_be_code(stem, best) { return best }

  others = find_marks(stem).filter(mark => mark != best)
  marks = [best] + others.filter(mark => not may_be_code(stem, mark))
  if has_other_pattern(stem, best, marks) { best } else { strongest(others) }
}

spec fn has_hundreds(stem: [u8], mark: Mark) -> Bool {
  text = stem[mark.start + 1..mark.end]
  text[text.skip(0, "0")..] is ['1'..='9', '0'..='9', '0'..='9', ..]
}

// With no other number beside it, "V4471" is a pattern. "r010" and "v20260301" never are.
pub fn may_be_code(stem: [u8], mark: Mark) -> Bool {
  revision_text = stem[mark.start..mark.end]
  significant_digits(revision_text, 1) >= min_pattern_digits and date_at(revision_text, 1) is none
}

// Whether a number outside `marks` stops `code` being the pattern number. The 1 of "V4471_cope_1"
// doesn't.
fn has_other_pattern(stem: [u8], code: Mark, marks: [Mark]) -> Bool {
  rest = parse_outside_marks(stem, marks, "")
  if rest.pattern.is_empty() { return false }
  if not has_long_code_at(stem, code.start) { return true }

  pattern_before(stem, marks, code.start) is not none
    or (rest.words + [rest.pattern]).any(word => may_be_pattern(word) and not is_short_number(word))
}

// Returns the revision's mark, and any other that may be the real one, from the name's start on.
// An operator goes by the "r10" of "4471_r10_R5", whichever is read as the revision here.
pub fn possible_revisions(stem: [u8]) -> List<Mark> {
  claim every mark in result { mark.is_written_in(stem) }
  claim revision_mark(stem) is not some(chosen) or result.has(chosen)
  claim every at: Int {
    not splits_marked_number(stem, at) or any mark in result { mark.value_start < at < mark.end }
  }

  marks = find_marks(stem).reversed()
  marks.filter(mark => not has_long_code_at(stem, mark.start) or revision_mark(stem) == mark)
}

pub fn marks_of(entry: Entry) -> List<Mark> {
  claim result == possible_revisions(entry.name.bytes[..stem_size(entry.name, entry.is_folder())])

  possible_revisions(split_extension(entry.name, entry.is_folder()).0)
}
