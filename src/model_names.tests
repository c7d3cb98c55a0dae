// Generated names for the tests. Each is known by how it was made, and nothing here parses one.
import unicode

pub table Pattern | digits: Str {
  absent          | ""
  pump            | "4471"
  valve           | "4472"
}

pub table Words | text: Str {
  cope          | "housing cope"
  core          | "housing core"
  cope_first    | "cope housing"
  short         | "cope"
  accented      | "gehäuse"
  like_accented | "gehöuse"
  wide          | "鋳型 cope"
}

pub type Series = unmarked | numbers | letters

// In one series, the higher rank is the later.
pub table Issue | text: Str | series: Series | rank: Int {
  absent        | ""        | :unmarked      | 0
  nine          | "9"       | :numbers       | 3
  ten           | "10"      | :numbers       | 4
  padded_nine   | "09"      | :numbers       | 3
  ten_b         | "10b"     | :numbers       | 5
  two_nine      | "2.9"     | :numbers       | 1
  two_ten       | "2.10"    | :numbers       | 2
  b             | "B"       | :letters       | 1
  b_two         | "B2"      | :letters       | 2
  double_a      | "AA"      | :letters       | 3
}

// Equal days are the same date.
pub table Date | text: Str    | day: Int {
  absent       | ""           | 0
  year_first   | "2026-11-02" | 1
  compact      | "20261102"   | 1
  year_last    | "2.11.2026"  | 2
}

pub table Prefix | text: Str {
  bare           | ""
  p              | "P"
  pn             | "PN-"
  pattern        | "pattern "
}

pub table Marker | text: Str   | takes_letters: Bool {
  r              | "r"         | false
  v              | "v"         | false
  version        | "version-"  | false
  rev            | "rev"       | true
  abbreviated    | "Rev. "     | true
  revision       | "revision_" | true
}

pub table Separator | text: Str {
  underscore        | "_"
  space             | " "
  hyphen            | "-"
}

pub type Layout = pattern_first | words_first | revision_first | date_first

// A way to write a name, which makes no difference to what it means.
pub data Spelling {
  prefix: Prefix,
  marker: Marker,
  separator: Separator,
  layout: Layout,
  shouts: Bool,
}

pub data Meaning { pattern: Pattern, words: Words, issue: Issue, date: Date }

pub data Stem { meaning: Meaning, spelling: Spelling }

// None for a letter against a number.
pub fn Issue.follows(self, other: Issue) -> Bool? {
  is_comparable = @series == other.series or @series is :unmarked or other.series is :unmarked
  if is_comparable { @rank > other.rank } else { none }
}

pub fn Stem.pattern(self) -> Text {
  if @meaning.pattern is :absent { "" } else { @spelling.prefix.text + @meaning.pattern.digits }
}

pub fn Stem.revision(self) -> Text {
  (issue, marker) = (@meaning.issue, @spelling.marker)
  if issue is :absent { return "" }
  (if issue.series is :letters and not marker.takes_letters { "rev" } else { marker.text })
    + issue.text
}

pub fn Stem.words(self) -> List<Text> {
  @meaning.words.text.words().map(word => {
    if @spelling.shouts { unicode.upper(word) } else { copy word }
  })
}

pub fn Stem.text(self) -> Text {
  separator = @spelling.separator.text
  (words, date) = (@words().join(separator), @meaning.date.text)
  parts: List<Text> = match @spelling.layout {
    :pattern_first => [@pattern(), words, @revision(), date]
    :words_first => [words, date, @pattern(), @revision()]
    :revision_first => [@revision(), @pattern(), date, words]
    :date_first => [date, @revision(), words, @pattern()]
  }

  parts.filter(part => not part.is_empty()).join(separator)
}
