// What a name means once its folders have filled in what it leaves out, as in "4471/rev10/cope.nc".
// That's what decides whether two files are revisions of one job.
import unicode
import ./dates { date_key, is_date, is_year }
import ./names { Name, parse }
import ./patterns { number_key, without_prefix }
import ./revisions { Revision }

// The defaults are those of the tree's top, which has no name.
pub data FullName {
  pattern: Text = "",
  revision: Revision = :unmarked,
  words: List<Text> = [],
  dates: List<Text> = [],
  outer_patterns: List<Text> = [],  // the folders' numbers that aren't its own
}

pub fn FullName.of_folder(path: Str) -> FullName {
  var full = FullName {}
  for name in path.split('/') { full = full.below(parse(name, true)) }
  full
}

// Returns the full name of an entry of this folder.
pub fn FullName.below(self, take name: Name) -> FullName {
  var full = FullName { pattern: take name.pattern, revision: take name.revision }
  for word in take name.words {
    if is_date(word) { full.dates.push(word) } else { full.words.push(word) }
  }

  if full.revision is :unmarked { full.revision = copy @revision }
  if full.dates.is_empty() { full.dates = copy @dates }
  if full.pattern.is_empty() {
    full.pattern = @pattern
    full.outer_patterns = copy @outer_patterns
    full.words.extend(@words)
    return full
  }

  // "4471/op100.nc" and "5000/op100.nc" are two jobs, and "P4471/op100.nc" is the first.
  if @pattern_key() is some(key) and full.pattern_key() != key {
    full.outer_patterns.push(without_prefix(@pattern))
  }

  // That holds with "setup 1/" in between, too.
  full.outer_patterns.extend(@outer_patterns.filter(outer => rivals(outer, full.pattern)))
  full
}

// Whether an outer folder's number is another, that's as likely to be the pattern's as this one.
fn rivals(outer: Str, pattern: Str) -> Bool {
  (number, own) = (number_key(outer), number_key(pattern))
  number.size >= own.size and number != own and not is_year(number)
}

// What all the jobs of one pattern have in common.
pub fn FullName.pattern_key(self) -> Text? {
  if @pattern.is_empty() { none } else { number_key(@pattern) }
}

// The words, in the form in which they're compared.
pub fn FullName.word_keys(self) -> List<Text> { @words.map(word => unicode.name_key(word)) }

// What the revisions of one job have in common, whatever their dates and their words' case and
// order.
pub fn FullName.job_key(self) -> Text { "{@job_pattern()}/{@job_words().join("/")}" }

pub fn FullName.job_pattern(self) -> Text { unicode.name_key(without_prefix(@pattern)) }

pub fn FullName.job_words(self) -> List<Text> {
  (@word_keys() + @outer_patterns.map(number => unicode.name_key(number))).sorted()
}

// What names with the same dates have in common. It's empty for a name with none.
pub fn FullName.dates_key(self) -> Text { @dates.map(date => date_key(date)).sorted().join("/") }
