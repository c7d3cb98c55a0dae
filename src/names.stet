// Takes a name apart into its pattern number, its revision and the words that describe it.
import unicode
import ./dates { is_date }
import ./numbers { NaturalKey, natural_key }
import ./patterns { find_pattern, number_key, without_prefix }
import ./revision_marks { revision_mark }
import ./revisions { Mark, Revision, is_letter, is_marker_word, separators }
import ./tokens { tokens_of }
import ./tree { Entry, split_extension, stem_size }

// The texts are as the name writes them, and are empty for a part that it lacks.
pub data Name {
  pattern: Text = "",
  pattern_end: Size = 0,  // where the pattern number ends, or 0 if there's none
  revision_text: Text = "",
  revision: Revision = :unmarked,
  words: List<Text> = [],  // Each date, with any time, is a word of its own.
  word_starts: List<Size> = [],
  extension: Text,
}

pub fn parse(name: Str, is_folder: Bool) -> Name {
  claim result.extension.bytes == name.bytes[stem_size(name, is_folder)..]

  claim if revision_mark(name.bytes[..stem_size(name, is_folder)]) is some(mark) {
    result.revision == mark.revision
      and result.revision_text.bytes == name.bytes[mark.start..mark.end]
  } else {
    result.revision is :unmarked
  }

  (stem, extension) = split_extension(name, is_folder)
  mark = revision_mark(stem) else return parse_outside_marks(stem, [], extension)
  rest = parse_outside_marks(stem, [mark], extension)
  Name { ..rest, revision_text: stem[mark.start..mark.end], revision: mark.revision }
}

pub fn name_of(entry: Entry) -> Name { parse(entry.name, entry.is_folder()) }

// Reads all of a name but these marks, so the result has no revision.
pub fn parse_outside_marks(stem: [u8], marks: [Mark], extension: Str) -> Name {
  tokens = tokens_of(stem, marks)
  pattern_at = find_pattern(tokens)
  var name = Name { extension }
  for at, token in take tokens {
    // The pattern number takes no sign, and no comma joins it to a word.
    if at == pattern_at {
      name.pattern_end = token.end()
      name.pattern = take token.text
    } else if token.joint is :decimal_comma and at - 1 != pattern_at {
      name.words[name.words.size - 1].add(",{token.text}")
    } else if token.joint is :sign(sign) {
      name.word_starts.push(token.start - sign.size)
      name.words.push(sign + token.text)
    } else {
      name.word_starts.push(token.start)
      name.words.push(take token.text)
    }
  }

  name
}

pub fn Name.word_end(self, at: Size) -> Size { @word_starts[at] + @words[at].size }

// Whether the word at this position may be part of a revision that isn't read, as both words of
// "rev_III" are, and as "REVIII" is. `written` is what this name was read from.
pub fn Name.may_be_revision(self, at: Size, written: Str) -> Bool {
  if letter_runs(@words[at]).any(run => is_marker_word(run) or starts_with_rev(run)) { return true }

  // The marker may be joined to the pattern number, as in "4001rev_III".
  follows_marker(@words[at], @pattern, written)
    or (at > 0 and follows_marker(@words[at], @words[at - 1], written))
}

fn starts_with_rev(word: [u8]) -> Bool { word.first_items(3).equals_no_case_ascii("rev") }

fn follows_marker(word: Str, other: Str, written: Str) -> Bool {
  letter_runs(other).last() is some(run)
    and is_marker_word(run)
    and written.split_in(separators).list().join("").bytes.contains(concat([run, word]))
}

fn letter_runs(word: [u8]) -> List<[u8]> { word.split_where(byte => not is_letter(byte)) }

// The words that aren't dates, in the form in which they're compared.
pub fn Name.word_keys(self) -> List<Text> {
  @words.filter_map(word => if is_date(word) { none } else { some(unicode.name_key(word)) })
}

// What all the jobs of one pattern have in common.
pub fn Name.pattern_key(self) -> Text? {
  if @pattern.is_empty() { none } else { number_key(@pattern) }
}

// What the ways to write one pattern number have in common. This tells "4471-01" from "4471-02".
pub fn Name.whole_pattern_key(self) -> NaturalKey? {
  if @pattern.is_empty() { return none }
  number = unicode.name_key(without_prefix(@pattern))
  number.split_in(separators).list().flat_map(part => natural_key(part))
}
