// Finds a file that may be an older revision of a hidden one, among those that share its pattern
// number and are of other jobs.
import ./full_names { FullName }
import ./places { Place, Scope }
import ./screens { Screen }
import ./shortlists { Shortlists, ShownFile, latest_among, older_among }
import ./tags { parse_untagged }
import ./tree { join }
import ./word_sets { WordSets }

// Shown files, by their pattern and their words.
type ByWords {
  files: Shortlists<(Text, List<Text>)> = Shortlists(),
  words_by_pattern: Map<Text, WordSets> = Map(),
}

fn ByWords.add(edit self, pattern: Text, words: List<Text>, scopes: [Scope], file: ShownFile) {
  @files.add((pattern, words), scopes, file)
  @words_by_pattern.get_or_insert(pattern, WordSets()).add(words)
}

// The latest of the pattern's files that have no word but these.
fn ByWords.latest_within(self, pattern: Text, words: [Text], scopes: [Scope]) -> List<ShownFile> {
  sets = @words_by_pattern.get(pattern) else return []
  latest_among(
    sets.within(Set.of(words)).flat_map(fewer => @files.latest_of((pattern, fewer), scopes))
  )
}

// All the shown files that have a pattern number.
pub type PatternIndex {
  by_pattern: Shortlists<Text> = Shortlists(),
  by_words: ByWords = ByWords {},
}

pub fn PatternIndex.new() -> PatternIndex { PatternIndex {} }

pub fn PatternIndex.add(edit self, name: FullName, folder: Text, file: ShownFile) {
  pattern = name.pattern_key() else return
  scopes: List<Scope> = [:folder(folder), :tree]  // Nearness counts only within a job.
  @by_pattern.add(pattern, scopes, file)
  @by_words.add(pattern, name.word_keys(), scopes, file)
}

// A new revision may have been given other words, as in "4471_cope_fixed_r10". If some of the
// pattern's files have no word that it lacks, only they count, so that a current drag doesn't
// excuse an old cope.
pub fn PatternIndex.find_older(self, hidden: FullName, place: Place) -> Text? {
  pattern = try hidden.pattern_key()
  is_in_folder = @by_pattern.shows(pattern, :folder(place.folder))
  scopes = place.scopes(if is_in_folder { :own_folder } else { :tree })
  closest = @by_words.latest_within(pattern, hidden.word_keys(), scopes)
  counted = if closest.is_empty() { @by_pattern.latest_of(pattern, scopes) } else { closest }
  older_among(counted, hidden.revision)
}

// The files that show in one folder and have a pattern number, as they're read without their tags.
pub type UntaggedIndex { folder: FullName, scopes: List<Scope>, by_words: ByWords = ByWords {} }

// `folder` is the full name of the screen's folder.
pub fn UntaggedIndex.new(screen: Screen, folder: FullName) -> UntaggedIndex {
  var index = UntaggedIndex { folder, scopes: [:folder(screen.folder)] }
  for row, entry in screen.rows {
    if not entry.is_cutting_file() { continue }
    name = folder.below(parse_untagged(entry.name))
    pattern = name.pattern_key() else continue
    path = join(screen.folder, entry.name)
    file = ShownFile { path, revision: name.revision, position: (0, row) }
    index.by_words.add(pattern, name.word_keys().sorted(), index.scopes, file)
  }

  index
}

// Looks at the pattern's files that have the same words as the hidden one of this name, or failing
// those, no others.
pub fn UntaggedIndex.find_older(self, hidden_name: Str) -> Text? {
  hidden = @folder.below(parse_untagged(hidden_name))
  pattern = try hidden.pattern_key()
  words = hidden.word_keys().sorted()
  same = @by_words.files.latest_of((pattern, words), @scopes)
  counted = if same.is_empty() { @by_words.latest_within(pattern, words, @scopes) } else { same }
  older_among(counted, hidden.revision)
}
