// Says which folders are near a hidden file: those that have no word that its path lacks.
import ./names { parse }
import ./screens { Screen }
import ./word_sets { WordSets, has_only }

// The words of all the names in a folder's path. Pattern numbers, revisions and dates are left out.
pub fn folder_words(folder: Str) -> List<Text> {
  var words = List<Text>()
  for name in folder.split('/') { words.append(parse(name, true).word_keys()) }
  Set.of(words).into_list().sorted()
}

fn file_words(name: Str) -> List<Text> { parse(name, false).word_keys() }

// Whether the files in `other` are near the one that has this folder and name.
pub spec fn is_near(other: Text, folder: Text, name: Text) -> Bool {
  opaque
  every word in folder_words(other) { folder_words(folder).has(word) or file_words(name).has(word) }
}

// One folder, all those whose paths have just these words, or the whole tree.
pub type Scope = folder(Text) | worded(List<Text>) | tree

pub spec fn Scope.has(self, folder: Text) -> Bool {
  match self {
    :folder(path) => path == folder
    :worded(words) => words == folder_words(folder)
    :tree => true
  }
}

pub fn scopes_of(folder: Text) -> List<Scope> {
  claim every scope: Scope { result.has(scope) == scope.has(folder) }

  [:folder(folder), :worded(folder_words(folder)), :tree]
}

// How far from a hidden file to look. Each takes in the one before it.
pub type Reach = own_folder | near | tree

// Where a hidden file is.
pub data Place { folder: Text, near: List<Scope> }

pub fn Place.scopes(self, reach: Reach) -> List<Scope> {
  match reach {
    :own_folder => [:folder(@folder)]
    :near => @near
    :tree => [:tree]
  }
}

// Whether `near` takes in just the folders that are near the file of this name.
pub spec fn Place.is_of(self, name: Text, screens: [Screen]) -> Bool {
  opaque
  every screen in screens {
    is_near(screen.folder, @folder, name) == any scope in @near { scope.has(screen.folder) }
  }
}

pub spec fn has_words_of(sets: WordSets, screens: [Screen]) -> Bool {
  every screen in screens { sets.all.has(folder_words(screen.folder)) }
}

pub fn folder_words_on(screens: [Screen]) -> WordSets {
  claim has_words_of(result, screens)

  var sets = WordSets()
  for screen in screens { sets.add(folder_words(screen.folder)) }
  sets
}

// `sets` has the words of all the tree's folders, and `words` are this one's.
pub fn place_of(
  folder: Text,
  words: [Text],
  name: Text,
  sets: WordSets,
  screens: ProofOnly<[Screen]>,
) -> Place {
  proved require words == folder_words(folder) and has_words_of(sets, screens)
  claim result.folder == folder and result.is_of(name, screens)

  allowed = Set.of(words + file_words(name))
  prove every screen in screens {
    is_near(screen.folder, folder, name) == has_only(folder_words(screen.folder), allowed)
  }

  near = sets.within(allowed)
  Place { folder, near: near.map(others => Scope.worded(others)) }
}
