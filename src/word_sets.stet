// Finds the sets of words that have only certain words, without looking through them all.

// Each set is filed under one of its words, or under none if it's empty.
pub type WordSets {
  pub readonly all: Set<List<Text>> = Set(),
  by_word: Map<Text?, List<List<Text>>> = Map(),
}
  claim every words in @all {
    is_filed(words, none, @by_word) or any word in words { is_filed(words, word, @by_word) }
  }

spec fn is_filed(words: List<Text>, word: Text?, by_word: Map<Text?, List<List<Text>>>) -> Bool {
  by_word.get(word) is some(sets) and sets.has(words)
}

pub fn WordSets.new() -> WordSets { WordSets {} }

pub fn WordSets.add(edit self, words: List<Text>) {
  claim @all.has(words) and every other in old @all { @all.has(other) }

  if not @all.add(words) { return }
  rarest: Text? = words.min_by(word => @by_word.get(word)?.size else 0)
  @by_word.get_or_insert(rarest, []).push(words)
}

pub spec fn has_only(words: [Text], allowed: Set<Text>) -> Bool {
  opaque
  every word in words { allowed.has(word) }
}

// Returns the sets that have no word but these.
pub fn WordSets.within(self, allowed: Set<Text>) -> List<List<Text>> {
  claim every words in result { has_only(words, allowed) }
  claim every words in @all { result.has(words) or not has_only(words, allowed) }

  var found = @filed_within(none, allowed)
  for word in allowed {
    invariant every words in @all {
      found.has(words)
        or not has_only(words, allowed)
        or any other in words { _rest.has(other) and is_filed(words, other, @by_word) }
    }

    found.append(@filed_within(word, allowed))
  }

  found
}

fn WordSets.filed_within(self, key: Text?, allowed: Set<Text>) -> List<List<Text>> {
  claim every words: List<Text> {
    result.has(words) == (is_filed(words, key, @by_word) and has_only(words, allowed))
  }

  sets = @by_word.get(key) else return []
  sets.filter(words => words.all(word => allowed.has(word)))
}

test "it finds each set that has only the allowed words, once" (picks: List<List<u8>>, mask: u8) {
  all = Set.of(picks.map(pick => pick.map(number => "{number % 8}"))).keys()
  allowed = Set.of(List.filled_by(8, at => if ((mask >> at) & 1) == 1 { "{at}" } else { "x" }))
  var sets = WordSets()
  for words in all + all { sets.add(words) }

  expect sets.within(allowed).sorted()
    == all.filter(words => allowed.has_all(Set.of(words))).sorted()
}
