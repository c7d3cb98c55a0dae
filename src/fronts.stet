// Recognizes what a suggestion may have put in front of a name: letters, a copy, or both.
import ./names { Name, capitals, max_tag_letters }
import ./revisions { separators }

// `written` is what the name was read from.
pub fn without_front(name: Name, written: Str) -> Name {
  var count = 0, end = 0
  while count < name.words.size and name.word_starts[count] <= written.skip(end, separators) {
    end = name.word_end(count)
    (word, rest) = (name.words[count], written[end..])
    is_tag = count == 0 and may_be_tag(word) and rest.starts_with("_")
    if not is_tag and not ends_a_word(word, rest) { break }
    count += 1
  }

  Name { ..name, words: copy name.words[count..], word_starts: copy name.word_starts[count..] }
}

// A tag grows by repeating its first letter.
fn may_be_tag(word: [u8]) -> Bool {
  word.skip(0, capitals) == word.size
    and word[min(max_tag_letters, word.size)..].all(letter => letter == word[0])
}

// A copy never starts partway through a run of digits.
fn ends_a_word(ending: Str, text: Str) -> Bool {
  for end in ending.size..=text.size {
    if not text.bytes[..end].ends_with(ending) { continue }
    is_last = end == text.size or separators.has(text[end])
    splits_digits = ending[0].is_digit() and text.bytes[..end - ending.size] is [.., '0'..='9']
    if is_last and not splits_digits { return true }
  }

  false
}
