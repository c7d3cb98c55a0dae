// Ways to reword a group of look-alike names, so that what tells them apart comes first.
import unicode
import ./names { Name, parse }
import ./revisions { separators }
import ./tree { Entry }

// In order of preference.
pub type Style =
  | words_first     // cope_r9_4471_pump
  | revision_first  // r9_cope_4471_pump
  | rarest_first    // for a large group, where several names share each difference
  | pattern_first   // 4471_1200_r9_pump, where 1200 in front would be read as the pattern number
  | tail_first      // 20_4471_r9_operation20, where the difference is at the end of a long word

type Role = pattern | revision | word

data Piece { text: Text, role: Role }

pub type Draft { pieces: List<Piece>, extension: Text }

pub fn Draft.text(self) -> Text { @pieces.map(piece => piece.text).join("_") + @extension }

// A word with a digit, or a very short one, may be a pattern number or a revision in a form that
// wasn't recognized, as the B in "4471_cope_B" is.
fn Piece.is_spare(self) -> Bool {
  @role is :word and @text.size > 2 and not @text.bytes.any(byte => byte.is_digit())
}

// Returns false if there's no word to spare.
pub fn Draft.drop_last_word(edit self) -> Bool {
  at = @pieces.find_last_where(piece => piece.is_spare()) else return false
  if @pieces.size == 1 { return false }
  _ = @pieces.remove(at)
  true
}

fn draft_of(name: Name) -> Draft {
  var pieces: List<Piece> = [
    Piece { text: name.pattern, role: :pattern },
    Piece { text: name.revision_text, role: :revision },
  ]

  for text in name.words { pieces.push(Piece { text, role: :word }) }
  Draft { pieces: pieces.filter(piece => not piece.text.is_empty()), extension: name.extension }
}

// Where a piece that tells names apart goes among others that do.
table place(style: Style, role: Role) -> Int {
  :rarest_first   | _         => 0
  _               | :pattern  => 0
  :revision_first | :revision => 1
  _               | :word     => 2
  _               | :revision => 3
}

// Returns a draft for each entry of the group.
pub fn reword(group: [Entry], style: Style) -> List<Draft> {
  var drafts = group.map(entry => draft_of(parse(entry.name, entry.is_folder())))
  if style is :tail_first {
    for at, text in differing_tails(group) {
      if not text.is_empty() { drafts[at].pieces.insert(0, Piece { text, role: :word }) }
    }

    return drafts
  }

  var holders = Map<Text, Int>()
  for draft in drafts {
    for key in Set.of(draft.pieces.map(piece => unicode.name_key(piece.text))) {
      holders.increment(key)
    }
  }

  for edit draft in drafts {
    draft.pieces.sort_by(piece => {
      count = holders.get(unicode.name_key(piece.text)) else panic("every piece was counted")
      leads = count < group.size or (style is :pattern_first and piece.role is :pattern)
      if leads { (0, place(style, piece.role), count) } else { (1, 0, 0) }
    })
  }

  drafts
}

// For each name, the rest of the word in which the names first differ. A number stays whole.
fn differing_tails(group: [Entry]) -> List<Text> {
  var start = 0
  for (at, char) in unicode.char_indices(group[0].name) {
    end = at + char.utf8_size()
    if not group.all(entry => entry.name.starts_with(group[0].name[..end])) { break }
    if not char.is_digit() { start = end }
  }

  group.map(entry => {
    tail = entry.name[start..]
    copy tail[..tail.find_in(separators) else tail.size]
  })
}
