// Ways to reword the names of one pattern, so that what tells them apart comes first.
import unicode
import ./differences { Piece, Role, Subject }
import ./terms { reading_of }
import ./tree { Entry, split_extension }

// In order of preference.
pub type Style =
  | words_first            // cope_r9_4471_pump
  | revision_first         // r9_cope_4471_pump
  | closest_words_first    // lh_impeller, where only "lh" tells it from a look-alike
  | revision_then_closest  // r9_lh_impeller
  | date_first             // 20261102_cope_r9_4471_pump
  | pattern_first          // 4471_1200_r9_pump, where 1200 in front would be read as the pattern
  | shared_revision_first  // r10_cope_4471_pump, where all are at r10, but it would be cut short
  | tail_first             // 20_4471_r9_operation20, where the difference ends a long word

pub type Draft { pieces: List<Piece>, extension: Text }

pub fn as_written(name: Str) -> Draft {
  Draft { pieces: [Piece { text: name, role: :word, lacked_by: :look_alike }], extension: "" }
}

// Moves the pattern number to the front, and leaves the rest of the name in its old order.
pub fn with_pattern_first(entry: Entry) -> Text {
  reading = reading_of(entry)
  name = reading.name
  start = name.pattern_end - name.pattern.size
  if start == 0 { return entry.name }

  (stem, extension) = split_extension(entry.name, entry.is_folder())
  parts = [
    name.pattern[..],
    reading.trimmed(0, start),
    reading.trimmed(name.pattern_end, stem.size),
  ]
  parts.filter(part => not part.is_empty()).join("_") + extension
}

pub fn Draft.text(self) -> Text { @pieces.map(piece => piece.text).join("_") + @extension }

// A word with a digit, or a very short one, may be a pattern number or a revision in a form that
// wasn't recognized, as the B in "4471_cope_B" is.
fn is_spare(piece: Piece) -> Bool {
  piece.role is :word
    and piece.lacked_by is :nobody
    and not piece.must_stay
    and piece.text.size > 2
    and not piece.text.bytes.any(byte => byte.is_digit())
}

// Returns false if there's no word to spare.
pub fn Draft.drop_last_word(edit self) -> Bool {
  at = @pieces.find_last_where(piece => is_spare(piece)) else return false
  if @pieces.size == 1 { return false }
  _ = @pieces.remove(at)
  true
}

fn leads(style: Style, piece: Piece) -> Bool {
  piece.is_distinguishing() or match style {
    :shared_revision_first => piece.role is :revision
    :pattern_first => piece.role is :pattern
    :closest_words_first | :revision_then_closest => piece.lacked_by is :fellow_folder
    else => false
  }
}

// Where a piece goes among those that lead.
table place(style: Style, role: Role) -> Int {
  _           | :pattern  => 0
  :revision_first or :shared_revision_first or :revision_then_closest | :revision => 1
  :date_first | :date     => 1
  _           | :word     => 2
  _           | :revision => 3
  _           | :date     => 4
}

// Returns a draft for each of a pattern's subjects.
pub fn reword(subjects: [Subject], style: Style) -> List<Draft> {
  // These are the same for the whole pattern, so two words never swap places between its names.
  var closest = Set<Text>()
  if style is :closest_words_first | :revision_then_closest {
    for subject in subjects {
      for piece in subject.pieces {
        if piece.lacked_by is :look_alike { closest.add(unicode.name_key(piece.text)) }
      }
    }
  }

  only_tails_lead = style is :tail_first and subjects.all(subject => tail_says_all(subject))
  subjects.map(subject => {
    var pieces = copy subject.pieces
    pieces.sort_by(piece => {
      if only_tails_lead or not leads(style, piece) { return (true, 0, false) }
      is_closest = not closest.is_empty() and closest.has(unicode.name_key(piece.text))
      (false, place(style, piece.role), not is_closest)
    })

    wants_tail = only_tails_lead or (style is :tail_first and not tail_is_placed(subject))
    if wants_tail and not subject.tail.is_empty() {
      pieces.insert(0, Piece { text: subject.tail, role: :word, lacked_by: :look_alike })
    }

    Draft { pieces, extension: subject.extension }
  })
}

fn tail_says_all(subject: Subject) -> Bool {
  subject.pieces.all(piece => {
    not piece.is_distinguishing()
      or (not subject.tail.is_empty() and piece.text.ends_with(subject.tail))
  })
}

// A whole part, or the revision, has its place in the pattern's order, and mustn't jump ahead of
// it.
fn tail_is_placed(subject: Subject) -> Bool {
  subject.pieces.any(piece => {
    piece.text == subject.tail or (piece.role is :revision and piece.text.contains(subject.tail))
  })
}
