// A plain model of how a row is drawn. It knows which byte of the name each character came from.
import unicode
import ./machines { ExtensionStyle, Machine }
import ./model_names { Stem }

pub type Columns = Int where 4 <= it <= 32

pub table CutMark | text: Str {
  absent          | ""
  tilde           | "~"
  numbered        | "~1"
  dots            | "..."
}

pub data Display {
  columns: Columns,
  cut_mark: CutMark,
  extension_style: ExtensionStyle,
  upper_case: Bool,
  ascii_only: Bool,
}

pub fn Display.machine(self, name: Str) -> Machine {
  Machine {
    name,
    columns: @columns,
    cut_mark: @cut_mark.text,
    extension_style: @extension_style,
    upper_case: @upper_case,
    ascii_only: @ascii_only,
  }
}

fn Display.drawn(self, text: Str) -> Text {
  plain = text.char_list().map(char => if @ascii_only and Int(char) > 127 { "?" } else { "{char}" })
  if @upper_case { unicode.upper(plain.join("")) } else { plain.join("") }
}

fn Display.width(self, text: Str) -> Int {
  @drawn(text).char_list().sum(char => if char is '鋳' | '型' { 2 } else { 1 })
}

// The row shows the first `shown_bytes` of its name.
pub data Row { text: Text, shown_bytes: Int }

fn Display.fitted(self, text: Str, room: Int) -> Row {
  mark = if @width(text) > room { @cut_mark.text } else { "" }
  var start: Text = text
  while @width(start) + mark.size > room { _ = start.pop() }
  Row { text: @drawn(start) + mark, shown_bytes: start.size }
}

// The extension has its dot, and is empty for a folder.
pub fn Display.row(self, name: Str, extension: Str) -> Row {
  stem = name.trim_suffix(extension)
  if @extension_style is :kept and extension.size + @cut_mark.text.size < @columns {
    row = @fitted(stem, @columns - extension.size)
    return Row { ..row, text: (row.text + @drawn(extension)).trim_end() }
  }

  row = @fitted(if @extension_style is :dropped { stem } else { name }, @columns)
  Row { ..row, text: row.text.trim_end() }
}

// Where each copy of a part ends in the name.
fn ends_of(part: Str, name: Str) -> List<Int> {
  var ends = List<Int>()
  for end in 0..=name.size {
    if not part.is_empty() and name.bytes[..end].ends_with(part) { ends.push(end) }
  }

  ends
}

// The name is the stem's own, or one that was suggested for it.
pub fn Row.cuts_revision(self, name: Str, stem: Stem) -> Bool {
  size = stem.meaning.issue.text.size
  ends_of(stem.revision(), name).any(end => end - size < @shown_bytes < end)
}

pub fn Row.shows_pattern(self, name: Str, stem: Stem) -> Bool {
  ends_of(stem.pattern(), name).any(end => end <= @shown_bytes)
}
