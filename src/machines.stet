// The shop's description of its machines, and what one machine does with one name.
import glob
import json { Json }
import unicode
import ./tree { Entry, split_extension, stem_size }
import ./widths { has_only_plain_bytes, is_plain, truncate, width }

pub type Positive = Int where it >= 1

// "" stands for files that have no extension.
pub type Extension = Text where not it.has('.'), "must be written without a dot"

// The order of a picker's rows. `disk` is the order in which the folder stores its names.
pub type Order = name | natural | newest | oldest | disk

// Whether an extension is cut off with the rest of a name, kept at the row's end, or never shown.
pub type ExtensionStyle = cut | kept | dropped

pub data Machine {
  name: Text,
  columns: Positive,
  cut_mark: Text = "",
  extension_style: ExtensionStyle = :cut,
  upper_case: Bool = false,
  ascii_only: Bool = false,
  extensions: List<Extension>? = none,
  hide: List<Text> = [],
  max_name_length: Positive? = none,
  max_file_bytes: Positive? = none,
  max_rows: Positive? = none,
  order: Order = :name,
  folders_first: Bool = true,
}
  where not name.is_blank(), "a machine needs a name",
    width(cut_mark) < columns, "cut_mark leaves no room for a name"

pub data Shop {
  cutting_extensions: List<Extension>,
  sheet_extensions: List<Extension> = [],
  machines: List<Machine>,
}
  where not cutting_extensions.is_empty(), "list at least one of cutting_extensions",
    not sheet_extensions.any(extension => is_among(extension, cutting_extensions)),
    "an extension is in both cutting_extensions and sheet_extensions",
    not machines.is_empty(), "describe at least one machine",
    has_distinct_names(machines), "two machines have the same name"

pub Shop is Json

fn has_distinct_names(machines: [Machine]) -> Bool {
  Set.of(machines.map(machine => machine.name)).size == machines.size
}

pub fn has_extension(name: Str, extensions: [Extension]) -> Bool {
  is_among(split_extension(name, false).1.trim_prefix("."), extensions)
}

fn is_among(own: Str, extensions: [Extension]) -> Bool {
  extensions.any(extension => unicode.equals_no_case(extension, own))
}

pub spec fn Machine.draws_plainly(self, name: [u8]) -> Bool {
  is_plain(name) and is_plain(@cut_mark)
}

spec fn Machine.cased(self, text: [u8]) -> [u8] {
  claim result.size == text.size
  claim every at, byte in text {
    result[at] == if @upper_case { byte.upper_ascii() } else { byte }
  }

  text.map(byte => if @upper_case { byte.upper_ascii() } else { byte })
}

// How much of a plain name has to fit at the start of its row, and how much is kept for the end.
spec fn Machine.portions(self, name: [u8], is_folder: Bool) -> (Int, Int) {
  stem = stem_size(name, is_folder)
  extension = name.size - stem
  if @extension_style is :kept and extension + @cut_mark.size < @columns {
    return (stem, extension)
  }

  (if @extension_style is :dropped { stem } else { name.size }, 0)
}

// How many of a plain name's first characters its row shows.
pub spec fn Machine.shown_size(self, name: [u8], is_folder: Bool) -> Int {
  (start, end) = @portions(name, is_folder)
  if start + end <= @columns { start } else { max(@columns - end - @cut_mark.size, 0) }
}

// The start of the name, the mark if that was cut, and any extension that's kept.
pub spec fn Machine.plain_row(self, name: [u8], is_folder: Bool) -> [u8] {
  (start, end) = @portions(name, is_folder)
  shown = @shown_size(name, is_folder)
  mark = if shown < start { @cut_mark.bytes } else { [] }
  @cased(name)[..shown] + mark + @cased(name)[name.size - end..]
}

// Returns the text with the characters that this machine would draw.
fn Machine.draw(self, text: Str) -> Text {
  claim if is_plain(text) { result.bytes == @cased(text) }

  if not has_only_plain_bytes(text) { return @draw_any(text) }
  if @upper_case { text.upper_ascii() } else { copy text }
}

fn Machine.draw_any(self, text: Str) -> Text {
  var drawn = ""
  for char in unicode.nfc(text).chars {
    if char.is_unsafe_to_print() or (@ascii_only and Int(char) > 127) {
      drawn.push('?')
    } else if not unicode.is_default_ignorable(char) {
      plain = if unicode.category(char) is :space_separator { ' ' } else { char }
      drawn.push_char(if @upper_case { unicode.upper_char(plain) } else { plain })
    }
  }

  drawn
}

// Returns the text of the row that stands for this name.
pub fn Machine.label(self, name: Str, is_folder: Bool) -> Text {
  claim if @draws_plainly(name) { result.bytes == @plain_row(name, is_folder).trim_end() }

  drawn = @draw(name)
  (stem, extension) = split_extension(drawn, is_folder)
  room = @columns - width(extension)
  row = match @extension_style {
    :kept if room > width(@cut_mark) => truncate(stem, room, @cut_mark) + extension
    :cut | :kept => truncate(drawn, @columns, @cut_mark)
    :dropped => truncate(stem, @columns, @cut_mark)
  }

  row.trim_end()  // Nobody can see a space at the end of a row.
}

// Whether the name's row has room for all of its first `size` bytes.
pub fn Machine.shows_start(self, name: Str, is_folder: Bool, size: Size) -> Bool {
  claim if @draws_plainly(name) and size <= @shown_size(name, is_folder) { result }

  // If it says so, each of those characters is in its place in the row.
  claim if @draws_plainly(name) and result {
    every at in 0..size {
      name[at] == ' ' or @plain_row(name, is_folder).get(at) == @cased(name)[at]
    }
  }

  @label(name, is_folder).starts_with(@draw(name[..size]).trim_end())
}

// All that an operator sees of an entry. A picker marks its folders, so none looks like a file.
pub fn Machine.row(self, entry: Entry) -> (Bool, Text) {
  (entry.is_folder(), @label(entry.name, entry.is_folder()))
}

// Why a picker leaves an entry out, however much room it has.
pub type Filter = extension | pattern(Text) | file_size(limit: Int) | name_length(limit: Int)

// The name's length is tested last, so that answer means that a shorter name would be listed.
pub fn Machine.filter(self, entry: Entry) -> Filter? {
  if not entry.is_folder()
      and @extensions is some(listed)
      and not has_extension(entry.name, listed) {
    return :extension
  }

  for pattern in @hide {
    if glob.matches_wildcard(unicode.lower(pattern), unicode.lower(entry.name)) {
      return :pattern(pattern)
    }
  }

  if @max_file_bytes is some(limit) and entry.kind is :file(size) and size > limit {
    return :file_size(limit)
  }

  if @max_name_length is some(limit) and entry.name.char_count() > limit {
    return :name_length(limit)
  }

  none
}

// Whether the entry would be listed, given a short enough name and room for its row.
pub fn Machine.could_list(self, entry: Entry) -> Bool {
  @filter(entry) is none | some(:name_length(_))
}
