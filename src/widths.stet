// Measures text and cuts it to fit. A proof can't see how the package unicode does that, so plain
// text, which most names are, is handled here.
import unicode

// Printable ASCII, in which each byte takes one column.
pub spec fn is_plain(text: [u8]) -> Bool {
  every byte in text { byte is ' '..='~' }
}

pub fn has_only_plain_bytes(text: Str) -> Bool {
  claim result == is_plain(text)

  text.bytes.all(byte => byte is ' '..='~')
}

pub fn width(text: Str) -> Int {
  claim if is_plain(text) { result == text.size }

  if has_only_plain_bytes(text) { text.size } else { unicode.display_width(text) }
}

pub fn truncate(text: Str, columns: Int, mark: Str) -> Text {
  claim if is_plain(text) and is_plain(mark) and mark.size < columns {
    result.bytes
      == if text.size <= columns {
        text.bytes
      } else {
        text.bytes[..columns - mark.size] + mark.bytes
      }
  }

  if not (has_only_plain_bytes(text) and has_only_plain_bytes(mark) and mark.size < columns) {
    return unicode.truncate(text, columns, mark)
  }

  if text.size <= columns { copy text } else { text[..columns - mark.size] + mark }
}

test "plain text is measured and cut as any other is" (bytes: List<u8>, columns: u8) {
  text = bytes.map(byte => byte % 128).utf8_lossy()
  expect width(text) == unicode.display_width(text)

  plain = bytes.map(byte => 32 + byte % 95).utf8_lossy()
  for mark in ["", "~", " ..", "…"] {
    expect truncate(plain, columns % 16, mark) == unicode.truncate(plain, columns % 16, mark)
  }
}
