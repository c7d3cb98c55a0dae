// Decides whether the rows that look alike hold the same thing.
import ./tree { Entry, Tree }

pub type Digest = [u8; 32]

// A file behind a row. Its path is the row's, followed by `suffix`.
pub data Part { suffix: Text, size: Int }

// What's known of a row's contents. A field is none if it couldn't all be found out.
pub data Contents { parts: List<Part>?, digests: List<Digest>? }

pub type Likeness = different | unknown | identical

// A file's row stands for that file, and a folder's for every cutting file below it.
pub fn parts_of(jobs: Tree, path: Str, entry: Entry) -> List<Part>? {
  var parts = List<Part>(), waiting: List<(Text, Entry)> = [("", entry)]
  while waiting.pop() is some((suffix, next)) {
    match next.kind {
      :file(size) => parts.push(Part { suffix, size })
      :folder => for inner in try jobs.folders.get(path + suffix) {
        if inner.is_work { waiting.push(("{suffix}/{inner.name}", inner)) }
      }
      :folder_link | :unknown => return none
    }
  }

  parts.sorted_by(part => part.suffix)
}

spec fn are_known_to_differ(a: Contents, b: Contents) -> Bool {
  (a.parts is not none and b.parts is not none and a.parts != b.parts)
    or (a.digests is not none and b.digests is not none and a.digests != b.digests)
}

pub fn compare(rows: [Contents]) -> Likeness {
  // Rows are never called identical unless all of them were read, and match.
  claim if result is :identical {
    every a in rows {
      a.digests is not none and every b in rows { a.digests == b.digests }
    }
  }

  // A row that can't be read doesn't hide a difference between two others.
  claim (result is :different) == any a in rows {
    any b in rows { are_known_to_differ(a, b) }
  }

  claim if result is :unknown {
    any row in rows { row.digests is none }
  }

  if rows.first_where(row => row.parts is not none) is some(first)
      and rows.any(row => row.parts is not none and row.parts != first.parts) {
    return :different
  }

  if rows.first_where(row => row.digests is not none) is some(first)
      and rows.any(row => row.digests is not none and row.digests != first.digests) {
    return :different
  }

  if rows.any(row => row.digests is none) { :unknown } else { :identical }
}
