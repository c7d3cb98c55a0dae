// Decides whether the rows that look alike hold the same thing.
import ./tree { Entry, Tree }

pub type Digest = [u8; 32]

// A file behind a row. Its path is the row's, followed by `suffix`.
pub data Part { suffix: Text, size: Int }

// What's known of a row's contents. A field is none if it couldn't all be found out.
pub data Contents { parts: List<Part>?, digests: List<Digest>? }

pub type Comparison = different | unknown | identical

// A file's row stands for that file, and a folder's for every cutting file below it.
pub fn parts_of(jobs: Tree, path: Str, entry: Entry) -> List<Part>? {
  claim if entry.kind is :file(size) {
    result is some([part]) and part == Part { suffix: "", size }
  }

  var parts = List<Part>(), waiting: List<(Text, Entry)> = [("", entry)]
  while waiting.pop() is some((suffix, next)) {
    match next.kind {
      :file(size) => parts.push(Part { suffix, size })
      :folder => for inner in try jobs.folders.get(path + suffix) {
        if inner.may_hold_work() { waiting.push(("{suffix}/{inner.name}", inner)) }
      }
      :folder_link | :unknown => return none
    }
  }

  parts.sorted_by(part => part.suffix)
}

// Returns none unless every part was read.
fn digests_of(path: Str, parts: [Part], known: Map<Text, Digest>) -> List<Digest>? {
  claim (result is not none) == every part in parts { known.has(path + part.suffix) }
  claim if result is some(digests) {
    digests.size == parts.size
      and every at, part in parts { known.get(path + part.suffix) == digests[at] }
  }

  var digests = List<Digest>()
  for part in parts { digests.push(try known.get(path + part.suffix)) }
  digests
}

// `known` has the digest of each file that was read.
pub fn Contents.new(path: Str, parts: List<Part>?, known: Map<Text, Digest>) -> Contents {
  Contents { parts, digests: if parts is some(all) { digests_of(path, all, known) } else { none } }
}

pub spec fn are_known_to_differ(a: Contents, b: Contents) -> Bool {
  (a.parts is not none and b.parts is not none and a.parts != b.parts)
    or (a.digests is not none and b.digests is not none and a.digests != b.digests)
}

// For two files, that comes down to their sizes and their own digests.
pub proof fn files_differ_by_size_or_digest(
  jobs: Tree,
  known: Map<Text, Digest>,
  paths: (Text, Text),
  files: (Entry, Entry),
) {
  require files.0.kind is :file(_), files.1.kind is :file(_)

  claim if Contents(paths.0, parts_of(jobs, paths.0, files.0), known) returns a
      and Contents(paths.1, parts_of(jobs, paths.1, files.1), known) returns b {
    are_read = known.has(paths.0) and known.has(paths.1)
    are_read == (a.digests is not none and b.digests is not none)
      and are_known_to_differ(a, b)
        == (files.0.kind != files.1.kind or (are_read and known.get(paths.0) != known.get(paths.1)))
  }
}

pub fn compare(rows: [Contents]) -> Comparison {
  // Rows are never called identical unless all of them were read, and match.
  claim if result is :identical {
    every a in rows {
      a.digests is not none and every b in rows { a.digests == b.digests }
    }
  }

  // A row that can't be read doesn't hide a difference between two others.
  claim (result is :different) == any a in rows {
    any b in rows { are_known_to_differ(a, b) }
  }

  claim if result is :unknown {
    any row in rows { row.digests is none }
  }

  if rows.first_where(row => row.parts is not none) is some(first)
      and rows.any(row => row.parts is not none and row.parts != first.parts) {
    return :different
  }

  if rows.first_where(row => row.digests is not none) is some(first)
      and rows.any(row => row.digests is not none and row.digests != first.digests) {
    return :different
  }

  if rows.any(row => row.digests is none) { :unknown } else { :identical }
}
