// Machines and entries for the other tests.
import ./machines { Machine }
import ./tree { Entry, Tree }

pub const mill = Machine { name: "mill", columns: 8 }

pub fn file(name: Str, size: Int = 1) -> Entry { Entry { name, kind: :file(size) } }

pub fn folder(name: Str) -> Entry { Entry { name, kind: :folder } }

// Builds a tree of cutting files, with the folders that their paths need.
pub fn tree_of(paths: [Str]) -> Tree {
  var jobs = Tree {}
  for path in paths {
    names = path.split('/').list()
    for depth, name in names {
      entry = if depth == names.size - 1 { file(name) } else { folder(name) }
      jobs.folders.get_or_insert(names[..depth].join("/"), []).push_unique(entry)
    }
  }

  jobs
}
