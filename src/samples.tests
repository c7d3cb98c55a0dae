// Machines and entries for the other tests.
import ./machines { Extension, Machine, Shop, has_extension }
import ./namings { Naming }
import ./suggestions { Advice, advise }
import ./tree { Entry, Tree }

pub const mill = Machine { name: "mill", columns: 8 }

pub fn shop_with(machines: [Machine], sheet_extensions: [Extension] = []) -> Shop {
  Shop { cutting_extensions: ["nc", "tap"], sheet_extensions, machines }
}

pub fn file(name: Str, size: Int = 1) -> Entry { Entry { name, kind: :file(size) } }

pub fn folder(name: Str) -> Entry { Entry { name, kind: :folder } }

// Builds a tree of cutting files, with the folders that their paths need.
pub fn tree_of(paths: [Str]) -> Tree {
  var jobs = Tree {}
  for path in paths {
    names = path.split('/').list()
    for depth, name in names {
      entry = if depth == names.size - 1 { file(name) } else { folder(name) }
      jobs.folders.get_or_insert(names[..depth].join("/"), []).push_unique(entry)
    }
  }

  jobs
}

// Likewise, but only .nc and .tap are cutting files.
pub fn shop_tree(paths: [Text]) -> Tree {
  var jobs = tree_of(paths.map(path => path[..]))
  for _, edit entries in jobs.folders {
    for edit entry in entries { entry.is_work = has_extension(entry.name, ["nc", "tap"]) }
  }

  jobs.mark_work_folders()
  jobs
}

// A folder whose names are fine gets advice with no suggestions here, so a test needn't branch.
pub fn advice_for(machines: [Machine], entries: [Entry]) -> Advice {
  // A shop's machines have distinct names, though those make no difference to its advice.
  shop = shop_with(List.filled_by(machines.size, at => Machine { ..machines[at], name: "{at}" }))
  advise(shop, entries) else Advice { naming: Naming(machines, entries), unsolved: [] }
}
