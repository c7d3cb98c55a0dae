// The machines, trees and helpers that the other tests share.
import random
import ./layouts { lay_out }
import ./machines { Extension, Machine, Shop, has_extension }
import ./namings { Naming }
import ./report
import ./suggestions { Advice, advise }
import ./tree { Entry, Tree }

pub const mill = Machine { name: "mill", columns: 8 }
pub const nc_mill = Machine { ..mill, columns: 12, extensions: ["nc"] }
pub const caps_mill = Machine { ..nc_mill, upper_case: true }

// Both leave out a name of more than 32 characters, and only the router lists .tap files.
pub const nc_mill_32 = Machine { ..nc_mill, max_name_length: 32 }
pub const router_32 = Machine { name: "router", columns: 24, max_name_length: 32 }

pub fn shop_with(machines: [Machine], sheet_extensions: [Extension] = []) -> Shop {
  Shop { cutting_extensions: ["nc", "tap"], sheet_extensions, machines }
}

pub fn file(name: Str, size: Int = 1) -> Entry { Entry { name, kind: :file(size) } }

pub fn folder(name: Str) -> Entry { Entry { name, kind: :folder } }

// Builds a tree of cutting files, with the folders that their paths need.
pub fn tree_of(paths: [Str]) -> Tree {
  var jobs = Tree {}
  for path in paths {
    names = path.split('/').list()
    for depth, name in names {
      entry = if depth == names.size - 1 { file(name) } else { folder(name) }
      jobs.folders.get_or_insert(names[..depth].join("/"), []).push_unique(entry)
    }
  }

  jobs
}

// Likewise, but only .nc and .tap are cutting files.
pub fn shop_tree(paths: [Text]) -> Tree {
  var jobs = tree_of(paths.map(path => path[..]))
  for _, edit entries in jobs.folders {
    for edit entry in entries { entry.is_work = has_extension(entry.name, ["nc", "tap"]) }
  }

  jobs.mark_work_folders()
  jobs
}

// A folder whose names are fine gets advice with no suggestions here, so a test needn't branch.
pub fn advice_for(machines: [Machine], entries: [Entry]) -> Advice {
  // A shop's machines have distinct names, though those make no difference to its advice.
  shop = shop_with(List.filled_by(machines.size, at => Machine { ..machines[at], name: "{at}" }))
  advise(shop, entries) else Advice { naming: Naming(machines, entries), unsolved: [] }
}

// What `apply` would print, but for its last line.
pub fn printed(
  machines: [Machine],
  jobs: Tree,
  linked: [Text] = [],
  may_split: Bool = false,
) -> Text {
  report.layouts(lay_out(shop_with(machines), jobs, Set.of(linked), may_split))
}

// The lines that `apply --split` would print below its folders' titles.
pub fn lines(shop: Shop, jobs: Tree, linked: [Text] = []) -> List<Text> {
  text = report.layouts(lay_out(shop, jobs, Set.of(linked), may_split: true))
  text.lines().filter_map(line => line.strip_prefix("  ").map(rest => copy rest))
}

pub fn pick<T: Copy>(edit rng: random.Rng, choices: [T]) -> T { choices[rng.below(choices.size)] }
