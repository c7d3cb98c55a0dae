// What a machine shows now, and whether it still would after a folder's changes.
import ./machines { Machine, Order }
import ./placements { Placement, tree_after }
import ./screens { screens_of }
import ./tree { Entry, Tree, join }

pub data Sight {
  machine: Machine,
  // For each folder that has rows, the names of its cutting files that show, and of the subfolders
  // that lead to one.
  needed: Map<Text, Set<Text>>,
}

pub fn Sight.new(machine: Machine, jobs: Tree) -> Sight {
  var needed = Map<Text, Set<Text>>()
  for screen in reverse screens_of(machine, jobs) {
    if screen.rows.is_empty() { continue }
    rows = screen.rows.filter(row => {
      row.is_cutting_file() or needed.get(join(screen.folder, row.name))?.is_empty() == false
    })

    needed[screen.folder] = Set.of(rows.map(row => row.name))
  }

  Sight { machine, needed }
}

// Folders keep their modification times, so no other folder's changes bear on this.
pub fn Sight.would_hide(self, folder: Str, placements: [Placement]) -> Bool {
  needed = @needed.get(folder) else return false
  changed = tree_after(placements)
  if has_unforeseen_overflow(@machine, changed) { return true }

  listed = listed_paths(@machine, changed)
  placements.any(placed => needed.has(placed.entry.name) and not listed.has(placed.new_path()))
}

// The disk chooses where a new name is stored, and the clock what time a new folder has.
table is_foreseeable(order: Order, has_new_folders: Bool) -> Bool {
  :name or :natural  | _     => true
  :newest or :oldest | false => true
  :newest or :oldest | true  => false
  :disk              | _     => false
}

fn has_unforeseen_overflow(machine: Machine, changed: Tree) -> Bool {
  changed.folders.any((path, entries) => {
    has_new_folders = path.is_empty() and changed.folders.size > 1
    not is_foreseeable(machine.order, has_new_folders) and overfills(machine, entries)
  })
}

fn overfills(machine: Machine, entries: [Entry]) -> Bool {
  machine.max_rows is some(limit) and entries.count(entry => machine.filter(entry) is none) > limit
}

fn listed_paths(machine: Machine, jobs: Tree) -> Set<Text> {
  var paths = Set<Text>()
  for screen in screens_of(machine, jobs) {
    for row in screen.rows { paths.add(join(screen.folder, row.name)) }
  }

  paths
}
