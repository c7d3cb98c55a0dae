// What a machine shows now, and whether it still would after a folder's changes.
import ./machines { Machine }
import ./placements { Placement, tree_after }
import ./screens { screens_of }
import ./tree { Entry, Tree, join }

pub data Sight {
  machine: Machine,
  // For each folder that has rows, the names of its cutting files that show, and of the subfolders
  // that lead to one.
  needed: Map<Text, Set<Text>>,
}

pub fn Sight.new(machine: Machine, jobs: Tree) -> Sight {
  var needed = Map<Text, Set<Text>>()
  for screen in reverse screens_of(machine, jobs) {
    if screen.rows.is_empty() { continue }
    rows = screen.rows.filter(row => {
      row.is_cutting_file() or needed.get(join(screen.folder, row.name))?.is_empty() == false
    })

    needed[screen.folder] = Set.of(rows.map(row => row.name))
  }

  Sight { machine, needed }
}

// Folders keep their modification times, so no other folder's changes bear on this.
pub fn Sight.would_hide(self, folder: Str, placements: [Placement]) -> Bool {
  needed = @needed.get(folder) else return false
  changed = tree_after(placements)
  if changed.folders.any((_, entries) => @machine.order is :disk and overfills(@machine, entries)) {
    return true
  }

  listed = listed_paths(@machine, changed)
  placements.any(placed => needed.has(placed.entry.name) and not listed.has(placed.name))
}

fn overfills(machine: Machine, entries: [Entry]) -> Bool {
  machine.max_rows is some(limit) and entries.count(entry => machine.filter(entry) is none) > limit
}

fn listed_paths(machine: Machine, jobs: Tree) -> Set<Text> {
  var paths = Set<Text>()
  for screen in screens_of(machine, jobs) {
    for row in screen.rows { paths.add(join(screen.folder, row.name)) }
  }

  paths
}
