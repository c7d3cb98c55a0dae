// What a machine shows now, and whether it still would after a folder's changes.
import ./machines { Machine, Order }
import ./placements { Placement, tree_after }
import ./screens { Screen, screens_of }
import ./tree { Entry, Tree, join }

pub data Sight {
  machine: Machine,
  // For each folder that has rows, the names of its cutting files that show, and of the subfolders
  // that lead to one.
  needed: Map<Text, Set<Text>>,
}

spec fn lists(machine: Machine, jobs: Tree, path: Text) -> Bool {
  any screen in screens_of(machine, jobs) {
    any row in screen.rows { join(screen.folder, row.name) == path }
  }
}

// Whether each of the folder's cutting files that's listed now is listed where it's placed.
pub spec fn keeps_rows(
  machine: Machine,
  jobs: Tree,
  folder: Text,
  placements: [Placement],
) -> Bool {
  opaque
  every screen in screens_of(machine, jobs) {
    every placed in placements {
      if screen.folder == folder
          and placed.entry.is_cutting_file()
          and screen.rows.has(placed.entry) {
        lists(machine, tree_after(placements), placed.new_path())
      }
    }
  }
}

spec fn Sight.needs(self, folder: Text, name: Text) -> Bool {
  @needed.get(folder) is some(names) and names.has(name)
}

spec fn Sight.covers(self, screen: Screen) -> Bool {
  every row in screen.rows { not row.is_cutting_file() or @needs(screen.folder, row.name) }
}

spec fn all_keep(sights: [Sight], folder: Text, placements: [Placement]) -> Bool {
  every sight in sights { sight.keeps(folder, placements) }
}

spec fn Sight.is_of(self, machine: Machine, jobs: Tree) -> Bool {
  @machine == machine and every screen in screens_of(machine, jobs) { @covers(screen) }
}

pub spec fn are_of(sights: [Sight], machines: [Machine], jobs: Tree) -> Bool {
  opaque
  sights.size == machines.size and every at, machine in machines { sights[at].is_of(machine, jobs) }
}

pub proof fn sights_stand_for_screens(
  sights: [Sight],
  machines: [Machine],
  jobs: Tree,
  folder: Text,
  placements: [Placement],
) {
  require are_of(sights, machines, jobs)
  claim if all_keep(sights, folder, placements) {
    every machine in machines { keeps_rows(machine, jobs, folder, placements) }
  }
}

pub fn sights_of(machines: [Machine], jobs: Tree) -> List<Sight> {
  claim are_of(result, machines, jobs)

  machines.map(machine => Sight(machine, jobs))
}

fn Sight.new(machine: Machine, jobs: Tree) -> Sight {
  claim result.machine == machine
  claim every screen in screens_of(machine, jobs) { result.covers(screen) }

  var sight = Sight { machine, needed: Map() }
  screens = screens_of(machine, jobs)
  for screen in reverse screens { sight.add(screen) }

  sight
}

// The screens of the folders inside this one have to be added first.
fn Sight.add(edit self, screen: Screen) {
  claim @machine == old @machine and @covers(screen)
  claim every folder: Text {
    every name: Text { @needs(folder, name) or not (old self).needs(folder, name) }
  }

  if screen.rows.is_empty() { return }
  var names = copy @needed.get(screen.folder) else Set()
  for row in screen.rows {
    invariant every name: Text { names.has(name) or not @needs(screen.folder, name) }

    leads_to_one = @needed.get(join(screen.folder, row.name))?.is_empty() == false
    if row.is_cutting_file() or leads_to_one { names.add(row.name) }
  }

  @needed[screen.folder] = names
}

spec fn Sight.keeps(self, folder: Text, placements: [Placement]) -> Bool {
  every placed in placements {
    not @needs(folder, placed.entry.name)
      or lists(@machine, tree_after(placements), placed.new_path())
  }
}

// Folders keep their modification times, so no other folder's changes bear on this.
pub fn Sight.would_hide(self, folder: Text, placements: [Placement]) -> Bool {
  claim result or @keeps(folder, placements)

  needed = @needed.get(folder) else return false
  changed = tree_after(placements)
  if has_unforeseen_overflow(@machine, changed) { return true }

  listed = listed_paths(@machine, changed)
  placements.any(placed => needed.has(placed.entry.name) and not listed.has(placed.new_path()))
}

// The disk chooses where a new name is stored, and the clock what time a new folder has.
pub table is_foreseeable(order: Order, has_new_folders: Bool) -> Bool {
  :name or :natural  | _     => true
  :newest or :oldest | false => true
  :newest or :oldest | true  => false
  :disk              | _     => false
}

fn has_unforeseen_overflow(machine: Machine, changed: Tree) -> Bool {
  changed.folders.any((path, entries) => {
    has_new_folders = path.is_empty() and changed.folders.size > 1
    not is_foreseeable(machine.order, has_new_folders) and overfills(machine, entries)
  })
}

fn overfills(machine: Machine, entries: [Entry]) -> Bool {
  machine.max_rows is some(limit) and entries.count(entry => machine.filter(entry) is none) > limit
}

fn listed_paths(machine: Machine, jobs: Tree) -> Set<Text> {
  claim every path in result { lists(machine, jobs, path) }

  var paths = Set<Text>()
  for screen in screens_of(machine, jobs) {
    for row in screen.rows { paths.add(join(screen.folder, row.name)) }
  }

  paths
}
