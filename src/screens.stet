// The listings that a machine's operator would see.
import unicode
import ./machines { Filter, Machine }
import ./numbers { natural_key }
import ./tree { Entry, Tree, join }

pub type Reason = filtered(Filter) | past_last_row(max_rows: Int) | inside(hidden_folder: Text)

pub data Hidden { entry: Entry, reason: Reason }

// One folder on one machine.
pub data Screen { folder: Text, rows: List<Entry>, hidden: List<Hidden> }

// Returns a screen for each folder of the tree. One that the operator can't reach has no rows.
pub fn screens_of(machine: Machine, jobs: Tree) -> List<Screen> {
  var screens = List<Screen>()
  var blocked_by = Map<Text, Text>()  // For a folder out of reach, the topmost one that's hidden.
  for folder, entries in jobs.folders {
    screen = if blocked_by.get(folder) is some(blocker) {
      hidden = entries.map(entry => Hidden { entry, reason: :inside(blocker) })
      Screen { folder, rows: [], hidden }
    } else {
      fill_screen(machine, folder, in_picker_order(machine, entries))
    }

    for item in screen.hidden {
      if not item.entry.is_folder() { continue }
      path = join(folder, item.entry.name)
      blocked_by[path] = if item.reason is :inside(blocker) { blocker } else { path }
    }

    screens.push(screen)
  }

  screens
}

// Each sort is stable, so ties fall back on the name.
fn in_picker_order(machine: Machine, entries: [Entry]) -> List<Entry> {
  var sorted = copy entries
  if machine.order is not :disk {
    sorted.sort_by(entry => (unicode.lower(entry.name), entry.name))
  }

  match machine.order {
    :name | :disk => {}
    :natural => sorted.sort_by(entry => natural_key(entry.name))
    :oldest => sorted.sort_with((a, b) => a.modified < b.modified)
    :newest => sorted.sort_with((a, b) => a.modified > b.modified)
  }

  if machine.folders_first { sorted.sort_by(entry => not entry.is_folder()) }
  sorted
}

fn fill_screen(machine: Machine, folder: Str, entries: [Entry]) -> Screen {
  // Every entry is either listed or hidden for a reason.
  claim result.rows.size + result.hidden.size == entries.size
  claim every entry in entries {
    result.rows.has(entry) or result.hidden.any(item => item.entry == entry)
  }

  claim if machine.max_rows is some(limit) { result.rows.size <= limit }

  var rows = List<Entry>(), hidden = List<Hidden>()
  for entry in entries {
    if machine.filter(entry) is some(filter) {
      hidden.push(Hidden { entry, reason: :filtered(filter) })
    } else if machine.max_rows is some(limit) and rows.size >= limit {
      hidden.push(Hidden { entry, reason: :past_last_row(limit) })
    } else {
      rows.push(entry)
    }
  }

  Screen { folder, rows, hidden }
}
