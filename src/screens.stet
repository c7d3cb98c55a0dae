// The listings that a machine's operator would see.
import unicode
import ./machines { Filter, Machine }
import ./numbers { natural_key }
import ./tree { Entry, Tree, join }

pub type Reason = filtered(Filter) | past_last_row(max_rows: Int) | inside(hidden_folder: Text)

pub data Hidden { entry: Entry, reason: Reason }

// One folder on one machine.
pub data Screen { folder: Text, rows: List<Entry>, hidden: List<Hidden> }

pub spec fn Screen.hides(self, entry: Entry) -> Bool {
  any item in @hidden { item.entry == entry }
}

// Each of a folder's entries is listed, or hidden for a reason, and there are no other rows.
pub spec fn Screen.accounts_for(self, entries: [Entry]) -> Bool {
  @rows.size + @hidden.size == entries.size
    and (every entry in entries { @rows.has(entry) or @hides(entry) })
    and (every row in @rows { entries.has(row) })
}

// No row is one that the machine filters out, or is past its last.
pub spec fn Screen.suits(self, machine: Machine) -> Bool {
  @rows.size <= (machine.max_rows else @rows.size)
    and every row in @rows { machine.filter(row) is none }
}

spec fn Screen.hides_folder(self, path: Text) -> Bool {
  any item in @hidden {
    item.entry.is_folder() and path == join(@folder, item.entry.name)
  }
}

// A hidden folder lists nothing, and so hides the folders inside it too.
spec fn keeps_out_of_hidden_folders(screens: [Screen]) -> Bool {
  every j, inner in screens {
    every i in 0..j {
      inner.rows.is_empty() or not screens[i].hides_folder(inner.folder)
    }
  }
}

// Returns a screen for each folder of the tree. One that the operator can't reach has no rows.
pub fn screens_of(machine: Machine, jobs: Tree) -> List<Screen> {
  claim every folder, entries in jobs.folders {
    any screen in result { screen.folder == folder and screen.accounts_for(entries) }
  }

  claim every screen in result { screen.suits(machine) }
  claim keeps_out_of_hidden_folders(result)

  var screens = List<Screen>()
  var blocked_by = Map<Text, Text>()  // For a folder out of reach, the topmost one that's hidden.
  for folder, entries in jobs.folders {
    invariant every outer in screens {
      every path: Text { blocked_by.has(path) or not outer.hides_folder(path) }
    }

    screen = if blocked_by.get(folder) is some(blocker) {
      hidden = entries.map(entry => Hidden { entry, reason: :inside(blocker) })
      Screen { folder, rows: [], hidden }
    } else {
      fill_screen(machine, folder, in_picker_order(machine, entries))
    }

    for item in screen.hidden {
      if not item.entry.is_folder() { continue }
      path = join(folder, item.entry.name)
      blocked_by[path] = if item.reason is :inside(blocker) { blocker } else { path }
    }

    screens.push(screen)
  }

  screens
}

// Each sort is stable, so ties fall back on the name.
pub fn in_picker_order(machine: Machine, entries: [Entry]) -> List<Entry> {
  claim is_permutation(result, entries)

  var sorted = copy entries
  if machine.order is not :disk {
    sorted.sort_by(entry => (unicode.lower(entry.name), entry.name))
  }

  match machine.order {
    :name | :disk => {}
    :natural => sorted.sort_by(entry => natural_key(unicode.lower(entry.name)))
    :oldest => sorted.sort_with((a, b) => a.modified < b.modified)
    :newest => sorted.sort_with((a, b) => a.modified > b.modified)
  }

  if machine.folders_first { sorted.sort_by(entry => not entry.is_folder()) }
  sorted
}

fn fill_screen(machine: Machine, folder: Str, entries: [Entry]) -> Screen {
  // Every entry is either listed or hidden for a reason.
  claim result.rows.size + result.hidden.size == entries.size
  claim every entry in entries {
    result.rows.has(entry) or result.hidden.any(item => item.entry == entry)
  }

  claim if machine.max_rows is some(limit) { result.rows.size <= limit }
  claim every row in result.rows { entries.has(row) and machine.filter(row) is none }
  claim result.folder == folder

  // Nothing is hidden unless it's filtered out, or the screen is full.
  claim every item in result.hidden {
    machine.filter(item.entry) is not none or machine.max_rows == result.rows.size
  }

  var rows = List<Entry>(), hidden = List<Hidden>()
  for entry in entries {
    if machine.filter(entry) is some(filter) {
      hidden.push(Hidden { entry, reason: :filtered(filter) })
    } else if machine.max_rows is some(limit) and rows.size >= limit {
      hidden.push(Hidden { entry, reason: :past_last_row(limit) })
    } else {
      rows.push(entry)
    }
  }

  Screen { folder, rows, hidden }
}
