// Takes a folder's setup sheets along with their cutting files.
import system
import unicode
import ./machines { Extension, Machine, has_extension }
import ./placements { Placement }
import ./namings { max_name_bytes }
import ./screens { screens_of }
import ./tree { Entry, Tree, split_extension, stem_size }

spec fn stem_bytes(name: [u8]) -> [u8] { name[..stem_size(name, false)] }

spec fn is_sheet_of(sheet: Entry, cut: Entry, extensions: [Extension]) -> Bool {
  cut.is_cutting_file()
    and not sheet.is_work
    and not sheet.is_folder()
    and has_extension(sheet.name, extensions)
    and stem_bytes(sheet.name) == stem_bytes(cut.name)
}

spec fn is_beside(sheet: Placement, cut: Placement) -> Bool {
  extension = sheet.entry.name.bytes[stem_size(sheet.entry.name, false)..]
  sheet.subfolder == cut.subfolder and sheet.name.bytes == stem_bytes(cut.name) + extension
}

// Each sheet has its cutting file's folder and name, with its own extension, or is marked as left.
pub spec fn pairs_sheets(placements: [Placement], extensions: [Extension]) -> Bool {
  every sheet in placements {
    every cut in placements {
      not is_sheet_of(sheet.entry, cut.entry, extensions)
        or is_beside(sheet, cut)
        or (sheet.setback == :stranded and not sheet.is_change())
    }
  }
}

// The entries are the same, and so is all that becomes of cutting files and their folders.
pub spec fn spares_work(after: [Placement], before: [Placement]) -> Bool {
  after.size == before.size and every at, placed in before {
    after[at].entry == placed.entry and (not placed.entry.is_work or after[at] == placed)
  }
}

fn stem_of(name: Str) -> Str { split_extension(name, false).0 }

// Whether the entry is a sheet, given a cutting file with the same stem.
fn may_be_sheet(entry: Entry, extensions: [Extension]) -> Bool {
  not entry.is_work and not entry.is_folder() and has_extension(entry.name, extensions)
}

pub fn is_own_sheet(sheet: Entry, cut: Entry, extensions: [Extension]) -> Bool {
  may_be_sheet(sheet, extensions)
    and cut.is_cutting_file()
    and stem_of(sheet.name) == stem_of(cut.name)
}

// Whether the machine lists some cutting file and its own sheet alike.
pub fn confuses_sheets(machine: Machine, jobs: Tree, extensions: [Extension]) -> Bool {
  not extensions.is_empty() and screens_of(machine, jobs).any(screen => {
    screen.rows.group_by(row => (machine.row(row), copy stem_of(row.name))).any((_, alike) => {
      alike.any(cut => alike.any(sheet => is_own_sheet(sheet, cut, extensions)))
    })
  })
}

// Where the cutting files that share a stem end up.
type Destination = together(subfolder: Text, stem: Text) | apart

spec fn accounts_for(destinations: Map<Text, Destination>, cut: Placement) -> Bool {
  not cut.entry.is_cutting_file() or match destinations.get(stem_of(cut.entry.name)) {
    some(:together(subfolder, stem)) => subfolder == cut.subfolder and stem == stem_of(cut.name)
    some(:apart) => true
    none => false
  }
}

fn destinations_by_stem(placements: [Placement]) -> Map<Text, Destination> {
  claim every placed in placements { accounts_for(result, placed) }

  var destinations = Map<Text, Destination>()
  for placed in placements {
    if not placed.entry.is_cutting_file() { continue }
    own: Destination = :together(placed.subfolder, stem_of(placed.name))
    edit common = destinations.get_or_insert(stem_of(placed.entry.name), own)
    if common != own { common = :apart }
  }

  destinations
}

// Gives each sheet its cutting file's new name and folder, whether or not it can have them.
pub fn following(placements: [Placement], extensions: [Extension]) -> List<Placement> {
  claim pairs_sheets(result, extensions) and spares_work(result, placements)

  destinations = destinations_by_stem(placements)
  placements.map(placed => {
    entry = placed.entry
    if not may_be_sheet(entry, extensions) { return placed }
    (old_stem, extension) = split_extension(entry.name, false)
    destination = destinations.get(old_stem) else return placed
    match destination {
      :together(subfolder, stem) => Placement { entry, name: stem + extension, subfolder }
      :apart => stranded(entry)
    }
  })
}

fn stranded(sheet: Entry) -> Placement {
  Placement { entry: sheet, name: sheet.name, setback: :stranded }
}

// Whether it's a sheet that changes. Nothing else does, unless an operator would look for it.
pub fn is_follower(placed: Placement) -> Bool { not placed.entry.is_work and placed.is_change() }

// Leaves the sheets that have these old names, if they were to change.
pub fn stranding(placements: [Placement], names: Set<Text>) -> List<Placement> {
  placements.map(placed => {
    if is_follower(placed) and names.has(placed.entry.name) {
      stranded(placed.entry)
    } else {
      placed
    }
  })
}

// Returns the old names of the sheets whose new ones are too long, or taken. As in a naming, an old
// name stays taken, and case makes no difference. `rowless` has the folder's other names.
pub fn without_free_names(placements: [Placement], rowless: [Text]) -> Set<Text> {
  var taken = Set.of(rowless.map(name => unicode.fold_simple(name)))
  for placed in placements {
    taken.add(unicode.fold_simple(placed.entry.name))
    taken.add(unicode.fold_simple(placed.subfolder))
    if not is_follower(placed) { taken.add(unicode.fold_simple(placed.new_path())) }
  }

  // One cutting file's sheets take their names together, since X.pdf and X.PDF already coexist.
  var refused = Set<Text>()
  followers = placements.filter(placed => is_follower(placed))
  for _, sheets in followers.group_by(sheet => copy stem_of(sheet.entry.name)) {
    paths = sheets.map(sheet => unicode.fold_simple(sheet.new_path()))
    for at, sheet in sheets {
      is_too_long = system.raw_name_bytes(sheet.name).size > max_name_bytes
      if is_too_long or taken.has(paths[at]) { refused.add(sheet.entry.name) }
    }

    taken.extend(paths)
  }

  refused
}
