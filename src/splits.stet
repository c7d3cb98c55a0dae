// Gives each of a folder's patterns a subfolder of its own.
import system
import unicode
import ./machines { Machine, Shop }
import ./names { name_of }
import ./placements { Placement, as_advised, unchanged }
import ./suggestions { advise }
import ./tree { Entry }

pub fn moves_in_a_split(entry: Entry) -> Bool {
  entry.is_cutting_file() and not name_of(entry).pattern.is_empty()
}

// Returns none if a subfolder's name is taken, or would look like another folder's. `rowless` has
// the names in the folder that aren't among its entries.
pub fn split(shop: Shop, entries: [Entry], rowless: [Text]) -> List<Placement>? {
  by_subfolder = files_by_subfolder(entries.filter(entry => moves_in_a_split(entry)))
  subfolders = by_subfolder.keys().map(name => Entry { name, kind: :folder })
  remaining = entries.filter(entry => not moves_in_a_split(entry)) + subfolders

  // Jobs often travel on a FAT stick, where two names that differ only in case are one.
  taken =
    Set.of((entries.map(entry => entry.name) + rowless).map(name => unicode.fold_simple(name)))
  if subfolders.any(subfolder => taken.has(unicode.fold_simple(subfolder.name))) { return none }
  if shop.machines.any(machine => has_look_alike(machine, subfolders, remaining)) { return none }

  var placements = surveyed(shop, remaining)
  placements.retain(placed => not by_subfolder.has(placed.entry.name))
  for subfolder, files in by_subfolder {
    placements.append(surveyed(shop, files).map(placed => Placement { ..placed, subfolder }))
  }

  placements.sorted_by(placed => placed.entry.name)
}

fn files_by_subfolder(files: [Entry]) -> Map<Text, List<Entry>> {
  in_byte_order = files.sorted_by(file => system.raw_name_bytes(file.name))
  groups = in_byte_order.group_by(file => name_of(file).whole_pattern_key()).values()
  Map.of(groups, group => (name_of(group[0]).pattern, group))
}

// `entries` includes the subfolders.
fn has_look_alike(machine: Machine, subfolders: [Entry], entries: [Entry]) -> Bool {
  var counts = Map<(Bool, Text), Int>()
  for entry in entries { counts.increment(machine.row(entry)) }
  subfolders.any(subfolder => counts.get(machine.row(subfolder)) != 1)
}

fn surveyed(shop: Shop, entries: [Entry]) -> List<Placement> {
  advice = advise(shop, entries) else return unchanged(entries)
  as_advised(advice)
}
