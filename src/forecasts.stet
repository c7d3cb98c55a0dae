// What a machine would list of one folder, if its operator got that far.
import ./machines { Machine }
import ./placements { Placement, tree_after }
import ./screens { in_picker_order }
import ./sights { is_foreseeable }
import ./tree { Entry, join }

// The screen of a folder, or of a subfolder that a split would make.
pub data Listing {
  queue: List<Entry>,  // all that pass the machine's filters, in its order
  room: Size,          // how many of them may get a row
  is_sure: Bool,       // If not, the screen is overfull, and any of them may show, or not.
}

pub fn Listing.new(machine: Machine, entries: [Entry], is_order_known: Bool = true) -> Listing {
  queue = in_picker_order(machine, entries.filter(entry => machine.filter(entry) is none))
  room = min(queue.size, machine.max_rows else queue.size)
  is_sure = is_order_known or room == queue.size
  Listing { room: if is_sure { room } else { queue.size }, queue, is_sure }
}

pub fn Listing.rows(self) -> [Entry] { @queue.first_items(@room) }

// Returns the folder's listing after these changes, and then that of each new subfolder that may
// get a row. Entries are filtered and sorted by their new names, but are given by their old ones.
pub fn forecast(machine: Machine, placements: [Placement]) -> List<Listing> {
  folders = tree_after(placements).folders
  old_entries = Map.of(placements, placed => (placed.new_path(), placed.entry))
  var listings = List<Listing>(), reached = Set<Text>()
  for subfolder, entries in folders {
    is_new = not subfolder.is_empty()
    if is_new and not reached.has(subfolder) { continue }

    has_new_folders = not is_new and folders.size > 1
    listing = Listing(machine, entries, is_foreseeable(machine.order, has_new_folders))
    if has_new_folders { reached = Set.of(listing.rows().map(row => row.name)) }

    // A new subfolder has no old name.
    queue = listing.queue.map(row => copy (old_entries.get(join(subfolder, row.name)) else row))
    listings.push(Listing { ..listing, queue })
  }

  listings
}
