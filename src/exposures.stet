// Finds the outdated files that changes would bring onto a machine. A file is outdated if its job
// has a later revision in its folder, and no file of the latest one would show.
import ./forecasts { Listing, forecast }
import ./histories { History }
import ./machines { Machine }
import ./placements { Placement }
import ./tree { Entry, Tree, join }

// What brings a file out: its own name being shortened, or else the changes in this folder. If it
// takes several folders' changes, this is the innermost.
pub type Cause = own_name | changes_in(folder: Text)

// The folder and the name are the file's old ones.
pub data Exposure { machine: Text, folder: Text, name: Text, cause: Cause }

// `changes` has the placements of just the folders that change.
pub fn find_exposures(
  machine: Machine,
  jobs: Tree,
  changes: Map<Text, List<Placement>>,
) -> List<Exposure> {
  var found = List<Exposure>()

  // Has each folder that may be reached afterwards. If it's hidden now, its opener is the innermost
  // folder whose changes clear the way to it.
  var openers: Map<Text, Text?> = Map.of_pairs([("", none)])
  for folder, entries in jobs.folders {
    opener = copy (openers.get(folder) else continue)
    now = Listing(machine, entries)
    after: List<Listing> = if changes.get(folder) is some(placements) {
      forecast(machine, placements)
    } else {
      [now]
    }

    listed = Set.of(now.rows().map(row => row.name))
    rows = after.flat_map(listing => listing.rows())
    for row in rows {
      if not row.is_folder() { continue }
      openers[join(folder, row.name)] = if listed.has(row.name) { opener } else { folder }
    }

    if opener is none and rows.all(row => listed.has(row.name)) { continue }
    history = History(folder, entries)
    regardless = Set.of(outdated_rows([now], history).map(row => row.name))
    for row in outdated_rows(after, history) {
      if opener is none and listed.has(row.name) { continue }
      culprit = if opener is some(outer) and regardless.has(row.name) { outer } else { folder }
      cause: Cause = if is_too_long(machine, row) { :own_name } else { :changes_in(culprit) }
      found.push(Exposure { machine: machine.name, folder, name: row.name, cause })
    }
  }

  found
}

fn is_too_long(machine: Machine, file: Entry) -> Bool {
  machine.filter(file) is some(:name_length(_))
}

// The listings are those of one folder, with its own first.
fn outdated_rows(listings: [Listing], history: History) -> List<Entry> {
  sure = listings.filter(listing => listing.is_sure and listings[0].is_sure)
  current = Set.of(sure.flat_map(listing => history.current_in(listing.rows())))
  listings.flat_map(listing => {
    // A new subfolder may or may not get a row, but then its files show together.
    beside = Set.of(history.current_in(if listing.is_sure { listing.rows() } else { [] }))
    listing.rows().filter(row => {
      history.superseding(row).any(series => not current.has(series) and not beside.has(series))
    })
  })
}
