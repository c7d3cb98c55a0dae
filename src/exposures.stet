// Finds the outdated files that changes would bring onto a machine. A file is outdated if its job
// has a later revision in its folder, and no file of the latest one would show. That goes for each
// job that it would be of if it lost some of its words, too.
import system
import ./forecasts { Listing, forecast }
import ./histories { History, Series }
import ./machines { Machine }
import ./placements { Placement }
import ./tree { Entry, Tree, join }

// What brings a file out: its own name being shortened, or else the changes in this folder. If it
// takes several folders' changes, this is the innermost.
pub type Cause = own_name | changes_in(folder: Text)

// The folder and the name are the file's old ones.
pub data Exposure { machine: Text, folder: Text, name: Text, cause: Cause }

// `changes` has the placements of just the folders that change.
pub fn find_exposures(
  machine: Machine,
  jobs: Tree,
  changes: Map<Text, List<Placement>>,
) -> List<Exposure> {
  var found = List<Exposure>()

  // Has each folder that may be reached afterwards. If it's hidden now, its opener is the innermost
  // folder whose changes clear the way to it.
  var openers: Map<Text, Text?> = Map.of_pairs([("", none)])
  for folder, entries in jobs.folders {
    opener = copy (openers.get(folder) else continue)
    now = Listing(machine, entries)
    after: List<Listing> = if changes.get(folder) is some(placements) {
      forecast(machine, placements)
    } else {
      [now]
    }

    listed = Set.of(now.rows().map(row => row.name))
    rows = after.flat_map(listing => listing.rows())
    for row in rows {
      if not row.is_folder() { continue }
      openers[join(folder, row.name)] = if listed.has(row.name) { opener } else { folder }
    }

    if opener is none and rows.all(row => listed.has(row.name)) { continue }
    history = History(folder, entries)
    regardless = Set.of(outdated_rows(machine, [now], history).map(row => row.name))
    for row in outdated_rows(machine, after, history) {
      if opener is none and listed.has(row.name) { continue }
      culprit = if opener is some(outer) and regardless.has(row.name) { outer } else { folder }
      cause: Cause = if is_too_long(machine, row) { :own_name } else { :changes_in(culprit) }
      found.push(Exposure { machine: machine.name, folder, name: row.name, cause })
    }
  }

  found
}

fn is_too_long(machine: Machine, file: Entry) -> Bool {
  machine.filter(file) is some(:name_length(_))
}

// The listings are those of one folder, with its own first.
fn outdated_rows(machine: Machine, listings: [Listing], history: History) -> List<Entry> {
  // If a row has all the words of a job that has a greater number, it's let through only beside a
  // row that has the greatest.
  claim every listing in listings {
    every row in listing.rows() {
      every series: Series {
        result.has(row)
          or not history.trails(row, series)
          or any other in listings { has_latest(other, history, series) }
      }
    }
  }

  current = current_on(listings, history)
  listings.flat_map(listing => outdated_on(machine, listing, history, current))
}

// The series whose latest revision is sure to show.
pub fn current_on(listings: [Listing], history: History) -> Set<Series> {
  sure = listings.filter(listing => listing.is_sure and listings[0].is_sure)
  Set.of(sure.flat_map(listing => history.current_in(listing.rows())))
}

spec fn has_latest(listing: Listing, history: History, series: Series) -> Bool {
  listing.is_sure and any row in listing.rows() { history.leads(row, series) }
}

// Whether `found` has each row that trails in its series, unless the latest of that series shows.
spec fn has_trailing_rows(
  found: [Entry],
  listing: Listing,
  history: History,
  current: Set<Series>,
) -> Bool {
  every row in listing.rows() {
    every series: Series {
      found.has(row)
        or not history.trails(row, series)
        or current.has(series)
        or has_latest(listing, history, series)
    }
  }
}

// The latest of each series in `current` is sure to show. A new subfolder may not be, but its files
// still show together or not at all.
fn outdated_on(
  machine: Machine,
  listing: Listing,
  history: History,
  current: Set<Series>,
) -> List<Entry> {
  claim has_trailing_rows(result, listing, history, current)

  var found = List<Entry>(), beside = Set<Series>(), seen = 0, rows = listing.rows()
  while not rows.is_empty() {
    invariant if seen == 0 { rows == listing.rows() and beside.is_empty() }
    invariant if seen != 0 { has_trailing_rows(found, listing, history, current) }

    if listing.is_sure { beside.extend(history.current_in(rows)) }
    outdated = rows.filter(row => {
      history.superseding(row).any(series => not current.has(series) and not beside.has(series))
    })

    prove if seen == 0 {
      every series in beside { has_latest(listing, history, series) }
    }

    prove if seen == 0 { has_trailing_rows(outdated, listing, history, current) }

    // A long name will be kept, and its row go to the next in line. Following that here saves
    // forecasting a large folder again for each screenful.
    seen += rows.size
    rows = listing.queue[seen..].first_items(outdated.count(row => is_too_long(machine, row)))
    found.append(outdated)
  }

  found
}

// What one folder has to give up. A path is the old one, from that folder.
pub type Remedy = keep_names(machine_by_name: Map<Text, Text>) | withdraw(machine: Text, path: Text)

// Returns the folders that give way next. Names are kept first, and then the deepest folders'
// changes are withdrawn, since either may leave the other changes harmless. The exposures have to
// be in the order of their machines.
pub fn remedies(exposures: [Exposure]) -> List<(Text, Remedy)> {
  var kept = Map<Text, Map<Text, Text>>(), by_culprit = Map<Text, List<Exposure>>()
  for exposure in exposures {
    match exposure.cause {
      :own_name => {
        edit machine_by_name = kept.get_or_insert(exposure.folder, Map())
        if not machine_by_name.has(exposure.name) {
          machine_by_name[exposure.name] = exposure.machine
        }
      }
      :changes_in(folder) => by_culprit.get_or_insert(folder, []).push(exposure)
    }
  }

  if not kept.is_empty() {
    return kept.map((folder, names) => (folder, Remedy.keep_names(names)))
  }

  deepest = by_culprit.map((folder, _) => depth_of(folder)).max()
  by_culprit.retain((folder, _) => depth_of(folder) == deepest)
  by_culprit.map((folder, caused) => (folder, withdrawal(folder, caused)))
}

fn depth_of(folder: Str) -> Int {
  if folder.is_empty() { 0 } else { 1 + folder.count("/") }
}

// Names the first machine, and its first file in byte order.
fn withdrawal(folder: Str, exposures: [Exposure]) -> Remedy {
  machine = exposures[0].machine
  paths = exposures
    .filter(exposure => exposure.machine == machine)
    .map(exposure => join(exposure.folder, exposure.name))
  first = paths.min_by(path => system.raw_name_bytes(path)) else panic("the machine has a file")
  :withdraw(machine, first.trim_prefix("{folder}/"))
}
