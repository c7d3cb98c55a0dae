// A sheet that a machine lists takes a row, so moving it shifts the rows in between. This finds the
// sheets that have to stay, so that the rows that matter don't cross the end of a screen.
import ./exposures { Exposure }
import ./forecasts { Listing }
import ./histories { History }
import ./machines { Machine }
import ./placements { Placement, tree_after }
import ./sights { Sight, is_foreseeable }
import ./tree { Entry, Tree, join, split_path }

// The entries that the sheets mustn't move across the end of one machine's screens.
pub type Pins {
  machine: Machine,
  on: Map<Text, Set<Text>>,   // for each folder that matters, the old names that mustn't go off
  off: Map<Text, Set<Text>>,  // and those that mustn't come on
}

pub fn Pins.new(sight: Sight) -> Pins {
  Pins { machine: sight.machine, on: sight.needed, off: Map() }
}

// Keeps these outdated files off, and the folders on the way to them. If one was pinned already, it
// shows even if no sheet follows, and it's the latest revision beside it that has to stay on.
pub fn Pins.guard_against(edit self, exposures: [Exposure], jobs: Tree) {
  before = copy self
  for folder, found in exposures.group_by(exposure => exposure.folder) {
    if found.any(exposure => before.off.get(folder)?.has(exposure.name) == true) {
      entries = jobs.folders.get(folder) else panic("an exposure is in a folder of the tree")
      outdated = Set.of(found.map(exposure => exposure.name))
      @on.get_or_insert(folder, Set()).extend(latest_of(outdated, folder, entries))
    }

    for exposure in found { @keep_off(join(folder, exposure.name)) }
  }

  if not exposures.is_empty() and self == before {
    panic("the sheets can't bring out a file once all that bears on it is pinned")
  }
}

// The names of the files that have the latest revisions of these files' jobs.
fn latest_of(outdated: Set<Text>, folder: Str, entries: [Entry]) -> List<Text> {
  history = History(folder, entries)
  files = entries.filter(entry => outdated.has(entry.name))
  wanted = Set.of(files.flat_map(file => history.superseding(file)))
  latest = entries.filter(entry => history.current_in([entry]).any(series => wanted.has(series)))
  latest.map(file => file.name)
}

fn Pins.keep_off(edit self, path: Str) {
  var rest = path
  while not rest.is_empty() {
    (folder, name) = split_path(rest)
    @off.get_or_insert(folder, Set()).add(name)
    rest = folder
  }
}

// What each sheet would cost by following, which is one row or minus one, and what all may cost.
data Margin { costs: Map<Text, Int>, spare: Int }

// A row of a listing in which each sheet is at both its old place and its new one.
data Row { path: Text, sheet: Text = "", motion: Motion = :still }

type Motion = still | leaving | arriving

// Returns the old names of the followers that have to stay. `settled` has every sheet staying.
pub fn over_margins(
  pins: [Pins],
  folder: Text,
  settled: [Placement],
  followers: [Placement],
) -> Set<Text> {
  if followers.is_empty() { return Set() }
  margins = pins.flat_map(pinned => pinned.margins(folder, settled, followers))
  var left = Set<Text>()

  // A sheet that stays may have been making room on another screen, so this goes round again.
  loop {
    count = left.size
    for margin in margins { left.extend(margin.excess(left)) }
    if left.size == count { return left }
  }
}

// The fewest sheets that have to stay as well, from the last by their old names.
fn Margin.excess(self, left: Set<Text>) -> List<Text> {
  var overrun = -@spare, costly = List<Text>()
  for name, cost in @costs {
    if left.has(name) { continue }
    overrun += cost
    if cost > 0 { costly.push(name) }
  }

  if overrun <= 0 { return [] }
  copy costly.sorted().last_items(overrun)
}

fn Pins.margins(self, folder: Text, settled: [Placement], followers: [Placement]) -> List<Margin> {
  limit = @machine.max_rows else return []
  on = paths_of(settled, @on.get(folder) else Set())
  off = paths_of(settled, @off.get(folder) else Set())
  sheet_rows = rows_of(followers)
  listings = tree_after(settled + followers).folders
  var margins = List<Margin>()
  for subfolder, entries in listings {
    rows = Listing(@machine, entries).queue.map(entry => {
      path = join(subfolder, entry.name)
      copy (sheet_rows.get(path) else Row { path })
    })

    // The positions of the rows that there would be if no sheet followed.
    standing = List.filled_by(rows.size, at => at).filter(at => rows[at].motion != :arriving)

    // If the order can't be foreseen, a listing that fits has to go on fitting.
    if not is_foreseeable(@machine.order, subfolder.is_empty() and listings.size > 1) {
      if @on.has(folder) and standing.size <= limit {
        margins.push(margin_of(rows, :arriving, limit - standing.size))
      }

      continue
    }

    shown = standing.first_items(limit)
    if shown.find_last_where(at => on.has(rows[at].path)) is some(rank) {
      margins.push(margin_of(rows[..shown[rank]], :arriving, limit - 1 - rank))
    }

    hidden = standing[shown.size..]
    if hidden.find_where(at => off.has(rows[at].path)) is some(rank) {
      margins.push(margin_of(rows[..hidden[rank]], :leaving, rank))
    }
  }

  margins
}

// Where these entries will be, and the new subfolders on the way to them.
fn paths_of(placements: [Placement], names: Set<Text>) -> Set<Text> {
  named = placements.filter(placed => names.has(placed.entry.name))
  Set.of(named.map(placed => placed.new_path()) + named.map(placed => placed.subfolder))
}

fn rows_of(followers: [Placement]) -> Map<Text, Row> {
  var rows = Map<Text, Row>()
  for placed in followers {
    sheet = placed.entry.name
    rows[sheet] = Row { path: sheet, sheet, motion: :leaving }
    rows[placed.new_path()] = Row { path: placed.new_path(), sheet, motion: :arriving }
  }

  rows
}

// Among these rows, there may be `spare` more of the costly motion than of the other.
fn margin_of(rows: [Row], costly: Motion, spare: Int) -> Margin {
  var costs = Map<Text, Int>()
  for row in rows {
    if row.motion is :still { continue }
    costs.get_or_insert(row.sheet, 0) += if row.motion == costly { 1 } else { -1 }
  }

  Margin { costs, spare }
}
