// A second `apply` goes by the new names. This finds the files that were held back as outdated, and
// that those names would no longer show to be, as when the later revision's tag moves behind its
// pattern number.
import ./exposures { Exposure, current_on }
import ./forecasts { forecast }
import ./histories { History, Series }
import ./machines { Machine }
import ./placements { Placement, unchanged }
import ./tree { Tree, join }

// `held` has the old names in each folder, and `changes` has just the folders that change.
pub fn find_concealments(
  machine: Machine,
  jobs: Tree,
  changes: Map<Text, List<Placement>>,
  held: Map<Text, Set<Text>>,
) -> List<Exposure> {
  var found = List<Exposure>()

  // Each folder's new path, and the innermost folder whose changes have a part in that.
  var moved = Map<Text, (Text, Text?)>()
  for folder, entries in jobs.folders {
    (path, mover) = copy (moved.get(folder) else (folder, none))
    placements = copy (changes.get(folder) else unchanged(entries))
    for placed in placements.filter(placed => placed.entry.is_folder()) {
      moved[join(folder, placed.entry.name)] =
        (join(path, placed.new_path()), if placed.is_change() { folder } else { mover })
    }

    names = held.get(folder) else continue
    culprit = (if changes.has(folder) { some(folder) } else { mover }) else continue
    for name in concealed(machine, History(folder, entries), path, placements, names) {
      found.push(Exposure { machine: machine.name, folder, name, cause: :changes_in(culprit) })
    }
  }

  found
}

// A file is safe if each latest revision that it waits for shows, or if the new names make it wait
// for some of the very same files. `path` is the folder's new one.
fn concealed(
  machine: Machine,
  before: History,
  path: Str,
  placements: [Placement],
  held: Set<Text>,
) -> List<Text> {
  current = current_on(forecast(machine, placements), before)
  var found = List<Text>()
  for subfolder, group in placements.group_by(placed => placed.subfolder) {
    after = History(join(path, subfolder), group.map(placed => placed.renamed()))
    old_series = old_series_of(group, before, after)
    for placed in group {
      if not held.has(placed.entry.name) or not machine.could_list(placed.entry) { continue }
      awaited =
        after.superseding(placed.renamed()).flat_map(series => old_series.get(series) else [])
      if before.superseding(placed.entry)
          .any(series => not current.has(series) and not awaited.has(series)) {
        found.push(placed.entry.name)
      }
    }
  }

  found
}

// For each series by the new names, the old series that all of its latest files were the latest of.
fn old_series_of(
  placements: [Placement],
  before: History,
  after: History,
) -> Map<Series, List<Series>> {
  var old_series = Map<Series, List<Series>>()
  for placed in placements {
    led = before.led_by(placed.entry)
    for series in after.led_by(placed.renamed()) {
      old_series.get_or_insert(series, led).retain(other => led.has(other))
    }
  }

  old_series
}
