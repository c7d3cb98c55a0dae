// Decides what `apply` does in each folder.
import ./machines { Machine }
import ./placements { Placement, as_advised }
import ./sights { Sight }
import ./splits { moves_in_a_split, split }
import ./survey { advice_by_folder }
import ./tree { Tree, join }

// What becomes of one folder. Its placements are in the order of their old names.
pub data Layout {
  placements: List<Placement> = [],
  stopped_by: Text? = none,  // the machine that would hide a file, if the folder is left as it is
  is_unsplit: Bool = false,  // whether it should have been split, and couldn't be
}

pub fn Layout.changes(self) -> List<Placement> { @placements.filter(placed => placed.is_change()) }

pub fn Layout.is_complete(self) -> Bool {
  @stopped_by is none and not @is_unsplit and @placements.all(placed => placed.setback is none)
}

// Has the folders that the survey has advice for. Each comes before those inside it.
// `linked` has the paths that must stay for a link.
pub fn lay_out(
  machines: [Machine],
  jobs: Tree,
  linked: Set<Text>,
  may_split: Bool = false,
) -> Map<Text, Layout> {
  sights = machines.map(machine => Sight(machine, jobs))
  var layouts = Map<Text, Layout>()
  for folder, advice in advice_by_folder(machines, jobs) {
    wants_split = may_split
      and advice.suggests_splitting
      and advice.plan.entries.any(entry => moves_in_a_split(entry))
    layouts[folder] = if wants_split
        and split(machines, advice.plan.entries, jobs.rowless.get(folder) else []) is some(proposed)
        and split_layout(sights, folder, proposed, linked) is some(layout) {
      layout
    } else {
      Layout {
        ..checked_layout(sights, folder, as_advised(advice), linked),
        is_unsplit: wants_split,
      }
    }
  }

  layouts
}

// Returns none if the split would move something that a link needs, or hide a file.
fn split_layout(sights: [Sight], folder: Str, proposed: [Placement], linked: Set<Text>) -> Layout? {
  moves_linked = proposed.any(placed => {
    not placed.subfolder.is_empty() and linked.has(join(folder, placed.entry.name))
  })

  if moves_linked { return none }
  layout = checked_layout(sights, folder, proposed, linked)
  if layout.stopped_by is none { layout } else { none }
}

fn checked_layout(
  sights: [Sight],
  folder: Str,
  proposed: [Placement],
  linked: Set<Text>,
) -> Layout {
  placements = leaving_linked(proposed, folder, linked)
  if placements.any(placed => placed.is_change())
      and sights.first_where(sight => sight.would_hide(folder, placements)) is some(first) {
    return Layout { stopped_by: first.machine.name }
  }

  Layout { placements }
}

fn leaving_linked(placements: [Placement], folder: Str, linked: Set<Text>) -> List<Placement> {
  placements.map(placed => {
    entry = placed.entry
    must_stay = placed.is_change() and linked.has(join(folder, entry.name))
    if must_stay { Placement { entry, name: entry.name, setback: :linked } } else { placed }
  })
}
