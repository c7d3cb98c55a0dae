// Decides what `apply` does in each folder.
import ./machines { Machine }
import ./placements { Placement }
import ./sights { Sight }
import ./suggestions { Advice }
import ./survey { advice_by_folder }
import ./tree { Tree, join }

// What becomes of one folder. Its placements are in the order of their old names.
pub data Layout {
  placements: List<Placement> = [],
  stopped_by: Text? = none,  // the machine that would hide a file, if the folder is left as it is
}

pub fn Layout.changes(self) -> List<Placement> { @placements.filter(placed => placed.is_change()) }

pub fn Layout.is_complete(self) -> Bool {
  @stopped_by is none and @placements.all(placed => placed.setback is none)
}

// Has the folders that the survey has advice for. Each comes before those inside it.
// `linked` has the paths that must stay for a link.
pub fn lay_out(machines: [Machine], jobs: Tree, linked: Set<Text>) -> Map<Text, Layout> {
  sights = machines.map(machine => Sight(machine, jobs))
  var layouts = Map<Text, Layout>()
  for folder, advice in advice_by_folder(machines, jobs) {
    layouts[folder] = renamed(sights, folder, advice, linked)
  }

  layouts
}

fn renamed(sights: [Sight], folder: Str, advice: Advice, linked: Set<Text>) -> Layout {
  placements = leaving_linked(as_advised(advice), folder, linked)
  if placements.any(placed => placed.is_change())
      and sights.first_where(sight => sight.would_hide(folder, placements)) is some(first) {
    return Layout { stopped_by: first.machine.name }
  }

  Layout { placements }
}

fn as_advised(advice: Advice) -> List<Placement> {
  var placements = advice.plan.entries.map(entry => Placement { entry, name: entry.name })
  for at, name in advice.plan.suggested { placements[at].name = name }
  for at in advice.unsolved { placements[at].setback = :nameless }
  placements
}

fn leaving_linked(placements: [Placement], folder: Str, linked: Set<Text>) -> List<Placement> {
  placements.map(placed => {
    entry = placed.entry
    must_stay = placed.is_change() and linked.has(join(folder, entry.name))
    if must_stay { Placement { entry, name: entry.name, setback: :linked } } else { placed }
  })
}
