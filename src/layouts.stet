// Decides what `apply` does in each folder.
import ./machines { Machine }
import ./placements { Placement }
import ./suggestions { Advice }
import ./survey { advice_by_folder }
import ./tree { Tree }

// What becomes of one folder. Its placements are in the order of their old names.
pub data Layout { placements: List<Placement> }

pub fn Layout.changes(self) -> List<Placement> { @placements.filter(placed => placed.is_change()) }

pub fn Layout.is_complete(self) -> Bool { @placements.all(placed => placed.setback is none) }

// Has the folders that the survey has advice for. Each comes before those inside it.
pub fn lay_out(machines: [Machine], jobs: Tree) -> Map<Text, Layout> {
  var layouts = Map<Text, Layout>()
  for folder, advice in advice_by_folder(machines, jobs) {
    layouts[folder] = Layout { placements: as_advised(advice) }
  }

  layouts
}

fn as_advised(advice: Advice) -> List<Placement> {
  var placements = advice.plan.entries.map(entry => Placement { entry, name: entry.name })
  for at, name in advice.plan.suggested { placements[at].name = name }
  for at in advice.unsolved { placements[at].setback = :nameless }
  placements
}
