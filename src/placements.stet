// Where `apply` leaves the entries of one folder.
import ./tree { Entry, Tree }

// Why an entry that needs a new name keeps its old one.
pub type Setback = nameless | linked

pub data Placement { entry: Entry, name: Text, setback: Setback? = none }

pub fn Placement.is_change(self) -> Bool { @name != @entry.name }

// The folder as its changes would leave it, as the top of a tree of its own.
pub fn tree_after(placements: [Placement]) -> Tree {
  entries = placements.map(placed => Entry { ..placed.entry, name: placed.name })
  Tree { folders: Map.of_pairs([("", entries)]) }
}
