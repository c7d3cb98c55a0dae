// Where `apply` leaves the entries of one folder.
import ./suggestions { Advice }
import ./tree { Entry, Tree, join }

// Why an entry that needs a new name keeps its old one. A stranded sheet can't follow its cutting
// file.
pub type Setback = nameless | linked | outdated(machine: Text) | stranded

pub data Placement {
  entry: Entry,
  name: Text,
  subfolder: Text = "",  // the new folder that it moves to, if any
  setback: Setback? = none,
}

pub fn Placement.is_change(self) -> Bool { @name != @entry.name or not @subfolder.is_empty() }

pub fn Placement.renamed(self) -> Entry { Entry { ..@entry, name: @name } }

// From the folder that the entry is in now.
pub fn Placement.new_path(self) -> Text { join(@subfolder, @name) }

pub fn unchanged(entries: [Entry]) -> List<Placement> {
  entries.map(entry => Placement { entry, name: entry.name })
}

pub fn as_advised(advice: Advice) -> List<Placement> {
  var placements = unchanged(advice.naming.entries)
  for at, name in advice.naming.suggested { placements[at].name = name }
  for at in advice.unsolved { placements[at].setback = :nameless }
  placements
}

// The folder as its changes would leave it, as the top of a tree of its own.
pub fn tree_after(placements: [Placement]) -> Tree {
  var folders = Map<Text, List<Entry>>()
  for placed in placements {
    if not placed.subfolder.is_empty() and not folders.has(placed.subfolder) {
      folders.get_or_insert("", []).push(Entry { name: placed.subfolder, kind: :folder })
    }

    folders.get_or_insert(placed.subfolder, []).push(placed.renamed())
  }

  Tree { folders }
}
