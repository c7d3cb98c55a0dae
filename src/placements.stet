// Where `apply` leaves the entries of one folder.
import ./tree { Entry }

// Why an entry that needs a new name keeps its old one.
pub type Setback = nameless | linked

pub data Placement { entry: Entry, name: Text, setback: Setback? = none }

pub fn Placement.is_change(self) -> Bool { @name != @entry.name }
