// Finds the names in one folder that call for a suggestion. Entries go by their positions.
import ./cut_revisions { cuts_revision }
import ./machines { Shop }
import ./namings { Naming }
import ./sheets { is_own_sheet }
import ./tree { Entry }

// A group has some entries that a machine draws alike, or just one whose name is bad by itself.
pub data Troubles { shop: read Shop, entries: [Entry], groups: List<List<Int>> }

// Rows past a machine's last count too, since they'll show once the folder is thinned out. The
// largest group comes first, and so has the first pick of names.
pub fn Troubles.new(shop: Shop, entries: [Entry]) -> Troubles {
  var troubles = Troubles { shop, entries, groups: [] }, groups = Set<List<Int>>()
  for machine in shop.machines {
    var by_row = Map<(Bool, Text), List<Int>>()
    for at, entry in entries {
      if not machine.could_list(entry) { continue }
      by_row.get_or_insert(machine.row(entry), []).push(at)
      is_too_long = machine.filter(entry) is not none
      if is_too_long or cuts_revision(machine, entry) { groups.add([at]) }
    }

    for _, alike in by_row {
      if alike.size == 1 { continue }
      work = alike.filter(at => entries[at].is_work)
      group = alike.filter(other => {
        entries[other].is_work or work.any(at => troubles.is_troubled_by(at, other))
      })

      if group.size > 1 { groups.add(group) }
    }
  }

  troubles.groups = groups.keys().sorted_by(group => -group.size)
  troubles
}

// Whether it matters to an entry that another is drawn like it. A file's own sheet doesn't matter,
// since it would follow any new name.
fn Troubles.is_troubled_by(self, at: Int, other: Int) -> Bool {
  other != at and not is_own_sheet(@entries[other], @entries[at], @shop.sheet_extensions)
}

// Whether a member of the group is still in trouble, if these members keep their names.
fn Troubles.is_left_in_trouble(self, at: Int, group: [Int], staying: [Int]) -> Bool {
  group.size == 1 or staying.any(other => @is_troubled_by(at, other))
}

// Returns the entries that still need a name, if these suggestions are followed.
pub fn Troubles.remaining(self, naming: Naming) -> List<Int> {
  var troubled = Set<Int>()
  for group in @groups {
    staying = group.filter(at => not naming.suggested.has(at))
    troubled.extend(
      staying.filter(at => naming.lacks_name(at) and @is_left_in_trouble(at, group, staying))
    )
  }

  troubled.keys()
}

// Returns the entries that would be in trouble even if all else that may be renamed were.
pub fn Troubles.unable_to_stay(self) -> Set<Int> {
  var troubled = Set<Int>()
  for group in @groups {
    other_files = group.filter(at => not @entries[at].is_work)
    troubled.extend(group.filter(at => @is_left_in_trouble(at, group, other_files)))
  }

  troubled
}
