// Finds the rows that an operator can't tell apart.
import ./contents { Contents, Digest, Part, are_known_to_differ, compare, parts_of }
import ./machines { Machine }
import ./risks { Danger, Risk, Sighting }
import ./screens { Screen }
import ./tree { Entry, Tree, join }

data Member { path: Text, is_folder: Bool, parts: List<Part>? }

fn Member.new(jobs: Tree, folder: Str, entry: Entry) -> Member {
  path = join(folder, entry.name)
  Member { path, is_folder: entry.is_folder(), parts: parts_of(jobs, path, entry) }
}

fn Member.title(self) -> Text {
  @path + if @is_folder { "/" } else { "" }
}

fn Member.files(self) -> List<Text>? { (try @parts).map(part => @path + part.suffix) }

fn Member.contents(self, known: Map<Text, Digest>) -> Contents { Contents(@path, @parts, known) }

// Rows of one screen that are drawn the same.
pub type Group { sighting: Sighting, members: List<Member> }

// Whether an operator would look for the row at this position, and another is drawn the same.
pub spec fn has_look_alike(machine: Machine, rows: [Entry], at: Int) -> Bool {
  opaque
  rows.get(at) is some(entry)
    and entry.is_work
    and any other_at, other in rows { other_at != at and machine.row(other) == machine.row(entry) }
}

// Whether `alike` has just the rows that are drawn as this entry is.
spec fn are_all_like(alike: [Entry], machine: Machine, rows: [Entry], entry: Entry) -> Bool {
  opaque
  (every row in rows { alike.has(row) or machine.row(row) != machine.row(entry) })
    and every row in alike { rows.has(row) and machine.row(row) == machine.row(entry) }
}

// Whether this is the group of all the screen's rows that are drawn as the entry is, and no others.
pub spec fn Group.is_of(self, machine: Machine, screen: Screen, entry: Entry, jobs: Tree) -> Bool {
  opaque
  @sighting.machine == machine.name
    and @sighting.symptom == :same_row(machine.row(entry).1)
    and (every row in screen.rows {
      machine.row(row) != machine.row(entry) or @members.has(Member(jobs, screen.folder, row))
    })
    and every member in @members {
      any row in screen.rows {
        machine.row(row) == machine.row(entry) and member == Member(jobs, screen.folder, row)
      }
    }
}

pub spec fn Group.is_on(self, machine: Machine, screen: Screen, jobs: Tree) -> Bool {
  @members.size > 1 and any entry in screen.rows { @is_of(machine, screen, entry, jobs) }
}

// Each group has at least one entry that an operator would look for.
fn alike_entries(machine: Machine, entries: [Entry]) -> List<List<Entry>> {
  claim every at, entry in entries {
    not has_look_alike(machine, entries, at)
      or any alike in result { are_all_like(alike, machine, entries, entry) }
  }

  claim every alike in result {
    alike.size > 1 and any entry in entries { are_all_like(alike, machine, entries, entry) }
  }

  by_row = entries.group_by(entry => machine.row(entry)).values()
  prove every alike in by_row {
    every entry in alike { are_all_like(alike, machine, entries, entry) }
  }

  prove every at, entry in entries {
    not has_look_alike(machine, entries, at)
      or any alike in by_row { alike.has(entry) and alike.size > 1 }
  }

  by_row.filter(alike => alike.size > 1 and alike.any(entry => entry.is_work))
}

// Each row of the screen that has a look-alike is in one of the groups.
pub spec fn has_groups_of(groups: [Group], machine: Machine, screen: Screen, jobs: Tree) -> Bool {
  every at, entry in screen.rows {
    not has_look_alike(machine, screen.rows, at)
      or any group in groups { group.is_of(machine, screen, entry, jobs) }
  }
}

pub fn find_groups(machine: Machine, screen: Screen, jobs: Tree) -> List<Group> {
  claim has_groups_of(result, machine, screen, jobs)
  claim every group in result { group.is_on(machine, screen, jobs) }

  alike_entries(machine, screen.rows).map(alike => group_of(machine, screen, alike, jobs))
}

fn group_of(machine: Machine, screen: Screen, alike: [Entry], jobs: Tree) -> Group {
  claim result.members.size == alike.size
  claim every entry in screen.rows {
    not are_all_like(alike, machine, screen.rows, entry)
      or result.is_of(machine, screen, entry, jobs)
  }

  row = machine.label(alike[0].name, alike[0].is_folder())
  members = alike.sorted_by(entry => entry.name).map(entry => Member(jobs, screen.folder, entry))
  Group { sighting: Sighting { machine: machine.name, symptom: :same_row(row) }, members }
}

// Whether the group has a row with this path, on this machine.
pub spec fn Group.has_row(self, machine: Str, path: Text) -> Bool {
  @sighting.machine == machine and any member in @members { member.path == path }
}

pub fn paths_of(groups: [Group]) -> Set<Text> {
  claim every path in result {
    any group in groups {
      any member in group.members { member.path == path }
    }
  }

  Set.of(groups.flat_map(group => group.members.map(member => member.path)))
}

spec fn Group.danger_by_contents(self, known: Map<Text, Digest>) -> Danger {
  opaque
  if any a in @members {
    any b in @members { are_known_to_differ(a.contents(known), b.contents(known)) }
  } {
    return :different_contents
  }

  is_read = every member in @members { member.contents(known).digests is not none }
  if is_read { :identical_contents } else { :unknown_contents }
}

fn Group.danger(self, known: Map<Text, Digest>) -> Danger {
  claim result == @danger_by_contents(known)

  match compare(@members.map(member => member.contents(known))) {
    :different => :different_contents
    :unknown => :unknown_contents
    :identical => :identical_contents
  }
}

// Cutting files can be huge, so none is read if names and sizes already show a difference.
pub fn Group.files_to_read(self) -> List<Text> {
  claim @danger_by_contents(Map()) is :different_contents or every member in @members {
    every part in member.parts else [] { result.has(member.path + part.suffix) }
  }

  if @danger(Map()) is :different_contents { return [] }
  @members.filter_map(member => member.files()).flat_map(files => files)
}

// Whether the risk names just this group's rows, and is of the kind that their contents make it.
pub spec fn Group.is_named_by(self, risk: Risk, known: Map<Text, Digest>) -> Bool {
  risk.danger == @danger_by_contents(known)
    and risk.paths.size == @members.size
    and every at, member in @members { risk.paths[at] == member.title() }
}

pub spec fn Group.is_reported_as(self, risk: Risk, known: Map<Text, Digest>) -> Bool {
  @is_named_by(risk, known) and risk.sightings.has(@sighting)
}

pub fn Group.risk(self, known: Map<Text, Digest>) -> Risk {
  claim @is_reported_as(result, known)

  paths = @members.map(member => member.title())
  Risk { danger: @danger(known), paths, sightings: [@sighting] }
}

// Each row of the screen that has a look-alike is reported, with all the others like it.
pub spec fn reports_look_alikes(
  risks: [Risk],
  machine: Machine,
  screen: Screen,
  jobs: Tree,
  known: Map<Text, Digest>,
) -> Bool {
  every at, entry in screen.rows {
    not has_look_alike(machine, screen.rows, at) or any group: Group {
      group.is_of(machine, screen, entry, jobs)
        and any risk in risks { group.is_reported_as(risk, known) }
    }
  }
}
