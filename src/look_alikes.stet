// Finds the rows that an operator can't tell apart.
import ./contents { Contents, Digest, Part, compare, parts_of }
import ./machines { Machine }
import ./risks { Danger, Risk, Sighting }
import ./screens { Screen }
import ./tree { Entry, Tree, join }

data Member { path: Text, is_folder: Bool, parts: List<Part>? }

// Rows of one screen that are drawn the same.
pub type Group { sighting: Sighting, members: List<Member> }

// Each group is sorted by name, and has at least one entry that an operator would look for.
fn alike_entries(machine: Machine, entries: [Entry]) -> List<List<Entry>> {
  entries
    .group_by(entry => machine.row(entry))
    .values()
    .filter(alike => alike.size > 1 and alike.any(entry => entry.is_work))
    .map(alike => alike.sorted_by(entry => entry.name))
}

pub fn find_groups(machine: Machine, screen: Screen, jobs: Tree) -> List<Group> {
  alike_entries(machine, screen.rows).map(alike => {
    row = machine.label(alike[0].name, alike[0].is_folder())
    members = alike.map(entry => {
      path = join(screen.folder, entry.name)
      Member { path, is_folder: entry.is_folder(), parts: parts_of(jobs, path, entry) }
    })

    Group { sighting: Sighting { machine: machine.name, symptom: :same_row(row) }, members }
  })
}

pub fn Group.paths(self) -> List<Text> { @members.map(member => member.path) }

fn Member.files(self) -> List<Text>? { (try @parts).map(part => @path + part.suffix) }

fn Member.digests(self, known: Map<Text, Digest>) -> List<Digest>? {
  var digests = List<Digest>()
  for path in try @files() { digests.push(try known.get(path)) }
  digests
}

fn Group.danger(self, known: Map<Text, Digest>) -> Danger {
  rows = @members.map(member => Contents { parts: member.parts, digests: member.digests(known) })
  match compare(rows) {
    :different => :different_contents
    :unknown => :unknown_contents
    :identical => :identical_contents
  }
}

// Cutting files can be huge, so none is read if names and sizes already show a difference.
pub fn Group.files_to_read(self) -> List<Text> {
  if @danger(Map()) is :different_contents { return [] }
  @members.filter_map(member => member.files()).flat_map(files => files)
}

pub fn Group.risk(self, known: Map<Text, Digest>) -> Risk {
  paths = @members.map(member => member.path + if member.is_folder { "/" } else { "" })
  Risk { danger: @danger(known), paths, sightings: [@sighting] }
}
