// Decides what `apply` does in each folder.
import ./concealments { find_concealments }
import ./exposures { Exposure, Remedy, find_exposures, remedies }
import ./machines { Extension, Machine }
import ./margins { Pins, over_margins }
import ./placements { Placement, as_advised }
import ./sheets { following, is_follower, pairs_sheets, spares_work, stranding, without_free_names }
import ./sights { Sight, all_keep, are_of, keeps_rows, sights_of, sights_stand_for_screens }
import ./splits { moves_in_a_split, split }
import ./suggestions { Advice }
import ./survey { advice_by_folder }
import ./tree { Tree, join }

// What a folder's changes would do on a machine. The path is the old one, from that folder.
pub type Harm = hides_a_file(machine: Text) | shows_old_revision(machine: Text, path: Text)

// A split is unworkable if it fails the checks on its own folder. One that passes them is still
// withdrawn if it can't be made without bringing out an outdated file.
pub type SplitFailure = unworkable | withdrawn(Harm)

// What becomes of one folder. Its placements are in the order of their old names.
pub data Layout {
  placements: List<Placement> = [],
  stopped_by: Harm? = none,             // if the folder is left as it is
  split_failure: SplitFailure? = none,  // if it should have been split, and couldn't be
}

pub fn Layout.changes(self) -> List<Placement> { @placements.filter(placed => placed.is_change()) }

fn Layout.has_changes(self) -> Bool { @placements.any(placed => placed.is_change()) }

fn Layout.is_split(self) -> Bool { @placements.any(placed => not placed.subfolder.is_empty()) }

fn Layout.has_given_way(self) -> Bool {
  @stopped_by is not none or @split_failure is some(:withdrawn(_))
}

spec fn Layout.suits(self, sights: [Sight], folder: Text) -> Bool {
  not @has_changes() or all_keep(sights, folder, @placements)
}

spec fn Layout.hides_nothing(self, machines: [Machine], jobs: Tree, folder: Text) -> Bool {
  opaque
  not @has_changes() or every machine in machines { keeps_rows(machine, jobs, folder, @placements) }
}

pub fn Layout.is_complete(self) -> Bool {
  @stopped_by is none
    and @split_failure is none
    and @placements.all(placed => placed.setback is none)
}

// Has the folders that the survey has advice for. Each comes before those inside it.
// `linked` has the paths that must stay for a link.
pub fn lay_out(
  machines: [Machine],
  jobs: Tree,
  linked: Set<Text>,
  may_split: Bool = false,
  sheet_extensions: [Extension] = [],
) -> Map<Text, Layout> {
  // Nothing that a link needs is renamed or moved.
  claim every folder, layout in result { leaves_alone(layout.placements, folder, linked) }

  // In a folder that changes, each cutting file that a machine lists is still listed afterwards.
  claim every folder, layout in result { layout.hides_nothing(machines, jobs, folder) }

  // On every machine, the changes as they finally stand are found to bring out no outdated file.
  claim every machine in machines { find_exposures(machine, jobs, changes_in(result)).is_empty() }

  // Each sheet is beside its cutting file under a matching name, or is marked as left.
  claim every _, layout in result { pairs_sheets(layout.placements, sheet_extensions) }

  sights = sights_of(machines, jobs)
  advised = advice_by_folder(machines, jobs, sheet_extensions)
  var layouts = Map<Text, Layout>()
  for folder, advice in advised {
    rowless = jobs.rowless.get(folder) else []
    layout = layout_of(sights, folder, advice, rowless, linked, may_split, sheet_extensions)
    proof sights_stand_for_screens(sights, machines, jobs, folder, layout.placements)
    prove layout.hides_nothing(machines, jobs, folder)
    layouts[folder] = layout
  }

  // Giving up a change can bring out another file, so this looks again until there's none.
  var exposed = List<Exposure>()
  loop {
    invariant every folder, layout in layouts { layout.hides_nothing(machines, jobs, folder) }
    invariant every folder, layout in layouts { leaves_alone(layout.placements, folder, linked) }

    changes = changes_in(layouts)
    var exposures = machines.flat_map(machine => find_exposures(machine, jobs, changes))
    if exposures.is_empty() and not exposed.is_empty() {
      held = held_back(layouts, exposed)
      exposures = machines.flat_map(machine => find_concealments(machine, jobs, changes, held))
    }

    if exposures.is_empty() { break }
    exposed.extend(exposures)

    for (folder, remedy) in remedies(exposures) {
      advice = advised.get(folder) else panic("only a folder with advice has changes")
      layout = layouts.get(folder) else panic("a folder with advice has a layout")
      safer = layout.remedied(remedy, sights, folder, advice, linked)
      proof sights_stand_for_screens(sights, machines, jobs, folder, safer.placements)
      prove safer.hides_nothing(machines, jobs, folder)
      layouts[folder] = safer
    }
  }

  if sheet_extensions.is_empty() { return layouts }
  with_sheets(layouts, machines, sights, jobs, linked, sheet_extensions)
}

// The old names, in each folder, of the outdated files that a name or a folder's changes are left
// for.
fn held_back(layouts: Map<Text, Layout>, exposed: [Exposure]) -> Map<Text, Set<Text>> {
  var held = Map<Text, Set<Text>>()
  for folder, layout in layouts {
    for placed in layout.placements {
      if placed.setback is some(:outdated(_)) {
        held.get_or_insert(folder, Set()).add(placed.entry.name)
      }
    }
  }

  for exposure in exposed {
    if exposure.cause is :changes_in(culprit) and layouts.get(culprit)?.has_given_way() == true {
      held.get_or_insert(exposure.folder, Set()).add(exposure.name)
    }
  }

  held
}

// The other changes are settled, and are harmless if every sheet stays, so only sheets give way.
fn with_sheets(
  settled: Map<Text, Layout>,
  machines: [Machine],
  sights: [Sight],
  jobs: Tree,
  linked: Set<Text>,
  extensions: [Extension],
) -> Map<Text, Layout> {
  proved require are_of(sights, machines, jobs)
  proved require every folder, layout in settled { leaves_alone(layout.placements, folder, linked) }
  claim every folder, layout in result { leaves_alone(layout.placements, folder, linked) }
  claim every folder, layout in result { layout.hides_nothing(machines, jobs, folder) }
  claim every machine in machines { find_exposures(machine, jobs, changes_in(result)).is_empty() }
  claim every _, layout in result { pairs_sheets(layout.placements, extensions) }

  // Cutting files and folders keep the names and places that were settled for them.
  claim every folder, layout in settled {
    result.get(folder) is some(followed) and spares_work(followed.placements, layout.placements)
  }

  var pins = sights.map(sight => Pins(sight))
  loop {
    var layouts = Map<Text, Layout>()
    for folder, layout in settled {
      invariant every done, plain in settled {
        _rest.has(done)
          or (layouts.get(done) is some(after) and spares_work(after.placements, plain.placements))
      }

      rowless = jobs.rowless.get(folder) else []
      followed = layout.followed(pins, folder, extensions, rowless, linked)
      if followed.has_changes()
          and sights.any(sight => sight.would_hide(folder, followed.placements)) {
        panic("the margins keep the needed rows on each screen")
      }

      proof sights_stand_for_screens(sights, machines, jobs, folder, followed.placements)
      layouts[folder] = followed
    }

    changes = changes_in(layouts)
    exposures = machines.map(machine => find_exposures(machine, jobs, changes))
    if exposures.all(found => found.is_empty()) { return layouts }
    for at, found in exposures { pins[at].guard_against(found, jobs) }
  }
}

fn Layout.followed(
  self,
  pins: [Pins],
  folder: Text,
  extensions: [Extension],
  rowless: [Text],
  linked: Set<Text>,
) -> Layout {
  claim pairs_sheets(result.placements, extensions) and spares_work(result.placements, @placements)
  claim if leaves_alone(@placements, folder, linked) {
    leaves_alone(result.placements, folder, linked)
  }

  var placements = following(@placements, extensions)
  names = placements.map(placed => placed.entry.name)
  placements = stranding(placements, Set.of(names.filter(name => linked.has(join(folder, name)))))
  placements = stranding(placements, without_free_names(placements, rowless))
  followers = placements.filter(placed => is_follower(placed))
  placements = stranding(placements, over_margins(pins, folder, @placements, followers))
  Layout { ..self, placements }
}

fn changes_in(layouts: Map<Text, Layout>) -> Map<Text, List<Placement>> {
  var changes = Map<Text, List<Placement>>()
  for folder, layout in layouts {
    if layout.has_changes() { changes[folder] = layout.placements }
  }

  changes
}

fn Layout.remedied(
  self,
  remedy: Remedy,
  sights: [Sight],
  folder: Text,
  advice: Advice,
  linked: Set<Text>,
) -> Layout {
  claim leaves_alone(result.placements, folder, linked) and result.suits(sights, folder)

  harm: Harm = match remedy {
    :withdraw(machine, path) => :shows_old_revision(machine, path)
    :keep_names(kept) => {
      // Another machine may list a name that's kept, and then its rows sort differently.
      checked = checked_layout(sights, folder, keeping_names(@placements, kept), linked)
      checked.stopped_by else return Layout { ..self, placements: checked.placements }
    }
  }

  // A split gives way to the survey's names, and those to no change at all.
  if not @is_split() { return Layout { ..self, placements: [], stopped_by: harm } }
  unsplit = checked_layout(sights, folder, as_advised(advice), linked)
  Layout { ..unsplit, split_failure: :withdrawn(harm) }
}

fn keeping_names(placements: [Placement], kept: Map<Text, Text>) -> List<Placement> {
  placements.map(placed => {
    machine = kept.get(placed.entry.name) else return placed
    Placement { ..placed, name: placed.entry.name, setback: :outdated(machine) }
  })
}

fn layout_of(
  sights: [Sight],
  folder: Text,
  advice: Advice,
  rowless: [Text],
  linked: Set<Text>,
  may_split: Bool,
  sheet_extensions: [Extension],
) -> Layout {
  claim leaves_alone(result.placements, folder, linked) and result.suits(sights, folder)

  entries = advice.plan.entries
  wants_split =
    may_split and advice.suggests_splitting and entries.any(entry => moves_in_a_split(entry))
  if wants_split
      and split(advice.plan.machines, entries, rowless, sheet_extensions) is some(proposed)
      and split_layout(sights, folder, proposed, linked) is some(layout) {
    return layout
  }

  unsplit = checked_layout(sights, folder, as_advised(advice), linked)
  Layout { ..unsplit, split_failure: if wants_split { :unworkable } else { none } }
}

spec fn leaves_alone(placements: [Placement], folder: Text, paths: Set<Text>) -> Bool {
  every placed in placements {
    not paths.has(join(folder, placed.entry.name))
      or (placed.name == placed.entry.name and placed.subfolder.is_empty())
  }
}

// Returns none if the split would move something that a link needs, or hide a file.
fn split_layout(
  sights: [Sight],
  folder: Text,
  proposed: [Placement],
  linked: Set<Text>,
) -> Layout? {
  moves_linked = proposed.any(placed => {
    not placed.subfolder.is_empty() and linked.has(join(folder, placed.entry.name))
  })

  if moves_linked { return none }
  layout = checked_layout(sights, folder, proposed, linked)
  if layout.stopped_by is none { layout } else { none }
}

fn checked_layout(
  sights: [Sight],
  folder: Text,
  proposed: [Placement],
  linked: Set<Text>,
) -> Layout {
  claim leaves_alone(result.placements, folder, linked)
  claim result.suits(sights, folder)

  placements = leaving_linked(proposed, folder, linked)
  if placements.any(placed => placed.is_change())
      and sights.first_where(sight => sight.would_hide(folder, placements)) is some(first) {
    return Layout { stopped_by: :hides_a_file(first.machine.name) }
  }

  Layout { placements }
}

fn leaving_linked(placements: [Placement], folder: Text, linked: Set<Text>) -> List<Placement> {
  placements.map(placed => {
    entry = placed.entry
    must_stay = placed.is_change() and linked.has(join(folder, entry.name))
    if must_stay { Placement { entry, name: entry.name, setback: :linked } } else { placed }
  })
}
