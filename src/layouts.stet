// Decides what `apply` does in each folder, in three stages: the survey's names or a split, holding
// back outdated files, and taking the sheets along.
import ./concealments { find_concealments }
import ./exposures { Exposure, Remedy, find_exposures, remedies }
import ./machines { Machine, Shop }
import ./margins { Pins, over_margins }
import ./placements { Placement, as_advised }
import ./sheets { following, is_follower, pairs_sheets, spares_work, stranding, without_free_names }
import ./sights { Sight, are_of, keeps_rows, sights_of, sights_stand_for_screens }
import ./splits { moves_in_a_split, split }
import ./suggestions { Advice }
import ./survey { advice_by_folder }
import ./tree { Entry, Tree, join }

// What a folder's changes would do on a machine. The path is the old one, from that folder.
pub type Harm = hides_a_file(machine: Text) | shows_old_revision(machine: Text, path: Text)

// A split is unworkable if it fails the checks on its own folder. One that passes them is still
// withdrawn if it can't be made without bringing out an outdated file.
pub type SplitFailure = unworkable | withdrawn(Harm)

// What becomes of one folder. Its placements are in the order of their old names.
pub data Layout {
  placements: List<Placement> = [],
  stopped_by: Harm? = none,             // if the folder is left as it is
  split_failure: SplitFailure? = none,  // if it should have been split, and couldn't be
}

pub fn Layout.changes(self) -> List<Placement> { @placements.filter(placed => placed.is_change()) }

fn Layout.has_changes(self) -> Bool { @placements.any(placed => placed.is_change()) }

fn Layout.is_split(self) -> Bool { @placements.any(placed => not placed.subfolder.is_empty()) }

fn Layout.has_given_way(self) -> Bool {
  @stopped_by is not none or @split_failure is some(:withdrawn(_))
}

spec fn Layout.hides_nothing(self, machines: [Machine], jobs: Tree, folder: Text) -> Bool {
  opaque
  not @has_changes() or every machine in machines { keeps_rows(machine, jobs, folder, @placements) }
}

pub fn Layout.is_complete(self) -> Bool {
  @stopped_by is none
    and @split_failure is none
    and @placements.all(placed => placed.setback is none)
}

// All that the changes to one tree have to allow for.
type Site {
  shop: read Shop,
  jobs: read Tree,
  linked: read Set<Text>,  // the paths that must stay for a link
  sights: List<Sight>,     // what each machine shows now
}
  claim are_of(@sights, @shop.machines, @jobs)

fn Site.rowless(self, folder: Text) -> [Text] { @jobs.rowless.get(folder) else [] }

fn Site.is_linked(self, folder: Text, placed: Placement) -> Bool {
  @linked.has(join(folder, placed.entry.name))
}

spec fn leaves_alone(placements: [Placement], folder: Text, paths: Set<Text>) -> Bool {
  every placed in placements {
    not paths.has(join(folder, placed.entry.name))
      or (placed.name == placed.entry.name and placed.subfolder.is_empty())
  }
}

// The two rules that a folder's layout keeps by itself, at every stage.
spec fn Site.allows(self, folder: Text, layout: Layout) -> Bool {
  leaves_alone(layout.placements, folder, @linked)
    and layout.hides_nothing(@shop.machines, @jobs, folder)
}

spec fn Site.allows_all(self, layouts: Map<Text, Layout>) -> Bool {
  every folder, layout in layouts { @allows(folder, layout) }
}

// Has the folders that the survey has advice for. Each comes before those inside it.
// `linked` has the paths that must stay for a link.
pub fn lay_out(shop: Shop, jobs: Tree, linked: Set<Text>, may_split: Bool) -> Map<Text, Layout> {
  // Nothing that a link needs is renamed or moved.
  claim every folder, layout in result { leaves_alone(layout.placements, folder, linked) }

  // In a folder that changes, each cutting file that a machine lists is still listed afterwards.
  claim every folder, layout in result { layout.hides_nothing(shop.machines, jobs, folder) }

  // On every machine, the changes as they finally stand are found to bring out no outdated file.
  claim every machine in shop.machines {
    find_exposures(machine, jobs, changes_in(result)).is_empty()
  }

  // Each sheet is beside its cutting file under a matching name, or is marked as left.
  claim every _, layout in result { pairs_sheets(layout.placements, shop.sheet_extensions) }

  site = Site { shop, jobs, linked, sights: sights_of(shop.machines, jobs) }
  advised = advice_by_folder(shop, jobs)
  settled = site.holding_back_outdated(site.first_layouts(advised, may_split), advised)
  if shop.sheet_extensions.is_empty() { settled } else { site.with_sheets(settled) }
}

// The first stage looks at each folder by itself.
fn Site.first_layouts(self, advised: Map<Text, Advice>, may_split: Bool) -> Map<Text, Layout> {
  claim @allows_all(result)

  var layouts = Map<Text, Layout>()
  for folder, advice in advised { layouts[folder] = @first_layout(folder, advice, may_split) }
  layouts
}

fn Site.first_layout(self, folder: Text, advice: Advice, may_split: Bool) -> Layout {
  claim @allows(folder, result)

  entries = advice.naming.entries
  wants_split =
    may_split and advice.suggests_splitting and entries.any(entry => moves_in_a_split(entry))
  if wants_split and @split_layout(folder, entries) is some(layout) { return layout }

  unsplit = @checked_layout(folder, as_advised(advice))
  Layout { ..unsplit, split_failure: if wants_split { :unworkable } else { none } }
}

// Returns none if a subfolder can't have its name, or if the split would move something that a link
// needs, or hide a file.
fn Site.split_layout(self, folder: Text, entries: [Entry]) -> Layout? {
  claim if result is some(layout) { @allows(folder, layout) }

  proposed = try split(@shop, entries, @rowless(folder))
  if proposed.any(placed => not placed.subfolder.is_empty() and @is_linked(folder, placed)) {
    return none
  }

  layout = @checked_layout(folder, proposed)
  if layout.stopped_by is none { layout } else { none }
}

// Leaves what a link needs, and then the whole folder if the other changes would hide a file.
fn Site.checked_layout(self, folder: Text, proposed: [Placement]) -> Layout {
  claim @allows(folder, result)

  placements = @leaving_linked(folder, proposed)
  if placements.any(placed => placed.is_change())
      and @sights.first_where(sight => sight.would_hide(folder, placements)) is some(first) {
    return Layout { stopped_by: :hides_a_file(first.machine.name) }
  }

  proof sights_stand_for_screens(@sights, @shop.machines, @jobs, folder, placements)
  Layout { placements }
}

fn Site.leaving_linked(self, folder: Text, placements: [Placement]) -> List<Placement> {
  placements.map(placed => {
    if not placed.is_change() or not @is_linked(folder, placed) { return placed }
    Placement { entry: placed.entry, name: placed.entry.name, setback: :linked }
  })
}

// The second stage gives up changes until no outdated file would come onto a screen, either now or
// in a second `apply`. Giving up one change can bring out another file, so it goes in rounds.
fn Site.holding_back_outdated(
  self,
  take layouts: Map<Text, Layout>,
  advised: Map<Text, Advice>,
) -> Map<Text, Layout> {
  proved require @allows_all(layouts)
  claim @allows_all(result)
  claim every machine in @shop.machines {
    find_exposures(machine, @jobs, changes_in(result)).is_empty()
  }

  var remedied = List<Exposure>()
  loop {
    invariant @allows_all(layouts)

    exposures = @next_exposures(layouts, remedied)
    if exposures.is_empty() { return layouts }
    remedied.extend(exposures)

    for (folder, remedy) in remedies(exposures) {
      advice = advised.get(folder) else panic("only a folder with advice has changes")
      layout = layouts.get(folder) else panic("a folder with advice has a layout")
      layouts[folder] = @remedied_layout(folder, layout, remedy, advice)
    }
  }
}

// Returns the files that these layouts would bring out, or failing those, the ones that a second
// `apply` would. `remedied` has all that earlier rounds found.
fn Site.next_exposures(self, layouts: Map<Text, Layout>, remedied: [Exposure]) -> List<Exposure> {
  claim if result.is_empty() {
    every machine in @shop.machines {
      find_exposures(machine, @jobs, changes_in(layouts)).is_empty()
    }
  }

  changes = changes_in(layouts)
  exposures = @shop.machines.flat_map(machine => find_exposures(machine, @jobs, changes))
  if not exposures.is_empty() or remedied.is_empty() { return exposures }

  // Concealments wait until nothing is exposed, since only then is it known which files are held
  // back, and what the others will be called. Looking sooner could cost a folder all its changes
  // for the sake of a new name that it wouldn't have been given.
  held = held_back(layouts, remedied)
  @shop.machines.flat_map(machine => find_concealments(machine, @jobs, changes, held))
}

fn changes_in(layouts: Map<Text, Layout>) -> Map<Text, List<Placement>> {
  var changes = Map<Text, List<Placement>>()
  for folder, layout in layouts {
    if layout.has_changes() { changes[folder] = layout.placements }
  }

  changes
}

// The old names, in each folder, of the outdated files that a name or a folder's changes are left
// for.
fn held_back(layouts: Map<Text, Layout>, exposed: [Exposure]) -> Map<Text, Set<Text>> {
  var held = Map<Text, Set<Text>>()
  for folder, layout in layouts {
    for placed in layout.placements {
      if placed.setback is some(:outdated(_)) {
        held.get_or_insert(folder, Set()).add(placed.entry.name)
      }
    }
  }

  for exposure in exposed {
    if exposure.cause is :changes_in(culprit) and layouts.get(culprit)?.has_given_way() == true {
      held.get_or_insert(exposure.folder, Set()).add(exposure.name)
    }
  }

  held
}

fn Site.remedied_layout(
  self,
  folder: Text,
  layout: Layout,
  remedy: Remedy,
  advice: Advice,
) -> Layout {
  claim @allows(folder, result)

  harm: Harm = match remedy {
    :withdraw(machine, path) => :shows_old_revision(machine, path)
    :keep_names(kept) => {
      // Another machine may list a name that's kept, and then its rows sort differently.
      checked = @checked_layout(folder, keeping_names(layout.placements, kept))
      checked.stopped_by else return Layout { ..layout, placements: checked.placements }
    }
  }

  // A split gives way to the survey's names, and those to no change at all.
  if not layout.is_split() { return Layout { ..layout, placements: [], stopped_by: harm } }
  Layout { ..@checked_layout(folder, as_advised(advice)), split_failure: :withdrawn(harm) }
}

fn keeping_names(placements: [Placement], kept: Map<Text, Text>) -> List<Placement> {
  placements.map(placed => {
    machine = kept.get(placed.entry.name) else return placed
    Placement { ..placed, name: placed.entry.name, setback: :outdated(machine) }
  })
}

// The last stage takes the sheets along. The other changes are settled, and are harmless if every
// sheet stays, so only sheets give way.
fn Site.with_sheets(self, settled: Map<Text, Layout>) -> Map<Text, Layout> {
  proved require @allows_all(settled)
  claim @allows_all(result)
  claim every machine in @shop.machines {
    find_exposures(machine, @jobs, changes_in(result)).is_empty()
  }

  claim every _, layout in result { pairs_sheets(layout.placements, @shop.sheet_extensions) }

  // Cutting files and folders keep the names and places that were settled for them.
  claim every folder, layout in settled {
    result.get(folder) is some(followed) and spares_work(followed.placements, layout.placements)
  }

  var pins = @sights.map(sight => Pins(sight))
  loop {
    var layouts = Map<Text, Layout>()
    for folder, layout in settled {
      invariant every done, plain in settled {
        _rest.has(done)
          or (layouts.get(done) is some(after) and spares_work(after.placements, plain.placements))
      }

      layouts[folder] = @followed_layout(folder, layout, pins)
    }

    changes = changes_in(layouts)
    exposures = @shop.machines.map(machine => find_exposures(machine, @jobs, changes))
    if exposures.all(found => found.is_empty()) { return layouts }
    for at, found in exposures { pins[at].guard_against(found, @jobs) }
  }
}

// Each sheet follows its cutting file, unless a link needs it, its new name isn't free, or its row
// would move one that's pinned across the end of a screen.
fn Site.followed_layout(self, folder: Text, settled: Layout, pins: [Pins]) -> Layout {
  claim pairs_sheets(result.placements, @shop.sheet_extensions)
  claim spares_work(result.placements, settled.placements)
  claim if @allows(folder, settled) { @allows(folder, result) }

  var placements = following(settled.placements, @shop.sheet_extensions)
  names = placements.map(placed => placed.entry.name)
  placements = stranding(placements, Set.of(names.filter(name => @linked.has(join(folder, name)))))
  placements = stranding(placements, without_free_names(placements, @rowless(folder)))
  followers = placements.filter(placed => is_follower(placed))
  placements = stranding(placements, over_margins(pins, folder, settled.placements, followers))

  followed = Layout { ..settled, placements }
  if followed.has_changes()
      and @sights.any(sight => sight.would_hide(folder, followed.placements)) {
    panic("the margins keep the needed rows on each screen")
  }

  proof sights_stand_for_screens(@sights, @shop.machines, @jobs, folder, followed.placements)
  followed
}
