// Applies and undoes the changes to generated trees, for generated machines, on a simulated disk.
import file_details
import io
import json
import random
import system { FakeDisk, FileTime }
import ./disk { read_tree }
import ./journals { Journal }
import ./layouts { Layout, lay_out }
import ./machines { Extension, Machine, Order }
import ./model_names { Stem }
import ./model_shops { Picker, Shop, Steps, machines_for }
import ./renamer { Undone, carry_out, undo }
import ./report
import ./samples { pick, shop_with }
import ./screens { screens_of }
import ./tree { join, split_path }

with Fs, Disk, FileInfo, FileControl = FakeDisk.new()

fn write_shop(shop: Shop) {
  root = io.Folder.open_or_create("jobs")

  // This disk lists the newest entry first, and the model takes the items' order for the disk's.
  for item in shop.items.reversed().sorted_by(item => item.parent.size) {
    path = item.parent + item.name()
    match item.file {
      some(file) => root.save(path, "x".repeat(file.body.size), durable: false)
      none => root.make_folders(path, durable: false)
    }
  }

  for item in shop.items {
    modified = FileTime.from_seconds(item.modified)
    file_details.set_metadata(root, item.parent + item.name(), modified: modified)
  }
}

fn stats() -> Map<Text, io.Stat> {
  Map.of(io.walk("jobs", _ => true), entry => (entry.name, entry.stat))
}

fn stats_of_rows(machine: Machine) -> List<io.Stat?> {
  by_path = stats()
  screens_of(machine, read_tree("jobs", ["nc", "tap"])).flat_map(screen => {
    screen.rows.map(row => by_path.get(join(screen.folder, row.name)))
  })
}

test "every cutting file that showed still shows, and undo restores every name and time" (
  first: Stem,
  steps: Steps,
  pickers: [Picker; 2],
  may_split: Bool,
) {
  shop = Shop(first, steps)
  write_shop(shop)
  before = stats()
  machines = machines_for(pickers)
  layouts = lay_out(shop_with(machines), read_tree("jobs", ["nc", "tap"]), Set(), may_split)
  carry_out("jobs", layouts, "journal")

  for at, picker in pickers {
    (was_hidden, shown) = (picker.hidden(shop), stats_of_rows(machines[at]))
    for item in shop.items.filter(item => item.is_cutting_file()) {
      expect was_hidden.has(item.path()) or shown.has(before.get(item.path()))
    }
  }

  changes = layouts.map((_, layout) => layout.changes().size).sum()
  expect io.exists("journal") == (changes > 0)
  if changes > 0 {
    journal = json.decode_saved<Journal>(io.read("journal"))
    expect undo("jobs", journal) == Undone { restored: changes }
  }

  expect stats() == before
}

// A cutting file or a sheet, whose job and revision are known by how its name was made.
data Cut { folder: Text, job: Text, revision: Int, extension: Text }

fn Cut.name(self) -> Text { "{@job}_r{@revision}.{@extension}" }
fn Cut.path(self) -> Text { join(@folder, @name()) }

const long_folders: List<Text> = [
  "", "bay", "acme_pumps_and_valves_of_the_north", "acme_pumps_and_valves_of_the_north/old",
  "acme_pumps_and_valves_of_the_north/patterns_for_the_old_foundry",
]

// Some are too long for a screen, some look alike, and some call for a split.
const crowded_jobs: List<Text> = [
  "5120", "4088_pump_housing_cope_rough", "4088_pump_housing_drag", "104471-0001_cope",
  "104471-0001_drag", "spindle_warmup",
]

fn draw_cuts(edit rng: random.Rng, jobs: [Text] = crowded_jobs) -> List<Cut> {
  folders = List.filled_by(2, _ => pick(edit rng, long_folders))
  var cuts = List<Cut>()
  for _ in 0..=rng.below(6) {
    (folder, job) = (pick(edit rng, folders), pick(edit rng, jobs))
    for _ in 0..=rng.below(3) {
      extension = if rng.below(3) == 0 { "tap" } else { "nc" }
      cuts.push_unique(Cut { folder, job, revision: 8 + rng.below(3), extension })
    }
  }

  cuts
}

fn draw_machine(edit rng: random.Rng, name: Str) -> Machine {
  Machine {
    name,
    columns: pick(edit rng, [12, 12, 40]),
    extensions: if rng.below(3) == 0 { none } else { ["nc"] },
    max_name_length: pick(edit rng, [18, 24, 32, 64]),
    max_rows: pick(edit rng, [1, 2, 3, 64, 64]),
    order: pick(edit rng, Order.all),
    folders_first: rng.below(2) == 0,
  }
}

fn shown_on(machine: Machine, cuts: [Cut], before: Map<Text, io.Stat>) -> List<Cut> {
  rows = stats_of_rows(machine)
  cuts.filter(cut => rows.has(before.get(cut.path())))
}

// Starts again with a tree of just these files.
fn write_files(edit rng: random.Rng, files: [Cut]) {
  io.remove_tree("jobs")
  io.remove("journal")
  root = io.Folder.open_or_create("jobs")
  for file in files {
    if not file.folder.is_empty() { root.make_folders(file.folder, durable: false) }
    root.save(file.path(), "", durable: false)
    file_details.set_metadata(root, file.path(), modified: FileTime.from_seconds(rng.below(3)))
  }
}

fn expect_no_harm(cuts: [Cut], showed: [Cut], shows: [Cut]) {
  expect showed.all(cut => shows.has(cut))
  for cut in shows.filter(cut => not showed.has(cut)) { expect_latest_shown(cut, cuts, shows) }
}

fn expect_latest_shown(cut: Cut, cuts: [Cut], shows: [Cut]) {
  job = cuts.filter(other => other.folder == cut.folder and other.job == cut.job)
  latest_shown = job.filter(other => shows.has(other)).map(other => other.revision).max()
  expect (cut.path(), latest_shown) == (cut.path(), job.map(other => other.revision).max())
}

test "a file comes onto a screen only with the latest of its job, and none goes off" (seed: u32) {
  var rng = random.new(seed)
  for _ in 0..10 {
    cuts = draw_cuts(edit rng)
    write_files(edit rng, cuts)
    before = stats()
    machines = List.filled_by(1 + rng.below(2), at => draw_machine(edit rng, "{at}"))
    showed = machines.map(machine => shown_on(machine, cuts, before))
    layouts =
      lay_out(shop_with(machines), read_tree("jobs", ["nc", "tap"]), Set(), rng.below(3) > 0)
    carry_out("jobs", layouts, "journal")

    for at, machine in machines {
      expect_no_harm(cuts, showed[at], shown_on(machine, cuts, before))
    }
  }
}

// New names for these lose words, and get tags or tails, or have theirs moved.
const reworded_jobs: List<Text> = [
  "4088_pump_housing_cope_rough", "4088_pump_housing_cope", "LH_4088_pump_housing_cope_rough",
  "4088_pump_housing_operation10", "4088_pump_housing_operation12", "pump_housing_cope_rough_cut",
  "104471-0001_gate_bonnet_cope",
]

// The old paths of the files that a run says are old revisions.
fn held_back(layouts: Map<Text, Layout>) -> List<Text> {
  var paths = List<Text>()
  for folder, layout in layouts {
    for placed in layout.placements {
      if placed.setback is some(:outdated(_)) { paths.push(join(folder, placed.entry.name)) }
    }

    if layout.stopped_by is some(:shows_old_revision(_, path)) { paths.push(join(folder, path)) }
    if layout.split_failure is some(:withdrawn(:shows_old_revision(_, path))) {
      paths.push(join(folder, path))
    }
  }

  paths
}

test "a second apply brings out what the first held back only with the latest of its job" (
  seed: u32,
) {
  var rng = random.new(seed)
  for _ in 0..10 {
    cuts = draw_cuts(edit rng, rng.sample(reworded_jobs, 2))
    write_files(edit rng, cuts)
    before = stats()
    machines = List.filled_by(2, at => {
      Machine { ..draw_machine(edit rng, "{at}"), columns: pick(edit rng, [5, 8, 12, 40]) }
    })

    first = lay_out(shop_with(machines), read_tree("jobs", ["nc", "tap"]), Set(), rng.below(2) == 0)
    held = cuts.filter(cut => held_back(first).has(cut.path()))
    carry_out("jobs", first, "journal")
    io.remove("journal")
    showed = machines.map(machine => shown_on(machine, cuts, before))
    second =
      lay_out(shop_with(machines), read_tree("jobs", ["nc", "tap"]), Set(), rng.below(2) == 0)
    carry_out("jobs", second, "journal")
    for at, machine in machines {
      shows = shown_on(machine, cuts, before)
      expect showed[at].all(cut => shows.has(cut))
      for cut in held.filter(cut => shows.has(cut) and not showed[at].has(cut)) {
        expect_latest_shown(cut, cuts, shows)
      }
    }
  }
}

fn draw_sheets(edit rng: random.Rng, cuts: [Cut]) -> List<Cut> {
  var sheets = List<Cut>()
  for cut in cuts {
    for _ in 0..rng.below(3) {
      sheets.push_unique(Cut { ..cut, extension: pick(edit rng, ["pdf", "TXT", "dwg"]) })
    }
  }

  sheets
}

// The sheets that a report says were left, by their old paths.
fn reported_left(printed: Str) -> List<Text> {
  var folder = "", paths = List<Text>()
  for line in printed.lines() {
    if line.ends_with("/") and not line.starts_with(" ") { folder = line.trim_prefix("./") }
    name = line.strip_suffix(": left, since it can't follow its cutting file") else continue
    paths.push(folder + name.trim())
  }

  paths
}

// Where each old path is now.
fn new_paths(before: Map<Text, io.Stat>) -> Map<Text, Text> {
  old_paths = Map.of(before.entry_list(), entry => (entry.value.inode, entry.key))
  var paths: Map<Text, Text> = Map.of_pairs([("", "")])
  for path, stat in stats() {
    if old_paths.get(stat.inode) is some(old_path) { paths[old_path] = path }
  }

  paths
}

fn expect_sheets_beside(cuts: [Cut], sheets: [Cut], now: Map<Text, Text>, left: [Text]) {
  for sheet in sheets {
    path = now.get(sheet.path()) else panic("no file is lost")
    owners = cuts.filter(cut => cut == Cut { ..sheet, extension: cut.extension })
    is_beside = owners.all(cut => {
      now.get(cut.path()) == path.replace(".{sheet.extension}", ".{cut.extension}")
    })

    expect (path, left.has(sheet.path())) == (path, not is_beside)
    folder = now.get(sheet.folder) else panic("no folder is lost")
    expect is_beside or path == join(folder, split_path(sheet.path()).1)
  }
}

// Whether the machine could list the sheet, and draw it like its cutting file.
fn confuses(machine: Machine, sheet: Cut, cuts: [Cut]) -> Bool {
  machine.extensions is none and cuts.any(cut => {
    cut == Cut { ..sheet, extension: cut.extension }
      and machine.label(cut.name(), false) == machine.label(sheet.name(), false)
  })
}

test "each sheet ends up beside its cutting file or is said to be left, and does no harm" (
  seed: u32,
) {
  var rng = random.new(seed)
  for _ in 0..5 {
    cuts = draw_cuts(edit rng)
    sheets = draw_sheets(edit rng, cuts)
    write_files(edit rng, cuts + sheets)
    before = stats()
    machines = List.filled_by(1 + rng.below(2), at => {
      Machine { ..draw_machine(edit rng, "{at}"), max_rows: pick(edit rng, [2, 3, 4, 6, 8, 64]) }
    })

    showed = machines.map(machine => shown_on(machine, cuts, before))
    (jobs, may_split) = (read_tree("jobs", ["nc", "tap"]), rng.below(3) > 0)
    layouts = lay_out(shop_with(machines, ["pdf", "txt", "dwg"]), jobs, Set(), may_split)
    carry_out("jobs", layouts, "journal")
    for at, machine in machines {
      expect_no_harm(cuts, showed[at], shown_on(machine, cuts, before))
    }

    printed = report.layouts(layouts)
    others =
      printed.lines().filter(line => not sheets.any(sheet => line.contains(".{sheet.extension}")))
    if not machines.any(machine => sheets.any(sheet => confuses(machine, sheet, cuts))) {
      expect others == report.layouts(lay_out(shop_with(machines), jobs, Set(), may_split)).lines()
    }

    expect_sheets_beside(cuts, sheets, new_paths(before), reported_left(printed))

    if io.exists("journal") {
      _ = undo("jobs", json.decode_saved<Journal>(io.read("journal")))
    }

    expect stats() == before
  }
}

test "once an apply with sheets has done all that it should, another changes nothing" (seed: u32) {
  var rng = random.new(seed)
  extensions: List<Extension> = ["pdf", "txt", "dwg"]
  for _ in 0..5 {
    cuts = draw_cuts(edit rng)
    write_files(edit rng, cuts + draw_sheets(edit rng, cuts))
    machines = List.filled_by(1 + rng.below(2), at => draw_machine(edit rng, "{at}"))
    may_split = rng.below(2) == 0
    first =
      lay_out(shop_with(machines, extensions), read_tree("jobs", ["nc", "tap"]), Set(), may_split)
    if not first.all((_, layout) => layout.is_complete()) { continue }

    carry_out("jobs", first, "journal")
    second =
      lay_out(shop_with(machines, extensions), read_tree("jobs", ["nc", "tap"]), Set(), may_split)
    expect report.layouts(second) == ""
  }
}
