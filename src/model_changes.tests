// Applies and undoes the changes to generated trees, for generated machines, on a simulated disk.
import file_details
import io
import json
import random
import system { FakeDisk, FileTime }
import ./disk { read_tree }
import ./journals { Journal }
import ./layouts { lay_out }
import ./machines { Machine, Order }
import ./model_names { Stem }
import ./model_shops { Picker, Shop, Steps, machines_for }
import ./renamer { Undone, carry_out, undo }
import ./screens { screens_of }
import ./tree { join }

with Fs, Disk, FileInfo, FileControl = FakeDisk.new()

fn write_shop(shop: Shop) {
  root = io.Folder.open_or_create("jobs")

  // This disk lists the newest entry first, and the model takes the items' order for the disk's.
  for item in shop.items.reversed().sorted_by(item => item.parent.size) {
    path = item.parent + item.name()
    match item.file {
      some(file) => root.save(path, "x".repeat(file.body.size), durable: false)
      none => root.make_folders(path, durable: false)
    }
  }

  for item in shop.items {
    modified = FileTime.from_seconds(item.modified)
    file_details.set_metadata(root, item.parent + item.name(), modified: modified)
  }
}

fn stats() -> Map<Text, io.Stat> {
  Map.of(io.walk("jobs", _ => true), entry => (entry.name, entry.stat))
}

fn stats_of_rows(machine: Machine) -> List<io.Stat?> {
  by_path = stats()
  screens_of(machine, read_tree("jobs", ["nc", "tap"])).flat_map(screen => {
    screen.rows.map(row => by_path.get(join(screen.folder, row.name)))
  })
}

test "every cutting file that showed still shows, and undo restores every name and time" (
  first: Stem,
  steps: Steps,
  pickers: [Picker; 2],
  may_split: Bool,
) {
  shop = Shop(first, steps)
  write_shop(shop)
  before = stats()
  machines = machines_for(pickers)
  layouts = lay_out(machines, read_tree("jobs", ["nc", "tap"]), Set(), may_split)
  carry_out("jobs", layouts, "journal")

  for at, picker in pickers {
    (was_hidden, shown) = (picker.hidden(shop), stats_of_rows(machines[at]))
    for item in shop.items.filter(item => item.is_cutting_file()) {
      expect was_hidden.has(item.path()) or shown.has(before.get(item.path()))
    }
  }

  changes = layouts.map((_, layout) => layout.changes().size).sum()
  expect io.exists("journal") == (changes > 0)
  if changes > 0 {
    journal = json.decode_saved<Journal>(io.read("journal"))
    expect undo("jobs", journal) == Undone { restored: changes }
  }

  expect stats() == before
}

// A cutting file, whose job and revision are known by how its name was made.
data Cut { folder: Text, job: Text, revision: Int, extension: Text }

fn Cut.path(self) -> Text { join(@folder, "{@job}_r{@revision}.{@extension}") }

const long_folders: List<Text> = [
  "", "bay", "acme_pumps_and_valves_of_the_north", "acme_pumps_and_valves_of_the_north/old",
  "acme_pumps_and_valves_of_the_north/patterns_for_the_old_foundry",
]

// Some are too long for a screen, some look alike, and some call for a split.
const crowded_jobs: List<Text> = [
  "5120", "4088_pump_housing_cope_rough", "4088_pump_housing_drag", "104471-0001_cope",
  "104471-0001_drag", "spindle_warmup",
]

fn pick<T: Copy>(edit rng: random.Rng, choices: [T]) -> T { choices[rng.below(choices.size)] }

fn draw_cuts(edit rng: random.Rng) -> List<Cut> {
  folders = List.filled_by(2, _ => pick(edit rng, long_folders))
  var cuts = List<Cut>()
  for _ in 0..=rng.below(6) {
    (folder, job) = (pick(edit rng, folders), pick(edit rng, crowded_jobs))
    for _ in 0..=rng.below(3) {
      extension = if rng.below(3) == 0 { "tap" } else { "nc" }
      cuts.push_unique(Cut { folder, job, revision: 8 + rng.below(3), extension })
    }
  }

  cuts
}

fn draw_machine(edit rng: random.Rng, name: Str) -> Machine {
  Machine {
    name,
    columns: pick(edit rng, [12, 12, 40]),
    extensions: if rng.below(3) == 0 { none } else { ["nc"] },
    max_name_length: pick(edit rng, [18, 24, 32, 64]),
    max_rows: pick(edit rng, [1, 2, 3, 64, 64]),
    order: pick(edit rng, Order.all),
    folders_first: rng.below(2) == 0,
  }
}

fn shown_on(machine: Machine, cuts: [Cut], before: Map<Text, io.Stat>) -> List<Cut> {
  rows = stats_of_rows(machine)
  cuts.filter(cut => rows.has(before.get(cut.path())))
}

test "a file comes onto a screen only with the latest of its job, and none goes off" (seed: u32) {
  var rng = random.new(seed)
  for _ in 0..10 {
    io.remove_tree("jobs")
    io.remove("journal")
    root = io.Folder.open_or_create("jobs")
    cuts = draw_cuts(edit rng)
    for cut in cuts {
      if not cut.folder.is_empty() { root.make_folders(cut.folder, durable: false) }
      root.save(cut.path(), "", durable: false)
      file_details.set_metadata(root, cut.path(), modified: FileTime.from_seconds(rng.below(3)))
    }

    before = stats()
    machines = List.filled_by(1 + rng.below(2), at => draw_machine(edit rng, "{at}"))
    showed = machines.map(machine => shown_on(machine, cuts, before))
    layouts = lay_out(machines, read_tree("jobs", ["nc", "tap"]), Set(), rng.below(3) > 0)
    carry_out("jobs", layouts, "journal")

    for at, machine in machines {
      shows = shown_on(machine, cuts, before)
      expect showed[at].all(cut => shows.has(cut))
      for cut in shows.filter(cut => not showed[at].has(cut)) {
        job = cuts.filter(other => other.folder == cut.folder and other.job == cut.job)
        latest_shown = job.filter(other => shows.has(other)).map(other => other.revision).max()
        expect (cut.path(), latest_shown) == (cut.path(), job.map(other => other.revision).max())
      }
    }
  }
}
