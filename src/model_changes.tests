// Applies and undoes the changes to generated trees, for generated machines, on a simulated disk.
import file_details
import io
import json
import system { FakeDisk, FileTime }
import ./disk { read_tree }
import ./journals { Journal }
import ./layouts { lay_out }
import ./machines { Machine }
import ./model_names { Stem }
import ./model_shops { Picker, Shop, Steps, machines_for }
import ./renamer { Undone, carry_out, undo }
import ./screens { screens_of }
import ./tree { join }

with Fs, Disk, FileInfo, FileControl = FakeDisk.new()

fn write_shop(shop: Shop) {
  root = io.Folder.open_or_create("jobs")

  // This disk lists the newest entry first, and the model takes the items' order for the disk's.
  for item in shop.items.reversed().sorted_by(item => item.parent.size) {
    path = item.parent + item.name()
    match item.file {
      some(file) => root.save(path, "x".repeat(file.body.size), durable: false)
      none => root.make_folders(path, durable: false)
    }
  }

  for item in shop.items {
    modified = FileTime.from_seconds(item.modified)
    file_details.set_metadata(root, item.parent + item.name(), modified: modified)
  }
}

fn stats() -> Map<Text, io.Stat> {
  Map.of(io.walk("jobs", _ => true), entry => (entry.name, entry.stat))
}

fn stats_of_rows(machine: Machine) -> List<io.Stat?> {
  by_path = stats()
  screens_of(machine, read_tree("jobs", ["nc", "tap"])).flat_map(screen => {
    screen.rows.map(row => by_path.get(join(screen.folder, row.name)))
  })
}

test "every cutting file that showed still shows, and undo restores every name and time" (
  first: Stem,
  steps: Steps,
  pickers: [Picker; 2],
  may_split: Bool,
) {
  shop = Shop(first, steps)
  write_shop(shop)
  before = stats()
  machines = machines_for(pickers)
  layouts = lay_out(machines, read_tree("jobs", ["nc", "tap"]), Set(), may_split)
  carry_out("jobs", layouts, "journal")

  for at, picker in pickers {
    (was_hidden, shown) = (picker.hidden(shop), stats_of_rows(machines[at]))
    for item in shop.items.filter(item => item.is_cutting_file()) {
      expect was_hidden.has(item.path()) or shown.has(before.get(item.path()))
    }
  }

  changes = layouts.map((_, layout) => layout.changes().size).sum()
  expect io.exists("journal") == (changes > 0)
  if changes > 0 {
    journal = json.decode_saved<Journal>(io.read("journal"))
    expect undo("jobs", journal) == Undone { restored: changes }
  }

  expect stats() == before
}
