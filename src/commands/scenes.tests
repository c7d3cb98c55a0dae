// Helpers for the tests that run the real main on a simulated machine. Its description of the
// machines is shop.json, and its tree is jobs/.
import file_details
import io
import json
import system { FileTime }
import server/scenarios { CommandResult, main_host, run_command, write_file }
import ../machines { Machine, Shop }
import ../main
import ../samples { caps_mill, shop_with }

pub const survey = "survey shop.json jobs"
pub const apply = "apply shop.json jobs names.journal"
pub const undo = "undo jobs names.journal"

pub const acme: List<Text> = [
  "customer_acme_pumps/4471_housing_cope_r1.nc", "customer_acme_pumps/4471_housing_drag_r1.nc",
  "customer_acme_valves/5120_r1.nc",
]

// No name suits the first two until the folder is split.
pub const mixed: List<Text> = ["205300-0001_cope.nc", "205300-0001_drag.nc", "6000.nc"]

pub fn describe(shop: Shop) { write_file("shop.json", json.encode(shop)) }

// The files' contents all differ.
pub fn with_jobs(files: [Text], machines: [Machine] = [caps_mill], scene: fn()) {
  scenarios.run(main.main, autostart: false, () => {
    describe(shop_with(machines))
    for at, name in files { write_file("jobs/{name}", "G1 X{at}\n") }
    scene()
  })
}

const example_shop: [u8] = embed "../../example/machines.json"

// The example's mill and router, and three revisions of which the mill hides the latest.
pub fn with_example_shop(scene: fn()) {
  files = ["rev8.nc", "rev9.nc", "rev10.tap"].map(end => "pumps/P4471_housing_cope_{end}")
  with_jobs(files, scene: () => {
    write_file("shop.json", example_shop)
    scene()
  })
}

// Surveys these files on one machine, and expects this report of some risks.
pub fn expect_report(machine: Machine, files: [Str], expected: Str) {
  with_jobs(files.map(name => copy name), [machine], () => {
    expect run_command(survey) == CommandResult { exit_code: 1, stdout: expected }
  })
}

pub fn refusal(message: Str) -> CommandResult {
  CommandResult { exit_code: 2, stderr: "smallscreen: {message}\n" }
}

pub fn on_disk<R>(work: fn() -> R fails io.Error) -> R {
  main_host().run_function(() => work() catch e { panic("the test's own call failed: {e}") })
}

pub fn stats_below(top: Path) -> Map<Text, io.Stat> {
  Map.of(on_disk(() => io.walk(top, _ => true)), entry => (entry.name, entry.stat))
}

// Each path in the tree, with a file's contents.
pub fn contents() -> Map<Text, Text?> {
  Map.of_pairs(stats_below("jobs").map((path, stat) => {
    (
      path,
      if stat.kind is :file {
        some(on_disk(() => io.Folder.open_to_read("jobs").read_text(path)))
      } else {
        none
      },
    )
  }))
}

pub fn set_old_times() {
  on_disk(() => {
    root = io.Folder.open_to_edit("jobs")
    for at, entry in root.walk("", _ => true) {
      file_details.set_metadata(root, entry.name, modified: FileTime.from_seconds(at, 7))
    }
  })
}

pub fn times_by_inode() -> Map<Int, FileTime> {
  Map.of(stats_below("jobs").values(), stat => (stat.inode, stat.modified))
}
