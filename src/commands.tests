// These tests run `apply` and `undo` on a simulated machine.
import file_details
import io
import json
import sim
import server/scenarios {
  CommandResult, check_concurrent, main_host, read_file, run_command, write_file,
}
import ./machines { Machine, Shop }
import ./samples { caps_mill, nc_mill_32, router_32, shop_with }
import ./commands/scenes {
  acme, apply, contents, describe, on_disk, refusal, set_old_times, stats_below, survey,
  times_by_inode, undo, with_jobs,
}

const acme_changes = """
  ./
    customer_acme_pumps/ -> pumps_customer_acme/
    customer_acme_valves/ -> valves_customer_acme/

  customer_acme_pumps/
    4471_housing_cope_r1.nc -> cope_4471_r1_housing.nc
    4471_housing_drag_r1.nc -> drag_4471_r1_housing.nc


  """

test "a dry run prints the changes, and writes nothing" with scenarios {
  with_jobs(acme, scene: () => {
    before = stats_below(".")
    expect run_command("{apply} --dry-run")
      == CommandResult { stdout: "{acme_changes}Would rename 4\n" }
    expect stats_below(".") == before
  })
}

test "apply gives files and folders the suggested names" with scenarios {
  with_jobs(acme, scene: () => {
    expect run_command(apply) == CommandResult { stdout: "{acme_changes}Renamed 4\n" }
    expect contents() == Map.of_pairs([
      ("pumps_customer_acme", none),
      ("pumps_customer_acme/cope_4471_r1_housing.nc", "G1 X0\n"),
      ("pumps_customer_acme/drag_4471_r1_housing.nc", "G1 X1\n"),
      ("valves_customer_acme", none),
      ("valves_customer_acme/5120_r1.nc", "G1 X2\n"),
    ])
  })
}

test "files and subfolders keep their times" with scenarios {
  with_jobs(acme, scene: () => {
    set_old_times()
    before = times_by_inode()
    expect run_command(apply).exit_code == 0
    expect times_by_inode() == before
    expect run_command(undo).exit_code == 0
    expect times_by_inode() == before
  })
}

test "with nothing to rename, there's no journal" with scenarios {
  with_jobs(["4471_r1.nc"], scene: () => {
    expect run_command(apply) == CommandResult { stdout: "Renamed 0\n" }
    expect read_file("names.journal") is none
  })
}

test "a journal must be new, outside the tree, and possible to write" with scenarios {
  with_jobs(acme, scene: () => {
    write_file("names.journal", "earlier")
    on_disk(() => {
      file_details.make_symlink("jobs", "share")
      file_details.make_symlink("gone", "broken")
    })

    before = contents()
    start = "apply {each("", "--dry-run")} shop.json jobs"
    for path in ["names.journal", "broken"] {
      expect run_command("{start} {path}") == refusal("{path}: the journal must be new")
    }

    for path in ["jobs/j", "share/j", "jobs/customer_acme_pumps/../j"] {
      expect run_command("{start} {path}")
        == refusal("{path}: the journal must be outside the job tree")
    }

    expect run_command("apply shop.json jobs none/j") == refusal("none/j: no such file or folder")
    expect contents() == before and read_file("names.journal") == "earlier"
  })
}

test "nothing changes if part of the tree can't be listed" with scenarios {
  with_jobs(acme, scene: () => {
    on_disk(() => file_details.chmod("jobs/customer_acme_valves", 0))
    expect run_command(apply + each("", " --dry-run")) == CommandResult {
      exit_code: 3,
      stdout: "Not surveyed\n\n  customer_acme_valves: access is denied\n",
      stderr: "smallscreen: nothing was changed, since customer_acme_valves couldn't be surveyed\n",
    }

    expect read_file("jobs/{acme[0]}") is not none and read_file("names.journal") is none
  })
}

test "a link and its file are left, and the rest go ahead" with scenarios {
  with_jobs(acme, scene: () => {
    on_disk(() => {
      file_details.make_symlink("customer_acme_pumps/4471_housing_cope_r1.nc", "jobs/today.nc")
    })

    outcome = run_command(apply)
    expect outcome.exit_code == 1 and outcome.stdout.ends_with("Renamed 2\n")
    expect on_disk(() => io.read_text("jobs/today.nc")) == "G1 X0\n"
  })
}

test "a change that fails stops the run, and overwrites nothing" with scenarios {
  with_jobs(acme, scene: () => {
    on_disk(() => file_details.make_pipe("jobs/customer_acme_pumps/drag_4471_r1_housing.nc", 0o600))
    set_old_times()
    times = times_by_inode()
    outcome = run_command(apply)
    expect outcome.exit_code == 3 and outcome.stdout == ""
    expect outcome.stderr.contains("4471_r1_housing.nc")
    expect outcome.stderr.ends_with("; undo will put things back\n")
    expect times_by_inode() == times
    expect run_command(undo) == CommandResult { stdout: "Restored 1\n" }
  })
}

test "a folder whose changes would hide a file is left, and the rest go ahead" with scenarios {
  expected = """
    pumps/
      Left as it is, since mill would hide a file that shows now.

    valves/
      5120_bonnets_cope_r2.nc -> cope_5120_r2_bonnets.nc
      5120_bonnets_drag_r2.nc -> drag_5120_r2_bonnets.nc

    Renamed 2

    """

  files: List<Text> = [
    "pumps/4471_housing_cope_r1.nc", "pumps/4471_housing_drag_r1.nc", "pumps/4471_sprue_r1.nc",
    "valves/5120_bonnets_cope_r2.nc", "valves/5120_bonnets_drag_r2.nc",
  ]
  with_jobs(files, [Machine { ..caps_mill, max_rows: 2 }], () => {
    expect run_command(apply) == CommandResult { exit_code: 1, stdout: expected }
    expect files.map(path => contents().has(path)) == [true, true, true, false, false]
  })
}

test "undo puts back each name, keeps edits, and can be repeated" with scenarios {
  with_jobs(acme, scene: () => {
    var expected = contents()
    expected[acme[0]] = "edited"
    _ = run_command(apply)
    on_disk(() => io.save("jobs/pumps_customer_acme/cope_4471_r1_housing.nc", "edited"))
    expect run_command(undo) == CommandResult { stdout: "Restored 4\n" }
    expect run_command(undo) == CommandResult { stdout: "Restored 0\n" }
    expect contents() == expected
  })
}

fn partly_undone(paths: [Str], restored: Int) -> CommandResult {
  lines = paths.map(path => "{path}: not restored\n").join("")
  CommandResult { exit_code: 1, stdout: "{lines}Restored {restored}\n" }
}

test "a file whose old name is taken is listed by its path afterwards" with scenarios {
  with_jobs(acme, scene: () => {
    _ = run_command(apply)
    write_file("jobs/pumps_customer_acme/4471_housing_drag_r1.nc", "G1 X9\n")
    left = "customer_acme_pumps/drag_4471_r1_housing.nc"
    expect run_command(undo) == partly_undone([left], 3)
    expect read_file("jobs/{acme[1]}") == "G1 X9\n" and read_file("jobs/{left}") == "G1 X1\n"
    expect run_command(apply) == refusal("names.journal: the journal must be new")

    on_disk(() => io.remove("jobs/customer_acme_pumps/4471_housing_drag_r1.nc"))
    expect run_command(undo) == CommandResult { stdout: "Restored 1\n" }
  })
}

test "files are restored inside a folder that isn't" with scenarios {
  with_jobs(acme.map(path => path.replace("/", "/old/")), scene: () => {
    _ = run_command(apply)
    write_file("jobs/customer_acme_pumps{each("", "/old/cope_4471_r1_housing.nc")}", "other")
    expect run_command(undo) == partly_undone(["pumps_customer_acme/"], 3)
    expect run_command(undo) == partly_undone(["pumps_customer_acme/"], 0)
    expect read_file("jobs/pumps_customer_acme/old/4471_housing_cope_r1.nc") == "G1 X0\n"
  })
}

test "what's gone is listed in byte order, and a link in its place isn't followed" with scenarios {
  with_jobs(acme, scene: () => {
    _ = run_command(apply)
    on_disk(() => {
      io.rename("jobs/pumps_customer_acme", "outside")
      if each(false, true) {
        file_details.make_symlink("../outside", "jobs/pumps_customer_acme")
      }
    })

    outside = stats_below("outside")
    gone: [Str] = [
      "pumps_customer_acme/", "pumps_customer_acme/cope_4471_r1_housing.nc",
      "pumps_customer_acme/drag_4471_r1_housing.nc",
    ]
    expect run_command(undo) == partly_undone(gone, 1)
    expect stats_below("outside") == outside
  })
}

test "an entry that's back isn't listed, though another now has its new name" with scenarios {
  with_jobs(acme, scene: () => {
    _ = run_command(apply)
    _ = run_command(undo)
    write_file("jobs/customer_acme_pumps/cope_4471_r1_housing.nc", "other")
    write_file("jobs/pumps_customer_acme/drag_4471_r1_housing.nc", "other")
    before = contents()
    expect run_command(undo) == CommandResult { stdout: "Restored 0\n" }
    expect contents() == before
  })
}

test "an unusable journal is named, and nothing changes" with scenarios {
  with_jobs(acme, scene: () => {
    expect run_command(undo) == refusal("names.journal: no such file or folder")
    _ = run_command(apply)
    expect run_command("undo none names.journal") == refusal("none: no such file or folder")

    before = contents()
    whole = read_file("names.journal") else panic("apply wrote a journal")
    damaged: List<Text> = [
      "",
      read_file("shop.json") else panic("the scene has a description"),
      whole[..whole.size / 2],
      whole.replace("4471_housing_drag_r1.nc", "../../escaped.nc"),
      whole.replace(`"folder": "customer_acme_pumps"`, `"folder": ".."`),
    ]
    for text in damaged {
      write_file("names.journal", text)
      outcome = run_command(undo)
      expect outcome.exit_code == 2 and outcome.stdout == ""
      expect outcome.stderr.starts_with("smallscreen: names.journal: not a journal")
      expect contents() == before
    }
  })
}

test "a split gives each pattern a folder, and undo removes them" with scenarios {
  expected = """
    acme/
      104471-0001_housing_cope_r1.nc -> 104471-0001/cope_104471-0001_r1_housing.nc
      104471-0001_housing_drag_r1.nc -> 104471-0001/drag_104471-0001_r1_housing.nc
      104471-0002_housing_cope_r1.nc -> 104471-0002/cope_104471-0002_r1_housing.nc
      104471-0002_housing_drag_r1.nc -> 104471-0002/drag_104471-0002_r1_housing.nc
      5120_r1.nc -> 5120/5120_r1.nc
      P5120_r2.nc -> 5120/P5120_r2.nc

    bay/
      205300-0001_wedge_cope_r1.nc: found no name that suits every machine
      205300-0001_wedge_drag_r1.nc: found no name that suits every machine
      Couldn't be split.

    cole/
      7000_housing_cope_r1.nc -> 7000_cope_r1_housing.nc
      7000_housing_drag_r1.nc -> 7000_drag_r1_housing.nc

    Renamed 8

    """

  files: List<Text> = [
    "acme/104471-0001_housing_cope_r1.nc", "acme/104471-0001_housing_drag_r1.nc",
    "acme/104471-0002_housing_cope_r1.nc", "acme/104471-0002_housing_drag_r1.nc", "acme/5120_r1.nc",
    "acme/P5120_r2.nc", "acme/warmup.nc", "acme/5120_r1.pdf", "bay/205300-0001_wedge_cope_r1.nc",
    "bay/205300-0001_wedge_drag_r1.nc", "bay/6000_r1.nc", "bay/6000/notes.txt",
    "cole/7000_housing_cope_r1.nc", "cole/7000_housing_drag_r1.nc", "cole/7001_r1.nc",
  ]
  with_jobs(files, scene: () => {
    before = contents()
    expect run_command("{apply} --split --dry-run")
      == CommandResult { exit_code: 1, stdout: expected.replace("Renamed", "Would rename") }
    expect run_command("{apply} --split") == CommandResult { exit_code: 1, stdout: expected }
    expect read_file("jobs/acme/104471-0002/cope_104471-0002_r1_housing.nc") == "G1 X2\n"
    expect on_disk(() => io.list_names("jobs/acme"))
      == ["104471-0001", "104471-0002", "5120", "5120_r1.pdf", "warmup.nc"]

    expect run_command(undo) == CommandResult { stdout: "Restored 8\n" }
    expect run_command(undo) == CommandResult { stdout: "Restored 0\n" }
    expect contents() == before
  })
}

const mixed: List<Text> = ["205300-0001_cope.nc", "205300-0001_drag.nc", "6000.nc"]

test "a folder may take the name of a file that moves out" with scenarios {
  others: List<Text> = ["7000_housing_a/x.nc", "7000_housing_lh/x.nc", "7000_lh_housing"]
  with_jobs(mixed + others, scene: () => {
    describe(Shop { cutting_extensions: ["nc", ""], machines: [caps_mill] })
    before = contents()
    outcome = run_command("{apply} --split")
    expect outcome.exit_code == 0
    expect outcome.stdout.contains("7000_housing_lh/ -> 7000_lh_housing/")
    expect run_command(undo).exit_code == 0 and contents() == before
  })
}

test "undo keeps a new folder that isn't empty" with scenarios {
  with_jobs(mixed, scene: () => {
    expect run_command("{apply} --split").exit_code == 0
    write_file("jobs/6000/notes.txt", "new")
    write_file("jobs/205300-0001_cope.nc", "other")
    expect run_command(undo) == partly_undone(["205300-0001/cope_205300-0001.nc"], 2)
    expect read_file("jobs/205300-0001/cope_205300-0001.nc") == "G1 X0\n"
    expect read_file("jobs/6000/notes.txt") == "new"
  })
}

test "undo neither follows nor removes a link that replaced a new folder" with scenarios {
  with_jobs(mixed, scene: () => {
    _ = run_command("{apply} --split")
    on_disk(() => {
      io.rename("jobs/6000", "outside")
      file_details.make_symlink("../outside", "jobs/6000")
    })

    expect run_command(undo) == partly_undone(["6000/6000.nc"], 2)
    expect on_disk(() => io.read_text("jobs/6000/6000.nc")) == "G1 X2\n"
  })
}

// A folder is renamed, and files in it are both renamed and moved.
fn busy_tree() -> List<Text> { acme + mixed.map(name => "customer_acme_valves/{name}") }

fn bodies() -> List<Text> { contents().filter_map((_, body) => body).sorted() }

// Runs apply with faults, or else an undo after it, and returns what the next undo says.
fn undo_after_faults(options: Str, kinds: [sim.FaultKind]) -> CommandResult? {
  if each(true, false) {
    _ = simulate(only: kinds, () => run_command("{apply} {options}"))
  } else {
    _ = run_command("{apply} {options}")
    _ = simulate(only: kinds, () => run_command(undo))
  }

  if read_file("names.journal") is none { none } else { run_command(undo) }
}

test "undo restores every name, wherever apply or an earlier undo was killed" with scenarios {
  with_jobs(busy_tree(), scene: () => {
    before = contents()
    expect undo_after_faults("--split", [:crash])?.exit_code is none | some(0)
    expect contents() == before
  })
}

test "without a split, that holds through a power cut or a failing disk too" with scenarios {
  with_jobs(busy_tree(), scene: () => {
    before = contents()
    expect undo_after_faults("", sim.FaultKind.all)?.exit_code is none | some(0)
    expect contents() == before
  })
}

// This disk may save just one side of a move between folders. With no rename that refuses to
// replace, as on NFS, every move has two steps.
test "a move that's torn leaves only a second name, which undo lists" with scenarios {
  with_jobs(busy_tree(), scene: () => {
    is_like_nfs = each(false, true)
    main_host().edit_disk(fake => fake.supports_new_renames = not is_like_nfs)
    before = contents()
    printed = undo_after_faults("--split", sim.FaultKind.all)?.stdout else ""
    after = contents()
    expect before.all((path, body) => after.get(path) == some(body))
    for path, body in after {
      if before.has(path) or body is none { continue }
      expect before.values().has(body) and printed.lines().has("{path}: not restored")
    }
  })
}

test "a file that takes a new name at any point in apply isn't overwritten" with scenarios {
  with_jobs(["4471_housing_cope_r1.nc", "4471_housing_drag_r1.nc"], scene: () => {
    operation = each(1..=80)
    (_, arrived) = sim.pause_at_file_operation(
      operation,
      1m,
      () => run_command(apply),
      _ => {
        is_free = read_file("jobs/drag_4471_r1_housing.nc") is none
        if is_free { write_file("jobs/drag_4471_r1_housing.nc", "other") }
        is_free
      },
    )

    if operation == 80 { expect arrived is none }  // So no operation was left out.
    expect bodies().join("") == "G1 X0\nG1 X1\n" + if arrived == true { "other" } else { "" }
  })
}

test "two runs on one tree take turns" with scenarios {
  with_jobs(acme, scene: () => {
    second = each("apply shop.json jobs other.journal", undo)
    check_concurrent(apply, second, reads: ["show shop.json jobs"])
  })
}

test "an old revision keeps a name that's too long, unless the latest would show" with scenarios {
  expected = """
    acme/
      4088_pump_housing_cope_rough_r9.nc: left, since mill would show this old revision
      4088_pump_housing_drag_rough_r9.nc -> drag_r9_4088_pump_housing.nc

    bay/
      5120_gate_bonnet_cope_rough_r10.nc -> r10_5120_gate_bonnet_cope.nc
      5120_gate_bonnet_cope_rough_r9.nc -> r9_5120_gate_bonnet_cope.nc

    cole/
      7000_housing_cope_r1.nc -> cope_r1_7000_housing.nc
      7000_housing_drag_r1.nc -> drag_r1_7000_housing.nc

    Renamed 5

    """

  files: List<Text> = [
    "acme/4088_pump_housing_cope_rough_r9.nc", "acme/4088_pump_housing_cope_rough_r10.tap",
    "acme/4088_pump_housing_drag_rough_r9.nc", "bay/5120_gate_bonnet_cope_rough_r9.nc",
    "bay/5120_gate_bonnet_cope_rough_r10.nc", "cole/7000_housing_cope_r1.nc",
    "cole/7000_housing_drag_r1.nc", "cole/7000_housing_cope_r2.tap",
    "bay/5120_gate_bonnet_cope_rough_r10.tap",
  ]
  with_jobs(files, [Machine { ..caps_mill, max_name_length: 32 }], () => {
    before = contents()
    expect run_command("{apply} --dry-run")
      == CommandResult { exit_code: 1, stdout: expected.replace("Renamed", "Would rename") }
    expect run_command(apply) == CommandResult { exit_code: 1, stdout: expected }
    expect read_file("jobs/{files[0]}") == "G1 X0\n"
    expect run_command(undo) == CommandResult { stdout: "Restored 5\n" }
    expect contents() == before
  })
}

test "in a split, an old revision that keeps its name still moves" with scenarios {
  expected = """
    acme/
      104471-0001_housing_cope_r1.nc -> 104471-0001/cope_104471-0001_r1_housing.nc
      104471-0001_housing_drag_r1.nc -> 104471-0001/drag_104471-0001_r1_housing.nc
      4088_pump_housing_cope_rough_r10.tap -> 4088/4088_pump_housing_cope_rough_r10.tap
      4088_pump_housing_cope_rough_r9.nc -> 4088/4088_pump_housing_cope_rough_r9.nc
      4088_pump_housing_cope_rough_r9.nc: left, since mill would show this old revision

    Renamed 4

    """

  files: List<Text> = [
    "acme/104471-0001_housing_cope_r1.nc", "acme/104471-0001_housing_drag_r1.nc",
    "acme/4088_pump_housing_cope_rough_r9.nc", "acme/4088_pump_housing_cope_rough_r10.tap",
  ]
  with_jobs(files, [Machine { ..caps_mill, max_name_length: 32 }], () => {
    expect run_command("{apply} --split") == CommandResult { exit_code: 1, stdout: expected }
  })
}

test "a split mustn't bring an old revision within the last row" with scenarios {
  expected = """
    acme/
      104471-0001_housing_cope_r1.nc: found no name that suits every machine
      104471-0001_housing_drag_r1.nc: found no name that suits every machine
      Couldn't be split, since mill would show 5120_r9.nc, an old revision.

    Would rename 0

    """

  files: List<Text> = [
    "acme/104471-0001_housing_cope_r1.nc", "acme/104471-0001_housing_drag_r1.nc", "acme/5120_r9.nc",
    "acme/5120_r10.tap",
  ]
  with_jobs(files, [Machine { ..caps_mill, max_rows: 2 }], () => {
    expect run_command("{apply} --split --dry-run")
      == CommandResult { exit_code: 1, stdout: expected }
  })
}

test "a folder's shorter name mustn't bring out an old revision" with scenarios {
  expected = """
    ./
      Left as it is, since mill would show acme_pumps_and_valves_limited/5120_r9.nc, an old revision.

    Renamed 0

    """

  files = ["5120_r9.nc", "5120_r10.tap"].map(name => "acme_pumps_and_valves_limited/{name}")
  with_jobs(files, [Machine { ..caps_mill, max_name_length: 24 }], () => {
    expect run_command(apply) == CommandResult { exit_code: 1, stdout: expected }
    expect read_file("names.journal") is none
  })
}

fn describe_sheets(machines: [Machine] = [caps_mill]) {
  describe(shop_with(machines, ["pdf", "txt"]))
}

// A Shop can't be made with extensions that it refuses, so this edits the description.
fn describe_bad_sheets(extensions: Str) {
  write_file("shop.json", json.encode(shop_with([caps_mill], ["pdf"])).replace(`"pdf"`, extensions))
}

test "an extension can't be both a sheet's and a cutting file's, or have a dot" with scenarios {
  with_jobs(acme, scene: () => {
    before = contents()
    describe_bad_sheets(`"pdf", "TAP"`)
    expect run_command(apply)
      == refusal("shop.json: an extension is in both cutting_extensions and sheet_extensions")

    describe_bad_sheets(`".pdf"`)
    outcome = run_command(apply)
    expect outcome.exit_code == 2 and outcome.stderr.contains("sheet_extensions")
    expect contents() == before
  })
}

test "survey and show take no notice of sheets that no machine lists" with scenarios {
  with_jobs(acme + acme.map(path => path.replace(".nc", ".pdf")), scene: () => {
    command = "{each("survey", "show")} shop.json jobs"
    before = run_command(command)
    describe_sheets()
    expect run_command(command) == before
  })
}

test "sheets get their cutting files' names, and undo takes them back" with scenarios {
  expected = """
    pumps/
      4471_housing_cope_r1.nc -> cope_4471_r1_housing.nc
      4471_housing_cope_r1.pdf -> cope_4471_r1_housing.pdf
      4471_housing_drag_r1.TXT -> drag_4471_r1_housing.TXT
      4471_housing_drag_r1.nc -> drag_4471_r1_housing.nc
      4471_housing_drag_r1.pdf -> drag_4471_r1_housing.pdf

    Renamed 5

    """

  files: List<Text> = [
    "pumps/4471_housing_cope_r1.nc", "pumps/4471_housing_cope_r1.pdf",
    "pumps/4471_housing_cope_r1.jpg", "pumps/4471_housing_drag_r1.nc",
    "pumps/4471_housing_drag_r1.TXT", "pumps/4471_housing_drag_r1.pdf",
    "pumps/4471_housing_core_r1.pdf", "pumps/4471_Housing_cope_r1.txt", "valves/5120_r1.nc",
    "valves/5120_r1.pdf", "valves/4471_housing_cope_r1.pdf",
  ]
  with_jobs(files, scene: () => {
    describe_sheets()
    before = contents()
    expect run_command("{apply} --dry-run")
      == CommandResult { stdout: expected.replace("Renamed", "Would rename") }
    expect run_command(apply) == CommandResult { stdout: expected }
    expect read_file("jobs/pumps/drag_4471_r1_housing.TXT") == "G1 X4\n"
    expect run_command(undo) == CommandResult { stdout: "Restored 5\n" }
    expect contents() == before
  })
}

test "sheets move with their cutting files in a split" with scenarios {
  expected = """
    acme/
      104471-0001_housing_cope_r1.nc -> 104471-0001/cope_104471-0001_r1_housing.nc
      104471-0001_housing_cope_r1.pdf -> 104471-0001/cope_104471-0001_r1_housing.pdf
      104471-0001_housing_drag_r1.nc -> 104471-0001/drag_104471-0001_r1_housing.nc
      5120_r1.nc -> 5120/5120_r1.nc
      5120_r1.pdf -> 5120/5120_r1.pdf
      5120_r1.tap -> 5120/5120_r1.tap

    Renamed 6

    """

  files: List<Text> = [
    "acme/104471-0001_housing_cope_r1.nc", "acme/104471-0001_housing_cope_r1.pdf",
    "acme/104471-0001_housing_drag_r1.nc", "acme/5120_r1.nc", "acme/5120_r1.tap",
    "acme/5120_r1.pdf", "acme/5120_r2.pdf", "acme/warmup.nc", "acme/warmup.txt",
  ]
  with_jobs(files, scene: () => {
    describe_sheets()
    before = contents()
    expect run_command("{apply} --split") == CommandResult { stdout: expected }
    expect read_file("jobs/acme/5120/5120_r1.pdf") == "G1 X5\n"
    expect run_command(undo) == CommandResult { stdout: "Restored 6\n" }
    expect contents() == before
  })
}

test "a sheet is left if the cutting files that share it part ways" with scenarios {
  expected = """
    pumps/
      4471_housing_cope_r1.nc -> cope_4471_r1_housing.nc
      4471_housing_cope_r1.pdf: left, since it can't follow its cutting file
      4471_housing_drag_r1.nc -> drag_4471_r1_housing.nc
      4471_housing_drag_r1.pdf -> drag_4471_r1_housing.pdf

    Renamed 3

    """

  files: List<Text> = [
    "pumps/4471_housing_cope_r1.nc", "pumps/4471_housing_cope_r1.tap",
    "pumps/4471_housing_cope_r1.pdf", "pumps/4471_housing_drag_r1.nc",
    "pumps/4471_housing_drag_r1.pdf",
  ]
  with_jobs(files, scene: () => {
    describe_sheets()
    expect run_command(apply) == CommandResult { exit_code: 1, stdout: expected }
    expect read_file("jobs/{files[2]}") == "G1 X2\n"
  })
}

test "a sheet stays, with no line, if its cutting file does" with scenarios {
  expected = """
    acme/
      4088_pump_housing_cope_rough_r9.nc: left, since mill would show this old revision
      4088_pump_housing_drag_rough_r9.nc -> drag_r9_4088_pump_housing.nc
      4088_pump_housing_drag_rough_r9.pdf -> drag_r9_4088_pump_housing.pdf

    Renamed 2

    """

  files: List<Text> = [
    "acme/4088_pump_housing_cope_rough_r9.nc", "acme/4088_pump_housing_cope_rough_r9.pdf",
    "acme/4088_pump_housing_cope_rough_r10.tap", "acme/4088_pump_housing_drag_rough_r9.nc",
    "acme/4088_pump_housing_drag_rough_r9.pdf",
  ]
  with_jobs(files, scene: () => {
    describe_sheets([Machine { ..caps_mill, max_name_length: 32 }])
    expect run_command(apply) == CommandResult { exit_code: 1, stdout: expected }
  })
}

test "undo restores sheets too, wherever apply or an earlier undo was killed" with scenarios {
  with_jobs(mixed + mixed.map(name => name.replace(".nc", ".pdf")), scene: () => {
    describe(shop_with([caps_mill], ["pdf", "txt"]))
    before = contents()
    expect undo_after_faults("--split", [:crash])?.exit_code is none | some(0)
    expect contents() == before
  })
}

test "a number keeps its label, and names that differ only in order keep their words"
    with scenarios {
  expected = """
    acme/
      4471_housing_ball_10_depth_12_r1.nc -> ball_10_depth_12_4471_r1.nc
      4471_housing_ball_6_depth_10_r1.nc -> ball_6_depth_10_4471_r1.nc

    bay/
      5120_housing_op_1_tool_2_r1.nc -> op_1_tool_2_5120_r1_housing.nc
      5120_housing_op_2_tool_3_r1.nc -> op_2_tool_3_5120_r1_housing.nc

    cole/
      6000_pump_housing_no_core_with_riser_r1.nc: found no name that suits every machine
      6000_pump_housing_with_core_no_riser_r1.nc: found no name that suits every machine

    Renamed 4

    """

  files: List<Text> = [
    "acme/4471_housing_ball_6_depth_10_r1.nc", "acme/4471_housing_ball_10_depth_12_r1.nc",
    "bay/5120_housing_op_1_tool_2_r1.nc", "bay/5120_housing_op_2_tool_3_r1.nc",
    "cole/6000_pump_housing_no_core_with_riser_r1.nc",
    "cole/6000_pump_housing_with_core_no_riser_r1.nc",
  ]
  with_jobs(files, [nc_mill_32], () => {
    expect run_command(apply) == CommandResult { exit_code: 1, stdout: expected }
  })
}

test "a size keeps its sign, its point and its comma" with scenarios {
  expected = """
    acme/
      4471_housing_stock_-0.5_r1.nc -> stock_-0.5_4471_r1_housing.nc
      4471_housing_stock_0.5_r1.nc -> stock_0.5_4471_r1_housing.nc

    bay/
      5120_housing_ball_.25in_r1.nc -> ball_.25in_5120_r1_housing.nc
      5120_housing_ball_.5in_r1.nc -> ball_.5in_5120_r1_housing.nc

    cole/
      6000_housing_ball_1,5mm_r1.nc -> ball_1,5mm_6000_r1_housing.nc
      6000_housing_ball_2,5mm_r1.nc -> ball_2,5mm_6000_r1_housing.nc

    Renamed 6

    """

  files: List<Text> = [
    "acme/4471_housing_stock_-0.5_r1.nc", "acme/4471_housing_stock_0.5_r1.nc",
    "bay/5120_housing_ball_.25in_r1.nc", "bay/5120_housing_ball_.5in_r1.nc",
    "cole/6000_housing_ball_1,5mm_r1.nc", "cole/6000_housing_ball_2,5mm_r1.nc",
  ]
  with_jobs(files, [nc_mill_32], () => {
    expect run_command(apply) == CommandResult { stdout: expected }
  })
}

test "a second apply leaves the old revision that the first held back" with scenarios {
  (nine, ten) = ("4471_pump_housing_cope_rough_r9.nc", "4471_pump_housing_cope_rough_r10.tap")
  left = "  {nine}: left, since mill would show this old revision\n"
  with_jobs([nine, ten], [nc_mill_32, router_32], () => {
    expect run_command(apply) == CommandResult {
      exit_code: 1,
      stdout: "./\n  {ten} -> r10_4471_pump_housing_cope.tap\n{left}\nRenamed 1\n",
    }

    expect run_command("apply shop.json jobs again.journal")
      == CommandResult { exit_code: 1, stdout: "./\n{left}\nRenamed 0\n" }
  })
}

test "a later revision with fewer words counts, and one with another word doesn't" with scenarios {
  expected = """
    acme/
      4471_pump_housing_cope_rough_r9.nc: left, since mill would show this old revision

    bay/
      pump_housing_cope_rough_cut_r9.nc: left, since mill would show this old revision

    cole/
      6000_pump_housing_drag_rough_r9.nc -> drag_rough_r9_6000_pump.nc

    Renamed 1

    """

  files: List<Text> = [
    "acme/4471_pump_housing_cope_rough_r9.nc", "acme/r10_4471_pump_housing_cope.tap",
    "bay/pump_housing_cope_rough_cut_r9.nc", "bay/r10_pump_housing_cope_rough.tap",
    "cole/6000_pump_housing_drag_rough_r9.nc", "cole/r10_6000_pump_housing_cope.tap",
  ]
  with_jobs(files, [nc_mill_32, router_32], () => {
    expect run_command(apply) == CommandResult { exit_code: 1, stdout: expected }
  })
}

test "a revision in capitals is read, and kept" with scenarios {
  expected = """
    acme/
      4471_PUMP_HOUSING_COPE_ROUGH_REVAB.NC -> 4471_REVAB_PUMP_HOUSING_COPE.NC

    bay/
      471_CAP_REVAB.NC -> 471_REVAB_CAP.NC

    cole/
      5120_PUMP_HOUSING_COPE_ROUGH_REVZ.NC: left, since mill would show this old revision

    dale/
      6000_PUMP_HOUSING_COPE_ROUGH_REVIII.NC -> 6000_PUMP_HOUSING_COPE_REVIII.NC

    Renamed 3

    """

  files: List<Text> = [
    "acme/4471_PUMP_HOUSING_COPE_ROUGH_REVAB.NC", "bay/471_CAP_REVAB.NC",
    "cole/5120_PUMP_HOUSING_COPE_ROUGH_REVZ.NC", "cole/5120_PUMP_HOUSING_COPE_ROUGH_REVAA.TAP",
    "dale/6000_PUMP_HOUSING_COPE_ROUGH_REVIII.NC",
  ]
  with_jobs(files, [nc_mill_32], () => {
    expect run_command(apply) == CommandResult { exit_code: 1, stdout: expected }
  })
}

const plain_router = Machine { name: "router", columns: 12 }

test "a file that looks only like its own sheet keeps its name, and the survey says what to do"
    with scenarios {
  changes = """
    bay/
      5120_housing_cope_r1.nc -> cope_5120_r1_housing.nc
      5120_housing_cope_r1.pdf -> cope_5120_r1_housing.pdf
      5120_housing_drag_r1.nc -> drag_5120_r1_housing.nc
      5120_housing_drag_r1.pdf -> drag_5120_r1_housing.pdf

    Renamed 4

    """

  risks = """
    3 risks, worst first

    1. Rows look alike, and their contents differ
         acme/cope_4471_r1_housing.nc
         acme/cope_4471_r1_housing.pdf
       router shows each as |cope_4471_r1|

    2. Rows look alike, and their contents differ
         bay/cope_5120_r1_housing.nc
         bay/cope_5120_r1_housing.pdf
       router shows each as |cope_5120_r1|

    3. Rows look alike, and their contents differ
         bay/drag_5120_r1_housing.nc
         bay/drag_5120_r1_housing.pdf
       router shows each as |drag_5120_r1|

    Have router leave sheets out, since they follow any new name.

    """

  stems = ["acme/cope_4471_r1_housing", "bay/5120_housing_cope_r1", "bay/5120_housing_drag_r1"]
  with_jobs(stems.map(stem => "{stem}.nc") + stems.map(stem => "{stem}.pdf"), scene: () => {
    describe(shop_with([plain_router], ["pdf"]))
    expect run_command(apply) == CommandResult { stdout: changes }
    expect run_command("apply shop.json jobs again.journal")
      == CommandResult { stdout: "Renamed 0\n" }
    expect run_command(survey) == CommandResult { exit_code: 1, stdout: risks }
  })
}

test "each machine that lists a file and its own sheet alike gets a line, before the names"
    with scenarios {
  machines = [
    Machine { ..plain_router, name: "saw" },
    caps_mill,
    Machine { ..plain_router, name: "wide", columns: 24 },
    Machine { ..plain_router, name: "short", max_rows: 3 },
    plain_router,
  ]
  advice = """

    Have saw leave sheets out, since they follow any new name.
    Have router leave sheets out, since they follow any new name.

    Suggested names

    """

  files: List<Text> = [
    "4471_housing_cope_r1.nc", "4471_housing_drag_r1.pdf", "spindle_warmup.nc",
    "spindle_warmup.pdf",
  ]
  with_jobs(files, scene: () => {
    describe_sheets(machines)
    printed = run_command(survey).stdout
    expect printed.contains("|\n{advice}") and printed.count("Have ") == 2
    expect not printed.contains("warmup.nc ->")
  })
}

test "a folder is left if its new names would conceal that a held file is outdated" with scenarios {
  nine = "4471_pump_housing_cope_rough_r9.nc"
  files: List<Text> = [nine, "A_4471_pump_housing_cope_rough_r10.tap", "5120.nc"]
  with_jobs(files, [nc_mill_32, router_32], () => {
    expect run_command(apply) == CommandResult {
      exit_code: 1,
      stdout: "./\n  Left as it is, since mill would show {nine}, an old revision.\n\nRenamed 0\n",
    }
  })
}

test "a shortened name doesn't look like the old name of its own sheet" with scenarios {
  expected = """
    ./
      4471_r1_pump_housing_cope.nc -> r1_4471_pump_housing.nc
      4471_r1_pump_housing_cope.pdf -> r1_4471_pump_housing.pdf

    Renamed 2

    """

  with_jobs(["4471_r1_pump_housing_cope.nc", "4471_r1_pump_housing_cope.pdf"], scene: () => {
    describe(shop_with([Machine { ..plain_router, max_name_length: 24 }], ["pdf"]))
    expect run_command(apply) == CommandResult { stdout: expected }
  })
}
