// Runs `apply`, with and without `--split`.
import file_details
import io
import server/scenarios { CommandResult, read_file, run_command, write_file }
import ../machines { Machine, Shop }
import ../samples { caps_mill }
import ./scenes {
  acme, apply, contents, describe, mixed, on_disk, refusal, set_old_times, stats_below,
  times_by_inode, undo, with_jobs,
}

const acme_changes = """
  ./
    customer_acme_pumps/ -> pumps_customer_acme/
    customer_acme_valves/ -> valves_customer_acme/

  customer_acme_pumps/
    4471_housing_cope_r1.nc -> cope_4471_r1_housing.nc
    4471_housing_drag_r1.nc -> drag_4471_r1_housing.nc


  """

test "a dry run prints the changes, and writes nothing" with scenarios {
  with_jobs(acme, scene: () => {
    before = stats_below(".")
    expect run_command("{apply} --dry-run")
      == CommandResult { stdout: "{acme_changes}Would rename 4\n" }
    expect stats_below(".") == before
  })
}

test "apply gives files and folders the suggested names" with scenarios {
  with_jobs(acme, scene: () => {
    expect run_command(apply) == CommandResult { stdout: "{acme_changes}Renamed 4\n" }
    expect contents() == Map.of_pairs([
      ("pumps_customer_acme", none),
      ("pumps_customer_acme/cope_4471_r1_housing.nc", "G1 X0\n"),
      ("pumps_customer_acme/drag_4471_r1_housing.nc", "G1 X1\n"),
      ("valves_customer_acme", none),
      ("valves_customer_acme/5120_r1.nc", "G1 X2\n"),
    ])
  })
}

test "files and subfolders keep their times" with scenarios {
  with_jobs(acme, scene: () => {
    set_old_times()
    before = times_by_inode()
    expect run_command(apply).exit_code == 0
    expect times_by_inode() == before
    expect run_command(undo).exit_code == 0
    expect times_by_inode() == before
  })
}

test "with nothing to rename, there's no journal" with scenarios {
  with_jobs(["4471_r1.nc"], scene: () => {
    expect run_command(apply) == CommandResult { stdout: "Renamed 0\n" }
    expect read_file("names.journal") is none
  })
}

test "a journal must be new, outside the tree, and possible to write" with scenarios {
  with_jobs(acme, scene: () => {
    write_file("names.journal", "earlier")
    on_disk(() => {
      file_details.make_symlink("jobs", "share")
      file_details.make_symlink("gone", "broken")
    })

    before = contents()
    start = "apply {each("", "--dry-run")} shop.json jobs"
    for path in ["names.journal", "broken"] {
      expect run_command("{start} {path}") == refusal("{path}: the journal must be new")
    }

    for path in ["jobs/j", "share/j", "jobs/customer_acme_pumps/../j"] {
      expect run_command("{start} {path}")
        == refusal("{path}: the journal must be outside the job tree")
    }

    expect run_command("apply shop.json jobs none/j") == refusal("none/j: no such file or folder")
    expect contents() == before and read_file("names.journal") == "earlier"
  })
}

test "nothing changes if part of the tree can't be listed" with scenarios {
  with_jobs(acme, scene: () => {
    on_disk(() => file_details.chmod("jobs/customer_acme_valves", 0))
    expect run_command(apply + each("", " --dry-run")) == CommandResult {
      exit_code: 3,
      stdout: "Not surveyed\n\n  customer_acme_valves: access is denied\n",
      stderr: "smallscreen: nothing was changed, since customer_acme_valves couldn't be surveyed\n",
    }

    expect read_file("jobs/{acme[0]}") is not none and read_file("names.journal") is none
  })
}

test "a link and its file are left, and the rest go ahead" with scenarios {
  with_jobs(acme, scene: () => {
    on_disk(() => {
      file_details.make_symlink("customer_acme_pumps/4471_housing_cope_r1.nc", "jobs/today.nc")
    })

    outcome = run_command(apply)
    expect outcome.exit_code == 1 and outcome.stdout.ends_with("Renamed 2\n")
    expect on_disk(() => io.read_text("jobs/today.nc")) == "G1 X0\n"
  })
}

test "a folder whose changes would hide a file is left, and the rest go ahead" with scenarios {
  expected = """
    pumps/
      Left as it is, since mill would hide a file that shows now.

    valves/
      5120_bonnets_cope_r2.nc -> cope_5120_r2_bonnets.nc
      5120_bonnets_drag_r2.nc -> drag_5120_r2_bonnets.nc

    Renamed 2

    """

  files: List<Text> = [
    "pumps/4471_housing_cope_r1.nc", "pumps/4471_housing_drag_r1.nc", "pumps/4471_sprue_r1.nc",
    "valves/5120_bonnets_cope_r2.nc", "valves/5120_bonnets_drag_r2.nc",
  ]
  with_jobs(files, [Machine { ..caps_mill, max_rows: 2 }], () => {
    expect run_command(apply) == CommandResult { exit_code: 1, stdout: expected }
    expect files.map(path => contents().has(path)) == [true, true, true, false, false]
  })
}

test "a change that fails stops the run, and overwrites nothing" with scenarios {
  with_jobs(acme, scene: () => {
    on_disk(() => file_details.make_pipe("jobs/customer_acme_pumps/drag_4471_r1_housing.nc", 0o600))
    set_old_times()
    times = times_by_inode()
    outcome = run_command(apply)
    expect outcome.exit_code == 3 and outcome.stdout == ""
    expect outcome.stderr.contains("4471_r1_housing.nc")
    expect outcome.stderr.ends_with("; undo will put things back\n")
    expect times_by_inode() == times
    expect run_command(undo) == CommandResult { stdout: "Restored 1\n" }
  })
}

test "a split gives each pattern a folder, and undo removes them" with scenarios {
  expected = """
    acme/
      104471-0001_housing_cope_r1.nc -> 104471-0001/cope_104471-0001_r1_housing.nc
      104471-0001_housing_drag_r1.nc -> 104471-0001/drag_104471-0001_r1_housing.nc
      104471-0002_housing_cope_r1.nc -> 104471-0002/cope_104471-0002_r1_housing.nc
      104471-0002_housing_drag_r1.nc -> 104471-0002/drag_104471-0002_r1_housing.nc
      5120_r1.nc -> 5120/5120_r1.nc
      P5120_r2.nc -> 5120/P5120_r2.nc

    bay/
      205300-0001_wedge_cope_r1.nc: found no name that suits every machine
      205300-0001_wedge_drag_r1.nc: found no name that suits every machine
      Couldn't be split.

    cole/
      7000_housing_cope_r1.nc -> 7000_cope_r1_housing.nc
      7000_housing_drag_r1.nc -> 7000_drag_r1_housing.nc

    Renamed 8

    """

  files: List<Text> = [
    "acme/104471-0001_housing_cope_r1.nc", "acme/104471-0001_housing_drag_r1.nc",
    "acme/104471-0002_housing_cope_r1.nc", "acme/104471-0002_housing_drag_r1.nc", "acme/5120_r1.nc",
    "acme/P5120_r2.nc", "acme/warmup.nc", "acme/5120_r1.pdf", "bay/205300-0001_wedge_cope_r1.nc",
    "bay/205300-0001_wedge_drag_r1.nc", "bay/6000_r1.nc", "bay/6000/notes.txt",
    "cole/7000_housing_cope_r1.nc", "cole/7000_housing_drag_r1.nc", "cole/7001_r1.nc",
  ]
  with_jobs(files, scene: () => {
    before = contents()
    expect run_command("{apply} --split --dry-run")
      == CommandResult { exit_code: 1, stdout: expected.replace("Renamed", "Would rename") }
    expect run_command("{apply} --split") == CommandResult { exit_code: 1, stdout: expected }
    expect read_file("jobs/acme/104471-0002/cope_104471-0002_r1_housing.nc") == "G1 X2\n"
    expect on_disk(() => io.list_names("jobs/acme"))
      == ["104471-0001", "104471-0002", "5120", "5120_r1.pdf", "warmup.nc"]

    expect run_command(undo) == CommandResult { stdout: "Restored 8\n" }
    expect run_command(undo) == CommandResult { stdout: "Restored 0\n" }
    expect contents() == before
  })
}

test "a folder may take the name of a file that moves out" with scenarios {
  others: List<Text> = ["7000_housing_a/x.nc", "7000_housing_lh/x.nc", "7000_lh_housing"]
  with_jobs(mixed + others, scene: () => {
    describe(Shop { cutting_extensions: ["nc", ""], machines: [caps_mill] })
    before = contents()
    outcome = run_command("{apply} --split")
    expect outcome.exit_code == 0
    expect outcome.stdout.contains("7000_housing_lh/ -> 7000_lh_housing/")
    expect run_command(undo).exit_code == 0 and contents() == before
  })
}
