// Runs `undo`, on trees that have changed since `apply` too.
import file_details
import io
import server/scenarios { CommandResult, read_file, run_command, write_file }
import ./scenes { acme, apply, contents, mixed, on_disk, refusal, stats_below, undo, with_jobs }

fn partly_undone(paths: [Str], restored: Int) -> CommandResult {
  lines = paths.map(path => "{path}: not restored\n").join("")
  CommandResult { exit_code: 1, stdout: "{lines}Restored {restored}\n" }
}

test "undo puts back each name, keeps edits, and can be repeated" with scenarios {
  with_jobs(acme, scene: () => {
    var expected = contents()
    expected[acme[0]] = "edited"
    _ = run_command(apply)
    on_disk(() => io.save("jobs/pumps_customer_acme/cope_4471_r1_housing.nc", "edited"))
    expect run_command(undo) == CommandResult { stdout: "Restored 4\n" }
    expect run_command(undo) == CommandResult { stdout: "Restored 0\n" }
    expect contents() == expected
  })
}

test "a file whose old name is taken is listed by its path afterwards" with scenarios {
  with_jobs(acme, scene: () => {
    _ = run_command(apply)
    write_file("jobs/pumps_customer_acme/4471_housing_drag_r1.nc", "G1 X9\n")
    left = "customer_acme_pumps/drag_4471_r1_housing.nc"
    expect run_command(undo) == partly_undone([left], 3)
    expect read_file("jobs/{acme[1]}") == "G1 X9\n" and read_file("jobs/{left}") == "G1 X1\n"
    expect run_command(apply) == refusal("names.journal: the journal must be new")

    on_disk(() => io.remove("jobs/customer_acme_pumps/4471_housing_drag_r1.nc"))
    expect run_command(undo) == CommandResult { stdout: "Restored 1\n" }
  })
}

test "files are restored inside a folder that isn't" with scenarios {
  with_jobs(acme.map(path => path.replace("/", "/old/")), scene: () => {
    _ = run_command(apply)
    write_file("jobs/customer_acme_pumps{each("", "/old/cope_4471_r1_housing.nc")}", "other")
    expect run_command(undo) == partly_undone(["pumps_customer_acme/"], 3)
    expect run_command(undo) == partly_undone(["pumps_customer_acme/"], 0)
    expect read_file("jobs/pumps_customer_acme/old/4471_housing_cope_r1.nc") == "G1 X0\n"
  })
}

test "what's gone is listed in byte order, and a link in its place isn't followed" with scenarios {
  with_jobs(acme, scene: () => {
    _ = run_command(apply)
    on_disk(() => {
      io.rename("jobs/pumps_customer_acme", "outside")
      if each(false, true) {
        file_details.make_symlink("../outside", "jobs/pumps_customer_acme")
      }
    })

    outside = stats_below("outside")
    gone: [Str] = [
      "pumps_customer_acme/", "pumps_customer_acme/cope_4471_r1_housing.nc",
      "pumps_customer_acme/drag_4471_r1_housing.nc",
    ]
    expect run_command(undo) == partly_undone(gone, 1)
    expect stats_below("outside") == outside
  })
}

test "an entry that's back isn't listed, though another now has its new name" with scenarios {
  with_jobs(acme, scene: () => {
    _ = run_command(apply)
    _ = run_command(undo)
    write_file("jobs/customer_acme_pumps/cope_4471_r1_housing.nc", "other")
    write_file("jobs/pumps_customer_acme/drag_4471_r1_housing.nc", "other")
    before = contents()
    expect run_command(undo) == CommandResult { stdout: "Restored 0\n" }
    expect contents() == before
  })
}

test "undo keeps a new folder that isn't empty" with scenarios {
  with_jobs(mixed, scene: () => {
    expect run_command("{apply} --split").exit_code == 0
    write_file("jobs/6000/notes.txt", "new")
    write_file("jobs/205300-0001_cope.nc", "other")
    expect run_command(undo) == partly_undone(["205300-0001/cope_205300-0001.nc"], 2)
    expect read_file("jobs/205300-0001/cope_205300-0001.nc") == "G1 X0\n"
    expect read_file("jobs/6000/notes.txt") == "new"
  })
}

test "undo neither follows nor removes a link that replaced a new folder" with scenarios {
  with_jobs(mixed, scene: () => {
    _ = run_command("{apply} --split")
    on_disk(() => {
      io.rename("jobs/6000", "outside")
      file_details.make_symlink("../outside", "jobs/6000")
    })

    expect run_command(undo) == partly_undone(["6000/6000.nc"], 2)
    expect on_disk(() => io.read_text("jobs/6000/6000.nc")) == "G1 X2\n"
  })
}

test "an unusable journal is named, and nothing changes" with scenarios {
  with_jobs(acme, scene: () => {
    expect run_command(undo) == refusal("names.journal: no such file or folder")
    _ = run_command(apply)
    expect run_command("undo none names.journal") == refusal("none: no such file or folder")

    before = contents()
    whole = read_file("names.journal") else panic("apply wrote a journal")
    damaged: List<Text> = [
      "",
      read_file("shop.json") else panic("the scene has a description"),
      whole[..whole.size / 2],
      whole.replace("4471_housing_drag_r1.nc", "../../escaped.nc"),
      whole.replace(`"folder": "customer_acme_pumps"`, `"folder": ".."`),
    ]
    for text in damaged {
      write_file("names.journal", text)
      outcome = run_command(undo)
      expect outcome.exit_code == 2 and outcome.stdout == ""
      expect outcome.stderr.starts_with("smallscreen: names.journal: not a journal")
      expect contents() == before
    }
  })
}
