// Runs `apply` and `undo` through kills, power cuts, a failing disk, and other runs.
import sim
import server/scenarios {
  CommandResult, check_concurrent, main_host, read_file, run_command, write_file,
}
import ../samples { caps_mill, shop_with }
import ./scenes { acme, apply, contents, describe, mixed, undo, with_jobs }

// A folder is renamed, and files in it are both renamed and moved.
fn busy_tree() -> List<Text> { acme + mixed.map(name => "customer_acme_valves/{name}") }

fn bodies() -> List<Text> { contents().filter_map((_, body) => body).sorted() }

// Runs apply with faults, or else an undo after it, and returns what the next undo says.
fn undo_after_faults(options: Str, kinds: [sim.FaultKind]) -> CommandResult? {
  if each(true, false) {
    _ = simulate(only: kinds, () => run_command("{apply} {options}"))
  } else {
    _ = run_command("{apply} {options}")
    _ = simulate(only: kinds, () => run_command(undo))
  }

  if read_file("names.journal") is none { none } else { run_command(undo) }
}

test "undo restores every name, wherever apply or an earlier undo was killed" with scenarios {
  with_jobs(busy_tree(), scene: () => {
    before = contents()
    expect undo_after_faults("--split", [:crash])?.exit_code is none | some(0)
    expect contents() == before
  })
}

test "undo restores sheets too, wherever apply or an earlier undo was killed" with scenarios {
  with_jobs(mixed + mixed.map(name => name.replace(".nc", ".pdf")), scene: () => {
    describe(shop_with([caps_mill], ["pdf", "txt"]))
    before = contents()
    expect undo_after_faults("--split", [:crash])?.exit_code is none | some(0)
    expect contents() == before
  })
}

test "without a split, that holds through a power cut or a failing disk too" with scenarios {
  with_jobs(busy_tree(), scene: () => {
    before = contents()
    expect undo_after_faults("", sim.FaultKind.all)?.exit_code is none | some(0)
    expect contents() == before
  })
}

// This disk may save just one side of a move between folders. With no rename that refuses to
// replace, as on NFS, every move has two steps.
test "a move that's torn leaves only a second name, which undo lists" with scenarios {
  with_jobs(busy_tree(), scene: () => {
    is_like_nfs = each(false, true)
    main_host().edit_disk(fake => fake.supports_new_renames = not is_like_nfs)
    before = contents()
    printed = undo_after_faults("--split", sim.FaultKind.all)?.stdout else ""
    after = contents()
    expect before.all((path, body) => after.get(path) == some(body))
    for path, body in after {
      if before.has(path) or body is none { continue }
      expect before.values().has(body) and printed.lines().has("{path}: not restored")
    }
  })
}

test "a file that takes a new name at any point in apply isn't overwritten" with scenarios {
  with_jobs(["4471_housing_cope_r1.nc", "4471_housing_drag_r1.nc"], scene: () => {
    operation = each(1..=80)
    (_, arrived) = sim.pause_at_file_operation(
      operation,
      1m,
      () => run_command(apply),
      _ => {
        is_free = read_file("jobs/drag_4471_r1_housing.nc") is none
        if is_free { write_file("jobs/drag_4471_r1_housing.nc", "other") }
        is_free
      },
    )

    if operation == 80 { expect arrived is none }  // So no operation was left out.
    expect bodies().join("") == "G1 X0\nG1 X1\n" + if arrived == true { "other" } else { "" }
  })
}

test "two runs on one tree take turns" with scenarios {
  with_jobs(acme, scene: () => {
    second = each("apply shop.json jobs other.journal", undo)
    check_concurrent(apply, second, reads: ["show shop.json jobs"])
  })
}
