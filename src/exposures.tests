import ./samples { nc_mill, tree_of }
import ./tree { split_path }

const nc_mill_20 = Machine { ..nc_mill, max_name_length: 20 }

// Each change is an old path, and the new path from its folder.
fn exposed(machine: Machine, paths: [Str], renames: [(Str, Str)]) -> Text {
  jobs = tree_of(paths)
  var changes = Map<Text, List<Placement>>()
  for folder, entries in jobs.folders {
    placements = entries.map(entry => {
      rename = renames.first_where(((path, _)) => path == join(folder, entry.name))
      (subfolder, name) = split_path(rename?.1 else entry.name)
      Placement { entry, name, subfolder }
    })

    if placements.any(placed => placed.is_change()) { changes[folder] = placements }
  }

  find_exposures(machine, jobs, changes)
    .map(found => match found.cause {
      :own_name => "{found.name} by its name"
      :changes_in(folder) => "{found.name} by {folder}/"
    })
    .join("; ")
}

const long = "acme_pumps_and_valves"

// Which of these files are outdated once their folder shows.
fn outdated(names: [Str], folder: Str = long) -> Text {
  paths = names.map(name => "{folder}/{name}")
  exposed(nc_mill_20, paths.map(path => path[..]), [(folder, "acme")]).replace(" by /", "")
}

test "a file is outdated unless a file of its job's latest revision shows" {
  expect outdated(["4471.nc", "4471_r9.nc", "4471_r10.tap"]) == "4471.nc; 4471_r9.nc"
  expect outdated(["4471_r9.nc", "4471_r10.tap", each("4471_r10.nc", "rev010 P4471.nc")]) == ""
  expect outdated(["4471_r9_20261102.nc", "4471_r9_20261214.tap"]) == ""
  expect outdated(["4471_r9_20991231.nc", "4471_r10.tap"]) == "4471_r9_20991231.nc"
}

test "only a cutting file of the same job, in the same folder, is a later revision" {
  other = each("4471_lh_r10.tap", "4472_r10.tap", "new/4471_r10.tap", "4471_r10/a.tap")
  expect outdated(["4471_r9.nc", other]) == ""
}

test "a file is outdated wherever it would be if it lost some of its words" {
  nine = "4471_op_1_1_r9.nc"
  expect outdated([nine, each("4471_1_op_r10.tap", "4471_1_1_r10.tap", "4471_r10.tap")]) == nine
  expect outdated([nine, each("4471_1_1_1_r10.tap", "4471_op_2_r10.tap", "op_r10.tap")]) == ""
}

test "each of those jobs has to show its latest revision" {
  names = ["4471_cope_r9.nc", "4471_cope_r10.nc", "4471_r10.tap"]
  expect outdated(names) == "4471_cope_r9.nc"
  expect outdated(names + ["r10_4471.nc"]) == ""
}

test "a tag or a tail on the later name makes no difference" {
  (nine, start) = ("4471_cope_r9.nc", each("A_", "pe_", "AAAA_10_"))
  expect outdated([nine, "{start}4471_cope_r10.tap"]) == nine
  expect outdated([nine, "{start}4471_cope_r10.tap", "B_4471_cope_r10.nc"]) == ""
}

test "but a name with another tag doesn't stand in for one that the file's own words match" {
  later = each("LH_4471_r10.tap", "4471_r10.tap")
  expect outdated(["LH_4471_cope_r9.nc", later, "RH_4471_r10.nc"]) == "LH_4471_cope_r9.nc"
}

test "a name takes what it lacks from its folder's old name" {
  expect outdated(["cope_r9.nc", "4471_pump_cope.tap"], "4471_pump_rev10_2026-11-02")
    == "cope_r9.nc"
}

test "letters and numbers each have a latest revision" {
  expect outdated(["4471_r9.nc", "4471_revB.tap"]) == ""
  expect outdated(["4471.nc", "4471_r9.nc", "4471_revA.nc", "4471_revB.tap"])
    == "4471.nc; 4471_revA.nc"
}

test "a file that shows already isn't brought out" {
  paths = ["4471_r9.nc", "4471_r10.tap", "{long}.nc"]
  expect exposed(nc_mill_20, paths.map(path => path[..]), [(paths[0], "r9.nc"), (paths[2], "a.nc")])
    == ""
}

test "the cause is the file's own name, or else the innermost folder whose changes matter" {
  (outer, inner) = (long, "{long}/{long}")
  (old_file, latest) = ("{inner}/4471_r9.nc", "{inner}/4471_r10.tap")
  expect exposed(nc_mill_20, [old_file, latest], [(inner, "b")]) == ""
  expect exposed(nc_mill_20, [old_file, latest], [(outer, "a"), (inner, "b"), (old_file, "c.nc")])
    == "4471_r9.nc by {long}/"

  dated = "{inner}/4471_r9_2026-11-02.nc"
  expect exposed(nc_mill_20, [dated, latest], [(outer, "a"), (inner, "b"), (dated, "c.nc")])
    == "4471_r9_2026-11-02.nc by its name"
}

test "a hidden folder's own changes may push its latest revision off" {
  (old_file, latest, other) = ("{long}/4471_r9.nc", "{long}/4471_r10.nc", "{long}/b.nc")
  machine = Machine { ..nc_mill_20, max_rows: 2 }
  expect exposed(machine, [old_file, latest, other], [(long, "a")]) == ""
  expect exposed(machine, [old_file, latest, other], [(long, "a"), (latest, "c.nc")])
    == "4471_r9.nc by {long}/"
}

test "where the order can't be foreseen, any file of an overfull listing may show alone" {
  (old_file, latest) = ("{long}_r9.nc", "{long}_r10.nc")
  (order, max_rows, expected) =
    each((machines.Order.disk, 1, "{old_file} by its name"), (:disk, 2, ""), (:name, 1, ""))
  machine = Machine { ..nc_mill_20, order, max_rows }
  expect exposed(machine, [latest, old_file], [(latest, "a.nc"), (old_file, "b.nc")]) == expected
}

test "a new subfolder that may not show excuses only the files that are in it" {
  (old_file, latest) = ("{long}_r9.nc", "{long}_r10.nc")
  paths: [Str] = [old_file, latest, "y.nc", "z.nc"]
  (by_name, by_time) =
    (Machine { ..nc_mill_20, max_rows: 2 }, Machine { ..nc_mill_20, max_rows: 2, order: :newest })
  expect exposed(by_time, paths, [(latest, "a/a.nc"), (old_file, "a/b.nc")]) == ""
  expect exposed(by_name, paths, [(latest, "a/a.nc"), (old_file, "b.nc")]) == ""
  expect exposed(by_time, paths, [(latest, "a/a.nc"), (old_file, "b.nc")])
    == "{old_file} by its name"
}
