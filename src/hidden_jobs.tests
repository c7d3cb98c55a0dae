import ./machines { Machine }
import ./samples { mill, tree_of }
import ./screens { screens_of }

// This machine hides .tap files, and folders whose names start with a dot.
fn verdict(paths: [Str]) -> Text {
  machine = Machine { ..mill, extensions: ["nc"], hide: [".*"] }
  found = find_hidden("mill", screens_of(machine, tree_of(paths)))
  found.map(risk => "{risk.danger.name} {risk.paths[0]}").join("; ")
}

test "revision nine shows where ten is hidden" {
  expect verdict(["4471_r8.nc", "4471_r9.nc", "4471_r7.nc", "4471_r10.tap"])
    == "old_revision 4471_r9.nc"
  expect verdict(["4471.nc", "4471_r1.tap"]) == "old_revision 4471.nc"
  expect verdict(["cope_r9.nc", "cope_r10.tap"]) == "old_revision cope_r9.nc"
}

test "a hidden file is a spare if the same or a later revision shows" {
  expect verdict(["4471_r8.nc", "4471_r10.nc", "4471_r9.tap"]) == "hidden_spare 4471_r10.nc"
  expect verdict(["4471_r10.nc", "4471_r10.tap"]) == "hidden_spare 4471_r10.nc"
  expect verdict(["old/4471_r9.nc", "4471_r10.nc", ".backup/4471_r10.nc"])
    == "hidden_spare 4471_r10.nc"
}

test "a job with nothing in its place is invisible" {
  expect verdict(["5000_r9.nc", "4471_r10.tap"]) == "invisible_job 4471_r10.tap"
  expect verdict(["4471_cope_r9.nc", "4471_drag_r9.tap"]) == "invisible_job 4471_drag_r9.tap"
}

test "revisions are matched across folders, but a folder's own come first" {
  expect verdict(["a/4471_r9.nc", ".new/4471_r10.nc"]) == "old_revision a/4471_r9.nc"
  expect verdict(["a/4471_r9.nc", "a/4471_r10.tap", "b/4471_r10.nc"]) == "old_revision a/4471_r9.nc"
}

test "an up-to-date drag doesn't excuse an old cope" {
  expect verdict(["4471_cope_r9.nc", "4471_drag_r10.nc", "4471_cope_r10.tap"])
    == "old_revision 4471_cope_r9.nc"
}

test "other words, or a letter against a number, leave a doubt" {
  expect verdict(["4471_r9.nc", "4471_fixed_r10.tap"]) == "maybe_old_revision 4471_r9.nc"
  expect verdict(["4471_r9.nc", "4471_revA.tap"]) == "maybe_old_revision 4471_r9.nc"
}

test "a folder's name can give the pattern number or the revision" {
  expect verdict(["4471/rev9/cope.nc", "4471/rev10/cope.tap"]) == "old_revision 4471/rev9/cope.nc"
}

test "the same name in another job's folder is another job" {
  name = each("cope", "10", "op100")
  expect verdict(["4471/{name}.nc", "5000/{name}.tap"]) == "invisible_job 5000/{name}.tap"
  expect verdict(["pump/cope.nc", "valve/cope.tap"]) == "invisible_job valve/cope.tap"
}
