import ./samples { caps_mill, file, lines, shop_with, tree_of }
import ./tree { Tree }

// No name suits these while they share a folder with another pattern.
const cope = "205300-0001_cope.nc"
const drag = "205300-0001_drag.nc"

fn is_split(machine: Machine, jobs: Tree, linked: [Text] = []) -> Bool {
  not lines(shop_with([machine]), jobs, linked).has("Couldn't be split.")
}

test "cutting files move by their own numbers, and the rest are named as they would be then" {
  var jobs = tree_of([
    cope,
    drag,
    "pn-06000_r2.tap",
    "P6000_r1.nc",
    "7000/a.nc",
    "spindle_warmup_a.nc",
    "spindle_warmup_b.nc",
  ])
  jobs.folders.get_or_insert("", []).push(Entry { ..file("6000.pdf"), is_work: false })
  expect lines(shop_with([caps_mill]), jobs, ["spindle_warmup_b.nc"]) == [
    "205300-0001_cope.nc -> 205300-0001/cope_205300-0001.nc",
    "205300-0001_drag.nc -> 205300-0001/drag_205300-0001.nc",
    "P6000_r1.nc -> P6000/P6000_r1.nc",
    "pn-06000_r2.tap -> P6000/pn-06000_r2.tap",
    "spindle_warmup_a.nc -> a_spindle_warmup.nc",
    "spindle_warmup_b.nc: left, because of a link",
  ]
}

test "a file with no name still moves" {
  long = "6000_1111111111_222222222.nc"
  printed = lines(
    shop_with([Machine { ..caps_mill, max_name_length: 20 }]),
    tree_of([cope, drag, "P{long}"]),
  )
  expect printed[2..]
    == ["P{long} -> P6000/P{long}", "P{long}: found no name that suits every machine"]
}

test "a subfolder's name may be taken by anything, in any case" {
  var jobs = tree_of([cope, drag, "P6000.nc"])
  expect is_split(caps_mill, jobs)
  expect not is_split(caps_mill, tree_of([
    cope,
    drag,
    "P6000.nc",
    each("P6000", "p6000", "P6000/a.nc"),
  ]))
  jobs.rowless[""] = ["P6000"]
  expect not is_split(caps_mill, jobs)
}

test "a subfolder mustn't look like an old folder, or another new one" {
  other = each("205300-000123 old/a.nc", "205300-000124.nc")
  expect is_split(caps_mill, tree_of([cope, drag, "205300-000123.nc"]))
  expect not is_split(caps_mill, tree_of([cope, drag, "205300-000123.nc", other]))
}

test "a split moves nothing that a link needs" {
  expect not is_split(caps_mill, tree_of([cope, drag, "6000.nc"]), ["6000.nc"])
}

test "a split doesn't put a file in a hidden folder, or push one off a screen" {
  expect not is_split(Machine { ..caps_mill, hide: ["6000"] }, tree_of([cope, drag, "6000.nc"]))
  expect is_split(Machine { ..caps_mill, hide: ["6000"] }, tree_of([cope, drag, "6000.tap"]))

  jobs = tree_of([cope, drag, "6000.tap", "7000.tap", "warmup.nc"])
  expect not is_split(Machine { ..caps_mill, max_rows: 3 }, jobs)
  expect is_split(Machine { ..caps_mill, max_rows: 4 }, jobs)
}

test "where new folders would sort can't be foreseen, unless it's by name" {
  jobs = tree_of([cope, drag, "6000.tap", "7000.tap"])
  expect is_split(Machine { ..caps_mill, max_rows: 2 }, jobs)
  machine = Machine { ..caps_mill, order: each(:newest, :oldest, :disk) }
  expect not is_split(Machine { ..machine, max_rows: 2 }, jobs)
  expect is_split(Machine { ..machine, max_rows: 3 }, jobs)
}

test "a folder that can be neither split nor renamed gets both lines" {
  jobs =
    tree_of([cope, drag, "6000.nc", "6000", "a_long_warmup_x.nc", "a_long_warmup_y.nc", "b.nc"])
  expect lines(shop_with([Machine { ..caps_mill, max_rows: 5 }]), jobs)
    == ["Left as it is, since mill would hide a file that shows now.", "Couldn't be split."]
}
