import system
import ./samples { caps_mill, printed, shop_with, tree_of }

test "the changes are the survey's suggestions, by their old paths" {
  jobs = tree_of([
    "customer_acme_pumps/4471_housing_cope_r1.nc", "customer_acme_pumps/4471_housing_drag_r1.nc",
    "customer_acme_valves/5120_r1.nc",
  ])
  expect printed([caps_mill], jobs) == """
    ./
      customer_acme_pumps/ -> pumps_customer_acme/
      customer_acme_valves/ -> valves_customer_acme/

    customer_acme_pumps/
      4471_housing_cope_r1.nc -> cope_4471_r1_housing.nc
      4471_housing_drag_r1.nc -> drag_4471_r1_housing.nc


    """
  expect lay_out(shop_with([caps_mill]), jobs, Set(), may_split: false)
    .all((_, layout) => layout.is_complete() and layout.changes().size == 2)
}

test "a file with no name is listed, and the survey's advice isn't" {
  jobs = tree_of(["205300-0001_cope.nc", "205300-0001_drag.nc", "6000.nc"])
  expect printed([Machine { ..caps_mill, max_rows: 2 }], jobs) == """
    ./
      205300-0001_cope.nc: found no name that suits every machine
      205300-0001_drag.nc: found no name that suits every machine


    """
  expect lay_out(shop_with([caps_mill]), jobs, Set(), may_split: false).get("")?.is_complete()
    == false
}

test "what a link needs is left, in place of its change" {
  jobs = tree_of([
    "customer_acme_pumps/4471_housing_cope_r1.nc", "customer_acme_pumps/4471_housing_drag_r1.nc",
    "customer_acme_valves/5120_r1.nc", "today.nc",
  ])
  linked: List<Text> = [
    "today.nc", "customer_acme_pumps", "customer_acme_pumps/4471_housing_cope_r1.nc",
  ]
  expect printed([caps_mill], jobs, linked) == """
    ./
      customer_acme_pumps/: left, because of a link
      customer_acme_valves/ -> valves_customer_acme/

    customer_acme_pumps/
      4471_housing_cope_r1.nc: left, because of a link
      4471_housing_drag_r1.nc -> drag_4471_r1_housing.nc


    """
}

const two_row_mill = Machine { ..caps_mill, max_rows: 2 }

fn stopper(machines: [Machine], paths: [Str]) -> Text? {
  layouts = lay_out(shop_with(machines), tree_of(paths), Set(), may_split: false)
  layout = layouts.get("pumps") else panic("pumps/ has names to change")
  :hides_a_file(machine) = (try layout.stopped_by) else panic("no revision here is old")
  machine
}

const cope = "pumps/4471_housing_cope_r1.nc"
const drag = "pumps/4471_housing_drag_r1.nc"

test "a folder is left if a new name would sort off a screen, and the first such is named" {
  machines = [
    Machine { ..caps_mill, name: "saw" },
    two_row_mill,
    Machine { ..two_row_mill, name: "lathe" },
  ]
  expect printed(machines, tree_of([cope, drag, "pumps/4471_sprue_r1.nc"]))
    == "pumps/\n  Left as it is, since mill would hide a file that shows now.\n\n"
}

test "an overfull folder is renamed if the same files would show, and that can be foreseen" {
  unsorted = Machine { ..two_row_mill, order: :disk }
  expect stopper([two_row_mill], [cope, drag, "pumps/warmup.nc"]) is none
  expect stopper([unsorted], [cope, drag, "pumps/warmup.nc"]) == "mill"
  expect stopper([unsorted], [cope, drag, "pumps/warmup.tap"]) is none
}

test "a folder that's hidden has nothing to lose" {
  machine = Machine { ..two_row_mill, hide: ["pumps"], order: each(:name, :disk) }
  expect stopper([machine], [cope, drag, "pumps/4471_sprue_r1.nc"]) is none
}

test "a name that was too long takes a row once it's shortened" {
  machine = Machine { ..caps_mill, max_rows: 1, max_name_length: 16 }
  expect stopper([machine], [cope, "pumps/warmup.nc"]) == "mill"
}

test "a subfolder may sort off a screen only if no cutting file shows below it" {
  (extension, expected) = each(("nc", some("mill")), ("tap", none))
  deep = "pumps/customer_acme_valves/old/5120.{extension}"
  expect stopper([two_row_mill], ["pumps/customer_acme_pumps/4471.nc", deep, "pumps/dale/6000.nc"])
    == expected
}

test "a folder whose changes are all left for links hides nothing" {
  jobs = tree_of([cope, drag, "pumps/warmup.nc"])
  expect printed([Machine { ..two_row_mill, order: :disk }], jobs, [cope, drag]).count("a link")
    == 2
}

const caps_mill_24 = Machine { ..caps_mill, max_name_length: 24 }
const acme = "acme_pumps_and_valves_limited"

// Each job shows at revision nine, where the mill can get to it, and never at ten.
fn with_outdated(jobs: [Text], others: [Text] = []) -> Tree {
  paths = jobs.flat_map(job => ["{job}_r9.nc", "{job}_r10.tap"]) + others
  tree_of(paths.map(path => path[..]))
}

test "the first machine that would show an old revision is named, with its first in byte order" {
  machines = [
    Machine { ..caps_mill, name: "saw" },
    Machine { ..caps_mill_24, hide: ["A_*"] },
    Machine { ..caps_mill_24, name: "lathe" },
  ]
  raw = system.decode_file_name([0x80])
  (first, second, written) = each(("Z/1", "b_1", "Z/1"), (raw[..], "é", `\x80`))
  jobs = with_outdated(["A_1", second, first].map(job => "north/{acme}/{job}"))
  expect printed(machines, jobs)
    == "north/\n  Left as it is, since mill would show {acme}/{written}_r9.nc, an old revision.\n\n"
}

test "a folder comes onto a screen if its own changes bring the latest revision too" {
  jobs = with_outdated(["{acme}/5120"], ["{acme}/5120 - (Revision 10) - .-.nc"])
  expect lay_out(shop_with([caps_mill_24]), jobs, Set(), may_split: false)
      .map((_, layout) => layout.changes().size)
    == [1, 1]
}

test "of two folders that would bring out an old revision together, the inner one is left" {
  expect printed([caps_mill_24], with_outdated(["{acme}/{acme}/5120"])) == """
    ./
      {acme}/ -> acme_pumps_and_valves/

    {acme}/
      Left as it is, since mill would show {acme}/5120_r9.nc, an old revision.


    """
}

test "a folder that would hide a file too is left for that" {
  jobs = with_outdated(["{acme}/5120"], ["6000.nc"])
  expect printed([Machine { ..caps_mill_24, max_rows: 1 }], jobs)
    == "./\n  Left as it is, since mill would hide a file that shows now.\n\n"
}

// No name suits these while they share a folder with another pattern.
const needing_split: List<Text> = ["205300-0001_cope.nc", "205300-0001_drag.nc"]

test "a folder that can be neither split nor renamed says why of each" {
  reason = ", since mill would show {acme}/5120_r9.nc, an old revision"
  (other, split_reason) = each(("7000/a.nc", reason[..]), ("6000/a.nc", ""))
  jobs = with_outdated(["{acme}/5120"], needing_split + ["6000.nc", other])
  expect printed([caps_mill_24], jobs, may_split: true)
    == "./\n  Left as it is{reason}.\n  Couldn't be split{split_reason}.\n\n"
}

test "a split mustn't make room for a folder that has an old revision" {
  jobs = with_outdated(["old/5120"], needing_split + ["6000.nc"])
  machine = Machine { ..caps_mill, max_rows: 3, folders_first: false }
  expect printed([machine], jobs, may_split: true)
    .ends_with("  Couldn't be split, since mill would show old/5120_r9.nc, an old revision.\n\n")
}

const rough = "4088_pump_housing_cope_rough"

fn kept_line(machine: Str = "mill") -> Text {
  "  {rough}_r9.nc: left, since {machine} would show this old revision\n"
}

test "a name is kept for the first machine that hides it, though another shows it" {
  machines = [
    Machine { ..caps_mill, name: "saw" },
    Machine { ..caps_mill_24, name: "router", extensions: none },
    caps_mill_24,
    Machine { ..caps_mill_24, name: "lathe" },
  ]
  expect printed(machines, with_outdated([rough]))
    == "./\n  {rough}_r10.tap -> r10_4088_pump.tap\n{kept_line()}\n"
}

test "a name is kept if the latest revision gets no name, or must stay for a link" {
  (nine, dated) = ("{rough}_r9.nc", "{rough}_r10_2026-11-02T10-30-55.nc")
  expect printed([caps_mill_24], tree_of([nine, dated]))
    == "./\n{kept_line()}  {dated}: found no name that suits every machine\n\n"

  ten = "{rough}_r10.nc"
  expect printed([caps_mill_24], tree_of([nine, ten]), [ten])
    == "./\n  {ten}: left, because of a link\n{kept_line()}\n"
}

test "an old revision that a link needs, or whose new name would hide a file, is left for that" {
  expect printed([caps_mill_24], with_outdated([rough]), ["{rough}_r9.nc"])
    == "./\n  {rough}_r9.nc: left, because of a link\n\n"
  expect printed([Machine { ..caps_mill_24, max_rows: 1 }], with_outdated([rough], ["warmup.nc"]))
    == "./\n  Left as it is, since mill would hide a file that shows now.\n\n"
}

test "a folder is left if a name that's kept would then sort off another screen" {
  old_file = "z_4088_pump_housing_cope_r9.nc"
  jobs = tree_of([
    old_file,
    "z_4088_pump_housing_cope_r10.tap",
    "5120_gate_bonnet_cope_rough_side.nc",
    "6000_gate_bonnet_cope_rough_side.nc",
  ])
  saw = Machine { ..caps_mill, name: "saw", max_name_length: 32, max_rows: 2 }
  expect printed([caps_mill_24, saw], jobs)
    == "./\n  Left as it is, since saw would hide a file that shows now.\n\n"
}

test "a name that's kept lets its folder be renamed" {
  expect printed([caps_mill_24], with_outdated(["{acme}/{rough}"]))
    == "./\n  {acme}/ -> acme_pumps_and_valves/\n\n{acme}/\n{kept_line()}\n"
}

test "an old revision is renamed if it would still be hidden" {
  renamed = "  {rough}_r9.nc -> r9_4088_pump_housing.nc\n\n"
  jobs = with_outdated(["{acme}/{rough}"])
  expect printed([Machine { ..caps_mill_24, hide: ["acme*"] }], jobs).ends_with(renamed)
  expect printed([caps_mill_24], jobs, [acme]).ends_with(renamed)
  expect printed([Machine { ..caps_mill_24, max_rows: 1 }], with_outdated([rough], ["a.nc"]))
    == "./\n{renamed}"
}

test "the row that one old revision gives up isn't taken by the next" {
  jobs = ["4088", "4089", "4090", "4092"].map(number => rough.replace("4088", number))
  tree = with_outdated(jobs, [
    "4091_pump_housing_cope_rough_r9.nc", "4091_pump_housing_cope_rough_r8.tap",
  ])
  lines = printed([Machine { ..caps_mill_24, max_rows: 1 }], tree).lines()
  expect lines[1..6].map(line => line.ends_with("this old revision"))
    == [true, true, true, false, false]
}

test "a name that's kept only for a split is changed if the split is given up" {
  jobs = with_outdated([rough, "5120"], needing_split + ["205300-0001_side.nc"])
  machine = Machine { ..caps_mill_24, max_rows: 3 }
  unsplit = printed([machine], jobs).trim_end()
  expect unsplit.contains("{rough}_r9.nc -> ")
  expect printed([machine], jobs, may_split: true)
    == "{unsplit}\n  Couldn't be split, since mill would show 5120_r9.nc, an old revision.\n\n"
}
