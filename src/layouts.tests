import ./report
import ./samples { tree_of }

const mill = Machine { name: "mill", columns: 12, upper_case: true, extensions: ["nc"] }

fn printed(machines: [Machine], jobs: Tree, linked: [Text] = []) -> Text {
  report.layouts(lay_out(machines, jobs, Set.of(linked)))
}

test "the changes are the survey's suggestions, by their old paths" {
  jobs = tree_of([
    "customer_acme_pumps/4471_housing_cope_r1.nc", "customer_acme_pumps/4471_housing_drag_r1.nc",
    "customer_acme_valves/5120_r1.nc",
  ])
  expect printed([mill], jobs) == """
    ./
      customer_acme_pumps/ -> pumps_customer_acme/
      customer_acme_valves/ -> valves_customer_acme/

    customer_acme_pumps/
      4471_housing_cope_r1.nc -> cope_4471_r1_housing.nc
      4471_housing_drag_r1.nc -> drag_4471_r1_housing.nc


    """
  expect lay_out([mill], jobs, Set())
    .all((_, layout) => layout.is_complete() and layout.changes().size == 2)
}

test "a file with no name is listed, and the survey's advice isn't" {
  jobs = tree_of(["205300-0001_cope.nc", "205300-0001_drag.nc", "6000.nc"])
  expect printed([Machine { ..mill, max_rows: 2 }], jobs) == """
    ./
      205300-0001_cope.nc: found no name that suits every machine
      205300-0001_drag.nc: found no name that suits every machine


    """
  expect lay_out([mill], jobs, Set()).get("")?.is_complete() == false
}

test "what a link needs is left, in place of its change" {
  jobs = tree_of([
    "customer_acme_pumps/4471_housing_cope_r1.nc", "customer_acme_pumps/4471_housing_drag_r1.nc",
    "customer_acme_valves/5120_r1.nc", "today.nc",
  ])
  linked: List<Text> = [
    "today.nc", "customer_acme_pumps", "customer_acme_pumps/4471_housing_cope_r1.nc",
  ]
  expect printed([mill], jobs, linked) == """
    ./
      customer_acme_pumps/: left, because of a link
      customer_acme_valves/ -> valves_customer_acme/

    customer_acme_pumps/
      4471_housing_cope_r1.nc: left, because of a link
      4471_housing_drag_r1.nc -> drag_4471_r1_housing.nc


    """
}

const short_mill = Machine { ..mill, max_rows: 2 }

fn stopper(machines: [Machine], paths: [Str]) -> Text? {
  layouts = lay_out(machines, tree_of(paths), Set())
  layout = layouts.get("pumps") else panic("pumps/ has names to change")
  layout.stopped_by
}

const cope = "pumps/4471_housing_cope_r1.nc"
const drag = "pumps/4471_housing_drag_r1.nc"

test "a folder is left if a new name would sort off a screen, and the first such is named" {
  machines = [Machine { ..mill, name: "saw" }, short_mill, Machine { ..short_mill, name: "lathe" }]
  expect printed(machines, tree_of([cope, drag, "pumps/4471_sprue_r1.nc"]))
    == "pumps/\n  Left as it is, since mill would hide a file that shows now.\n\n"
}

test "an overfull folder is renamed if the same files would show, and that can be foreseen" {
  unsorted = Machine { ..short_mill, order: :disk }
  expect stopper([short_mill], [cope, drag, "pumps/warmup.nc"]) is none
  expect stopper([unsorted], [cope, drag, "pumps/warmup.nc"]) == "mill"
  expect stopper([unsorted], [cope, drag, "pumps/warmup.tap"]) is none
}

test "a folder that's hidden has nothing to lose" {
  machine = Machine { ..short_mill, hide: ["pumps"], order: each(:name, :disk) }
  expect stopper([machine], [cope, drag, "pumps/4471_sprue_r1.nc"]) is none
}

test "a name that was too long takes a row once it's shortened" {
  machine = Machine { ..mill, max_rows: 1, max_name_length: 16 }
  expect stopper([machine], [cope, "pumps/warmup.nc"]) == "mill"
}

test "a subfolder may sort off a screen only if no cutting file shows below it" {
  (extension, expected) = each(("nc", some("mill")), ("tap", none))
  deep = "pumps/customer_acme_valves/old/5120.{extension}"
  expect stopper([short_mill], ["pumps/customer_acme_pumps/4471.nc", deep, "pumps/dale/6000.nc"])
    == expected
}

test "a folder whose changes are all left for links hides nothing" {
  jobs = tree_of([cope, drag, "pumps/warmup.nc"])
  expect printed([Machine { ..short_mill, order: :disk }], jobs, [cope, drag]).count("a link") == 2
}
