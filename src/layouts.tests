import ./report
import ./samples { tree_of }

const mill = Machine { name: "mill", columns: 12, upper_case: true, extensions: ["nc"] }

fn printed(machines: [Machine], jobs: Tree, linked: [Text] = []) -> Text {
  report.layouts(lay_out(machines, jobs, Set.of(linked)))
}

test "the changes are the survey's suggestions, by their old paths" {
  jobs = tree_of([
    "customer_acme_pumps/4471_housing_cope_r1.nc", "customer_acme_pumps/4471_housing_drag_r1.nc",
    "customer_acme_valves/5120_r1.nc",
  ])
  expect printed([mill], jobs) == """
    ./
      customer_acme_pumps/ -> pumps_customer_acme/
      customer_acme_valves/ -> valves_customer_acme/

    customer_acme_pumps/
      4471_housing_cope_r1.nc -> cope_4471_r1_housing.nc
      4471_housing_drag_r1.nc -> drag_4471_r1_housing.nc


    """
  expect lay_out([mill], jobs, Set())
    .all((_, layout) => layout.is_complete() and layout.changes().size == 2)
}

test "a file with no name is listed, and the survey's advice isn't" {
  jobs = tree_of(["205300-0001_cope.nc", "205300-0001_drag.nc", "6000.nc"])
  expect printed([Machine { ..mill, max_rows: 2 }], jobs) == """
    ./
      205300-0001_cope.nc: found no name that suits every machine
      205300-0001_drag.nc: found no name that suits every machine


    """
  expect lay_out([mill], jobs, Set()).get("")?.is_complete() == false
}

test "what a link needs is left, in place of its change" {
  jobs = tree_of([
    "customer_acme_pumps/4471_housing_cope_r1.nc", "customer_acme_pumps/4471_housing_drag_r1.nc",
    "customer_acme_valves/5120_r1.nc", "today.nc",
  ])
  linked: List<Text> = [
    "today.nc", "customer_acme_pumps", "customer_acme_pumps/4471_housing_cope_r1.nc",
  ]
  expect printed([mill], jobs, linked) == """
    ./
      customer_acme_pumps/: left, because of a link
      customer_acme_valves/ -> valves_customer_acme/

    customer_acme_pumps/
      4471_housing_cope_r1.nc: left, because of a link
      4471_housing_drag_r1.nc -> drag_4471_r1_housing.nc


    """
}
