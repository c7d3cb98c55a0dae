import ./samples { nc_mill_32, printed, router_32, tree_of }

const nine = "4471_pump_housing_cope_rough_r9.nc"

test "the later revision's tag mustn't leave the front" {
  ten = "A_4471_pump_housing_cope_rough_r10.tap"
  expect printed([nc_mill_32, router_32], tree_of([nine, ten]))
    .contains("{ten} -> A_r10_4471_pump_housing_cope.tap")
  expect printed([nc_mill_32, router_32], tree_of([nine, ten, "5120.nc"]))
    == "./\n  Left as it is, since mill would show {nine}, an old revision.\n\n"
}

test "it may if that revision shows, or if the machine can't list the old one" {
  ten = "A_4471_pump_housing_cope_rough_r10.nc"
  paths = [nine, ten, "4471_pump_housing_cope_r10.tap", "5120.nc"]
  saw = Machine { name: "saw", columns: 40, extensions: ["tap"] }
  report_lines = printed([Machine { ..nc_mill_32, columns: 40 }, saw], tree_of(paths)).lines()
  expect report_lines[1] == "  {nine}: left, since mill would show this old revision"
  expect report_lines[2].starts_with("  {ten} -> 4471_A_")
}

test "an old revision in a folder that's held back mustn't lose a word that the later one keeps" {
  acme = "acme_pumps_and_valves_of_the_north"
  (old_file, latest) = ("4471_pump_housing_cope_r9.nc", "4471_pump_housing_cope_r10.tap")
  saw = Machine { ..nc_mill_32, name: "saw", max_name_length: 24, hide: ["acme*"] }
  expect printed([nc_mill_32, saw], tree_of(["{acme}/{old_file}", "{acme}/{latest}"])) == """
    ./
      Left as it is, since mill would show {acme}/{old_file}, an old revision.

    {acme}/
      Left as it is, since mill would show {old_file}, an old revision.


    """
}

test "nor may a folder lose one that the old revision takes from it" {
  folder = "4471_acme_valves_of_the_north_pump"
  old_file = "{folder}/housing_cope_rough_side_left_r9.nc"
  expect printed([nc_mill_32], tree_of([old_file, "{folder}/4471_pump_r10.tap"]))
    .starts_with("./\n  Left as it is, since mill would show {old_file}, an old revision.\n")
}

test "a split mustn't part an old revision from the later one" {
  old_file = "pump_housing_cope_rough_side_r9.nc"
  names = [old_file, "4471_pump_r10.tap", "205300-0001_cope.nc", "205300-0001_drag.nc"]
  paths = names.map(name => "4471/{name}")
  expect printed([nc_mill_32], tree_of(paths.map(path => path[..])), may_split: true)
    .ends_with("  Couldn't be split, since mill would show {old_file}, an old revision.\n\n")
}
