// Runs `apply` on outdated files that a machine hides.
import server/scenarios { CommandResult, read_file, run_command }
import ../machines { Machine }
import ../samples { caps_mill, nc_mill_32, router_32 }
import ./scenes { apply, contents, undo, with_jobs }

test "an old revision keeps a name that's too long, unless the latest would show" with scenarios {
  expected = """
    acme/
      4088_pump_housing_cope_rough_r9.nc: left, since mill would show this old revision
      4088_pump_housing_drag_rough_r9.nc -> drag_r9_4088_pump_housing.nc

    bay/
      5120_gate_bonnet_cope_rough_r10.nc -> r10_5120_gate_bonnet_cope.nc
      5120_gate_bonnet_cope_rough_r9.nc -> r9_5120_gate_bonnet_cope.nc

    cole/
      7000_housing_cope_r1.nc -> cope_r1_7000_housing.nc
      7000_housing_drag_r1.nc -> drag_r1_7000_housing.nc

    Renamed 5

    """

  files: List<Text> = [
    "acme/4088_pump_housing_cope_rough_r9.nc", "acme/4088_pump_housing_cope_rough_r10.tap",
    "acme/4088_pump_housing_drag_rough_r9.nc", "bay/5120_gate_bonnet_cope_rough_r9.nc",
    "bay/5120_gate_bonnet_cope_rough_r10.nc", "cole/7000_housing_cope_r1.nc",
    "cole/7000_housing_drag_r1.nc", "cole/7000_housing_cope_r2.tap",
    "bay/5120_gate_bonnet_cope_rough_r10.tap",
  ]
  with_jobs(files, [Machine { ..caps_mill, max_name_length: 32 }], () => {
    before = contents()
    expect run_command("{apply} --dry-run")
      == CommandResult { exit_code: 1, stdout: expected.replace("Renamed", "Would rename") }
    expect run_command(apply) == CommandResult { exit_code: 1, stdout: expected }
    expect read_file("jobs/{files[0]}") == "G1 X0\n"
    expect run_command(undo) == CommandResult { stdout: "Restored 5\n" }
    expect contents() == before
  })
}

test "a later revision with fewer words counts, and one with another word doesn't" with scenarios {
  expected = """
    acme/
      4471_pump_housing_cope_rough_r9.nc: left, since mill would show this old revision

    bay/
      pump_housing_cope_rough_cut_r9.nc: left, since mill would show this old revision

    cole/
      6000_pump_housing_drag_rough_r9.nc -> drag_rough_r9_6000_pump.nc

    Renamed 1

    """

  files: List<Text> = [
    "acme/4471_pump_housing_cope_rough_r9.nc", "acme/r10_4471_pump_housing_cope.tap",
    "bay/pump_housing_cope_rough_cut_r9.nc", "bay/r10_pump_housing_cope_rough.tap",
    "cole/6000_pump_housing_drag_rough_r9.nc", "cole/r10_6000_pump_housing_cope.tap",
  ]
  with_jobs(files, [nc_mill_32, router_32], () => {
    expect run_command(apply) == CommandResult { exit_code: 1, stdout: expected }
  })
}

test "a folder's shorter name mustn't bring out an old revision" with scenarios {
  expected = """
    ./
      Left as it is, since mill would show acme_pumps_and_valves_limited/5120_r9.nc, an old revision.

    Renamed 0

    """

  files = ["5120_r9.nc", "5120_r10.tap"].map(name => "acme_pumps_and_valves_limited/{name}")
  with_jobs(files, [Machine { ..caps_mill, max_name_length: 24 }], () => {
    expect run_command(apply) == CommandResult { exit_code: 1, stdout: expected }
    expect read_file("names.journal") is none
  })
}

test "in a split, an old revision that keeps its name still moves" with scenarios {
  expected = """
    acme/
      104471-0001_housing_cope_r1.nc -> 104471-0001/cope_104471-0001_r1_housing.nc
      104471-0001_housing_drag_r1.nc -> 104471-0001/drag_104471-0001_r1_housing.nc
      4088_pump_housing_cope_rough_r10.tap -> 4088/4088_pump_housing_cope_rough_r10.tap
      4088_pump_housing_cope_rough_r9.nc -> 4088/4088_pump_housing_cope_rough_r9.nc
      4088_pump_housing_cope_rough_r9.nc: left, since mill would show this old revision

    Renamed 4

    """

  files: List<Text> = [
    "acme/104471-0001_housing_cope_r1.nc", "acme/104471-0001_housing_drag_r1.nc",
    "acme/4088_pump_housing_cope_rough_r9.nc", "acme/4088_pump_housing_cope_rough_r10.tap",
  ]
  with_jobs(files, [Machine { ..caps_mill, max_name_length: 32 }], () => {
    expect run_command("{apply} --split") == CommandResult { exit_code: 1, stdout: expected }
  })
}

test "a split mustn't bring an old revision within the last row" with scenarios {
  expected = """
    acme/
      104471-0001_housing_cope_r1.nc: found no name that suits every machine
      104471-0001_housing_drag_r1.nc: found no name that suits every machine
      Couldn't be split, since mill would show 5120_r9.nc, an old revision.

    Would rename 0

    """

  files: List<Text> = [
    "acme/104471-0001_housing_cope_r1.nc", "acme/104471-0001_housing_drag_r1.nc", "acme/5120_r9.nc",
    "acme/5120_r10.tap",
  ]
  with_jobs(files, [Machine { ..caps_mill, max_rows: 2 }], () => {
    expect run_command("{apply} --split --dry-run")
      == CommandResult { exit_code: 1, stdout: expected }
  })
}

test "a second apply leaves the old revision that the first held back" with scenarios {
  (nine, ten) = ("4471_pump_housing_cope_rough_r9.nc", "4471_pump_housing_cope_rough_r10.tap")
  left = "  {nine}: left, since mill would show this old revision\n"
  with_jobs([nine, ten], [nc_mill_32, router_32], () => {
    expect run_command(apply) == CommandResult {
      exit_code: 1,
      stdout: "./\n  {ten} -> r10_4471_pump_housing_cope.tap\n{left}\nRenamed 1\n",
    }

    expect run_command("apply shop.json jobs again.journal")
      == CommandResult { exit_code: 1, stdout: "./\n{left}\nRenamed 0\n" }
  })
}

test "a folder is left if its new names would conceal that a held file is outdated" with scenarios {
  nine = "4471_pump_housing_cope_rough_r9.nc"
  files: List<Text> = [nine, "A_4471_pump_housing_cope_rough_r10.tap", "5120.nc"]
  with_jobs(files, [nc_mill_32, router_32], () => {
    expect run_command(apply) == CommandResult {
      exit_code: 1,
      stdout: "./\n  Left as it is, since mill would show {nine}, an old revision.\n\nRenamed 0\n",
    }
  })
}
