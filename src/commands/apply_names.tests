// Runs `apply` for what the new names keep.
import server/scenarios { CommandResult, run_command }
import ../samples { nc_mill_32 }
import ./scenes { apply, with_jobs }

test "a number keeps its label, and names that differ only in order keep their words"
    with scenarios {
  expected = """
    acme/
      4471_housing_ball_10_depth_12_r1.nc -> ball_10_depth_12_4471_r1.nc
      4471_housing_ball_6_depth_10_r1.nc -> ball_6_depth_10_4471_r1.nc

    bay/
      5120_housing_op_1_tool_2_r1.nc -> op_1_tool_2_5120_r1_housing.nc
      5120_housing_op_2_tool_3_r1.nc -> op_2_tool_3_5120_r1_housing.nc

    cole/
      6000_pump_housing_no_core_with_riser_r1.nc: found no name that suits every machine
      6000_pump_housing_with_core_no_riser_r1.nc: found no name that suits every machine

    Renamed 4

    """

  files: List<Text> = [
    "acme/4471_housing_ball_6_depth_10_r1.nc", "acme/4471_housing_ball_10_depth_12_r1.nc",
    "bay/5120_housing_op_1_tool_2_r1.nc", "bay/5120_housing_op_2_tool_3_r1.nc",
    "cole/6000_pump_housing_no_core_with_riser_r1.nc",
    "cole/6000_pump_housing_with_core_no_riser_r1.nc",
  ]
  with_jobs(files, [nc_mill_32], () => {
    expect run_command(apply) == CommandResult { exit_code: 1, stdout: expected }
  })
}

test "a size keeps its sign, its point and its comma" with scenarios {
  expected = """
    acme/
      4471_housing_stock_-0.5_r1.nc -> stock_-0.5_4471_r1_housing.nc
      4471_housing_stock_0.5_r1.nc -> stock_0.5_4471_r1_housing.nc

    bay/
      5120_housing_ball_.25in_r1.nc -> ball_.25in_5120_r1_housing.nc
      5120_housing_ball_.5in_r1.nc -> ball_.5in_5120_r1_housing.nc

    cole/
      6000_housing_ball_1,5mm_r1.nc -> ball_1,5mm_6000_r1_housing.nc
      6000_housing_ball_2,5mm_r1.nc -> ball_2,5mm_6000_r1_housing.nc

    Renamed 6

    """

  files: List<Text> = [
    "acme/4471_housing_stock_-0.5_r1.nc", "acme/4471_housing_stock_0.5_r1.nc",
    "bay/5120_housing_ball_.25in_r1.nc", "bay/5120_housing_ball_.5in_r1.nc",
    "cole/6000_housing_ball_1,5mm_r1.nc", "cole/6000_housing_ball_2,5mm_r1.nc",
  ]
  with_jobs(files, [nc_mill_32], () => {
    expect run_command(apply) == CommandResult { stdout: expected }
  })
}

test "a revision in capitals is read, and kept" with scenarios {
  expected = """
    acme/
      4471_PUMP_HOUSING_COPE_ROUGH_REVAB.NC -> 4471_REVAB_PUMP_HOUSING_COPE.NC

    bay/
      471_CAP_REVAB.NC -> 471_REVAB_CAP.NC

    cole/
      5120_PUMP_HOUSING_COPE_ROUGH_REVZ.NC: left, since mill would show this old revision

    dale/
      6000_PUMP_HOUSING_COPE_ROUGH_REVIII.NC -> 6000_PUMP_HOUSING_COPE_REVIII.NC

    Renamed 3

    """

  files: List<Text> = [
    "acme/4471_PUMP_HOUSING_COPE_ROUGH_REVAB.NC", "bay/471_CAP_REVAB.NC",
    "cole/5120_PUMP_HOUSING_COPE_ROUGH_REVZ.NC", "cole/5120_PUMP_HOUSING_COPE_ROUGH_REVAA.TAP",
    "dale/6000_PUMP_HOUSING_COPE_ROUGH_REVIII.NC",
  ]
  with_jobs(files, [nc_mill_32], () => {
    expect run_command(apply) == CommandResult { exit_code: 1, stdout: expected }
  })
}
