// Runs `survey` for the names that it suggests in a folder of several patterns.
import server/scenarios { run_command, write_file }
import ../machines { Machine }
import ../samples { caps_mill }
import ./scenes { expect_report, survey, with_example_shop }

test "in a folder of three patterns, each name starts with its pattern number" with scenarios {
  expected = """
    3 risks, worst first

    1. Rows look alike, and their contents differ
         P4471_housing_cope_r1.nc
         P4471_housing_cope_r2.nc
         P4471_housing_drag_r1.nc
         P4471_housing_drag_r2.nc
       mill shows each as |P4471_HOUSIN|

    2. Rows look alike, and their contents differ
         P4472_housing_cope_r1.nc
         P4472_housing_cope_r2.nc
         P4472_housing_drag_r1.nc
         P4472_housing_drag_r2.nc
       mill shows each as |P4472_HOUSIN|

    3. Rows look alike, and their contents differ
         P4473_housing_cope_r1.nc
         P4473_housing_cope_r2.nc
         P4473_housing_drag_r1.nc
         P4473_housing_drag_r2.nc
       mill shows each as |P4473_HOUSIN|

    Suggested names

    ./
      P4471_housing_cope_r1.nc -> P4471_r1_cope_housing.nc
      P4471_housing_cope_r2.nc -> P4471_r2_cope_housing.nc
      P4471_housing_drag_r1.nc -> P4471_r1_drag_housing.nc
      P4471_housing_drag_r2.nc -> P4471_r2_drag_housing.nc
      P4472_housing_cope_r1.nc -> P4472_r1_cope_housing.nc
      P4472_housing_cope_r2.nc -> P4472_r2_cope_housing.nc
      P4472_housing_drag_r1.nc -> P4472_r1_drag_housing.nc
      P4472_housing_drag_r2.nc -> P4472_r2_drag_housing.nc
      P4473_housing_cope_r1.nc -> P4473_r1_cope_housing.nc
      P4473_housing_cope_r2.nc -> P4473_r2_cope_housing.nc
      P4473_housing_drag_r1.nc -> P4473_r1_drag_housing.nc
      P4473_housing_drag_r2.nc -> P4473_r2_drag_housing.nc

    """

  files = [
    "P4471_housing_cope_r1.nc", "P4471_housing_cope_r2.nc", "P4471_housing_drag_r1.nc",
    "P4471_housing_drag_r2.nc", "P4472_housing_cope_r1.nc", "P4472_housing_cope_r2.nc",
    "P4472_housing_drag_r1.nc", "P4472_housing_drag_r2.nc", "P4473_housing_cope_r1.nc",
    "P4473_housing_cope_r2.nc", "P4473_housing_drag_r1.nc", "P4473_housing_drag_r2.nc",
  ]
  expect_report(caps_mill, files, expected)
}

test "one pattern's core box doesn't read as a later revision of another's" with scenarios {
  expected = """
    2 risks, worst first

    1. Rows look alike, and their contents differ
         4471_housing_cope_r3.nc
         4471_housing_cope_r4.nc
         4471_housing_corebox_r3.nc
         4471_housing_corebox_r4.nc
       mill shows each as |4471_HOUSING|

    2. Rows look alike, and their contents differ
         4472_housing_cope_r5.nc
         4472_housing_cope_r6.nc
         4472_housing_corebox_r5.nc
         4472_housing_corebox_r6.nc
       mill shows each as |4472_HOUSING|

    Suggested names

    ./
      4471_housing_cope_r3.nc -> 4471_r3_cope_housing.nc
      4471_housing_cope_r4.nc -> 4471_r4_cope_housing.nc
      4471_housing_corebox_r3.nc -> 4471_r3_corebox_housing.nc
      4471_housing_corebox_r4.nc -> 4471_r4_corebox_housing.nc
      4472_housing_cope_r5.nc -> 4472_r5_cope_housing.nc
      4472_housing_cope_r6.nc -> 4472_r6_cope_housing.nc
      4472_housing_corebox_r5.nc -> 4472_r5_corebox_housing.nc
      4472_housing_corebox_r6.nc -> 4472_r6_corebox_housing.nc

    """

  files = [
    "4471_housing_cope_r3.nc", "4471_housing_cope_r4.nc", "4471_housing_corebox_r3.nc",
    "4471_housing_corebox_r4.nc", "4472_housing_cope_r5.nc", "4472_housing_cope_r6.nc",
    "4472_housing_corebox_r5.nc", "4472_housing_corebox_r6.nc",
  ]
  expect_report(caps_mill, files, expected)
}

test "a hidden cutting file mixes a folder, and a drawing or a warm-up doesn't" with scenarios {
  expected = """
    5 risks, worst first

    1. Rows look alike, and their contents differ
         ace/4000_valve_cope_r8.nc
         ace/4000_valve_cope_r9.nc
       mill shows each as |4000_VALVE_C|

    2. Rows look alike, and their contents differ
         ace/4000_valve_drag_r8.nc
         ace/4000_valve_drag_r9.nc
       mill shows each as |4000_VALVE_D|

    3. Rows look alike, and their contents differ
         bay/4100_valve_cope_r8.nc
         bay/4100_valve_cope_r9.nc
       mill shows each as |4100_VALVE_C|

    4. Rows look alike, and their contents differ
         bay/4100_valve_drag_r8.nc
         bay/4100_valve_drag_r9.nc
       mill shows each as |4100_VALVE_D|

    5. A job is invisible
         ace/5300_wedge_r1.tap
       mill hides it: its extension isn't listed

    Suggested names

    ace/
      4000_valve_cope_r8.nc -> 4000_cope_r8_valve.nc
      4000_valve_cope_r9.nc -> 4000_cope_r9_valve.nc
      4000_valve_drag_r8.nc -> 4000_drag_r8_valve.nc
      4000_valve_drag_r9.nc -> 4000_drag_r9_valve.nc

    bay/
      4100_valve_cope_r8.nc -> cope_r8_4100_valve.nc
      4100_valve_cope_r9.nc -> cope_r9_4100_valve.nc
      4100_valve_drag_r8.nc -> drag_r8_4100_valve.nc
      4100_valve_drag_r9.nc -> drag_r9_4100_valve.nc

    """

  files = [
    "ace/4000_valve_cope_r8.nc", "ace/4000_valve_cope_r9.nc", "ace/4000_valve_drag_r8.nc",
    "ace/4000_valve_drag_r9.nc", "ace/5300_wedge_r1.tap", "bay/4100_valve_cope_r8.nc",
    "bay/4100_valve_cope_r9.nc", "bay/4100_valve_drag_r8.nc", "bay/4100_valve_drag_r9.nc",
    "bay/warmup.nc", "bay/5400_drawing.pdf",
  ]
  expect_report(caps_mill, files, expected)
}

test "subfolders mix a folder too, and start with their pattern number" with scenarios {
  expected = """
    1 risk, worst first

    1. Rows look alike, and their contents differ
         4471_pump_corebox/
         4471_pump_coverplate/
       mill shows each as |4471_PUMP_CO|

    Suggested names

    ./
      4471_pump_corebox/ -> 4471_corebox_pump/
      4471_pump_coverplate/ -> 4471_coverplate_pump/

    """

  files = ["4471_pump_corebox/rough.nc", "4471_pump_coverplate/rough.nc", "4472_valve/rough.nc"]
  expect_report(caps_mill, files, expected)
}

test "a tag may go before the pattern number, and brings advice to split up" with scenarios {
  expected = """
    1 risk, worst first

    1. Rows look alike, and their contents differ
         4006_impeller_cope_finish_r6.nc
         4006_impeller_cope_finish_r7.nc
         4006_impeller_cope_rough_r6.nc
         4006_impeller_cope_rough_r7.nc
         4006_impeller_drag_finish_r6.nc
         4006_impeller_drag_finish_r7.nc
         4006_impeller_drag_rough_r6.nc
         4006_impeller_drag_rough_r7.nc
       mill shows each as |4006_IMPELLE|

    Suggested names

    ./
      4006_impeller_cope_finish_r6.nc -> A_4006_cope_finish_r6_impeller.nc
      4006_impeller_cope_finish_r7.nc -> B_4006_cope_finish_r7_impeller.nc
      4006_impeller_cope_rough_r6.nc -> C_4006_cope_rough_r6_impeller.nc
      4006_impeller_cope_rough_r7.nc -> D_4006_cope_rough_r7_impeller.nc
      4006_impeller_drag_finish_r6.nc -> E_4006_drag_finish_r6_impeller.nc
      4006_impeller_drag_finish_r7.nc -> F_4006_drag_finish_r7_impeller.nc
      4006_impeller_drag_rough_r6.nc -> G_4006_drag_rough_r6_impeller.nc
      4006_impeller_drag_rough_r7.nc -> H_4006_drag_rough_r7_impeller.nc
      This folder mixes patterns, so a folder for each may allow better names.

    """

  files = [
    "4006_impeller_cope_finish_r6.nc", "4006_impeller_cope_finish_r7.nc",
    "4006_impeller_cope_rough_r6.nc", "4006_impeller_cope_rough_r7.nc",
    "4006_impeller_drag_finish_r6.nc", "4006_impeller_drag_finish_r7.nc",
    "4006_impeller_drag_rough_r6.nc", "4006_impeller_drag_rough_r7.nc", "4007_cap_r1.nc",
  ]
  expect_report(caps_mill, files, expected)
}

test "no name is found if a tag would push the pattern number off" with scenarios {
  expected = """
    1 risk, worst first

    1. Rows look alike, and their contents differ
         PN447100_cope_r1.nc
         PN447100_drag_r1.nc
       mill shows each as |PN447100|

    Suggested names

    ./
      PN447100_cope_r1.nc: found no name that suits every machine
      PN447100_drag_r1.nc: found no name that suits every machine
      This folder mixes patterns, so a folder for each may allow better names.

    """

  files = ["PN447100_cope_r1.nc", "PN447100_drag_r1.nc", "PN447200_cope_r1.nc"]
  expect_report(Machine { ..caps_mill, columns: 8 }, files, expected)
}

test "no name is found if a tag would push a dash number off" with scenarios {
  expected = """
    2 risks, worst first

    1. Rows look alike, and their contents differ
         104471-0001_housing_cope_r1.nc
         104471-0001_housing_drag_r1.nc
       mill shows each as |104471-0001_|

    2. Rows look alike, and their contents differ
         104471-0002_housing_cope_r1.nc
         104471-0002_housing_drag_r1.nc
       mill shows each as |104471-0002_|

    Suggested names

    ./
      104471-0001_housing_cope_r1.nc: found no name that suits every machine
      104471-0001_housing_drag_r1.nc: found no name that suits every machine
      104471-0002_housing_cope_r1.nc: found no name that suits every machine
      104471-0002_housing_drag_r1.nc: found no name that suits every machine
      This folder mixes patterns, so a folder for each may allow better names.

    """

  files = [
    "104471-0001_housing_cope_r1.nc", "104471-0001_housing_drag_r1.nc",
    "104471-0002_housing_cope_r1.nc", "104471-0002_housing_drag_r1.nc",
  ]
  expect_report(caps_mill, files, expected)
}

test "the advice to split a folder comes after the warning that it's overfull" with scenarios {
  with_example_shop(() => {
    for name in ["5300_CAP.nc", "5300_Cap.nc"] { write_file("jobs/pumps/{name}", "") }
    expect run_command(survey).stdout.lines().last_items(2) == [
      "  This folder overfills router, so survey again after renaming.",
      "  This folder mixes patterns, so a folder for each may allow better names.",
    ]
  })
}
