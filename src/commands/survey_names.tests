// Runs `survey` for the names that it suggests in a folder of one pattern.
import server/scenarios
import ../machines { Machine }
import ../samples { caps_mill }
import ./scenes { expect_report }

test "cope and drag lead, though each looks only like its own revisions" with scenarios {
  expected = """
    2 risks, worst first

    1. Rows look alike, and their contents differ
         4000_valve_cope_r8.nc
         4000_valve_cope_r9.nc
       mill shows each as |4000_VALVE_C|

    2. Rows look alike, and their contents differ
         4000_valve_drag_r8.nc
         4000_valve_drag_r9.nc
       mill shows each as |4000_VALVE_D|

    Suggested names

    ./
      4000_valve_cope_r8.nc -> cope_r8_4000_valve.nc
      4000_valve_cope_r9.nc -> cope_r9_4000_valve.nc
      4000_valve_drag_r8.nc -> drag_r8_4000_valve.nc
      4000_valve_drag_r9.nc -> drag_r9_4000_valve.nc

    """

  files = [
    "4000_valve_cope_r8.nc", "4000_valve_cope_r9.nc", "4000_valve_drag_r8.nc",
    "4000_valve_drag_r9.nc",
  ]
  expect_report(caps_mill, files, expected)
}

test "the revision leads in all of a pattern's names, if the words would hide it" with scenarios {
  expected = """
    2 risks, worst first

    1. Rows look alike, and their contents differ
         4000_valve_cope_finish_r8.nc
         4000_valve_cope_finish_r9.nc
         4000_valve_cope_rough_r8.nc
         4000_valve_cope_rough_r9.nc
       mill shows each as |4000_VALVE_C|

    2. Rows look alike, and their contents differ
         4000_valve_drag_finish_r8.nc
         4000_valve_drag_finish_r9.nc
         4000_valve_drag_rough_r8.nc
         4000_valve_drag_rough_r9.nc
       mill shows each as |4000_VALVE_D|

    Suggested names

    ./
      4000_valve_cope_finish_r8.nc -> r8_cope_finish_4000_valve.nc
      4000_valve_cope_finish_r9.nc -> r9_cope_finish_4000_valve.nc
      4000_valve_cope_rough_r8.nc -> r8_cope_rough_4000_valve.nc
      4000_valve_cope_rough_r9.nc -> r9_cope_rough_4000_valve.nc
      4000_valve_drag_finish_r8.nc -> r8_drag_finish_4000_valve.nc
      4000_valve_drag_finish_r9.nc -> r9_drag_finish_4000_valve.nc
      4000_valve_drag_rough_r8.nc -> r8_drag_rough_4000_valve.nc
      4000_valve_drag_rough_r9.nc -> r9_drag_rough_4000_valve.nc

    """

  files = [
    "4000_valve_cope_finish_r8.nc", "4000_valve_cope_finish_r9.nc", "4000_valve_cope_rough_r8.nc",
    "4000_valve_cope_rough_r9.nc", "4000_valve_drag_finish_r8.nc", "4000_valve_drag_finish_r9.nc",
    "4000_valve_drag_rough_r8.nc", "4000_valve_drag_rough_r9.nc",
  ]
  expect_report(caps_mill, files, expected)
}

test "revision ten leads if revision nine is in the folder" with scenarios {
  expected = """
    1 risk, worst first

    1. A revision is cut short, and reads as another
         4471_cope_r10.nc
       mill shows it as |4471_COPE_R1|

    Suggested names

    ./
      4471_cope_r10.nc -> r10_4471_cope.nc

    """

  files = ["4471_cope_r9.nc", "4471_cope_r10.nc"]
  expect_report(caps_mill, files, expected)
}

test "a long name loses shared words, and keeps cope or drag" with scenarios {
  expected = """
    2 risks, worst first

    1. A job is invisible
         4001_pump_housing_cope_r4.nc
       mill hides it: its name is over 24 characters

    2. A job is invisible
         4001_pump_housing_drag_r4.nc
       mill hides it: its name is over 24 characters

    Suggested names

    ./
      4001_pump_housing_cope_r4.nc -> cope_4001_r4_pump.nc
      4001_pump_housing_drag_r4.nc -> drag_4001_r4_pump.nc

    """

  files = ["4001_pump_housing_cope_r4.nc", "4001_pump_housing_drag_r4.nc"]
  expect_report(Machine { name: "mill", columns: 40, max_name_length: 24 }, files, expected)
}

test "no name is found if cope or drag doesn't fit" with scenarios {
  expected = """
    2 risks, worst first

    1. A job is invisible
         4001_pump_housing_cope_r4.nc
       mill hides it: its name is over 12 characters

    2. A job is invisible
         4001_pump_housing_drag_r4.nc
       mill hides it: its name is over 12 characters

    Suggested names

    ./
      4001_pump_housing_cope_r4.nc: found no name that suits every machine
      4001_pump_housing_drag_r4.nc: found no name that suits every machine

    """

  files = ["4001_pump_housing_cope_r4.nc", "4001_pump_housing_drag_r4.nc"]
  expect_report(Machine { name: "mill", columns: 40, max_name_length: 12 }, files, expected)
}

test "a long name keeps a revision that isn't read" with scenarios {
  expected = """
    1 risk, worst first

    1. A job is invisible
         4001_pump_housing_rev_III.nc
       mill hides it: its name is over 24 characters

    Suggested names

    ./
      4001_pump_housing_rev_III.nc -> 4001_pump_rev_III.nc

    """

  files = ["4001_pump_housing_rev_III.nc"]
  expect_report(Machine { ..caps_mill, columns: 40, max_name_length: 24 }, files, expected)
}
