// These tests run the real main on a simulated machine.
import server/scenarios { CommandResult, main_host, run_command, write_file }
import ./commands/scenes { expect_report, refusal, survey, with_example_shop, with_jobs }
import ./machines { Machine }
import ./samples { caps_mill, nc_mill }

test "show draws one machine's screens" with scenarios {
  expected = """
    == mill ==

    ./
      |PUMPS|  pumps/

    pumps/
      |P4471_HOUSIN|  P4471_housing_cope_rev8.nc
      |P4471_HOUSIN|  P4471_housing_cope_rev9.nc
      hidden: P4471_housing_cope_rev10.tap (its extension isn't listed)

    """

  with_example_shop(() => {
    expect run_command("show shop.json jobs --machine mill") == CommandResult { stdout: expected }
    expect run_command("show shop.json jobs").stdout.contains("== router ==")
  })
}

test "bad input is refused with its cause" with scenarios {
  with_example_shop(() => {
    write_file("bad.json", `{"cutting_extensions": ["nc"], "machines": []}`)
    expect run_command("show bad.json jobs") == refusal("bad.json: describe at least one machine")
    expect run_command("show none.json jobs") == refusal("none.json: no such file or folder")
    expect run_command("show shop.json none") == refusal("none: no such file or folder")
    expect run_command("show shop.json jobs --machine saw")
      == refusal("--machine must be one of: mill, router")
  })
}

test "a tree with no risks exits with 0" with scenarios {
  with_example_shop(() => {
    write_file("tidy/4471_cope.nc", "X1")
    expect run_command("survey shop.json tidy") == CommandResult { stdout: "No risks found\n" }
  })
}

test "one different byte outranks identical look-alikes on more machines" with scenarios {
  expected = """
    2 risks, worst first

    1. Rows look alike, and their contents differ
         valve_bodies_new/
         valve_bodies_old/
       mill shows each as |VALVE_BODIES|

    2. Rows look alike, but their contents are identical
         4471_pump_housing (1).nc
         4471_pump_housing.nc
       mill shows each as |4471_PUMP_HO|
       router shows each as |4471_pump_hous~.nc|

    Suggested names

    ./
      4471_pump_housing (1).nc -> housing (1)_4471_pump.nc
      4471_pump_housing.nc -> housing_4471_pump.nc
      valve_bodies_new/ -> new_valve_bodies/
      valve_bodies_old/ -> old_valve_bodies/

    """

  with_example_shop(() => {
    write_file("alike/4471_pump_housing.nc", "X1")
    write_file("alike/4471_pump_housing (1).nc", "X1")
    write_file("alike/valve_bodies_new/cope.nc", "X1")
    write_file("alike/valve_bodies_old/cope.nc", "X2")
    expect run_command("survey shop.json alike") == CommandResult { exit_code: 1, stdout: expected }
  })
}

test "an old revision tops the ranking, and a crowded folder gets a warning" with scenarios {
  with_example_shop(() => {
    for name in ["x.nc", "y.nc"] { write_file("jobs/pumps/{name}", "") }
    printed = run_command(survey).stdout
    expect printed.contains("""
      1. An old revision shows, and a later one is hidden
           pumps/P4471_housing_cope_rev9.nc
           pumps/P4471_housing_cope_rev10.tap
         mill hides the second: its extension isn't listed
      """)
    expect printed.contains("pumps/y.nc\n   router hides it: the list stops at 4 rows\n")
    expect printed.ends_with("This folder overfills router, so survey again after renaming.\n")
  })
}

test "files that can't be read are named, and aren't called identical" with scenarios {
  with_example_shop(() => {
    for name in ["a", "b"] { write_file("locked/4471_impeller_{name}.nc", "X1") }
    main_host().edit_disk(fake => fake.denied = ["locked/4471_impeller_b.nc"])
    outcome = run_command("survey shop.json locked")
    expect outcome.exit_code == 3
    expect outcome.stdout.contains("1. Rows look alike, and their contents couldn't be compared")
    expect outcome.stdout.ends_with("Not surveyed\n\n  4471_impeller_b.nc: access is denied\n")
  })
}

test "a revision that's cut short ranks below look-alikes, and gets a name" with scenarios {
  expected = """
    3 risks, worst first

    1. Rows look alike, and their contents differ
         5120_bonnet_cope_r2.nc
         5120_bonnet_drag_r2.nc
       mill shows each as |5120_BONNET_|

    2. A revision is cut short, and reads as another
         4471_cope_r10.nc
       mill shows it as |4471_COPE_R1|

    3. A job is invisible
         5300_wedge_r1.tap
       mill hides it: its extension isn't listed

    Suggested names

    ./
      4471_cope_r10.nc -> 4471_r10_cope.nc
      5120_bonnet_cope_r2.nc -> 5120_cope_r2_bonnet.nc
      5120_bonnet_drag_r2.nc -> 5120_drag_r2_bonnet.nc

    """

  files = [
    "4471_cope_r10.nc", "4480_cap_r10.nc", "5120_bonnet_cope_r2.nc", "5120_bonnet_drag_r2.nc",
    "5300_wedge_r1.tap",
  ]
  expect_report(caps_mill, files, expected)
}

test "dates don't conceal an old revision" with scenarios {
  expected = """
    1 risk, worst first

    1. An old revision shows, and a later one is hidden
         4471_cope_r9_2026-11-02.nc
         4471_cope_r10_2026-12-14.tap
       mill hides the second: its extension isn't listed

    """

  files = ["4471_cope_r9_2026-11-02.nc", "4471_cope_r10_2026-12-14.tap", "4471_r10_drag.nc"]
  expect_report(caps_mill, files, expected)
}

test "the same revision with another date may be older" with scenarios {
  expected = """
    1 risk, worst first

    1. A revision shows that may be older than a hidden one
         4471_cope_r9_2026-11-02.nc
         4471_cope_r9_2026-12-14.tap
       mill hides the second: its extension isn't listed

    """

  files = ["4471_cope_r9_2026-11-02.nc", "4471_cope_r9_2026-12-14.tap"]
  expect_report(caps_mill, files, expected)
}

test "cope and drag lead, though each looks only like its own revisions" with scenarios {
  expected = """
    2 risks, worst first

    1. Rows look alike, and their contents differ
         4000_valve_cope_r8.nc
         4000_valve_cope_r9.nc
       mill shows each as |4000_VALVE_C|

    2. Rows look alike, and their contents differ
         4000_valve_drag_r8.nc
         4000_valve_drag_r9.nc
       mill shows each as |4000_VALVE_D|

    Suggested names

    ./
      4000_valve_cope_r8.nc -> cope_r8_4000_valve.nc
      4000_valve_cope_r9.nc -> cope_r9_4000_valve.nc
      4000_valve_drag_r8.nc -> drag_r8_4000_valve.nc
      4000_valve_drag_r9.nc -> drag_r9_4000_valve.nc

    """

  files = [
    "4000_valve_cope_r8.nc", "4000_valve_cope_r9.nc", "4000_valve_drag_r8.nc",
    "4000_valve_drag_r9.nc",
  ]
  expect_report(caps_mill, files, expected)
}

test "the revision leads in all of a pattern's names, if the words would hide it" with scenarios {
  expected = """
    2 risks, worst first

    1. Rows look alike, and their contents differ
         4000_valve_cope_finish_r8.nc
         4000_valve_cope_finish_r9.nc
         4000_valve_cope_rough_r8.nc
         4000_valve_cope_rough_r9.nc
       mill shows each as |4000_VALVE_C|

    2. Rows look alike, and their contents differ
         4000_valve_drag_finish_r8.nc
         4000_valve_drag_finish_r9.nc
         4000_valve_drag_rough_r8.nc
         4000_valve_drag_rough_r9.nc
       mill shows each as |4000_VALVE_D|

    Suggested names

    ./
      4000_valve_cope_finish_r8.nc -> r8_cope_finish_4000_valve.nc
      4000_valve_cope_finish_r9.nc -> r9_cope_finish_4000_valve.nc
      4000_valve_cope_rough_r8.nc -> r8_cope_rough_4000_valve.nc
      4000_valve_cope_rough_r9.nc -> r9_cope_rough_4000_valve.nc
      4000_valve_drag_finish_r8.nc -> r8_drag_finish_4000_valve.nc
      4000_valve_drag_finish_r9.nc -> r9_drag_finish_4000_valve.nc
      4000_valve_drag_rough_r8.nc -> r8_drag_rough_4000_valve.nc
      4000_valve_drag_rough_r9.nc -> r9_drag_rough_4000_valve.nc

    """

  files = [
    "4000_valve_cope_finish_r8.nc", "4000_valve_cope_finish_r9.nc", "4000_valve_cope_rough_r8.nc",
    "4000_valve_cope_rough_r9.nc", "4000_valve_drag_finish_r8.nc", "4000_valve_drag_finish_r9.nc",
    "4000_valve_drag_rough_r8.nc", "4000_valve_drag_rough_r9.nc",
  ]
  expect_report(caps_mill, files, expected)
}

test "a long name loses shared words, and keeps cope or drag" with scenarios {
  expected = """
    2 risks, worst first

    1. A job is invisible
         4001_pump_housing_cope_r4.nc
       mill hides it: its name is over 24 characters

    2. A job is invisible
         4001_pump_housing_drag_r4.nc
       mill hides it: its name is over 24 characters

    Suggested names

    ./
      4001_pump_housing_cope_r4.nc -> cope_4001_r4_pump.nc
      4001_pump_housing_drag_r4.nc -> drag_4001_r4_pump.nc

    """

  files = ["4001_pump_housing_cope_r4.nc", "4001_pump_housing_drag_r4.nc"]
  expect_report(Machine { name: "mill", columns: 40, max_name_length: 24 }, files, expected)
}

test "no name is found if cope or drag doesn't fit" with scenarios {
  expected = """
    2 risks, worst first

    1. A job is invisible
         4001_pump_housing_cope_r4.nc
       mill hides it: its name is over 12 characters

    2. A job is invisible
         4001_pump_housing_drag_r4.nc
       mill hides it: its name is over 12 characters

    Suggested names

    ./
      4001_pump_housing_cope_r4.nc: found no name that suits every machine
      4001_pump_housing_drag_r4.nc: found no name that suits every machine

    """

  files = ["4001_pump_housing_cope_r4.nc", "4001_pump_housing_drag_r4.nc"]
  expect_report(Machine { name: "mill", columns: 40, max_name_length: 12 }, files, expected)
}

test "revision ten leads if revision nine is in the folder" with scenarios {
  expected = """
    1 risk, worst first

    1. A revision is cut short, and reads as another
         4471_cope_r10.nc
       mill shows it as |4471_COPE_R1|

    Suggested names

    ./
      4471_cope_r10.nc -> r10_4471_cope.nc

    """

  files = ["4471_cope_r9.nc", "4471_cope_r10.nc"]
  expect_report(caps_mill, files, expected)
}

test "in a folder of three patterns, each name starts with its pattern number" with scenarios {
  expected = """
    3 risks, worst first

    1. Rows look alike, and their contents differ
         P4471_housing_cope_r1.nc
         P4471_housing_cope_r2.nc
         P4471_housing_drag_r1.nc
         P4471_housing_drag_r2.nc
       mill shows each as |P4471_HOUSIN|

    2. Rows look alike, and their contents differ
         P4472_housing_cope_r1.nc
         P4472_housing_cope_r2.nc
         P4472_housing_drag_r1.nc
         P4472_housing_drag_r2.nc
       mill shows each as |P4472_HOUSIN|

    3. Rows look alike, and their contents differ
         P4473_housing_cope_r1.nc
         P4473_housing_cope_r2.nc
         P4473_housing_drag_r1.nc
         P4473_housing_drag_r2.nc
       mill shows each as |P4473_HOUSIN|

    Suggested names

    ./
      P4471_housing_cope_r1.nc -> P4471_r1_cope_housing.nc
      P4471_housing_cope_r2.nc -> P4471_r2_cope_housing.nc
      P4471_housing_drag_r1.nc -> P4471_r1_drag_housing.nc
      P4471_housing_drag_r2.nc -> P4471_r2_drag_housing.nc
      P4472_housing_cope_r1.nc -> P4472_r1_cope_housing.nc
      P4472_housing_cope_r2.nc -> P4472_r2_cope_housing.nc
      P4472_housing_drag_r1.nc -> P4472_r1_drag_housing.nc
      P4472_housing_drag_r2.nc -> P4472_r2_drag_housing.nc
      P4473_housing_cope_r1.nc -> P4473_r1_cope_housing.nc
      P4473_housing_cope_r2.nc -> P4473_r2_cope_housing.nc
      P4473_housing_drag_r1.nc -> P4473_r1_drag_housing.nc
      P4473_housing_drag_r2.nc -> P4473_r2_drag_housing.nc

    """

  files = [
    "P4471_housing_cope_r1.nc", "P4471_housing_cope_r2.nc", "P4471_housing_drag_r1.nc",
    "P4471_housing_drag_r2.nc", "P4472_housing_cope_r1.nc", "P4472_housing_cope_r2.nc",
    "P4472_housing_drag_r1.nc", "P4472_housing_drag_r2.nc", "P4473_housing_cope_r1.nc",
    "P4473_housing_cope_r2.nc", "P4473_housing_drag_r1.nc", "P4473_housing_drag_r2.nc",
  ]
  expect_report(caps_mill, files, expected)
}

test "one pattern's core box doesn't read as a later revision of another's" with scenarios {
  expected = """
    2 risks, worst first

    1. Rows look alike, and their contents differ
         4471_housing_cope_r3.nc
         4471_housing_cope_r4.nc
         4471_housing_corebox_r3.nc
         4471_housing_corebox_r4.nc
       mill shows each as |4471_HOUSING|

    2. Rows look alike, and their contents differ
         4472_housing_cope_r5.nc
         4472_housing_cope_r6.nc
         4472_housing_corebox_r5.nc
         4472_housing_corebox_r6.nc
       mill shows each as |4472_HOUSING|

    Suggested names

    ./
      4471_housing_cope_r3.nc -> 4471_r3_cope_housing.nc
      4471_housing_cope_r4.nc -> 4471_r4_cope_housing.nc
      4471_housing_corebox_r3.nc -> 4471_r3_corebox_housing.nc
      4471_housing_corebox_r4.nc -> 4471_r4_corebox_housing.nc
      4472_housing_cope_r5.nc -> 4472_r5_cope_housing.nc
      4472_housing_cope_r6.nc -> 4472_r6_cope_housing.nc
      4472_housing_corebox_r5.nc -> 4472_r5_corebox_housing.nc
      4472_housing_corebox_r6.nc -> 4472_r6_corebox_housing.nc

    """

  files = [
    "4471_housing_cope_r3.nc", "4471_housing_cope_r4.nc", "4471_housing_corebox_r3.nc",
    "4471_housing_corebox_r4.nc", "4472_housing_cope_r5.nc", "4472_housing_cope_r6.nc",
    "4472_housing_corebox_r5.nc", "4472_housing_corebox_r6.nc",
  ]
  expect_report(caps_mill, files, expected)
}

test "a hidden cutting file mixes a folder, and a drawing or a warm-up doesn't" with scenarios {
  expected = """
    5 risks, worst first

    1. Rows look alike, and their contents differ
         ace/4000_valve_cope_r8.nc
         ace/4000_valve_cope_r9.nc
       mill shows each as |4000_VALVE_C|

    2. Rows look alike, and their contents differ
         ace/4000_valve_drag_r8.nc
         ace/4000_valve_drag_r9.nc
       mill shows each as |4000_VALVE_D|

    3. Rows look alike, and their contents differ
         bay/4100_valve_cope_r8.nc
         bay/4100_valve_cope_r9.nc
       mill shows each as |4100_VALVE_C|

    4. Rows look alike, and their contents differ
         bay/4100_valve_drag_r8.nc
         bay/4100_valve_drag_r9.nc
       mill shows each as |4100_VALVE_D|

    5. A job is invisible
         ace/5300_wedge_r1.tap
       mill hides it: its extension isn't listed

    Suggested names

    ace/
      4000_valve_cope_r8.nc -> 4000_cope_r8_valve.nc
      4000_valve_cope_r9.nc -> 4000_cope_r9_valve.nc
      4000_valve_drag_r8.nc -> 4000_drag_r8_valve.nc
      4000_valve_drag_r9.nc -> 4000_drag_r9_valve.nc

    bay/
      4100_valve_cope_r8.nc -> cope_r8_4100_valve.nc
      4100_valve_cope_r9.nc -> cope_r9_4100_valve.nc
      4100_valve_drag_r8.nc -> drag_r8_4100_valve.nc
      4100_valve_drag_r9.nc -> drag_r9_4100_valve.nc

    """

  files = [
    "ace/4000_valve_cope_r8.nc", "ace/4000_valve_cope_r9.nc", "ace/4000_valve_drag_r8.nc",
    "ace/4000_valve_drag_r9.nc", "ace/5300_wedge_r1.tap", "bay/4100_valve_cope_r8.nc",
    "bay/4100_valve_cope_r9.nc", "bay/4100_valve_drag_r8.nc", "bay/4100_valve_drag_r9.nc",
    "bay/warmup.nc", "bay/5400_drawing.pdf",
  ]
  expect_report(caps_mill, files, expected)
}

test "a tag may go before the pattern number, and brings advice to split up" with scenarios {
  expected = """
    1 risk, worst first

    1. Rows look alike, and their contents differ
         4006_impeller_cope_finish_r6.nc
         4006_impeller_cope_finish_r7.nc
         4006_impeller_cope_rough_r6.nc
         4006_impeller_cope_rough_r7.nc
         4006_impeller_drag_finish_r6.nc
         4006_impeller_drag_finish_r7.nc
         4006_impeller_drag_rough_r6.nc
         4006_impeller_drag_rough_r7.nc
       mill shows each as |4006_IMPELLE|

    Suggested names

    ./
      4006_impeller_cope_finish_r6.nc -> A_4006_cope_finish_r6_impeller.nc
      4006_impeller_cope_finish_r7.nc -> B_4006_cope_finish_r7_impeller.nc
      4006_impeller_cope_rough_r6.nc -> C_4006_cope_rough_r6_impeller.nc
      4006_impeller_cope_rough_r7.nc -> D_4006_cope_rough_r7_impeller.nc
      4006_impeller_drag_finish_r6.nc -> E_4006_drag_finish_r6_impeller.nc
      4006_impeller_drag_finish_r7.nc -> F_4006_drag_finish_r7_impeller.nc
      4006_impeller_drag_rough_r6.nc -> G_4006_drag_rough_r6_impeller.nc
      4006_impeller_drag_rough_r7.nc -> H_4006_drag_rough_r7_impeller.nc
      This folder mixes patterns, so a folder for each may allow better names.

    """

  files = [
    "4006_impeller_cope_finish_r6.nc", "4006_impeller_cope_finish_r7.nc",
    "4006_impeller_cope_rough_r6.nc", "4006_impeller_cope_rough_r7.nc",
    "4006_impeller_drag_finish_r6.nc", "4006_impeller_drag_finish_r7.nc",
    "4006_impeller_drag_rough_r6.nc", "4006_impeller_drag_rough_r7.nc", "4007_cap_r1.nc",
  ]
  expect_report(caps_mill, files, expected)
}

test "no name is found if a tag would push the pattern number off" with scenarios {
  expected = """
    1 risk, worst first

    1. Rows look alike, and their contents differ
         PN447100_cope_r1.nc
         PN447100_drag_r1.nc
       mill shows each as |PN447100|

    Suggested names

    ./
      PN447100_cope_r1.nc: found no name that suits every machine
      PN447100_drag_r1.nc: found no name that suits every machine
      This folder mixes patterns, so a folder for each may allow better names.

    """

  files = ["PN447100_cope_r1.nc", "PN447100_drag_r1.nc", "PN447200_cope_r1.nc"]
  expect_report(Machine { ..caps_mill, columns: 8 }, files, expected)
}

test "subfolders mix a folder too, and start with their pattern number" with scenarios {
  expected = """
    1 risk, worst first

    1. Rows look alike, and their contents differ
         4471_pump_corebox/
         4471_pump_coverplate/
       mill shows each as |4471_PUMP_CO|

    Suggested names

    ./
      4471_pump_corebox/ -> 4471_corebox_pump/
      4471_pump_coverplate/ -> 4471_coverplate_pump/

    """

  files = ["4471_pump_corebox/rough.nc", "4471_pump_coverplate/rough.nc", "4472_valve/rough.nc"]
  expect_report(caps_mill, files, expected)
}

test "the advice to split a folder comes after the warning that it's overfull" with scenarios {
  with_example_shop(() => {
    for name in ["5300_CAP.nc", "5300_Cap.nc"] { write_file("jobs/pumps/{name}", "") }
    expect run_command(survey).stdout.lines().last_items(2) == [
      "  This folder overfills router, so survey again after renaming.",
      "  This folder mixes patterns, so a folder for each may allow better names.",
    ]
  })
}

test "a revision's letters count as its digits do, and its mark doesn't" with scenarios {
  expected = """
    2 risks, worst first

    1. A revision is cut short, and reads as another
         4471_cope_r2b.nc
       mill shows it as |4471_COPE_R2|

    2. A revision is cut short, and reads as another
         471_cap_revAB.nc
       mill shows it as |471_CAP_REVA|

    Suggested names

    ./
      4471_cope_r2b.nc -> 4471_r2b_cope.nc
      471_cap_revAB.nc -> 471_revAB_cap.nc

    """

  files = ["4471_cope_r2b.nc", "4472_cap_revB.nc", "471_cap_revAB.nc"]
  expect_report(caps_mill, files, expected)
}

const wide_mill = Machine { ..caps_mill, columns: 40 }

test "a hidden file is no spare of one in a folder with other words or another date"
    with scenarios {
  expected = """
    3 risks, worst first

    1. A revision shows that may be older than a hidden one
         2026-11-02/5120.nc
         2026-12-14/5120.tap
       mill hides the second: its extension isn't listed

    2. A job is invisible
         5000/cope/op100.tap
       mill hides it: its extension isn't listed

    3. A job is invisible
         cope/4471_r10.tap
       mill hides it: its extension isn't listed

    """

  files = [
    "cope/4471_r10.tap", "drag/4471_r10.nc", "5000/cope/op100.tap", "5000/drag/op100.nc",
    "2026-11-02/5120.nc", "2026-12-14/5120.tap",
  ]
  expect_report(wide_mill, files, expected)
}

test "a hidden file is compared with the near files, and then with the rest" with scenarios {
  expected = """
    4 risks, worst first

    1. An old revision shows, and a later one is hidden
         cope/4471_r9.nc
         cope/new/4471_r10.tap
       mill hides the second: its extension isn't listed

    2. An old revision shows, and a later one is hidden
         current/5300_r1.nc
         incoming/5300_r2.tap
       mill hides the second: its extension isn't listed

    3. A file is hidden, but the same or a later revision shows
         pumps/6000_cope_r10.nc
         backup/Pumps/6000_cope_r10.tap
       mill hides the second: its extension isn't listed

    4. A file is hidden, but the same or a later revision shows
         pumps/6000_cope_r10.nc
         pumps/old/6000_cope_r9.tap
       mill hides the second: its extension isn't listed

    """

  files = [
    "cope/4471_r9.nc", "drag/4471_r10.nc", "cope/new/4471_r10.tap", "current/5300_r1.nc",
    "incoming/5300_r2.tap", "pumps/6000_cope_r10.nc", "backup/Pumps/6000_cope_r10.tap",
    "pumps/old/6000_cope_r9.tap",
  ]
  expect_report(wide_mill, files, expected)
}

test "a current drag doesn't excuse an old cope whose later revision has more words"
    with scenarios {
  expected = """
    3 risks, worst first

    1. A revision shows that may be older than a hidden one
         4471_cope_r9.nc
         4471_cope_fixed_r10.tap
       mill hides the second: its extension isn't listed

    2. A job is invisible
         4471_corebox_r10.tap
       mill hides it: its extension isn't listed

    3. A job is invisible
         5120_cope_finish_r10.tap
       mill hides it: its extension isn't listed

    """

  files = [
    "4471_cope_r9.nc", "4471_drag_r10.nc", "4471_cope_fixed_r10.tap", "4471_corebox_r10.tap",
    "5120_cope_r9.nc", "5120_cope_r10.nc", "5120_cope_finish_r10.tap",
  ]
  expect_report(wide_mill, files, expected)
}

test "a time doesn't conceal an old revision" with scenarios {
  expected = """
    3 risks, worst first

    1. An old revision shows, and a later one is hidden
         4471_r9_20261102_103055.nc
         4471_r10_20261214_091500.tap
       mill hides the second: its extension isn't listed

    2. A revision shows that may be older than a hidden one
         5120_r2_2026-11-02_10-30.nc
         5120_r2_2026-11-02_14-15.tap
       mill hides the second: its extension isn't listed

    3. A job is invisible
         20261214_1031_cope_r2.tap
       mill hides it: its extension isn't listed

    """

  files = [
    "4471_r9_20261102_103055.nc", "4471_r10_20261214_091500.tap", "5120_r2_2026-11-02_10-30.nc",
    "5120_r2_2026-11-02_14-15.tap", "20261102_1030_cope_r9.nc", "20261214_1031_cope_r2.tap",
  ]
  expect_report(wide_mill, files, expected)
}

test "no name is found if a tag would push a dash number off" with scenarios {
  expected = """
    2 risks, worst first

    1. Rows look alike, and their contents differ
         104471-0001_housing_cope_r1.nc
         104471-0001_housing_drag_r1.nc
       mill shows each as |104471-0001_|

    2. Rows look alike, and their contents differ
         104471-0002_housing_cope_r1.nc
         104471-0002_housing_drag_r1.nc
       mill shows each as |104471-0002_|

    Suggested names

    ./
      104471-0001_housing_cope_r1.nc: found no name that suits every machine
      104471-0001_housing_drag_r1.nc: found no name that suits every machine
      104471-0002_housing_cope_r1.nc: found no name that suits every machine
      104471-0002_housing_drag_r1.nc: found no name that suits every machine
      This folder mixes patterns, so a folder for each may allow better names.

    """

  files = [
    "104471-0001_housing_cope_r1.nc", "104471-0001_housing_drag_r1.nc",
    "104471-0002_housing_cope_r1.nc", "104471-0002_housing_drag_r1.nc",
  ]
  expect_report(caps_mill, files, expected)
}

test "a long name keeps a revision that isn't read" with scenarios {
  expected = """
    1 risk, worst first

    1. A job is invisible
         4001_pump_housing_rev_III.nc
       mill hides it: its name is over 24 characters

    Suggested names

    ./
      4001_pump_housing_rev_III.nc -> 4001_pump_rev_III.nc

    """

  files = ["4001_pump_housing_rev_III.nc"]
  expect_report(Machine { ..wide_mill, max_name_length: 24 }, files, expected)
}

test "a pattern number such as V4472 isn't a later revision of V4471" with scenarios {
  expected = """
    2 risks, worst first

    1. An old revision shows, and a later one is hidden
         5120_cope_r999.nc
         5120_cope_r1000.tap
       mill hides the second: its extension isn't listed

    2. A job is invisible
         V4471_cope_1.tap
       mill hides it: its extension isn't listed

    """

  files = ["V4471_cope_1.tap", "V4472_cope_1.nc", "5120_cope_r999.nc", "5120_cope_r1000.tap"]
  expect_report(wide_mill, files, expected)
}

test "a tag on each name leaves a doubt about an old revision" with scenarios {
  expected = """
    1 risk, worst first

    1. A revision shows that may be older than a hidden one
         acme/A_4040_r2_cope_finish_cap.nc
         acme/B_4040_r4_cope_finish_cap.tap
       mill hides the second: its extension isn't listed

    """

  files = [
    "acme/A_4040_r2_cope_finish_cap.nc", "acme/B_4040_r4_cope_finish_cap.tap",
    "acme/C_4040_r4_drag_finish_cap.nc", "acme/D_4040_r4_cope_cap.nc",
  ]
  expect_report(caps_mill, files, expected)
}

test "so does a tag on a shortened name, but not on the same revision" with scenarios {
  expected = """
    2 risks, worst first

    1. A revision shows that may be older than a hidden one
         acme/BA_5354_r5_drag_finish.nc
         acme/5354_bracket_drag_finish_r6.tap
       mill hides the second: its extension isn't listed

    2. A job is invisible
         bay/B_6000_r3_side.tap
       mill hides it: its extension isn't listed

    """

  files = [
    "acme/BA_5354_r5_drag_finish.nc", "acme/5354_bracket_drag_finish_r6.tap",
    "acme/CA_5354_r6_cope_finish.nc", "bay/A_6000_r3_side.nc", "bay/B_6000_r3_side.tap",
  ]
  expect_report(caps_mill, files, expected)
}

test "show gives the reason for each entry that's hidden" with scenarios {
  expected = """
    == router ==

    ./
      |4471_cope_~.nc|  4471_cope_r9.nc
      |4471_cope_~.nc|  4471_cope_r10.nc
      |warm.nc       |  warm.nc
      hidden: ._4471.nc (its name matches .*)
      hidden: big.nc (it's over 20 bytes)
      hidden: zeta/ (the list stops at 3 rows)

    zeta/
      hidden: 5120.nc (the folder zeta/ is hidden)

    """

  router = Machine {
    name: "router",
    columns: 14,
    cut_mark: "~",
    extension_style: :kept,
    hide: [".*"],
    max_file_bytes: 20,
    max_rows: 3,
    order: :natural,
    folders_first: false,
  }

  files: List<Text> = [
    "4471_cope_r9.nc", "4471_cope_r10.nc", "._4471.nc", "warm.nc", "zeta/5120.nc",
  ]
  with_jobs(files, [nc_mill, router], () => {
    write_file("jobs/big.nc", "G1 X100\n".repeat(3))
    expect run_command("show shop.json jobs --machine router") == CommandResult { stdout: expected }
    expect run_command("show shop.json jobs --machine saw")
      == refusal("--machine must be one of: mill, router")
  })
}
