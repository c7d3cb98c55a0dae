// Runs `survey` on cutting files that a machine hides.
import server/scenarios { run_command, write_file }
import ../machines { Machine }
import ../samples { caps_mill, nc_mill_32 }
import ./scenes { expect_report, survey, with_example_shop }

const wide_mill = Machine { ..caps_mill, columns: 40 }

test "an old revision tops the ranking, and a crowded folder gets a warning" with scenarios {
  with_example_shop(() => {
    for name in ["x.nc", "y.nc"] { write_file("jobs/pumps/{name}", "") }
    printed = run_command(survey).stdout
    expect printed.contains("""
      1. An old revision shows, and a later one is hidden
           pumps/P4471_housing_cope_rev9.nc
           pumps/P4471_housing_cope_rev10.tap
         mill hides the second: its extension isn't listed
      """)
    expect printed.contains("pumps/y.nc\n   router hides it: the list stops at 4 rows\n")
    expect printed.ends_with("This folder overfills router, so survey again after renaming.\n")
  })
}

test "a hidden file is no spare of one in a folder with other words or another date"
    with scenarios {
  expected = """
    3 risks, worst first

    1. A revision shows that may be older than a hidden one
         2026-11-02/5120.nc
         2026-12-14/5120.tap
       mill hides the second: its extension isn't listed

    2. A job is invisible
         5000/cope/op100.tap
       mill hides it: its extension isn't listed

    3. A job is invisible
         cope/4471_r10.tap
       mill hides it: its extension isn't listed

    """

  files = [
    "cope/4471_r10.tap", "drag/4471_r10.nc", "5000/cope/op100.tap", "5000/drag/op100.nc",
    "2026-11-02/5120.nc", "2026-12-14/5120.tap",
  ]
  expect_report(wide_mill, files, expected)
}

test "a hidden file is compared with the near files, and then with the rest" with scenarios {
  expected = """
    4 risks, worst first

    1. An old revision shows, and a later one is hidden
         cope/4471_r9.nc
         cope/new/4471_r10.tap
       mill hides the second: its extension isn't listed

    2. An old revision shows, and a later one is hidden
         current/5300_r1.nc
         incoming/5300_r2.tap
       mill hides the second: its extension isn't listed

    3. A file is hidden, but the same or a later revision shows
         pumps/6000_cope_r10.nc
         backup/Pumps/6000_cope_r10.tap
       mill hides the second: its extension isn't listed

    4. A file is hidden, but the same or a later revision shows
         pumps/6000_cope_r10.nc
         pumps/old/6000_cope_r9.tap
       mill hides the second: its extension isn't listed

    """

  files = [
    "cope/4471_r9.nc", "drag/4471_r10.nc", "cope/new/4471_r10.tap", "current/5300_r1.nc",
    "incoming/5300_r2.tap", "pumps/6000_cope_r10.nc", "backup/Pumps/6000_cope_r10.tap",
    "pumps/old/6000_cope_r9.tap",
  ]
  expect_report(wide_mill, files, expected)
}

test "a current drag doesn't excuse an old cope whose later revision has more words"
    with scenarios {
  expected = """
    3 risks, worst first

    1. A revision shows that may be older than a hidden one
         4471_cope_r9.nc
         4471_cope_fixed_r10.tap
       mill hides the second: its extension isn't listed

    2. A job is invisible
         4471_corebox_r10.tap
       mill hides it: its extension isn't listed

    3. A job is invisible
         5120_cope_finish_r10.tap
       mill hides it: its extension isn't listed

    """

  files = [
    "4471_cope_r9.nc", "4471_drag_r10.nc", "4471_cope_fixed_r10.tap", "4471_corebox_r10.tap",
    "5120_cope_r9.nc", "5120_cope_r10.nc", "5120_cope_finish_r10.tap",
  ]
  expect_report(wide_mill, files, expected)
}

test "a hidden -0.5 is no spare of 0.5" with scenarios {
  expected = """
    1 risk, worst first

    1. A job is invisible
         acme/4471_housing_stock_-0.5_r1.tap
       mill hides it: its extension isn't listed

    """

  files = ["acme/4471_housing_stock_-0.5_r1.tap", "acme/4471_housing_stock_0.5_r1.nc"]
  expect_report(nc_mill_32, files, expected)
}

test "a pattern number such as V4472 isn't a later revision of V4471" with scenarios {
  expected = """
    2 risks, worst first

    1. An old revision shows, and a later one is hidden
         5120_cope_r999.nc
         5120_cope_r1000.tap
       mill hides the second: its extension isn't listed

    2. A job is invisible
         V4471_cope_1.tap
       mill hides it: its extension isn't listed

    """

  files = ["V4471_cope_1.tap", "V4472_cope_1.nc", "5120_cope_r999.nc", "5120_cope_r1000.tap"]
  expect_report(wide_mill, files, expected)
}

test "dates don't conceal an old revision" with scenarios {
  expected = """
    1 risk, worst first

    1. An old revision shows, and a later one is hidden
         4471_cope_r9_2026-11-02.nc
         4471_cope_r10_2026-12-14.tap
       mill hides the second: its extension isn't listed

    """

  files = ["4471_cope_r9_2026-11-02.nc", "4471_cope_r10_2026-12-14.tap", "4471_r10_drag.nc"]
  expect_report(caps_mill, files, expected)
}

test "the same revision with another date may be older" with scenarios {
  expected = """
    1 risk, worst first

    1. A revision shows that may be older than a hidden one
         4471_cope_r9_2026-11-02.nc
         4471_cope_r9_2026-12-14.tap
       mill hides the second: its extension isn't listed

    """

  files = ["4471_cope_r9_2026-11-02.nc", "4471_cope_r9_2026-12-14.tap"]
  expect_report(caps_mill, files, expected)
}

test "a time doesn't conceal an old revision" with scenarios {
  expected = """
    3 risks, worst first

    1. An old revision shows, and a later one is hidden
         4471_r9_20261102_103055.nc
         4471_r10_20261214_091500.tap
       mill hides the second: its extension isn't listed

    2. A revision shows that may be older than a hidden one
         5120_r2_2026-11-02_10-30.nc
         5120_r2_2026-11-02_14-15.tap
       mill hides the second: its extension isn't listed

    3. A job is invisible
         20261214_1031_cope_r2.tap
       mill hides it: its extension isn't listed

    """

  files = [
    "4471_r9_20261102_103055.nc", "4471_r10_20261214_091500.tap", "5120_r2_2026-11-02_10-30.nc",
    "5120_r2_2026-11-02_14-15.tap", "20261102_1030_cope_r9.nc", "20261214_1031_cope_r2.tap",
  ]
  expect_report(wide_mill, files, expected)
}

test "a tag on each name leaves a doubt about an old revision" with scenarios {
  expected = """
    1 risk, worst first

    1. A revision shows that may be older than a hidden one
         acme/A_4040_r2_cope_finish_cap.nc
         acme/B_4040_r4_cope_finish_cap.tap
       mill hides the second: its extension isn't listed

    """

  files = [
    "acme/A_4040_r2_cope_finish_cap.nc", "acme/B_4040_r4_cope_finish_cap.tap",
    "acme/C_4040_r4_drag_finish_cap.nc", "acme/D_4040_r4_cope_cap.nc",
  ]
  expect_report(caps_mill, files, expected)
}

test "so does a tag on a shortened name, but not on the same revision" with scenarios {
  expected = """
    2 risks, worst first

    1. A revision shows that may be older than a hidden one
         acme/BA_5354_r5_drag_finish.nc
         acme/5354_bracket_drag_finish_r6.tap
       mill hides the second: its extension isn't listed

    2. A job is invisible
         bay/B_6000_r3_side.tap
       mill hides it: its extension isn't listed

    """

  files = [
    "acme/BA_5354_r5_drag_finish.nc", "acme/5354_bracket_drag_finish_r6.tap",
    "acme/CA_5354_r6_cope_finish.nc", "bay/A_6000_r3_side.nc", "bay/B_6000_r3_side.tap",
  ]
  expect_report(caps_mill, files, expected)
}
