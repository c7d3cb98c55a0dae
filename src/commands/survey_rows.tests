// Runs `survey` on rows that look alike, or that cut a revision short.
import server/scenarios { CommandResult, main_host, run_command, write_file }
import ../machines { Machine }
import ../samples { caps_mill, nc_mill }
import ./scenes { expect_report, survey, with_example_shop, with_jobs }

test "one different byte outranks identical look-alikes on more machines" with scenarios {
  expected = """
    2 risks, worst first

    1. Rows look alike, and their contents differ
         valve_bodies_new/
         valve_bodies_old/
       mill shows each as |VALVE_BODIES|

    2. Rows look alike, but their contents are identical
         4471_pump_housing (1).nc
         4471_pump_housing.nc
       mill shows each as |4471_PUMP_HO|
       router shows each as |4471_pump_hous~.nc|

    Suggested names

    ./
      4471_pump_housing (1).nc -> housing (1)_4471_pump.nc
      4471_pump_housing.nc -> housing_4471_pump.nc
      valve_bodies_new/ -> new_valve_bodies/
      valve_bodies_old/ -> old_valve_bodies/

    """

  with_example_shop(() => {
    write_file("alike/4471_pump_housing.nc", "X1")
    write_file("alike/4471_pump_housing (1).nc", "X1")
    write_file("alike/valve_bodies_new/cope.nc", "X1")
    write_file("alike/valve_bodies_old/cope.nc", "X2")
    expect run_command("survey shop.json alike") == CommandResult { exit_code: 1, stdout: expected }
  })
}

test "names that differ only in what a screen can't draw look alike" with scenarios {
  expected = """
    2 risks, worst first

    1. Rows look alike, and their contents differ
         bay/4471_gehäuse.nc
         bay/4471_gehöuse.nc
       mill shows each as |4471_geh?use|

    2. Rows look alike, but their contents are identical
         acme/5120_bonnet_r2.nc
         acme/5120_bonnet_r2_copy.nc
       mill shows each as |5120_bonnet_|

    Suggested names

    acme/
      5120_bonnet_r2.nc -> 5120_r2_bonnet.nc
      5120_bonnet_r2_copy.nc -> copy_5120_r2_bonnet.nc

    bay/
      4471_gehäuse.nc -> A_gehäuse_4471.nc
      4471_gehöuse.nc -> B_gehöuse_4471.nc

    """

  files: List<Text> = ["acme/5120_bonnet_r2.nc", "bay/4471_gehäuse.nc", "bay/4471_gehöuse.nc"]
  machine = Machine { ..nc_mill, ascii_only: true, extension_style: :dropped }
  with_jobs(files, [machine], () => {
    write_file("jobs/acme/5120_bonnet_r2_copy.nc", "G1 X0\n")
    expect run_command(survey) == CommandResult { exit_code: 1, stdout: expected }
  })
}

test "look-alike folders are identical if the files below them are" with scenarios {
  expected = """
    1 risk, worst first

    1. Rows look alike, but their contents are identical
         customer_acme_pumps/
         customer_acme_spare/
       mill shows each as |customer_acm|

    Suggested names

    ./
      customer_acme_pumps/ -> pumps_customer_acme/
      customer_acme_spare/ -> spare_customer_acme/

    """

  with_jobs(["customer_acme_pumps/5120_r1.nc"], [nc_mill], () => {
    write_file("jobs/customer_acme_spare/5120_r1.nc", "G1 X0\n")
    expect run_command(survey) == CommandResult { exit_code: 1, stdout: expected }
  })
}

test "files that can't be read are named, and aren't called identical" with scenarios {
  with_example_shop(() => {
    for name in ["a", "b"] { write_file("locked/4471_impeller_{name}.nc", "X1") }
    main_host().edit_disk(fake => fake.denied = ["locked/4471_impeller_b.nc"])
    outcome = run_command("survey shop.json locked")
    expect outcome.exit_code == 3
    expect outcome.stdout.contains("1. Rows look alike, and their contents couldn't be compared")
    expect outcome.stdout.ends_with("Not surveyed\n\n  4471_impeller_b.nc: access is denied\n")
  })
}

test "a look-alike that's past the last row gets a name too" with scenarios {
  expected = """
    2 risks, worst first

    1. Rows look alike, and their contents differ
         4471_housing_cope_r1.nc
         4471_housing_drag_r1.nc
       mill shows each as |4471_housing|

    2. A job is invisible
         4471_housing_side_r1.nc
       mill hides it: the list stops at 2 rows

    Suggested names

    ./
      4471_housing_cope_r1.nc -> cope_4471_r1_housing.nc
      4471_housing_drag_r1.nc -> drag_4471_r1_housing.nc
      4471_housing_side_r1.nc -> side_4471_r1_housing.nc
      This folder overfills mill, so survey again after renaming.

    """

  files = ["4471_housing_cope_r1.nc", "4471_housing_drag_r1.nc", "4471_housing_side_r1.nc"]
  expect_report(Machine { ..nc_mill, max_rows: 2 }, files, expected)
}

test "a revision that's cut short ranks below look-alikes, and gets a name" with scenarios {
  expected = """
    3 risks, worst first

    1. Rows look alike, and their contents differ
         5120_bonnet_cope_r2.nc
         5120_bonnet_drag_r2.nc
       mill shows each as |5120_BONNET_|

    2. A revision is cut short, and reads as another
         4471_cope_r10.nc
       mill shows it as |4471_COPE_R1|

    3. A job is invisible
         5300_wedge_r1.tap
       mill hides it: its extension isn't listed

    Suggested names

    ./
      4471_cope_r10.nc -> 4471_r10_cope.nc
      5120_bonnet_cope_r2.nc -> 5120_cope_r2_bonnet.nc
      5120_bonnet_drag_r2.nc -> 5120_drag_r2_bonnet.nc

    """

  files = [
    "4471_cope_r10.nc", "4480_cap_r10.nc", "5120_bonnet_cope_r2.nc", "5120_bonnet_drag_r2.nc",
    "5300_wedge_r1.tap",
  ]
  expect_report(caps_mill, files, expected)
}

test "a revision's letters count as its digits do, and its mark doesn't" with scenarios {
  expected = """
    2 risks, worst first

    1. A revision is cut short, and reads as another
         4471_cope_r2b.nc
       mill shows it as |4471_COPE_R2|

    2. A revision is cut short, and reads as another
         471_cap_revAB.nc
       mill shows it as |471_CAP_REVA|

    Suggested names

    ./
      4471_cope_r2b.nc -> 4471_r2b_cope.nc
      471_cap_revAB.nc -> 471_revAB_cap.nc

    """

  files = ["4471_cope_r2b.nc", "4472_cap_revB.nc", "471_cap_revAB.nc"]
  expect_report(caps_mill, files, expected)
}
