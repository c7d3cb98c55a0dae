// Runs `show`.
import server/scenarios { CommandResult, run_command, write_file }
import ../machines { Machine }
import ../samples { nc_mill }
import ./scenes { refusal, with_example_shop, with_jobs }

test "show draws one machine's screens" with scenarios {
  expected = """
    == mill ==

    ./
      |PUMPS|  pumps/

    pumps/
      |P4471_HOUSIN|  P4471_housing_cope_rev8.nc
      |P4471_HOUSIN|  P4471_housing_cope_rev9.nc
      hidden: P4471_housing_cope_rev10.tap (its extension isn't listed)

    """

  with_example_shop(() => {
    expect run_command("show shop.json jobs --machine mill") == CommandResult { stdout: expected }
    expect run_command("show shop.json jobs").stdout.contains("== router ==")
  })
}

test "show gives the reason for each entry that's hidden" with scenarios {
  expected = """
    == router ==

    ./
      |4471_cope_~.nc|  4471_cope_r9.nc
      |4471_cope_~.nc|  4471_cope_r10.nc
      |warm.nc       |  warm.nc
      hidden: ._4471.nc (its name matches .*)
      hidden: big.nc (it's over 20 bytes)
      hidden: zeta/ (the list stops at 3 rows)

    zeta/
      hidden: 5120.nc (the folder zeta/ is hidden)

    """

  router = Machine {
    name: "router",
    columns: 14,
    cut_mark: "~",
    extension_style: :kept,
    hide: [".*"],
    max_file_bytes: 20,
    max_rows: 3,
    order: :natural,
    folders_first: false,
  }

  files: List<Text> = [
    "4471_cope_r9.nc", "4471_cope_r10.nc", "._4471.nc", "warm.nc", "zeta/5120.nc",
  ]
  with_jobs(files, [nc_mill, router], () => {
    write_file("jobs/big.nc", "G1 X100\n".repeat(3))
    expect run_command("show shop.json jobs --machine router") == CommandResult { stdout: expected }
    expect run_command("show shop.json jobs --machine saw")
      == refusal("--machine must be one of: mill, router")
  })
}
