// These tests run the real main on a simulated machine.
import server/scenarios { CommandResult, run_command, write_file }

const shop: [u8] = embed "../example/machines.json"

fn with_shop(scene: fn()) {
  scenarios.run(main, autostart: false, files: [("shop.json", shop)], () => {
    write_file("jobs/pumps/P4471_housing_cope_rev8.nc", "X8")
    write_file("jobs/pumps/P4471_housing_cope_rev9.nc", "X9")
    write_file("jobs/pumps/P4471_housing_cope_rev10.tap", "X10")
    scene()
  })
}

test "show draws one machine's screens" with scenarios {
  expected = """
    == mill ==

    ./
      |PUMPS|  pumps/

    pumps/
      |P4471_HOUSIN|  P4471_housing_cope_rev8.nc
      |P4471_HOUSIN|  P4471_housing_cope_rev9.nc
      hidden: P4471_housing_cope_rev10.tap (its extension isn't listed)

    """

  with_shop(() => {
    expect run_command("show shop.json jobs --machine mill") == CommandResult { stdout: expected }
    expect run_command("show shop.json jobs").stdout.contains("== router ==")
  })
}

fn refusal(message: Str) -> CommandResult {
  CommandResult { exit_code: 2, stderr: "smallscreen: {message}\n" }
}

test "bad input is refused with its cause" with scenarios {
  with_shop(() => {
    write_file("bad.json", `{"cutting_extensions": ["nc"], "machines": []}`)
    expect run_command("show bad.json jobs") == refusal("bad.json: describe at least one machine")
    expect run_command("show none.json jobs") == refusal("none.json: no such file or folder")
    expect run_command("show shop.json none") == refusal("none: no such file or folder")
    expect run_command("show shop.json jobs --machine saw")
      == refusal("--machine must be one of: mill, router")
  })
}

test "a tree with no risks exits with 0" with scenarios {
  with_shop(() => {
    write_file("tidy/4471_cope.nc", "X1")
    expect run_command("survey shop.json tidy") == CommandResult { stdout: "No risks found\n" }
  })
}

test "one different byte outranks identical look-alikes on more machines" with scenarios {
  expected = """
    2 risks, worst first

    1. Rows look alike, and their contents differ
         valve_bodies_new/
         valve_bodies_old/
       mill shows each as |VALVE_BODIES|

    2. Rows look alike, but their contents are identical
         4471_pump_housing (1).nc
         4471_pump_housing.nc
       mill shows each as |4471_PUMP_HO|
       router shows each as |4471_pump_hous~.nc|

    """

  with_shop(() => {
    write_file("alike/4471_pump_housing.nc", "X1")
    write_file("alike/4471_pump_housing (1).nc", "X1")
    write_file("alike/valve_bodies_new/cope.nc", "X1")
    write_file("alike/valve_bodies_old/cope.nc", "X2")
    outcome = run_command("survey shop.json alike")
    expect outcome.exit_code == 1
    expect outcome.stdout.first_bytes(expected.size) == expected
  })
}
