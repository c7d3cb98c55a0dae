// These tests run the real main on a simulated machine.
import server/scenarios { CommandResult, run_command, write_file }

const shop: [u8] = embed "../example/machines.json"

fn with_shop(scene: fn()) {
  scenarios.run(main, autostart: false, files: [("shop.json", shop)], () => {
    write_file("jobs/pumps/P4471_housing_cope_rev8.nc", "X8")
    write_file("jobs/pumps/P4471_housing_cope_rev9.nc", "X9")
    write_file("jobs/pumps/P4471_housing_cope_rev10.tap", "X10")
    scene()
  })
}

test "show draws one machine's screens" with scenarios {
  expected = """
    == mill ==

    ./
      |PUMPS|  pumps/

    pumps/
      |P4471_HOUSIN|  P4471_housing_cope_rev8.nc
      |P4471_HOUSIN|  P4471_housing_cope_rev9.nc
      hidden: P4471_housing_cope_rev10.tap (its extension isn't listed)

    """

  with_shop(() => {
    expect run_command("show shop.json jobs --machine mill") == CommandResult { stdout: expected }
    expect run_command("show shop.json jobs").stdout.contains("== router ==")
  })
}

fn refusal(message: Str) -> CommandResult {
  CommandResult { exit_code: 2, stderr: "smallscreen: {message}\n" }
}

test "bad input is refused with its cause" with scenarios {
  with_shop(() => {
    write_file("bad.json", `{"cutting_extensions": ["nc"], "machines": []}`)
    expect run_command("show bad.json jobs") == refusal("bad.json: describe at least one machine")
    expect run_command("show none.json jobs") == refusal("none.json: no such file or folder")
    expect run_command("show shop.json none") == refusal("none: no such file or folder")
    expect run_command("show shop.json jobs --machine saw")
      == refusal("--machine must be one of: mill, router")
  })
}
