// Runs the real main for its exit codes. The tests of each command are in commands/.
import server/scenarios { CommandResult, run_command, write_file }
import ./samples { nc_mill }
import ./commands/scenes { refusal, survey, with_example_shop, with_jobs }

test "a tree with no risks exits with 0" with scenarios {
  with_example_shop(() => {
    write_file("tidy/4471_cope.nc", "X1")
    expect run_command("survey shop.json tidy") == CommandResult { stdout: "No risks found\n" }
  })
}

test "a file that's neither listed nor for cutting is no risk" with scenarios {
  files: List<Text> = [
    "cope_4471_r1_housing.nc", "drag_4471_r1_housing.nc", "cope_4471_r1_housing.pdf",
  ]
  with_jobs(files, [nc_mill], () => {
    expect run_command(survey) == CommandResult { stdout: "No risks found\n" }
  })
}

test "bad input is refused with its cause" with scenarios {
  with_example_shop(() => {
    write_file("bad.json", `{"cutting_extensions": ["nc"], "machines": []}`)
    expect run_command("show bad.json jobs") == refusal("bad.json: describe at least one machine")
    expect run_command("show none.json jobs") == refusal("none.json: no such file or folder")
    expect run_command("show shop.json none") == refusal("none: no such file or folder")
    expect run_command("show shop.json jobs --machine saw")
      == refusal("--machine must be one of: mill, router")
  })
}
