// Runs each command on trees that have setup sheets.
import json
import server/scenarios { CommandResult, read_file, run_command, write_file }
import ../machines { Machine }
import ../samples { caps_mill, shop_with }
import ./scenes { acme, apply, contents, describe, refusal, survey, undo, with_jobs }

fn describe_sheets(machines: [Machine] = [caps_mill]) {
  describe(shop_with(machines, ["pdf", "txt"]))
}

// A Shop can't be made with extensions that it refuses, so this edits the description.
fn describe_bad_sheets(extensions: Str) {
  write_file("shop.json", json.encode(shop_with([caps_mill], ["pdf"])).replace(`"pdf"`, extensions))
}

const plain_router = Machine { name: "router", columns: 12 }

test "an extension can't be both a sheet's and a cutting file's, or have a dot" with scenarios {
  with_jobs(acme, scene: () => {
    before = contents()
    describe_bad_sheets(`"pdf", "TAP"`)
    expect run_command(apply)
      == refusal("shop.json: an extension is in both cutting_extensions and sheet_extensions")

    describe_bad_sheets(`".pdf"`)
    outcome = run_command(apply)
    expect outcome.exit_code == 2 and outcome.stderr.contains("sheet_extensions")
    expect contents() == before
  })
}

test "survey and show take no notice of sheets that no machine lists" with scenarios {
  with_jobs(acme + acme.map(path => path.replace(".nc", ".pdf")), scene: () => {
    command = "{each("survey", "show")} shop.json jobs"
    before = run_command(command)
    describe_sheets()
    expect run_command(command) == before
  })
}

test "sheets get their cutting files' names, and undo takes them back" with scenarios {
  expected = """
    pumps/
      4471_housing_cope_r1.nc -> cope_4471_r1_housing.nc
      4471_housing_cope_r1.pdf -> cope_4471_r1_housing.pdf
      4471_housing_drag_r1.TXT -> drag_4471_r1_housing.TXT
      4471_housing_drag_r1.nc -> drag_4471_r1_housing.nc
      4471_housing_drag_r1.pdf -> drag_4471_r1_housing.pdf

    Renamed 5

    """

  files: List<Text> = [
    "pumps/4471_housing_cope_r1.nc", "pumps/4471_housing_cope_r1.pdf",
    "pumps/4471_housing_cope_r1.jpg", "pumps/4471_housing_drag_r1.nc",
    "pumps/4471_housing_drag_r1.TXT", "pumps/4471_housing_drag_r1.pdf",
    "pumps/4471_housing_core_r1.pdf", "pumps/4471_Housing_cope_r1.txt", "valves/5120_r1.nc",
    "valves/5120_r1.pdf", "valves/4471_housing_cope_r1.pdf",
  ]
  with_jobs(files, scene: () => {
    describe_sheets()
    before = contents()
    expect run_command("{apply} --dry-run")
      == CommandResult { stdout: expected.replace("Renamed", "Would rename") }
    expect run_command(apply) == CommandResult { stdout: expected }
    expect read_file("jobs/pumps/drag_4471_r1_housing.TXT") == "G1 X4\n"
    expect run_command(undo) == CommandResult { stdout: "Restored 5\n" }
    expect contents() == before
  })
}

test "sheets move with their cutting files in a split" with scenarios {
  expected = """
    acme/
      104471-0001_housing_cope_r1.nc -> 104471-0001/cope_104471-0001_r1_housing.nc
      104471-0001_housing_cope_r1.pdf -> 104471-0001/cope_104471-0001_r1_housing.pdf
      104471-0001_housing_drag_r1.nc -> 104471-0001/drag_104471-0001_r1_housing.nc
      5120_r1.nc -> 5120/5120_r1.nc
      5120_r1.pdf -> 5120/5120_r1.pdf
      5120_r1.tap -> 5120/5120_r1.tap

    Renamed 6

    """

  files: List<Text> = [
    "acme/104471-0001_housing_cope_r1.nc", "acme/104471-0001_housing_cope_r1.pdf",
    "acme/104471-0001_housing_drag_r1.nc", "acme/5120_r1.nc", "acme/5120_r1.tap",
    "acme/5120_r1.pdf", "acme/5120_r2.pdf", "acme/warmup.nc", "acme/warmup.txt",
  ]
  with_jobs(files, scene: () => {
    describe_sheets()
    before = contents()
    expect run_command("{apply} --split") == CommandResult { stdout: expected }
    expect read_file("jobs/acme/5120/5120_r1.pdf") == "G1 X5\n"
    expect run_command(undo) == CommandResult { stdout: "Restored 6\n" }
    expect contents() == before
  })
}

test "a sheet is left if the cutting files that share it part ways" with scenarios {
  expected = """
    pumps/
      4471_housing_cope_r1.nc -> cope_4471_r1_housing.nc
      4471_housing_cope_r1.pdf: left, since it can't follow its cutting file
      4471_housing_drag_r1.nc -> drag_4471_r1_housing.nc
      4471_housing_drag_r1.pdf -> drag_4471_r1_housing.pdf

    Renamed 3

    """

  files: List<Text> = [
    "pumps/4471_housing_cope_r1.nc", "pumps/4471_housing_cope_r1.tap",
    "pumps/4471_housing_cope_r1.pdf", "pumps/4471_housing_drag_r1.nc",
    "pumps/4471_housing_drag_r1.pdf",
  ]
  with_jobs(files, scene: () => {
    describe_sheets()
    expect run_command(apply) == CommandResult { exit_code: 1, stdout: expected }
    expect read_file("jobs/{files[2]}") == "G1 X2\n"
  })
}

test "a sheet stays, with no line, if its cutting file does" with scenarios {
  expected = """
    acme/
      4088_pump_housing_cope_rough_r9.nc: left, since mill would show this old revision
      4088_pump_housing_drag_rough_r9.nc -> drag_r9_4088_pump_housing.nc
      4088_pump_housing_drag_rough_r9.pdf -> drag_r9_4088_pump_housing.pdf

    Renamed 2

    """

  files: List<Text> = [
    "acme/4088_pump_housing_cope_rough_r9.nc", "acme/4088_pump_housing_cope_rough_r9.pdf",
    "acme/4088_pump_housing_cope_rough_r10.tap", "acme/4088_pump_housing_drag_rough_r9.nc",
    "acme/4088_pump_housing_drag_rough_r9.pdf",
  ]
  with_jobs(files, scene: () => {
    describe_sheets([Machine { ..caps_mill, max_name_length: 32 }])
    expect run_command(apply) == CommandResult { exit_code: 1, stdout: expected }
  })
}

test "a shortened name doesn't look like the old name of its own sheet" with scenarios {
  expected = """
    ./
      4471_r1_pump_housing_cope.nc -> r1_4471_pump_housing.nc
      4471_r1_pump_housing_cope.pdf -> r1_4471_pump_housing.pdf

    Renamed 2

    """

  with_jobs(["4471_r1_pump_housing_cope.nc", "4471_r1_pump_housing_cope.pdf"], scene: () => {
    describe(shop_with([Machine { ..plain_router, max_name_length: 24 }], ["pdf"]))
    expect run_command(apply) == CommandResult { stdout: expected }
  })
}

test "a file that looks only like its own sheet keeps its name, and the survey says what to do"
    with scenarios {
  changes = """
    bay/
      5120_housing_cope_r1.nc -> cope_5120_r1_housing.nc
      5120_housing_cope_r1.pdf -> cope_5120_r1_housing.pdf
      5120_housing_drag_r1.nc -> drag_5120_r1_housing.nc
      5120_housing_drag_r1.pdf -> drag_5120_r1_housing.pdf

    Renamed 4

    """

  risks = """
    3 risks, worst first

    1. Rows look alike, and their contents differ
         acme/cope_4471_r1_housing.nc
         acme/cope_4471_r1_housing.pdf
       router shows each as |cope_4471_r1|

    2. Rows look alike, and their contents differ
         bay/cope_5120_r1_housing.nc
         bay/cope_5120_r1_housing.pdf
       router shows each as |cope_5120_r1|

    3. Rows look alike, and their contents differ
         bay/drag_5120_r1_housing.nc
         bay/drag_5120_r1_housing.pdf
       router shows each as |drag_5120_r1|

    Have router leave sheets out, since they follow any new name.

    """

  stems = ["acme/cope_4471_r1_housing", "bay/5120_housing_cope_r1", "bay/5120_housing_drag_r1"]
  with_jobs(stems.map(stem => "{stem}.nc") + stems.map(stem => "{stem}.pdf"), scene: () => {
    describe(shop_with([plain_router], ["pdf"]))
    expect run_command(apply) == CommandResult { stdout: changes }
    expect run_command("apply shop.json jobs again.journal")
      == CommandResult { stdout: "Renamed 0\n" }
    expect run_command(survey) == CommandResult { exit_code: 1, stdout: risks }
  })
}

test "each machine that lists a file and its own sheet alike gets a line, before the names"
    with scenarios {
  machines = [
    Machine { ..plain_router, name: "saw" },
    caps_mill,
    Machine { ..plain_router, name: "wide", columns: 24 },
    Machine { ..plain_router, name: "short", max_rows: 3 },
    plain_router,
  ]
  advice = """

    Have saw leave sheets out, since they follow any new name.
    Have router leave sheets out, since they follow any new name.

    Suggested names

    """

  files: List<Text> = [
    "4471_housing_cope_r1.nc", "4471_housing_drag_r1.pdf", "spindle_warmup.nc",
    "spindle_warmup.pdf",
  ]
  with_jobs(files, scene: () => {
    describe_sheets(machines)
    printed = run_command(survey).stdout
    expect printed.contains("|\n{advice}") and printed.count("Have ") == 2
    expect not printed.contains("warmup.nc ->")
  })
}
