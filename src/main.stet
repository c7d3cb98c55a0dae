// The command line, and the exit codes.
import cli
import io
import json
import system
import ./disk
import ./machines { Shop }
import ./report
import ./screens { screens_of }
import ./survey { advice_by_folder, find_risks }

// The survey never changes the job tree, or any other file.
claim never uses files except [files.read]

// Surveys a tree of cutting files as each machine's file picker would show it.
type Command =
  | survey(machines: cli.File, jobs: cli.File)      // rank the risks, and suggest names
  | show(machines: cli.File, jobs: cli.File, Show)  // print the listings that operators see

data Show {
  machine: Text?,  // show only this machine
}

Command is cli.Cli
Show is cli.Cli { machine as "--machine NAME" }

table Outcome | exit_code: u8 {
  clear       | 0
  risky       | 1
  bad_input   | 2
  incomplete  | 3
}

type BadInput { message: Text }

// The sections of a report, and what was left out of them.
data Output { sections: List<Text>, gaps: List<io.Error>, has_risks: Bool = false }

fn read_shop(path: Path) -> Shop {
  json.decode_strict<Shop>(io.read(path)) catch json.Error(e) {
    fail BadInput { message: "{path}: {e}" }
  }
}

fn show(shop: Shop, top: Path, options: Show) -> Output {
  chosen =
    shop.machines.filter(machine => options.machine is none or options.machine == machine.name)
  if chosen.is_empty() {
    names = shop.machines.map(machine => machine.name).join(", ")
    fail BadInput { message: "--machine must be one of: {names}" }
  }

  jobs = disk.read_tree(top, shop.cutting_extensions)
  sections = chosen.map(machine => report.listing(machine, screens_of(machine, jobs)))
  Output { sections, gaps: jobs.gaps }
}

fn survey_tree(shop: Shop, top: Path) -> Output {
  jobs = disk.read_tree(top, shop.cutting_extensions)
  var gaps = jobs.gaps
  ranking = find_risks(shop.machines, jobs, paths => disk.read_digests(top, paths, edit gaps))
  var sections: List<Text> = [report.ranked_risks(ranking)]

  advice = advice_by_folder(shop.machines, jobs)
  if not advice.is_empty() { sections.push(report.suggested_names(advice)) }
  Output { sections, gaps, has_risks: not ranking.risks.is_empty() }
}

fn run(command: Command) -> Output {
  match command {
    :survey(machines, jobs) => survey_tree(read_shop(machines.path()), jobs.path())
    :show(machines, jobs, options) => show(read_shop(machines.path()), jobs.path(), options)
  }
}

fn stop(outcome: Outcome, message: Str) -> u8 {
  io.report(outcome.exit_code, "smallscreen: {system.unquoted_line(message)}")
}

fn main() -> u8 {
  // It never says that all is well if a risk was found, or part of the tree couldn't be listed.
  claim every find_risks returned ranking { result != 0 or ranking.risks.is_empty() }
  claim every disk.read_tree returned jobs { result != 0 or jobs.gaps.is_empty() }

  command = cli.read<Command>("smallscreen") catch e { return cli.report(e) }
  var output = run(command) catch failure {
    return match failure {
      BadInput(e) => stop(:bad_input, e.message)
      io.Error(e) => stop(:bad_input, e.unquoted())
    }
  }

  if not output.gaps.is_empty() { output.sections.push(report.gaps(output.gaps)) }
  io.with_stdout(add => add(output.sections.join("\n"))) catch e {
    return stop(:incomplete, "output was lost: {e}")
  }

  if not output.gaps.is_empty() {
    return stop(:incomplete, "part of the tree couldn't be surveyed")
  }

  if output.has_risks { Outcome.risky.exit_code } else { Outcome.clear.exit_code }
}
