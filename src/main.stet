// The command line, and the exit codes.
import cli
import file_details
import io
import json
import system
import ./disk
import ./journals { Journal }
import ./layouts { lay_out }
import ./links
import ./machines { Shop }
import ./renamer { Stopped }
import ./report
import ./screens { screens_of }
import ./sheets { confuses_sheets }
import ./survey { advice_by_folder, find_risks }

// Only these change the job tree, or any other file. `run` says which commands may call them.
claim never uses files except [files.read, renamer.take_turn, renamer.carry_out, renamer.undo]

// No file is ever overwritten, removed or written to, since none of these can do that.
claim never uses files except [
  files.read,
  io.Folder.open_to_edit,
  io.Folder.lock,
  io.save_new,
  io.Folder.rename_new,
  io.Folder.make_folders,
  io.Folder.remove_folder_if_empty,
  io.Folder.sync,
  io.Folder.sync_all,
  file_details.set_metadata,
]

// Surveys a tree of cutting files as each machine's file picker would show it.
type Command =
  | survey(machines: cli.File, jobs: cli.File)  // rank the risks, and suggest names
  | show(machines: cli.File, jobs: cli.File, Show)  // print the listings that operators see
  | apply(machines: cli.File, jobs: cli.File, journal: cli.File, Apply)  // give the suggested names
  | undo(jobs: cli.File, journal: cli.File)  // put the old names back

data Show {
  machine: Text?,  // show only this machine
}

data Apply {
  dry_run: Bool,  // print the changes, and make none
  split: Bool,    // make a folder for each pattern, where the survey advises it
}

Command is cli.Cli
Apply is cli.Cli
Show is cli.Cli { machine as "--machine NAME" }

table Outcome | exit_code: u8 {
  clear       | 0
  flagged     | 1
  bad_input   | 2
  incomplete  | 3
}

type BadInput { message: Text }

// The sections of a report, and what was left out of them.
data Output {
  sections: List<Text>,
  gaps: List<io.Error> = [],
  gaps_message: Text = "part of the tree couldn't be surveyed",
  is_flagged: Bool = false,  // whether it has a risk, or something that was left undone
}

fn read_shop(path: Path) -> Shop {
  json.decode_strict<Shop>(io.read(path)) catch json.Error(e) {
    fail BadInput { message: "{path}: {e}" }
  }
}

fn show(shop: Shop, top: Path, options: Show) -> Output {
  chosen =
    shop.machines.filter(machine => options.machine is none or options.machine == machine.name)
  if chosen.is_empty() {
    names = shop.machines.map(machine => machine.name).join(", ")
    fail BadInput { message: "--machine must be one of: {names}" }
  }

  jobs = disk.read_tree(top, shop.cutting_extensions)
  sections = chosen.map(machine => report.listing(machine, screens_of(machine, jobs)))
  Output { sections, gaps: jobs.gaps }
}

fn survey_tree(shop: Shop, top: Path) -> Output {
  jobs = disk.read_tree(top, shop.cutting_extensions)
  var gaps = jobs.gaps
  ranking = find_risks(shop.machines, jobs, paths => disk.read_digests(top, paths, edit gaps))
  var sections: List<Text> = [report.ranked_risks(ranking)]

  confusing = shop.machines.filter(machine => confuses_sheets(machine, jobs, shop.sheet_extensions))
  if not confusing.is_empty() { sections.push(report.sheet_advice(confusing)) }

  advice = advice_by_folder(shop, jobs)
  if not advice.is_empty() { sections.push(report.suggested_names(advice)) }
  Output { sections, gaps, is_flagged: not ranking.risks.is_empty() }
}

fn check_new_journal(journal: Path, top: Path) {
  if file_details.metadata(journal, follow: false) is not none {
    fail BadInput { message: "{journal}: the journal must be new" }
  }

  if io.is_within(journal, top) {
    fail BadInput { message: "{journal}: the journal must be outside the job tree" }
  }
}

fn apply(shop: Shop, top: Path, journal: Path, options: Apply) -> Output {
  // Nothing changes unless the whole tree was listed.
  claim before renamer.carry_out(_, _, _) {
    every disk.read_tree returned jobs { jobs.gaps.is_empty() }
  }

  _turn = if options.dry_run { none } else { renamer.take_turn(top) }
  check_new_journal(journal, top)

  jobs = disk.read_tree(top, shop.cutting_extensions)
  var gaps = jobs.gaps
  linked = links.read_linked(top, jobs, edit gaps)
  if gaps.first() is some(gap) {
    gaps_message = "nothing was changed, since {report.escaped(gap.path)} couldn't be surveyed"
    return Output { sections: [], gaps, gaps_message }
  }

  layouts = lay_out(shop, jobs, linked, options.split)
  if not options.dry_run { renamer.carry_out(top, layouts, journal) }

  verb = if options.dry_run { "Would rename" } else { "Renamed" }
  count = layouts.map((_, layout) => layout.changes().size).sum()
  Output {
    sections: ["{report.layouts(layouts)}{verb} {count}\n"],
    is_flagged: layouts.any((_, layout) => not layout.is_complete()),
  }
}

fn read_journal(path: Path) -> Journal {
  json.decode_saved<Journal>(io.read(path)) catch json.Error(e) {
    fail BadInput { message: "{path}: not a journal that apply wrote: {e}" }
  }
}

fn undo(top: Path, journal: Journal) -> Output {
  _turn = renamer.take_turn(top)
  undone = renamer.undo(top, journal)
  Output { sections: [report.undone(undone)], is_flagged: not undone.not_restored.is_empty() }
}

fn run(command: Command) -> Output {
  // `survey`, `show` and a dry run never change anything.
  claim if command is :survey(_, _)
      | :show(_, _, _)
      | :apply(_, _, _, Apply { dry_run: true, .. }) {
    renamer.take_turn never called and renamer.carry_out never called and renamer.undo never called
  }

  match command {
    :survey(machines, jobs) => survey_tree(read_shop(machines.path()), jobs.path())
    :show(machines, jobs, options) => show(read_shop(machines.path()), jobs.path(), options)
    :apply(machines, jobs, journal, options) =>
      apply(read_shop(machines.path()), jobs.path(), journal.path(), options)
    :undo(jobs, journal) => undo(jobs.path(), read_journal(journal.path()))
  }
}

fn stop(outcome: Outcome, message: Str) -> u8 {
  io.report(outcome.exit_code, "smallscreen: {system.unquoted_line(message)}")
}

pub fn main() -> u8 {
  // It never says that all is well if a risk was found, or part of the tree couldn't be listed.
  claim every find_risks returned ranking { result != 0 or ranking.risks.is_empty() }
  claim every disk.read_tree returned jobs { result != 0 or jobs.gaps.is_empty() }

  command = cli.read<Command>("smallscreen") catch e { return cli.report(e) }
  var output = run(command) catch failure {
    return match failure {
      BadInput(e) => stop(:bad_input, e.message)
      io.Error(e) => stop(:bad_input, e.unquoted())
      Stopped(e) => stop(:incomplete, "stopped at {e.cause.unquoted()}; {e.stage.advice}")
    }
  }

  if not output.gaps.is_empty() { output.sections.push(report.gaps(output.gaps)) }
  io.with_stdout(add => add(output.sections.join("\n"))) catch e {
    return stop(:incomplete, "output was lost: {e}")
  }

  if not output.gaps.is_empty() { return stop(:incomplete, output.gaps_message) }

  if output.is_flagged { Outcome.flagged.exit_code } else { Outcome.clear.exit_code }
}
