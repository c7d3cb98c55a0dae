// Words the results for a person to read.
import io
import system
import unicode
import ./layouts { Harm, Layout, SplitFailure }
import ./machines { Machine }
import ./renamer { Undone }
import ./risks { Ranking, Risk }
import ./screens { Reason, Screen }
import ./suggestions { Advice }
import ./tree { Entry }

// Spells out, as \xNN, whatever would be invisible in a terminal or could give it orders.
pub fn escaped(name: Str) -> Text {
  var text = ""
  for char in name.chars {
    if char == '\\' or char.is_unsafe_to_print() or unicode.is_default_ignorable(char) {
      for byte in system.raw_name_bytes("{char}") { text.add("\\x{byte.hex(2)}") }
    } else {
      text.push_char(char)
    }
  }

  text
}

fn folder_title(path: Str) -> Text {
  if path.is_empty() { "./" } else { "{escaped(path)}/" }
}

fn entry_title(entry: Entry) -> Text {
  if entry.is_folder() { folder_title(entry.name) } else { escaped(entry.name) }
}

fn explain(reason: Reason) -> Text {
  match reason {
    :filtered(:extension) => "its extension isn't listed"
    :filtered(:pattern(pattern)) => "its name matches {escaped(pattern)}"
    :filtered(:file_size(limit)) => "it's over {limit.with_noun("byte", "bytes")}"
    :filtered(:name_length(limit)) =>
      "its name is over {limit.with_noun("character", "characters")}"
    :past_last_row(limit) => "the list stops at {limit.with_noun("row", "rows")}"
    :inside(folder) => "the folder {folder_title(folder)} is hidden"
  }
}

// Draws each row as the operator sees it, beside the name that it stands for.
pub fn listing(machine: Machine, screens: [Screen]) -> Text {
  var text = "== {escaped(machine.name)} ==\n"
  for screen in screens {
    text.add("\n{folder_title(screen.folder)}\n")
    labels = screen.rows.map(entry => machine.label(entry.name, entry.is_folder()))
    width = labels.map(label => unicode.display_width(label)).max() else 0
    for at, entry in screen.rows {
      text.add("  |{unicode.pad_end(labels[at], width)}|  {entry_title(entry)}\n")
    }

    for item in screen.hidden {
      text.add("  hidden: {entry_title(item.entry)} ({explain(item.reason)})\n")
    }
  }

  text
}

fn describe(risk: Risk) -> Text {
  var text = "{risk.danger.title}\n"
  for path in risk.paths { text.add("     {escaped(path)}\n") }
  for sighting in risk.sightings {
    machine = escaped(sighting.machine)
    text.add(match sighting.symptom {
      :same_row(row) => "   {machine} shows each as |{row}|\n"
      :cut_row(row) => "   {machine} shows it as |{row}|\n"
      :hidden(reason) => {
        which = if risk.paths.size > 1 { "the second" } else { "it" }
        "   {machine} hides {which}: {explain(reason)}\n"
      }
    })
  }

  text
}

pub fn ranked_risks(ranking: Ranking) -> Text {
  if ranking.risks.is_empty() { return "No risks found\n" }

  var text = "{ranking.risks.size.with_noun("risk", "risks")}, worst first\n"
  for at, risk in ranking.risks { text.add("\n{at + 1}. {describe(risk)}") }
  text
}

pub fn sheet_advice(machines: [Machine]) -> Text {
  machines
    .map(
      machine => "Have {escaped(machine.name)} leave sheets out, since they follow any new name.\n"
    )
    .join("")
}

fn change_line(entry: Entry, name: Str) -> Text {
  "  {entry_title(entry)} -> {entry_title(Entry { ..entry, name })}\n"
}

fn nameless_line(entry: Entry) -> Text {
  "  {entry_title(entry)}: found no name that suits every machine\n"
}

pub fn suggested_names(by_folder: Map<Text, Advice>) -> Text {
  var text = "Suggested names\n"
  for folder, advice in by_folder {
    text.add("\n{folder_title(folder)}\n")
    for at, entry in advice.naming.entries {
      name = advice.naming.suggested.get(at) else continue
      text.add(change_line(entry, name))
    }

    for at in advice.unsolved { text.add(nameless_line(advice.naming.entries[at])) }

    for machine in advice.overfull_machines() {
      text.add("  This folder overfills {escaped(machine.name)}, so survey again after renaming.\n")
    }

    if advice.suggests_splitting {
      text.add("  This folder mixes patterns, so a folder for each may allow better names.\n")
    }
  }

  text
}

pub fn layouts(by_folder: Map<Text, Layout>) -> Text {
  by_folder.map((folder, layout) => "{folder_title(folder)}\n{layout_lines(layout)}\n").join("")
}

fn layout_lines(layout: Layout) -> Text {
  var text = ""
  for placed in layout.placements {
    if placed.is_change() { text.add(change_line(placed.entry, placed.new_path())) }
    reason: Text = match placed.setback {
      some(:linked) => "because of a link"
      some(:outdated(machine)) => "since {escaped(machine)} would show this old revision"
      some(:stranded) => "since it can't follow its cutting file"
      some(:nameless) | none => continue
    }

    text.add("  {entry_title(placed.entry)}: left, {reason}\n")
  }

  for placed in layout.placements {
    if placed.setback == :nameless { text.add(nameless_line(placed.entry)) }
  }

  if layout.stopped_by is some(harm) { text.add("  Left as it is, since {foretell(harm)}.\n") }
  if layout.split_failure is some(failure) { text.add(unsplit_line(failure)) }

  text
}

fn unsplit_line(failure: SplitFailure) -> Text {
  match failure {
    :withdrawn(:shows_old_revision(machine, path)) =>
      "  Couldn't be split, since {foretell(:shows_old_revision(machine, path))}.\n"
    :withdrawn(:hides_a_file(_)) | :unworkable => "  Couldn't be split.\n"
  }
}

fn foretell(harm: Harm) -> Text {
  match harm {
    :hides_a_file(machine) => "{escaped(machine)} would hide a file that shows now"
    :shows_old_revision(machine, path) =>
      "{escaped(machine)} would show {escaped(path)}, an old revision"
  }
}

pub fn undone(outcome: Undone) -> Text {
  paths = outcome.not_restored.sorted_by(path => system.raw_name_bytes(path))
  paths.map(path => "{escaped(path)}: not restored\n").join("") + "Restored {outcome.restored}\n"
}

pub fn gaps(errors: [io.Error]) -> Text {
  lines = errors.map(e => "  {io.Error { ..e, path: escaped(e.path) }.unquoted()}\n")
  "Not surveyed\n\n" + lines.sorted().join("")
}

expect escaped(system.decode_file_name(['a', 0xff, '\n'])) == `a\xff\x0a`
expect escaped("Tür\u{200b}") == `Tür\xe2\x80\x8b`
