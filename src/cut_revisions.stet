// Finds the rows that end partway through a revision, so that r10 reads as r1, or r2b as r2.
import ./machines { Machine }
import ./revision_marks { marks_of, possible_revisions }
import ./revisions { Mark, is_alphanumeric, separators, splits_marked_number }
import ./risks { Risk, Sighting }
import ./screens { Screen }
import ./tree { Entry, join, stem_size }

// An ASCII character of a name shows on a screen if changing it changes the row.
fn shows(machine: Machine, entry: Entry, at: Size) -> Bool {
  claim if machine.draws_plainly(entry.name)
      and at < stem_size(entry.name, entry.is_folder())
      and is_alphanumeric(entry.name[at]) {
    result == (at < machine.shown_size(entry.name, entry.is_folder()))
  }

  changed = "{entry.name[..at]}*{entry.name[at + 1..]}"
  machine.label(changed, entry.is_folder()) != machine.label(entry.name, entry.is_folder())
}

// Whether the entry's row shows some of the digits and letters of its revision, or of a word that
// may be its revision, but not all.
pub fn cuts_revision(machine: Machine, entry: Entry) -> Bool {
  // For a plain name, that's just if the row stops between the first and last of them.
  claim if machine.draws_plainly(entry.name) {
    shown = machine.shown_size(entry.name, entry.is_folder())
    marks = possible_revisions(entry.name.bytes[..stem_size(entry.name, entry.is_folder())])
    result == any mark in marks { mark.value_start < shown < mark.end }
  }

  // However the name is read, "r10" never shows as "r1" unnoticed.
  claim if machine.draws_plainly(entry.name) {
    stem = entry.name.bytes[..stem_size(entry.name, entry.is_folder())]
    result or not splits_marked_number(stem, machine.shown_size(entry.name, entry.is_folder()))
  }

  marks_of(entry).any(mark => cuts_mark(machine, entry, mark))
}

fn cuts_mark(machine: Machine, entry: Entry, mark: Mark) -> Bool {
  claim if machine.draws_plainly(entry.name)
      and mark.is_written_in(entry.name.bytes[..stem_size(entry.name, entry.is_folder())]) {
    result == (mark.value_start < machine.shown_size(entry.name, entry.is_folder()) < mark.end)
  }

  stops_between(machine, entry, mark.value_start, mark.end - 1)
}

// The same for a copy of them that has no mark, as a suggested name such as "10_4471_r10" has.
pub fn cuts_copy_of_revision(machine: Machine, entry: Entry) -> Bool {
  for mark in marks_of(entry) {
    value = entry.name[mark.value_start..mark.end]
    var start = 0
    for word in entry.name[..mark.start].split_in(separators) {
      last = start + word.size - 1
      if word == value and stops_between(machine, entry, start, last) { return true }
      start += word.size + 1
    }
  }

  false
}

fn stops_between(machine: Machine, entry: Entry, first: Size, last: Size) -> Bool {
  first < last and shows(machine, entry, first) and not shows(machine, entry, last)
}

fn risk_of(machine: Machine, folder: Str, entry: Entry) -> Risk {
  row = machine.label(entry.name, entry.is_folder())
  Risk {
    danger: :cut_revision,
    paths: [join(folder, entry.name) + if entry.is_folder() { "/" } else { "" }],
    sightings: [Sighting { machine: machine.name, symptom: :cut_row(row) }],
  }
}

// Whether an operator would look for this row, and its revision is cut short.
pub spec fn misleads(machine: Machine, entry: Entry) -> Bool {
  opaque
  entry.is_work and cuts_revision(machine, entry) returns _ and cuts_revision(machine, entry)
}

pub spec fn reports_cut(risks: [Risk], machine: Machine, folder: Str, entry: Entry) -> Bool {
  any risk in risks { risk.includes(risk_of(machine, folder, entry)) }
}

// `alike_paths` has the screen's rows that are reported as look-alikes, which are left out here.
pub fn find_cut_revisions(machine: Machine, screen: Screen, alike_paths: Set<Text>) -> List<Risk> {
  // No row that an operator would look for has its revision cut short, and goes unreported.
  claim every entry in screen.rows {
    if entry.is_work and cuts_revision(machine, entry) {
      alike_paths.has(join(screen.folder, entry.name))
        or result.has(risk_of(machine, screen.folder, entry))
    }
  }

  claim every risk in result { risk.danger is :cut_revision }

  var found = List<Risk>()
  for entry in screen.rows {
    if not entry.is_work or alike_paths.has(join(screen.folder, entry.name)) { continue }
    if cuts_revision(machine, entry) { found.push(risk_of(machine, screen.folder, entry)) }
  }

  found
}
