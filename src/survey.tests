// Compares the survey with a plain model, on generated folders. The model knows each file's job and
// revision from how it was made, and does its own cutting and hiding.
import ./machines { ExtensionStyle }
import ./risks { Danger }
import ./samples { shop_with, tree_of }
import ./tree { Entry }

type Few = Int where 0 <= it <= 2
type Columns = Int where 4 <= it <= 24
type Rows = Int where 1 <= it <= 6

data Job { pattern: Few, part: Few, revision: Few, date: Few, is_tap: Bool, contents: Few }
data Picker { columns: Columns, rows: Rows, lists_tap: Bool }

const part_names: List<Text> = ["housing_cope", "housing_core", "cap"]
const date_texts: List<Text> = ["", "_2026-11-02", "_14.12.2026"]

fn Job.name(self) -> Text {
  extension = if @is_tap { "tap" } else { "nc" }
  "{4471 + @pattern}_{part_names[@part]}_r{8 + @revision}{date_texts[@date]}.{extension}"
}

fn Picker.row(self, name: Str) -> Text { name.first_bytes(@columns) }

// Ten is the only revision here that has two digits, and there's no revision one.
fn Picker.misreads(self, name: Str) -> Bool { @row(name).ends_with("r1") }

fn Picker.could_list(self, job: Job) -> Bool { @lists_tap or not job.is_tap }

fn Picker.shown(self, jobs: [Job]) -> List<Job> {
  copy jobs.filter(job => @could_list(job)).first_items(@rows)
}

fn machines_for(pickers: [Picker]) -> List<Machine> {
  List.filled_by(pickers.size, at => Machine {
    name: "{at}",
    columns: pickers[at].columns,
    max_rows: pickers[at].rows,
    extensions: if pickers[at].lists_tap { none } else { ["nc"] },
  })
}

fn in_name_order(generated: [Job]) -> List<Job> {
  var jobs = generated.sorted_by(job => job.name())
  jobs.dedup_by(job => job.name())
  jobs
}

// Two of the three contents have the same size.
fn folder_of(jobs: [Job]) -> Tree {
  entries = jobs.reversed().map(job => Entry { name: job.name(), kind: :file(job.contents / 2) })
  Tree { folders: Map.of_pairs([("", entries)]) }
}

fn expected_danger(job: Job, picker: Picker, shown: [Job]) -> Str? {
  if shown.has(job) {
    alike = shown.filter(other => picker.row(other.name()) == picker.row(job.name()))
    if alike.size == 1 {
      return if picker.misreads(job.name()) { "cut_revision" } else { none }
    }

    if alike.all(other => other.contents == job.contents) { return "identical_contents" }
    return "different_contents"
  }

  same_pattern = shown.filter(other => other.pattern == job.pattern)
  same_job = same_pattern.filter(other => other.part == job.part)
  same_revision = same_job.filter(other => other.revision == job.revision)
  if same_job.any(other => other.revision > job.revision) { return "hidden_spare" }
  if same_revision.any(other => other.date == job.date) { return "hidden_spare" }
  if not same_revision.is_empty() { return "maybe_old_revision" }
  if not same_job.is_empty() { return "old_revision" }
  if same_pattern.is_empty() or same_pattern.any(other => other.revision >= job.revision) {
    return "invisible_job"
  }

  "maybe_old_revision"
}

test "each file has the risk that the model gives it, on each machine" (
  generated: List<Job>,
  pickers: [Picker; 2],
) {
  jobs = in_name_order(generated)
  ranking = find_risks(machines_for(pickers), folder_of(jobs), paths => {
    Map.of(jobs.filter(job => paths.has(job.name())), job => (job.name(), [u8(job.contents); 32]))
  })

  for at, picker in pickers {
    shown = picker.shown(jobs)
    for job in jobs {
      reported = ranking.risks.filter(risk => {
        sighting = risk.sightings.first_where(seen => seen.machine == "{at}") else return false
        if sighting.symptom is :hidden(_) {
          risk.paths.last() == job.name()
        } else {
          risk.paths.has(job.name())
        }
      })

      expect reported.map(risk => risk.danger.name).join(" ")
        == (expected_danger(job, picker, shown) else "")
    }
  }
}

test "following the advice leaves no look-alikes, and loses no number" (
  generated: List<Job>,
  pickers: [Picker; 2],
) {
  jobs = in_name_order(generated)
  var new_names = jobs.map(job => job.name()), unsolved = List<Int>()
  for _, advice in advice_by_folder(shop_with(machines_for(pickers)), folder_of(jobs)) {
    unsolved = advice.unsolved
    for at, name in advice.naming.suggested { new_names[at] = name }
  }

  // A name is always found, unless the tag that it needs would push its pattern number off.
  // That has at most two letters, and one more to keep revision ten from being cut short.
  is_mixed = jobs.any(job => job.pattern != jobs[0].pattern)
  for at in unsolved {
    expect is_mixed
    start = if jobs[at].name().contains("r10") { "AAA_4471" } else { "AA_4471" }
    expect pickers.any(picker => picker.could_list(jobs[at]) and picker.columns < start.size)
  }

  for at, job in jobs {
    spaced = "_{new_names[at].replace(".", "_")}"
    expect spaced.contains("_{4471 + job.pattern}_") and spaced.contains("_r{8 + job.revision}_")
  }

  for picker in pickers {
    var rows = Set<Text>()
    for at, job in jobs {
      if not picker.could_list(job) or unsolved.has(at) { continue }
      if is_mixed {
        expect picker.row(new_names[at]).contains("{4471 + job.pattern}")
      }

      expect not rows.has(picker.row(new_names[at]))
      expect not picker.misreads(new_names[at])
      rows.add(picker.row(new_names[at]))
    }
  }
}

// In the next test's names, these are only ever digits and letters of the revision.
const revision_bytes = ascii_set("789XYx")

fn shows_part_of_revision(machine: Machine, name: Str, is_folder: Bool) -> Bool {
  shown = machine.label(name, is_folder).bytes.count(byte => revision_bytes.has(byte))
  0 < shown < name.bytes.count(byte => revision_bytes.has(byte))
}

test "a row is reported and renamed just if it shows only some of its revision's digits and letters" {
  lead = each("", "4421_cope_", "Tu\u{308}r\u{200b} 鋳型 ")
  revision = each(
    "r7",
    "r78",
    "Rev. 789",
    "v7.89",
    "r7x",
    "r78x",
    "ver7.8X",
    "revX",
    "revX7",
    "revX78",
    "revXY",
    "Revision XY7",
  )
  is_folder = each(false, true)
  name = "{lead}{revision}_P12{if is_folder { "" } else { ".nc" }}"
  jobs = tree_of([if is_folder { "{name}/a.nc" } else { name }])
  for columns in 3..30 {
    for extension_style in ExtensionStyle.all {
      for cut_mark in ["", "~1"] {
        machine = Machine { name: "mill", columns, cut_mark, extension_style }
        expected = if shows_part_of_revision(machine, name, is_folder) { 1 } else { 0 }
        expect find_risks([machine], jobs, _ => Map()).risks.size == expected

        advice = advice_by_folder(shop_with([machine]), jobs).values()
        new_names = advice.flat_map(given => given.naming.suggested.values())
        expect new_names.size == expected
        expect not new_names.any(new_name => shows_part_of_revision(machine, new_name, is_folder))
      }
    }
  }
}

// No value here is a part of another.
const revision_values: List<Text> = ["78", "79", "7.8", "7.9", "8.8", "889", "7x", "XX", "XY", "X7"]

test "a new name's row shows all of its revision's digits and letters or none, wherever they are" {
  (before, after) = each(("rev", "_4421"), ("4421_Revision ", ""), (".4421_cope_rev", "_LH"))
  columns = each(1..14)
  for first in revision_values {
    for second in revision_values.filter(value => value > first) {
      machine = Machine { name: "mill", columns }
      names = [first, second].map(value => "{before}{value}{after}.nc")
      for _, advice in advice_by_folder(
        shop_with([machine]),
        tree_of(names.map(name => name[..])),
      ) {
        for _, name in advice.naming.suggested {
          rest = machine.label(name, false).replace(first, "").replace(second, "")
          expect (name, rest.find_in(revision_bytes)) == (name, none)
        }
      }
    }
  }
}

fn cut_rows(machines: [Machine], jobs: Tree) -> List<Text> {
  found = find_risks(machines, jobs, _ => Map()).risks.filter(risk => risk.danger is :cut_revision)
  found.map(risk => (risk.paths + risk.sightings.map(seen => seen.machine)).join(" "))
}

test "a cut revision is one risk, on the machines that list its row with no look-alike" {
  narrow = Machine { name: "mill", columns: 7, extensions: ["nc"] }
  machines = [
    narrow,
    Machine { ..narrow, name: "lathe", extensions: none },
    Machine { ..narrow, name: "saw", max_rows: 1 },
  ]

  expect cut_rows(machines, tree_of(["4471_r10.nc", "4471_r11.tap", "4471_r12/a.nc"]))
    == ["4471_r12/ mill lathe saw", "4471_r10.nc mill"]
}

test "a revision is cut short though another word is read as the revision, or it as the pattern" {
  name = each("cope_r100.nc", "4471_r100_R5.nc", "4471_v100_rev2.nc")
  expect cut_rows([Machine { name: "mill", columns: 8 }], tree_of([name])) == ["{name} mill"]
}

test "a pattern number that's cut, or another file's revision, is no risk" {
  sheet = Entry { name: "r100.pdf", kind: :file(1), is_work: false }
  jobs = Tree { folders: Map.of_pairs([("", [sheet, Entry { name: "V4471.nc", kind: :file(1) }])]) }
  expect cut_rows([Machine { name: "mill", columns: 3 }], jobs).is_empty()
}

test "look-alike folders are compared by every file below them, in whatever order it's stored" {
  jobs = tree_of([
    "pump1/a.nc", "pump1/b.nc", "pump1/c/d.nc", "pump2/c/d.nc", "pump2/b.nc", "pump2/a.nc",
  ])
  changed = each("", "pump2/a.nc", "pump2/b.nc", "pump2/c/d.nc")
  ranking = find_risks([Machine { name: "mill", columns: 4 }], jobs, paths => {
    Map.of(paths, path => (copy path, [u8(if path == changed { 1 } else { 0 }); 32]))
  })

  expected: Danger = if changed.is_empty() { :identical_contents } else { :different_contents }

  expect ranking.risks.map(risk => risk.danger) == [expected]
}
