import unicode
import ./samples { advice_for, file, folder, mill }

// The folder's names once the advice is followed, in the order of the old ones.
fn renamed(machines: [Machine], old_names: [Str]) -> Text {
  advice = advice_for(machines, old_names.map(name => file(name)))
  expect advice.unsolved.is_empty()

  var new_names = List<Text>()
  for at, entry in advice.naming.entries {
    new_names.push(advice.naming.suggested.get(at) else entry.name)
  }

  new_names.join(" ")
}

test "only look-alikes are renamed, and their difference comes first" {
  expect renamed([mill], ["4471_pump_cope_r9.nc", "4471_pump_drag_r9.nc", "end cap.nc"])
    == "cope_4471_r9_pump.nc drag_4471_r9_pump.nc end cap.nc"
  expect renamed([mill], ["4471_pump_cope_r9.nc", "4471_pump_drag_r9.nc", "cap 12.nc"])
    == "4471_cope_r9_pump.nc 4471_drag_r9_pump.nc cap 12.nc"
}

test "the revision leads if a long word would push it off the screen" {
  passes = ["4471_pump_finishing_r1", "4471_pump_finishing_r2", "4471_pump_roughing_r2"]
  expect renamed([mill], passes)
    == "r1_finishing_4471_pump r2_finishing_4471_pump r2_roughing_4471_pump"
}

test "revision ten isn't cut down to read as revision one" {
  expect renamed([mill], ["4471_pump_cover_r10", "4471_pump_plate_r9"])
    == "r10_cover_4471_pump r9_plate_4471_pump"
}

test "revision 2b isn't cut down to read as revision 2" {
  expect renamed([mill], ["4471_pump_cover_r2b", "4471_pump_plate_r9"])
    == "r2b_cover_4471_pump r9_plate_4471_pump"
}

test "a size doesn't take the pattern number's place" {
  expect renamed([mill], ["4471_pump_r1_1200", "4471_pump_r1_1500"])
    == "4471_1200_r1_pump 4471_1500_r1_pump"
  expect renamed([mill], ["4471_pump_1200_r1", "4471_pump_1500_r1"])
    == "A_4471_pump_1200_r1 B_4471_pump_1500_r1"
}

test "a size that has no word before it keeps its sign or point, which never starts a name" {
  wide = Machine { ..mill, columns: 12 }
  expect renamed([wide], ["pump_housing_4471_-0.5.nc", "pump_housing_4471_.5.nc"])
    == "4471_-0.5_pump_housing.nc 4471_.5_pump_housing.nc"
}

test "a size's point is no mark that hides a file" {
  expect renamed([mill], ["_.25in_4471_cope.nc", "_.25in_4471_drag.nc"])
    == "_cope_4471_.25in.nc _drag_4471_.25in.nc"
}

test "a copy at the front has all of a decimal" {
  expect renamed([mill], ["4471_ballendmill12.5mm_r1.nc", "4471_ballendmill12.7mm_r1.nc"])
    == "12.5mm_4471_r1_ballendmill12.5mm.nc 12.7mm_4471_r1_ballendmill12.7mm.nc"
}

test "a name stays if renaming its look-alike is enough" {
  expect renamed([mill], ["4471_pump copy.nc", "4471_pump.nc"]) == "copy_4471_pump.nc 4471_pump.nc"
}

test "names with no difference to show get a tag that isn't hidden" {
  shouting = Machine { ..mill, upper_case: true, hide: ["a*"] }
  expect renamed([mill, shouting], ["4471_CAP.nc", "4471_cap.nc"]) == "B_4471_CAP.nc C_4471_cap.nc"
}

test "a name that's too long to be listed loses words" {
  expect renamed([Machine { ..mill, max_name_length: 16 }], ["pump_housing_4471_r10.nc"])
    == "4471_r10_pump.nc"
}

test "a file that one machine hides by its name stays hidden there" {
  machines = [mill, Machine { ..mill, hide: [".*", "*_bad*"] }]
  expect renamed(machines, [".4471_pump_r1.nc", ".4471_pump_r2.nc"])
    == ".r1_4471_pump.nc .r2_4471_pump.nc"
  expect renamed(machines, ["4471_pump_bad.nc", "4471_pump_new.nc"])
    == "4471_bad_pump.nc 4471_new_pump.nc"
}

test "folders are renamed too, and other files never are" {
  sheet = Entry { ..file("impeller.pdf"), is_work: false }
  entries = [folder("customer_ace"), folder("customer_bay"), sheet, file("impeller_lh.nc")]
  expect advice_for([mill], entries).naming.suggested.values()
    == ["ace_customer", "bay_customer", "lh_impeller.nc"]
}

test "a name that's all separators isn't cut down to nothing" {
  lead = each("", ".", "..")
  advice = advice_for([Machine { ..mill, max_name_length: 8 }], [folder("{lead}---------")])
  expect advice.naming.suggested.values() == ["{lead}A_"]
}

test "it says so if no name will do" {
  expect advice_for([Machine { ..mill, max_name_length: 8 }], [file("4471_r10.nc")]).unsolved == [0]

  crowd = List.filled_by(100, number => file("4471_r{number}.nc"))
  advice = advice_for([Machine { ..mill, columns: 1 }], crowd)
  expect advice.unsolved.size == 100 - advice.naming.suggested.size
  expect advice.naming.suggested.size >= tag_letters.size
}

test "names that no tag can help don't use up the tags" {
  machine = Machine { ..mill, upper_case: true, extension_style: :kept }
  names = ["._4471_a.gcode", "._4471_b.gcode", "cap.NC", "cap.nc"]
  advice = advice_for([machine], names.map(name => file(name)))
  expect advice.naming.suggested.values() == ["A_cap.NC", "B_cap.nc"]
  expect advice.unsolved == [0, 1]
}

test "a hidden file of the pattern counts, and a file that isn't for cutting doesn't" {
  machine = Machine { ..mill, extensions: ["nc"] }
  sheet = Entry { ..file("4471.pdf"), is_work: false }
  entries = [sheet] + ["4471_pump_cope_r1.nc", "4471_pump_cope_r2.nc", "4471_pump_drag_r1.tap"].map(
    name => file(name)
  )
  expect advice_for([machine], entries).naming.suggested.values()
    == ["cope_r1_4471_pump.nc", "cope_r2_4471_pump.nc"]
}

test "a shared revision leads if it would be cut short" {
  expect renamed(
    [Machine { ..mill, columns: 12 }],
    ["4471_housing_cope_r10", "4471_housing_drag_r10"],
  ) == "r10_cope_4471_housing r10_drag_4471_housing"
}

test "only the names that need a tail get one" {
  expect renamed(
    [mill],
    ["4471_cope_r8.nc", "4471_cope_r9.nc", "4471_drag_r9.nc", "4471_drag_r9.tap"],
  ) == "cope_r8_4471.nc cope_r9_4471.nc nc_drag_r9_4471.nc tap_drag_r9_4471.tap"
}

test "a tail has no copy of the revision, which would read as another if it were cut short" {
  narrow = Machine { ..mill, columns: 4 }
  expect renamed([narrow], ["housing_rev10_4471.nc", "housing_v2_4471.nc"])
    == "housing_rev10_4471.nc v2_4471_housing.nc"
  expect renamed([narrow], ["housing_r2.10_4471.nc", "housing_v3_4471.nc"])
    == "housing_r2.10_4471.nc v3_4471_housing.nc"
}

test "a revision's minor part doesn't lead by itself, where 1.9 would outrank 2.1" {
  names = ["rev1.8_4471.nc", "rev1.9_4471.nc", "rev2.1_4471.nc", "rev2.2_4471.nc"]
  expect renamed([Machine { ..mill, columns: 5 }], names)
    == "A_rev1.8_4471.nc B_rev1.9_4471.nc C_rev2.1_4471.nc D_rev2.2_4471.nc"
}

test "a revision's whole number may lead, unless it would be cut short" {
  expect renamed([mill], ["version10_4471", "version11_4471"])
    == "10_4471_version10 11_4471_version11"
  expect renamed([Machine { ..mill, columns: 2 }], ["4471_r100", "4471_r99"])
    == "4471_r100 99_4471_r99"
}

test "a tag grows if it would leave a revision cut short" {
  shouting = Machine { ..mill, columns: 4, upper_case: true }
  expect renamed([shouting], ["R10.nc", "r10.nc"]) == "AA_R10.nc BB_r10.nc"
}

test "a name that's in order already doesn't make the revision lead" {
  expect renamed([mill], ["cope_r9_4471.nc", "cope_r9_4471_new.nc", "drag_r8_4471.nc"])
    == "cope_r9_4471.nc cope_new_r9_4471.nc drag_r8_4471.nc"
}

test "rows don't differ by order alone, though only one name looks like another pattern's" {
  other = each("pump_housing_5000_r7", "pump_housing_r7")
  names = ["pump_housing_4471_r8", "pump_housing_4471_r9", other, "pump_4471_r8", "pump_4471_r9"]
  rows = renamed([mill], names)
    .words()
    .map(name => name.first_bytes(8).split('_').list().sorted().join("_"))
  expect Set.of(rows).size == names.size
}

test "a name keeps its old order, behind a tag, if no other reads the same" {
  expect renamed([mill], ["4471_R5_cope_r3", "4471_R5_drag_r3"])
    == "A_4471_R5_cope_r3 B_4471_R5_drag_r3"
}

test "in a mixed folder, the pattern number leads even a name that keeps its old order" {
  expect renamed([mill], ["ball R5 (4471) cope r3.nc", "ball R5 (4471) drag r3.nc", "cap 12"])
    == "A_4471_ball R5_cope r3.nc B_4471_ball R5_drag r3.nc cap 12"
}

test "a name that keeps its old order keeps the bracket that closes a number" {
  expect renamed([mill], ["pump 4471 R5 r3 op (1)", "pump 4471 R5 r3 op (2)", "cap 12"])
    == "cap 12 A_4471_pump_R5 r3 op (1) B_4471_pump_R5 r3 op (2)"
}

test "in a mixed folder, the copied end of a word may go before the pattern number" {
  expect renamed([mill], ["4471_setup11", "4471_setup12", "5300"])
    == "11_4471_setup11 12_4471_setup12 5300"
  expect renamed([Machine { ..mill, columns: 6 }], ["4471_setup11", "4471_setup12", "5300"])
    == "A_4471_setup11 B_4471_setup12 5300"
}

test "any name's tag brings the advice to split a folder, but only a mixed one" {
  shouting = [Machine { ..mill, upper_case: true }]
  warm_ups = [file("WARMUP.nc"), file("warmup.nc")]
  expect advice_for(shouting, warm_ups + [file("4471.nc"), folder("4472")]).suggests_splitting
  expect not advice_for(shouting, warm_ups + [file("4471.nc"), folder("4471")]).suggests_splitting

  tails = ["4471_setup11", "4471_setup12", "5300"].map(name => file(name))
  expect not advice_for(shouting, tails).suggests_splitting
}

test "the tags start again for each pattern, once more would push its number off" {
  var names = List<Text>()
  for number in 4471..4474 {
    for setup in 10..25 { names.push("P{number}_housing_setup{setup}.nc") }
  }

  new_names = renamed([Machine { ..mill, columns: 7 }], names.map(name => name[..])).words().list()
  for at, name in names { expect new_names[at][1..7] == "_{name[..5]}" }
}

test "an order gains nothing by a name that stays, if its look-alike gets no name" {
  machines = [Machine { ..mill, columns: 7 }, Machine { ..mill, columns: 4, extensions: ["nc"] }]
  names = ["4471.nc", "4473_cap_r8.nc", "4473_housing_r9.nc", "4473_housing_r9.tap"]
  advice = advice_for(machines, names.map(name => file(name)))
  expect advice.naming.suggested.values() == ["A_4473_housing_r9.tap"]
  expect advice.unsolved == [1, 2]
}

test "folders don't lose or bury cope and drag either" {
  long = ["4001_pump_housing_cope", "4001_pump_housing_drag"].map(name => folder(name))
  expect advice_for([Machine { ..mill, columns: 40, max_name_length: 18 }], long).naming.suggested
      .values()
    == ["4001_pump_cope", "4001_pump_drag"]

  revised = ["cope_r8", "cope_r9", "drag_r8", "drag_r9"].map(end => folder("4000_valve_{end}"))
  expect advice_for([Machine { ..mill, columns: 12 }], revised).naming.suggested.values()
    == ["cope_r8_4000_valve", "cope_r9_4000_valve", "drag_r8_4000_valve", "drag_r9_4000_valve"]
}

// The remaining tests generate folders, and know each name's parts from how it was made.
type Few = Int where 0 <= it <= 2
type Columns = Int where 4 <= it <= 30
type NameLength = Int where 16 <= it <= 48
type Jobs = List<Job> where it.size <= 12

data Job { pattern: Few, half: Few, pass: Few, revision: Few, date: Few, is_hidden: Bool }

const patterns: List<Text> = ["4471", "4472", ""]
const halves: List<Text> = ["cope", "drag", "core"]
const tool_passes: List<Text> = ["", "rough", "finish"]
const days: List<Text> = ["", "2026-11-02", "2026-12-14"]

fn present(parts: [Text]) -> List<Text> { parts.filter(part => not part.is_empty()) }

fn Job.number(self) -> List<Text> { present([patterns[@pattern]]) }
fn Job.words(self) -> List<Text> { present(["valve", halves[@half], tool_passes[@pass]]) }
fn Job.mark(self) -> List<Text> { ["r{8 + @revision}"] }
fn Job.day(self) -> List<Text> { present([days[@date]]) }
fn Job.parts(self) -> List<Text> { @number() + @words() + @day() + @mark() }

fn Job.name(self) -> Text {
  @parts().join("_") + if @is_hidden { ".tap" } else { ".nc" }
}

fn in_name_order(generated: [Job]) -> List<Job> {
  var jobs = generated.sorted_by(job => job.name())
  jobs.dedup_by(job => job.name())
  jobs
}

fn Job.telling_parts(self, jobs: [Job]) -> List<Text> {
  @parts()
    .filter(part => jobs.any(other => other.pattern == @pattern and not other.parts().has(part)))
}

test "the names for a pattern keep all that tells its files apart, in one order" (
  generated: Jobs,
  columns: [Columns; 2],
  max_name_length: NameLength,
) {
  jobs = in_name_order(generated)
  machines =
    columns.map(width => Machine { ..mill, columns: width, extensions: ["nc"], max_name_length })
  advice = advice_for(machines, jobs.map(job => file(job.name())))

  var precedes = Set<(Int, Text, Text)>()
  for at, name in advice.naming.suggested {
    job = jobs[at]
    parts = name.trim_suffix(".nc").split('_').list()
    telling = job.telling_parts(jobs)
    expect telling.filter(part => not parts.has(part)).is_empty()

    // Every revision has to have the same place, whatever its number.
    in_order = telling
      .sorted_by(part => parts.find_last_where(other => other == part) else panic("it was kept"))
      .map(part => if job.mark().has(part) { "revision" } else { copy part })
    for i, later in in_order {
      for earlier in in_order[..i] {
        expect not precedes.has((job.pattern, later, earlier))
        precedes.add((job.pattern, earlier, later))
      }
    }
  }
}

test "other files that have no room on a screen cost no job its name" (
  generated: Jobs,
  columns: Columns,
  has_long_extension: Bool,
  upper_case: Bool,
) {
  // Each job is there twice, so that it may need a tag. The others have no pattern number.
  jobs = in_name_order(generated.map(job => Job { ..job, pattern: job.pattern % 2 }))
  names = jobs.flat_map(job => [job.name(), job.name().upper_ascii()])
  others = List.filled_by(30, at => {
    start = if has_long_extension { "" } else { ".".repeat(columns) }
    extension = if has_long_extension { "x".repeat(columns - 2) } else { "nc" }
    "{start}cap{"s".repeat(at)}.{extension}"
  })

  machines = [Machine { ..mill, columns, upper_case, extension_style: :kept }]
  [alone, together] = [names, names + others].map(all => {
    advice = advice_for(machines, all.map(name => file(name)))
    advice.unsolved.map(at => advice.naming.entries[at].name).filter(name => names.has(name))
  }) else panic("there are two folders")

  expect together == alone
}

// The name that the ticket gives a job, in a folder of one pattern.
fn Job.reworded(self, jobs: [Job], revision_leads: Bool) -> Text {
  telling = @telling_parts(jobs)
  front = (if revision_leads { @mark() + @words() } else { @words() + @mark() }) + @day()
  back = @number() + @mark() + @words() + @day()
  parts = front.filter(part => telling.has(part)) + back.filter(part => not telling.has(part))
  parts.join("_") + ".nc"
}

test "the words lead if that serves, and otherwise the revision does" (
  generated: Jobs,
  columns: Columns,
) {
  jobs = in_name_order(generated.map(job => Job { ..job, pattern: 0 }))
  machine = Machine { ..mill, columns, extensions: ["nc"] }
  suggested = advice_for([machine], jobs.map(job => file(job.name()))).naming.suggested.values()

  listed = jobs.filter(job => not job.is_hidden)
  troubled = listed.filter(job => {
    row = job.name().first_bytes(columns)
    row.ends_with("r1") or listed.count(other => other.name().first_bytes(columns) == row) > 1
  })

  for revision_leads in [false, true] {
    names = troubled.map(job => job.reworded(jobs, revision_leads))
    serves = names.all(name => {
      row = name.first_bytes(columns)
      not row.ends_with("r1")
        and names.count(other => other.first_bytes(columns) == row) == 1
        and not jobs.any(job => job.name().first_bytes(columns) == row)
    })

    if serves {
      expect suggested.sorted() == names.sorted()
      return
    }

    // A name that has nothing to put first may stay as it is, which this model doesn't work out.
    if troubled.any(job => job.telling_parts(jobs).is_empty()) { return }
  }
}

// The pattern number is the first, second or third part. "R5" is a cutter's radius, which would be
// read as the revision if it came after it.
data Spelling { place: Few, has_radius: Bool, is_folder: Bool }

fn Job.entry(self, spelling: Spelling) -> Entry {
  (words, place) = (@words(), spelling.place)
  radius = present([if spelling.has_radius { "R5" } else { "" }])
  stem = (words[..place] + @number() + words[place..] + radius + @day() + @mark()).join("_")
  if @is_hidden { return file("{stem}.tap") }
  if spelling.is_folder { folder(stem) } else { file("{stem}.nc") }
}

test "in a mixed folder, the pattern number leads, and stays on each screen that showed it" (
  jobs: Jobs,
  spelling: Spelling,
  screens: [(Columns, Few); 2],
) {
  entries = Set.of(jobs.map(job => job.entry(spelling))).keys() + [file("5300.tap")]
  machines = screens.map(((columns, dots)) => {
    Machine { ..mill, columns, cut_mark: ".".repeat(dots), extensions: ["nc"] }
  })

  naming = advice_for(machines, entries).naming
  for at, name in naming.suggested {
    entry = naming.entries[at]
    number = present(patterns).first_where(pattern => entry.name.contains(pattern)) else continue
    (front, rest) = name.cut_text("{number}_")
    expect rest is not none
    for part in front.split('_') {
      is_tag = part.bytes.all(byte => byte is 'A'..='Z')
      expect is_tag or rest?.contains(part) == true
    }

    for machine in machines {
      if name.ends_with(".tap") { continue }
      if machine.label(entry.name, entry.is_folder()).contains(number) {
        expect machine.label(name, entry.is_folder()).contains(number)
      }
    }
  }
}

data Number { code: Few, is_second: Bool, dash: Few, suffix: Few }

// A way to write a pattern number, which makes no difference to what it means.
data Notation { prefix: Few, is_padded: Bool, has_dot: Bool, is_lower: Bool }

const codes: List<Text> = ["", "HX", "AB"]
const prefixes: List<Text> = ["", "P", "PATTERN "]
const suffixes: List<Text> = ["", "A", "Ü"]

fn Number.text(self, notation: Notation) -> Text {
  zero = if notation.is_padded { "0" } else { "" }
  hyphen = if notation.is_lower { "" } else { "-" }
  start = if @code == 0 { prefixes[notation.prefix] } else { codes[@code] + hyphen }
  dash = if @dash == 0 { "" } else { "{if notation.has_dot { "." } else { "-" }}{zero}{@dash}" }
  text = "{start}{zero}{if @is_second { 4472 } else { 4471 }}{dash}{suffixes[@suffix]}"
  if notation.is_lower { unicode.lower(text) } else { text }
}

test "numbers that differ by more than how they're written mix a folder, and stay on its rows" (
  number: Number,
  changes: Number,
  notations: [Notation; 2],
  columns: Columns,
) {
  for other in [
    Number { ..number, code: changes.code },
    Number { ..number, is_second: changes.is_second },
    Number { ..number, dash: changes.dash },
    Number { ..number, suffix: changes.suffix },
  ] {
    texts = [number.text(notations[0]), other.text(notations[1])]
    names = texts.flat_map(text => halves.map(half => "{text}_housing_{half}_r1.nc"))
    entries = Set.of(names).map(name => file(name))
    machine = Machine { ..mill, columns }
    expect Naming.new([machine], entries).is_mixed == (other != number)
    if other == number { continue }

    naming = advice_for([machine], entries).naming
    for at, name in naming.suggested {
      text = naming.entries[at].name.cut('_').0
      expect text.char_count() > columns or machine.label(name, false).contains(text)
    }
  }
}

type Label = rev | revision | ver | version

const unread_issues: List<Text> = ["III", "viii", "final", "Änderung"]

test "however short a name has to be, it keeps rev or the like, and the word after that" (
  label: Label,
  shouts: Bool,
  place: Few,
  max_name_length: NameLength,
  is_folder: Bool,
) {
  word = if shouts { label.name.upper_ascii() } else { copy label.name }
  extension = if is_folder { "" } else { ".nc" }
  for issue in unread_issues {
    for separator in ["_", " ", "-", ". "] {
      var words: List<Text> = ["pump", "housing"]
      words.insert(place, word + separator + issue)
      name = "4001_{words.join("_")}_{"long".repeat(12)}{extension}"
      entry = if is_folder { folder(name) } else { file(name) }
      advice = advice_for([Machine { ..mill, columns: 40, max_name_length }], [entry])

      shortest = "4001_{word}_{issue}{extension}"
      expect advice.unsolved.is_empty() == (shortest.char_count() <= max_name_length)
      expect advice.naming.suggested.values().filter(new => not new.contains("_{word}_{issue}"))
        == []
    }
  }
}

test "a name may lose a word that doesn't come straight after rev" {
  machines = [Machine { ..mill, columns: 40, max_name_length: 14 }]
  expect renamed(machines, ["4001_rev_2_housing"]) == "4001_rev_2"
  expect renamed(machines, ["ver_P4001_housing"]) == "P4001_ver"
  expect renamed(machines, ["4001_reverse_housing"]) == "4001_reverse"
  expect renamed(machines, ["4001_final_pumpRev_final"]) == "4001_Rev_final"
}

const rev_endings: List<Text> = ["b", "ab", "iii", "ised", "erse", "ü"]

test "however short a name has to be, it keeps each word that starts with rev" {
  (place, max_name_length) = (each(0..3), each(16, 22, 28))
  for ending in rev_endings {
    for word in ["rev{ending}", "Rev{ending}", unicode.upper("rev{ending}")] {
      var words: List<Text> = ["pump", "housing"]
      words.insert(place, word)
      name = "4001_{words.join("_")}_{"long".repeat(12)}.nc"
      new_name = renamed([Machine { ..mill, columns: 40, max_name_length }], [name])
      expect (new_name, new_name.contains("_{word}")) == (new_name, true)
    }
  }
}
