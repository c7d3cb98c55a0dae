import ./machines { Machine }
import ./samples { mill, tree_of }
import ./screens { screens_of }

// This machine hides .tap files, and folders whose names start with a dot.
fn verdict(paths: [Str]) -> Text {
  machine = Machine { ..mill, extensions: ["nc"], hide: [".*"] }
  found = find_hidden("mill", screens_of(machine, tree_of(paths)))
  found.map(risk => "{risk.danger.name} {risk.paths[0]}").join("; ")
}

test "revision nine shows where ten is hidden" {
  expect verdict(["4471_r8.nc", "4471_r9.nc", "4471_r7.nc", "4471_r10.tap"])
    == "old_revision 4471_r9.nc"
  expect verdict(["4471.nc", "4471_r1.tap"]) == "old_revision 4471.nc"
  expect verdict(["cope_r9.nc", "cope_r10.tap"]) == "old_revision cope_r9.nc"
}

test "a padded or date-like revision counts, though the name has no pattern number" {
  folder = each("", "4471/")
  (earlier, later) = each(("r009", "r010"), ("V0009", "V0010"), ("v20260301", "v20260302"))
  expect verdict(["{folder}cope_{earlier}.nc", "{folder}cope_{later}.tap"])
    == "old_revision {folder}cope_{earlier}.nc"
}

test "a pattern number that starts with R doesn't hide the revision" {
  expect verdict(["R4471_cope_v9.nc", "R4471_cope_v10.tap"]) == "old_revision R4471_cope_v9.nc"
  expect verdict(["cope_r9_R4471.nc", "cope_r10_R4471.tap"]) == "old_revision cope_r9_R4471.nc"
  expect verdict(["R4472_v010.nc", "R4471_v010.tap"]) == "invisible_job R4471_v010.tap"
}

test "a later revision leaves a doubt, though another word is read as the revision" {
  (shown, hidden) = each(
    ("4471/rev9/cope_v2", "4471/rev10/cope_v1"),
    ("4471/rev9/cope_R5", "4471/rev10/cope_R5"),
    ("4471_r9_R5", "4471_r10_R5"),
    ("4471_rev2_v9", "4471_rev2_v10"),
    ("cope_r99", "cope_r100"),
    ("4471/cope_r100", "4471/cope_r101"),
  )
  expect verdict(["{shown}.nc", "{hidden}.tap"]) == "maybe_old_revision {shown}.nc"
}

// Two folders and two words of the file's name may each have a mark.
fn marked_path(pattern: Str, markers: [Str], numbers: [Int]) -> Text {
  words =
    List.filled_by(4, at => if markers[at].is_empty() { "" } else { "{markers[at]}{numbers[at]}" })
  "{pattern}pump_{words[0]}/cut_{words[1]}/cope_{words[2]}_{words[3]}"
}

test "whichever mark in a path goes up, the file that shows in its place is named as old" {
  pattern = each("", "4471_")
  markers = List.filled_by(4, _ => each("", "rev", "r", "v"))
  for at, marker in markers {
    if marker.is_empty() { continue }
    for (earlier, later) in [(9, 10), (99, 100), (100, 101)] {
      for restart in [5, 1] {  // The marks that follow may start again.
        (outer, inner) = (List.filled(at, 5), 3 - at)
        shown = marked_path(pattern, markers, outer + [earlier] + List.filled(inner, 5))
        hidden = marked_path(pattern, markers, outer + [later] + List.filled(inner, restart))
        found = verdict(["{shown}.nc", "{hidden}.tap"]).trim_prefix("maybe_")
        expect (hidden, found) == (hidden, "old_revision {shown}.nc")
      }
    }
  }
}

test "a hidden file is a spare if the same or a later revision shows" {
  expect verdict(["4471_r8.nc", "4471_r10.nc", "4471_r9.tap"]) == "hidden_spare 4471_r10.nc"
  expect verdict(["4471_r10.nc", "4471_r10.tap"]) == "hidden_spare 4471_r10.nc"
  expect verdict(["old/4471_r9.nc", "4471_r10.nc", ".backup/4471_r10.nc"])
    == "hidden_spare 4471_r10.nc"
}

test "a job with nothing in its place is invisible" {
  expect verdict(["5000_r9.nc", "4471_r10.tap"]) == "invisible_job 4471_r10.tap"
  expect verdict(["4471_cope_r9.nc", "4471_drag_r9.tap"]) == "invisible_job 4471_drag_r9.tap"
}

test "revisions are matched across folders, but a folder's own come first" {
  expect verdict(["a/4471_r9.nc", ".new/4471_r10.nc"]) == "old_revision a/4471_r9.nc"
  expect verdict(["a/4471_r9.nc", "a/4471_r10.tap", "b/4471_r10.nc"]) == "old_revision a/4471_r9.nc"
}

test "an up-to-date drag doesn't excuse an old cope" {
  expect verdict(["4471_cope_r9.nc", "4471_drag_r10.nc", "4471_cope_r10.tap"])
    == "old_revision 4471_cope_r9.nc"
}

test "other words, or a letter against a number, leave a doubt" {
  expect verdict(["4471_r9.nc", "4471_fixed_r10.tap"]) == "maybe_old_revision 4471_r9.nc"
  expect verdict(["4471_r9.nc", "4471_revA.tap"]) == "maybe_old_revision 4471_r9.nc"
}

test "a folder's name can give the pattern number or the revision" {
  expect verdict(["4471/rev9/cope.nc", "4471/rev10/cope.tap"]) == "old_revision 4471/rev9/cope.nc"
}

test "the same name in another job's folder is another job" {
  name = each("cope", "10", "op100")
  expect verdict(["4471/{name}.nc", "5000/{name}.tap"]) == "invisible_job 5000/{name}.tap"
  expect verdict(["pump/cope.nc", "valve/cope.tap"]) == "invisible_job valve/cope.tap"
}

test "a setup's folder doesn't make one job of two patterns" {
  rest = each("setup 1/op100", "op100/op100")
  expect verdict(["4471/{rest}.nc", "5000/{rest}.tap"]) == "invisible_job 5000/{rest}.tap"
}

const steps: List<Text> = ["", "rough/", "setup 1/", "10/", "op100/", "O1000/"]

test "whatever steps lie below a pattern's folder, its files are its own, and revisions count" {
  for outer in steps {
    for inner in steps {
      for name in ["cut", "10", "op100", "O1000"] {
        rest = "{outer}{inner}{name}"
        expect verdict(["4471/{rest}_r9.nc", "5000/{rest}_r9.tap"])
          == "invisible_job 5000/{rest}_r9.tap"
        expect verdict(["P4471/{rest}_r9.nc", "4471/{rest}_r10.tap"])
          == "old_revision P4471/{rest}_r9.nc"
      }
    }
  }
}

test "a year, a short number or a word further out doesn't part a job that has its own number" {
  (shown, hidden) = each(
    ("2026/4471", "2027/4471"),
    ("01 old/4471", "02 new/4471"),
    ("88120", "88120/new"),
    ("4471 1200x800", "4471"),
  )
  expect verdict(["{shown}/4471_r9.nc", "{hidden}/4471_r10.tap"])
    == "old_revision {shown}/4471_r9.nc"
}

test "a prefix on a folder's pattern number doesn't make another job" {
  expect verdict(["P4471/op100_r9.nc", "4471/op100_r10.tap"]) == "old_revision P4471/op100_r9.nc"
  expect verdict(["P20260301/op100.nc", "P20260302/op100.tap"])
    == "invisible_job P20260302/op100.tap"
}

const date_forms: List<Text> = [
  "", "2026-11-02", "2027.1.8", "14.12.2026", "3-1-2025", "20261130", "2026-11-02T1030",
  "2026-11-02b",
]

// Puts the date before the part at this position, or at the end.
fn dated(parts: Str, at: Int, date: Str, separator: Str) -> Text {
  var all: List<Text> = parts.words().map(part => copy part)
  if not date.is_empty() { all.insert(at, date) }
  all.join(separator)
}

test "an old revision is found whatever dates the names have, and wherever they are" {
  shape = each("4471 cope @", "@ cope op10 HX-4471-02", "P12 LH @", "4471 pattern @", "cap op10 @")
  (earlier, later) = each(("r9", "r10"), ("revA", "revB"), ("v2.9", "v2.10"))
  separator = each("_", " ", "-", ".")
  for at in 0..=shape.words().count() {
    for shown_date in date_forms {
      for hidden_date in date_forms {
        shown = dated(shape.replace("@", earlier), at, shown_date, separator)
        hidden = dated(shape.replace("@", later), at, hidden_date, separator)
        expect (hidden, verdict(["{shown}.nc", "{hidden}.tap"]))
          == (hidden, "old_revision {shown}.nc")
      }
    }
  }
}

type Hour = Int where 0 <= it <= 23
type Sixtieth = Int where 0 <= it <= 59

table Joiner | text: Str {
  underscore | "_"
  hyphen     | "-"
  letter     | "T"
  space      | " "
}

data Time { joiner: Joiner, hour: Hour, minute: Sixtieth, second: Sixtieth?, has_hyphens: Bool }

fn Time.fields(self) -> List<Text> {
  [some(Int(@hour)), @minute, @second].filter_map(field => field?.zero_pad(2))
}

fn Time.text(self) -> Text {
  @joiner.text + @fields().join(if @has_hyphens { "-" } else { "" })
}

const days: List<Text> = ["20261102", "2027.1.8", "2026-11-02b", "14.12.2026", "3-1-2025"]

test "a time never conceals an old revision, if its date follows the pattern number" (
  times: [Time; 2],
) {
  for (shown, hidden, danger) in [
    ("4471_r9_@", "4471_r10_@", "old_revision"),
    ("cope 471 @ revA", "cope 471 @ revB", "old_revision"),
    ("r9-HX-4471-02-cope-@-LH", "r10-HX-4471-02-cope-@-LH", "old_revision"),
    ("12_cope@finish.v2.9", "12_cope@finish.v2.10", "old_revision"),
    ("R4471_v9_@", "R4471_v10_@", "old_revision"),
    ("HX-20260301_r9_(@)", "HX-20260301_r10_(@)", "old_revision"),
    ("4471_r9_R5_@", "4471_r10_R5_@", "maybe_old_revision"),
    ("cope_r100_@", "cope_r101_@", "maybe_old_revision"),
  ] {
    for day in days {
      later = hidden.replace("@", day + times[0].text())
      for earlier in [shown.replace("@", day), shown.replace("@", day + times[1].text())] {
        if earlier.contains("bfinish") { continue }  // With no time between, the b is the word's.
        expect (later, verdict(["{earlier}.nc", "{later}.tap"])) == (later, "{danger} {earlier}.nc")
      }
    }
  }
}

test "the same revision is a spare just if its time is the same, however that's written" (
  time: Time,
  other: Time,
) {
  respelled = Time { ..time, joiner: other.joiner, has_hyphens: other.has_hyphens }
  (shown, hidden) = ("4471_r9_2026-11-02{time.text()}.nc", "4471_r9_20261102")
  expect verdict([shown, "{hidden}{respelled.text()}.tap"]) == "hidden_spare {shown}"
  expect verdict([shown, "{hidden}.tap"]) == "maybe_old_revision {shown}"
  if other.fields() != time.fields() {
    expect verdict([shown, "{hidden}{other.text()}.tap"]) == "maybe_old_revision {shown}"
  }
}

test "with the same revision or none, another date or a missing one leaves a doubt" {
  revision = each("", "_r9", "_revB")
  (shown, hidden) = each(("_2026-12-14", "_2026-11-02"), ("", "_20261102"), ("_2.11.2026", ""))
  expect verdict(["4471{revision}{shown}.nc", "4471{revision}{hidden}.tap"])
    == "maybe_old_revision 4471{revision}{shown}.nc"
}

test "a dated file is a spare if a later revision shows, or its own with the same date" {
  hidden = "4471_r9_2026-12-04.tap"
  expect verdict(["4471_r9_2026-11-02.nc", "4471_r10_2025-01-01.nc", hidden])
    == "hidden_spare 4471_r10_2025-01-01.nc"

  same = "4471_r9_{each("2026-12-04", "2026.12.4", "20261204")}.nc"
  expect verdict(["4471_r9_2026-11-02.nc", same, hidden]) == "hidden_spare {same}"
}

test "the same date is no excuse on an older revision, or in another folder" {
  other = each("a/4471_r8_2026-12-14.nc", "b/4471_r9_2026-12-14.nc")
  expect verdict(["a/4471_r9.nc", "a/4471_r9_2026-12-14.tap", other])
    == "maybe_old_revision a/4471_r9.nc"
}

test "a folder's date doesn't make another job" {
  expect verdict(["pump 20261102/cope_r9.nc", "pump 20261214/cope_r10.tap"])
    == "old_revision pump 20261102/cope_r9.nc"
  expect verdict(["20261102/cope.nc", "20261214/cope.tap"]) == "maybe_old_revision 20261102/cope.nc"
  expect verdict(["20261102/cope_1.1.2026.nc", "20261214/cope_1.1.2026.tap"])
    == "hidden_spare 20261102/cope_1.1.2026.nc"
}

// Folders' names, and the words that they have.
table Shelf | text: Str          | words: Str {
  cope      | "cope"             | "cope"
  shouted   | "COPE"             | "cope"
  longer    | "copes"            | "copes"
  drag      | "drag"             | "drag"
  both      | "Drag-cope"        | "drag cope"
  pump      | "P4471 pump"       | "pump"
  numbered  | "4471"             | ""
  revised   | "rev2"             | ""
  dated     | "2026-11-02"       | ""
  accented  | "GEHÄUSE 20261214" | "gehäuse"
}

type Shelves = List<Shelf> where it.size <= 3

data Filed { shelves: Shelves, is_later: Bool }

fn Filed.path(self, extension: Str) -> Text {
  folders = @shelves.map(shelf => "{shelf.text}/").join("")
  "{folders}4471_gehäuse_r{if @is_later { 10 } else { 9 }}.{extension}"
}

fn Filed.folder_words(self) -> List<Text> {
  @shelves.flat_map(shelf => shelf.words.words().map(word => copy word))
}

test "a hidden file is never a spare of one whose folders have a word that its path lacks" (
  shown: [Filed; 3],
  hidden: Filed,
) {
  paths = shown.map(other => other.path("nc")) + [hidden.path("tap")]
  found = verdict(paths.map(path => path[..]))
  own_words = hidden.folder_words() + ["gehäuse"]
  for other in shown {
    if other.folder_words().all(word => own_words.has(word)) {
      expect not found.starts_with("invisible_job")
    } else {
      expect found != "hidden_spare {other.path("nc")}"
    }
  }
}

test "a file that isn't near excuses no near one, by its revision, its folder's or its date" {
  expect verdict(["4471_r9.nc", "drag/4471_r11.nc", "cope/4471_r10.tap"])
    == "old_revision 4471_r9.nc"
  expect verdict(["cope/rev9/4471_v2.nc", "drag/rev10/4471_v2.nc", "cope/rev10/4471_v1.tap"])
    == "maybe_old_revision cope/rev9/4471_v2.nc"
  expect verdict(["cope/20261102/4471.nc", "drag/20261214/4471.nc", "cope/20261214/4471.tap"])
    == "maybe_old_revision cope/20261102/4471.nc"
}

test "a file that isn't near raises a doubt only if no near one shows" {
  (far, hidden) = ("drag/rev10/4471_v1.nc", "cope/rev10/old/4471_v2.tap")
  expect verdict(["cope/rev10/4471.nc", far, hidden]) == "hidden_spare cope/rev10/4471.nc"
  expect verdict(["drag/rev9/4471_v3.nc", hidden]) == "maybe_old_revision drag/rev9/4471_v3.nc"
}

test "of the near files, the latest is named, and of equals the first" {
  shown = ["4471_r8.nc", "b/4471_r9.nc", "a/4471_r9.nc"]
  expect verdict(shown + ["a/b/4471_r10.tap"]) == "old_revision b/4471_r9.nc"
  expect verdict(shown + ["a/b/4471_r7.tap"]) == "hidden_spare b/4471_r9.nc"
}

test "a name with no date takes its closest dated folder's" {
  hidden = "20250101/20261214/4471/new/4471.tap"
  expect verdict(["4471_2026-12-14.nc", hidden]) == "hidden_spare 4471_2026-12-14.nc"

  shown = each("4471.nc", "20250101/4471.nc", "20261214/4471_20250101.nc")
  expect verdict([shown, hidden]) == "maybe_old_revision {shown}"
}

type Word = cope | drag | fixed
type Words = List<Word> where it.size <= 3
type Issue = Int where 8 <= it <= 11

data Cut { words: Words, issue: Issue, is_dated: Bool, shouts: Bool }

fn Cut.name(self, extension: Str) -> Text {
  words = @words.map(word => "_{word.name}").join("")
  date = if @is_dated { "_2026-11-{@issue}" } else { "" }
  "4471{if @shouts { words.upper_ascii() } else { words }}_r{@issue}{date}.{extension}"
}

fn Cut.sorted_words(self) -> List<Word> { @words.sorted_by(word => Int(word)) }

test "a file with a word that the hidden one lacks counts only if all of the pattern's have one" (
  generated: [Cut; 4],
  hidden: Cut,
) {
  shown = generated.filter(cut => cut.sorted_words() != hidden.sorted_words())
  names = shown.map(cut => cut.name("nc")) + [hidden.name("tap")]
  found = verdict(names.map(name => name[..]))

  closest = shown.filter(cut => cut.words.all(word => hidden.words.has(word)))
  counted = if closest.is_empty() { shown } else { closest }
  if counted.map(cut => cut.issue).max() is some(latest) and latest < hidden.issue {
    expect counted.any(
      cut => cut.issue == latest and found == "maybe_old_revision {cut.name("nc")}"
    )
  } else {
    expect found == "invisible_job {hidden.name("tap")}"
  }
}

// What a name starts with, and the word that's left of it once any tag is left out.
table Start | text: Str | word: Str {
  bare      | ""        | ""
  one       | "N_"      | ""
  other     | "X_"      | ""
  two       | "BA_"     | ""
  three     | "ZZZ_"    | ""
  marked    | "_._C_"   | ""
  four      | "ABCD_"   | "abcd"
  small     | "n_"      | "n"
  spaced    | "N "      | "n"
  accented  | "Ä_"      | "ä"
  twice     | "D_E_"    | "e"
}

data Tagged { start: Start, cut: Cut }

fn Tagged.name(self, extension: Str) -> Text { @start.text + @cut.name(extension) }

fn Tagged.words(self) -> List<Text> {
  words = @cut.words.map(word => copy word.name) + [copy @start.word]
  words.filter(word => not word.is_empty()).sorted()
}

test "without its tag, an invisible job may be a doubt, and no other verdict changes" (
  shown: [Tagged; 4],
  cut: Cut,
) {
  for start in Start.all {
    hidden = Tagged { start, cut }
    names = shown.map(other => other.name("nc")) + [hidden.name("tap")]
    found = verdict(names.map(name => name[..]))

    // Small letters are the same words, and are never left out.
    lowered = names.map(name => name.lower_ascii())
    with_tags = verdict(lowered.map(name => name[..]))

    same = shown.filter(other => other.words() == hidden.words())
    fewer = shown.filter(other => other.words().all(word => hidden.words().has(word)))
    counted = if same.is_empty() { fewer } else { same }
    if with_tags.starts_with("invisible_job")
        and counted.map(other => other.cut.issue).max() is some(latest)
        and latest < cut.issue {
      expect found.cut(' ').0 == "maybe_old_revision"
      expect counted.any(
        other => other.cut.issue == latest and found.cut(' ').1 == other.name("nc")
      )
    } else {
      expect found.lower_ascii() == with_tags
    }
  }
}

const tagged_drag = "a/C_4040_r4_drag.nc"
const tagged_cope = "a/B_4040_r4_cope.tap"

test "tags are left out only in a file's own folder, for a pattern, if none of its job shows" {
  expect verdict(["A_4040_r2_cope.nc", tagged_drag, tagged_cope]) == "invisible_job {tagged_cope}"
  expect verdict(["A_r2_cope.nc", "B_r4_cope.tap"]) == "invisible_job B_r4_cope.tap"
  expect verdict(["a/A_4040_r2_cope.nc", tagged_drag, tagged_cope, "far/B_4040_r4_cope.nc"])
    == "invisible_job {tagged_cope}"
}

test "a name with a tag still takes its folder's pattern number" {
  expect verdict(["4040 cap/A_r2_cope.nc", "4040 cap/C_r4_drag.nc", "4040 cap/B_r4_cope.tap"])
    == "maybe_old_revision 4040 cap/A_r2_cope.nc"
}

test "capitals that are part of a revision aren't left out" {
  expect verdict(["a/REV_4_4040_cope.nc", "a/A_4040_r2_cope.nc", tagged_cope])
    == "invisible_job {tagged_cope}"
  expect verdict(["a/A_4040_r2_cope.nc", tagged_drag, "a/REV_4_4040_cope.tap"])
    == "maybe_old_revision a/A_4040_r2_cope.nc"
}
