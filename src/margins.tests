import ./layouts { lay_out }
import ./samples { nc_mill, shop_tree, shop_with }

// It lists .pdf, but not .txt.
const pdf_mill = Machine { ..nc_mill, extensions: ["nc", "pdf"] }

// The sheets that are left. All other changes have to be those that are made without sheets.
fn left(machines: [Machine], paths: [Text]) -> List<Text> {
  jobs = shop_tree(paths)
  plain = lay_out(shop_with(machines), jobs, Set(), may_split: true)
  expect plain.all((_, layout) => layout.is_complete())

  var stranded = List<Text>()
  for folder, layout in lay_out(shop_with(machines, ["pdf", "txt"]), jobs, Set(), may_split: true) {
    before = plain.get(folder) else panic("the same folders have layouts")
    for at, placed in layout.placements {
      if placed.entry.is_work { expect placed == before.placements[at] }
      if placed.setback == :stranded { stranded.push(join(folder, placed.entry.name)) }
    }
  }

  stranded
}

fn with_ends(stems: [Text], ends: [Text]) -> List<Text> {
  stems.flat_map(stem => ends.map(end => "{stem}.{end}"))
}

// The new names start with "cope" and "drag", so they sort ahead of "sprue".
const pair: List<Text> = ["warm_housing_cope", "warm_housing_drag"]

test "just enough sheets are left to keep a cutting file on its screen, the last ones first" {
  (max_rows, stems) = each((3, pair[..]), (4, pair[1..]), (5, pair[..0]))
  paths = with_ends(pair, ["nc", "pdf", "txt"]) + ["sprue.nc"]
  expect left([Machine { ..pdf_mill, max_rows }], paths) == with_ends(stems, ["pdf"])
}

test "sheets may push off what isn't a cutting file, or a folder that shows none" {
  paths = with_ends(pair, ["nc", "pdf"]) + [each("sprue.pdf", "sprue/a.tap")]
  expect left([Machine { ..pdf_mill, max_rows: 3, folders_first: false }], paths) == []
}

test "sheets mustn't push off a folder that shows a cutting file" {
  paths = with_ends(pair, ["nc", "pdf"]) + ["sprue/a.nc"]
  expect left([Machine { ..pdf_mill, max_rows: 4, folders_first: false }], paths)
    == ["warm_housing_drag.pdf"]
}

test "every machine's screen counts, unless it hides the folder" {
  paths = (with_ends(pair, ["nc", "pdf"]) + ["sprue.nc"]).map(name => "bay/{name}")
  lathe = Machine { ..pdf_mill, name: "lathe", max_rows: 4 }
  expect left([pdf_mill, lathe], paths) == ["bay/warm_housing_drag.pdf"]
  expect left([pdf_mill, Machine { ..lathe, hide: ["bay"] }], paths) == []
}

test "where the order can't be foreseen, a shorter name mustn't overfill the screen" {
  paths = with_ends(pair.map(stem => "{stem}_rough"), ["nc", "pdf"]) + ["sprue/a.nc"]
  (max_rows, count) = each((3, 2), (4, 1), (5, 0))
  expect left([Machine { ..pdf_mill, max_name_length: 21, order: :disk, max_rows }], paths).size
    == count
}

// The new names start with "cope" and "drag", so they sort behind "b_r9".
const early_pair: List<Text> = ["a_wide_housing_cope", "a_wide_housing_drag"]

// The mill lists these files' sheets, and the saw has them renamed.
fn with_early_sheets(others: [Text]) -> List<Text> {
  with_ends(early_pair, ["tap", "pdf"]) + others
}

const saw = Machine { name: "saw", columns: 12, extensions: ["tap"] }

test "sheets may make room for a hidden file, but not for an old revision" {
  (max_rows, latest, stems) = each(
    (2, "b_r8.tap", pair[..0]),
    (2, "b_r10.tap", early_pair[..]),
    (1, "b_r10.tap", early_pair[1..]),
  )
  expect left([saw, Machine { ..pdf_mill, max_rows }], with_early_sheets(["b_r9.nc", latest]))
    == with_ends(stems, ["pdf"])
}

test "nor for a folder that has one, whose own sheets still follow" {
  inner = with_ends(pair, ["tap", "pdf"]) + ["5120_r9.nc", "5120_r10.tap"]
  machine = Machine { ..pdf_mill, max_rows: 1, folders_first: false }
  expect left([saw, machine], with_early_sheets(inner.map(name => "b/{name}")))
    == ["a_wide_housing_drag.pdf"]
}

test "sheets mustn't push off the latest revision, if an old one comes on, but may push off others" {
  names = with_ends(pair, ["tap", "pdf"]) + ["5120_r9.nc", "rev10_5120.nc", "sprue.nc"]
  paths = names.map(name => "acme_pumps_and_valves_limited/{name}")
  expect left([saw, Machine { ..pdf_mill, max_rows: 3, max_name_length: 24 }], paths)
    == ["acme_pumps_and_valves_limited/warm_housing_drag.pdf"]
}
