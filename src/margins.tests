import ./layouts { lay_out }
import ./samples { shop_tree }

// It lists .pdf, but not .txt.
const mill = Machine { name: "mill", columns: 12, extensions: ["nc", "pdf"] }

// The sheets that are left. All other changes have to be those that are made without sheets.
fn left(machines: [Machine], paths: [Text]) -> List<Text> {
  jobs = shop_tree(paths)
  plain = lay_out(machines, jobs, Set(), true)
  expect plain.all((_, layout) => layout.is_complete())

  var stranded = List<Text>()
  for folder, layout in lay_out(machines, jobs, Set(), true, ["pdf", "txt"]) {
    before = plain.get(folder) else panic("the same folders have layouts")
    for at, placed in layout.placements {
      if placed.entry.is_work { expect placed == before.placements[at] }
      if placed.setback == :stranded { stranded.push(join(folder, placed.entry.name)) }
    }
  }

  stranded
}

fn with_ends(stems: [Text], ends: [Text]) -> List<Text> {
  stems.flat_map(stem => ends.map(end => "{stem}.{end}"))
}

// The new names start with "cope" and "drag", so they sort ahead of "sprue".
const pair: List<Text> = ["warm_housing_cope", "warm_housing_drag"]

test "just enough sheets are left to keep a cutting file on its screen, the last ones first" {
  (max_rows, stems) = each((3, pair[..]), (4, pair[1..]), (5, pair[..0]))
  paths = with_ends(pair, ["nc", "pdf", "txt"]) + ["sprue.nc"]
  expect left([Machine { ..mill, max_rows }], paths) == with_ends(stems, ["pdf"])
}

test "sheets may push off what isn't a cutting file, or a folder that shows none" {
  paths = with_ends(pair, ["nc", "pdf"]) + [each("sprue.pdf", "sprue/a.tap")]
  expect left([Machine { ..mill, max_rows: 3, folders_first: false }], paths) == []
}

test "sheets mustn't push off a folder that shows a cutting file" {
  paths = with_ends(pair, ["nc", "pdf"]) + ["sprue/a.nc"]
  expect left([Machine { ..mill, max_rows: 4, folders_first: false }], paths)
    == ["warm_housing_drag.pdf"]
}

test "every machine's screen counts, unless it hides the folder" {
  paths = (with_ends(pair, ["nc", "pdf"]) + ["sprue.nc"]).map(name => "bay/{name}")
  saw = Machine { ..mill, name: "saw", max_rows: 4 }
  expect left([mill, saw], paths) == ["bay/warm_housing_drag.pdf"]
  expect left([mill, Machine { ..saw, hide: ["bay"] }], paths) == []
}

test "where the order can't be foreseen, a shorter name mustn't overfill the screen" {
  paths = with_ends(pair.map(stem => "{stem}_rough"), ["nc", "pdf"]) + ["sprue/a.nc"]
  (max_rows, count) = each((3, 2), (4, 1), (5, 0))
  expect left([Machine { ..mill, max_name_length: 21, order: :disk, max_rows }], paths).size
    == count
}
