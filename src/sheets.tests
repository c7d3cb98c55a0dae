import ./machines { Shop }
import ./samples { caps_mill, file, lines, shop_tree, shop_with }

fn shop_with_sheets(machine: Machine) -> Shop { shop_with([machine], ["pdf", "txt"]) }

const mill_shop = shop_with_sheets(caps_mill)

// Names that differ only in their extensions look different here, so two files may get one stem.
const router_shop =
  shop_with_sheets(Machine { name: "router", columns: 12, extension_style: :kept })

const cope = "4471_housing_cope_r1"
const drag = "4471_housing_drag_r1"
const new_cope = "cope_4471_r1_housing"
const new_drag = "drag_4471_r1_housing"

fn with_pair(others: [Text]) -> Tree { shop_tree(["{cope}.nc", "{drag}.nc"] + others) }

fn left(name: Str) -> Text { "{name}: left, since it can't follow its cutting file" }

// The cope's sheet is left, and all else goes ahead.
fn with_one_left() -> List<Text> {
  [
    "{cope}.nc -> {new_cope}.nc",
    left("{cope}.pdf"),
    "{cope}.txt -> {new_cope}.txt",
    "{drag}.nc -> {new_drag}.nc",
  ]
}

test "a sheet is left if anything has its new name, in any case" {
  sheets: List<Text> = ["{cope}.pdf", "{cope}.txt"]
  other = each("{new_cope}.pdf", "Cope_4471_r1_housing.PDF")
  expect lines(router_shop, with_pair(sheets + [other])) == with_one_left()

  var jobs = with_pair(sheets)
  jobs.rowless[""] = [other]
  expect lines(router_shop, jobs) == with_one_left()
}

test "a sheet that a link needs is left, and one whose cutting file a link needs stays" {
  jobs = with_pair(["{cope}.pdf", "{cope}.txt"])
  expect lines(mill_shop, jobs, linked: ["{cope}.pdf"]) == with_one_left()
  expect lines(mill_shop, jobs, linked: ["{cope}.nc", "{cope}.pdf"])
    == ["{cope}.nc: left, because of a link", "{drag}.nc -> {new_drag}.nc"]
}

test "a sheet that a link needs doesn't stop a split" {
  jobs = shop_tree(["205300-0001_cope.nc", "205300-0001_drag.nc", "6000.nc", "6000.pdf"])
  expect lines(mill_shop, jobs, linked: ["6000.pdf"])[2..]
    == ["6000.nc -> 6000/6000.nc", left("6000.pdf")]
}

test "a folder is no sheet, and has none" {
  expect lines(mill_shop, with_pair(["{cope}.pdf/a.jpg"])) == lines(mill_shop, with_pair([]))
  folders: List<Text> = ["customer_acme_pumps/a.nc", "customer_acme_valves/a.nc"]
  expect lines(mill_shop, shop_tree(folders + ["customer_acme_pumps.pdf"]))
    == lines(mill_shop, shop_tree(folders))
}

test "sheets whose extensions differ only in case both follow, and so may one with none" {
  expect lines(
    shop_with([caps_mill], ["Pdf", ""]),
    with_pair([cope, "{cope}.PDF", "{cope}.pdf"]),
  )[..4] == ["", ".PDF", ".nc", ".pdf"].map(end => "{cope}{end} -> {new_cope}{end}")
}

test "a shared sheet follows cutting files that get one name" {
  jobs = with_pair(["{cope}.pdf", "{cope}.tap", "{drag}.tap"])
  expect lines(router_shop, jobs)[..3]
    == ["nc", "pdf", "tap"].map(end => "{cope}.{end} -> {new_cope}.{end}")
}

test "of two sheets that want one name, the first gets it, unless a link needs that one" {
  other = "4471 housing cope r1"
  jobs = with_pair(["{cope}.pdf", "{other}.pdf", "{other}.tap", "4471 housing drag r1.tap"])
  expect lines(router_shop, jobs).filter(line => line.contains(".pdf"))
    == ["{other}.pdf -> {new_cope}.pdf", left("{cope}.pdf")]
  expect lines(router_shop, jobs, ["{other}.pdf"]).filter(line => line.contains(".pdf"))
    == [left("{other}.pdf"), "{cope}.pdf -> {new_cope}.pdf"]
}

test "a sheet is left if its new name would be too long for the disk" {
  (size, is_left) = each((251, false), (252, true))
  sheet = Placement { entry: file("a.pdf"), name: "x".repeat(size) + ".pdf" }
  follower = Placement { ..sheet, entry: Entry { ..sheet.entry, is_work: false } }
  expect without_free_names([follower], []).has("a.pdf") == is_left
}

const lister = Machine { name: "lister", columns: 12 }
const lister_shop = shop_with_sheets(lister)

test "only a file's own sheet is no look-alike of it" {
  files: List<Text> = ["{new_cope}.nc", "{new_cope}.pdf", "{new_cope}.txt"]
  expect lines(lister_shop, shop_tree(files)) == []

  other = each("{new_cope}.jpg", "{new_cope}_old.pdf")
  expect lines(lister_shop, shop_tree(files + [other]))
    == ["nc", "pdf", "txt"].map(end => "{new_cope}.{end} -> 4471_r1_cope_housing.{end}")
}

test "a file with a sheet stays if renaming its other look-alikes is enough" {
  jobs = shop_tree(["4471_pump_cope.nc", "4471_pump_cope.pdf", "4471_pump_cope copy.nc"])
  expect lines(lister_shop, jobs) == ["4471_pump_cope copy.nc -> copy_4471_pump_cope.nc"]
}

test "a file that stays behind in a split isn't renamed for its sheet" {
  names: List<Text> = ["205300-0001_cope.nc", "205300-0001_drag.nc", "6000.nc"]
  warm_up: List<Text> = ["warm up spindle.nc", "warm up spindle.pdf"]
  expect lines(lister_shop, shop_tree(names + warm_up)) == lines(lister_shop, shop_tree(names))
}

test "a new name still looks like no old one, even its own sheet's" {
  stem = "4471_r1_pump_housing_cope"
  machine = Machine { ..lister, max_name_length: 24 }
  expect lines(shop_with_sheets(machine), shop_tree(["{stem}.nc", "{stem}.pdf"]))
    == ["nc", "pdf"].map(end => "{stem}.{end} -> r1_4471_pump_housing.{end}")
}
