import system
import ./samples { file, mill }

test "a name is cut only if it's wider than the screen" {
  marked = Machine { ..mill, cut_mark: "~" }
  expect mill.label("impeller_cope.nc", false) == "impeller"
  expect marked.label("cover.nc", false) == "cover.nc"
  expect marked.label("covers.nc", false) == "covers.~"
}

test "an extension is kept or dropped, but a folder has none" {
  kept = Machine { ..mill, extension_style: :kept, cut_mark: "~" }
  dropped = Machine { ..mill, extension_style: :dropped }
  expect kept.label("impeller.nc", false) == "impe~.nc"
  expect kept.label("impeller.toolpath", false) == "impelle~"
  expect dropped.label("cap.nc", false) == "cap"
  expect dropped.label("cap.old", true) == "cap.old"
}

test "differences that a screen can't draw are lost" {
  expect Machine { ..mill, upper_case: true }.label("Tür.nc", false) == "TÜR.NC"
  expect Machine { ..mill, ascii_only: true }.label("Tu\u{308}r.nc", false) == "T?r.nc"
  expect mill.label("Tu\u{308}r\u{200b}.nc", false) == "Tür.nc"
  expect mill.label("a\u{a0}b", false) == "a b"
  expect mill.label("housing cope.nc", false) == "housing"
  expect mill.label("鋳型鋳型鋳型.nc", false) == "鋳型鋳型"
  expect mill.label(system.decode_file_name(['a', 0xff, '\n', 0x1b]), false) == "a???"
}

test "a row is never wider than the screen" (name: Text, extra: u8, style: ExtensionStyle) {
  machine = Machine { ..mill, columns: 2 + Int(extra) % 12, cut_mark: "~", extension_style: style }
  expect unicode.display_width(machine.label("{name}.nc", false)) <= machine.columns
}

test "each filter hides what's past its limit, and no more" {
  picky = Machine {
    ..mill,
    extensions: ["nc", ""],
    hide: [".*", "*_OLD*"],
    max_name_length: 10,
    max_file_bytes: 100,
  }

  expect picky.filter(file("gehäuse.NC", 100)) is none
  expect picky.filter(file("O4471")) is none
  expect picky.filter(Entry { name: "pumps.2026", kind: :folder }) is none
  expect picky.filter(file("cap.tap")) == :extension
  expect picky.filter(file(".cap.nc")) == :pattern(".*")
  expect picky.filter(file("cap_old.nc")) == :pattern("*_OLD*")
  expect picky.filter(file("cap.nc", 101)) == :file_size(100)
  expect picky.filter(file("impeller.nc")) == :name_length(10)
}

fn shop_of(machines: Str) -> Shop {
  json.decode_strict<Shop>(`{"cutting_extensions": ["nc"], "machines": [` + machines + "]}")
}

test "a machine needs only a name and a width" {
  expect shop_of(`{"name": "mill", "columns": 8}`).machines == [mill]
}

test "each setting is read by the name that README.md gives it" {
  settings = [
    `"name": "mill", "columns": 8, "cut_mark": "~", "extension_style": "dropped"`,
    `"upper_case": true, "ascii_only": true, "extensions": ["nc"], "hide": [".*"]`,
    `"max_name_length": 32, "max_file_bytes": 20, "max_rows": 3`,
    `"order": "natural", "folders_first": false`,
  ]
  expect shop_of("\{{settings.join(", ")}}").machines[0] == Machine {
    ..mill,
    cut_mark: "~",
    extension_style: :dropped,
    upper_case: true,
    ascii_only: true,
    extensions: ["nc"],
    hide: [".*"],
    max_name_length: 32,
    max_file_bytes: 20,
    max_rows: 3,
    order: :natural,
    folders_first: false,
  }
}

test "a description that makes no sense is refused" {
  machines = each(
    "",
    `{"name": "mill"}`,
    `{"name": " ", "columns": 8}`,
    `{"name": "mill", "columns": 0}`,
    `{"name": "mill", "columns": 8, "max_row": 5}`,
    `{"name": "mill", "columns": 3, "cut_mark": "..."}`,
    `{"name": "mill", "columns": 8, "extensions": [".nc"]}`,
    `{"name": "mill", "columns": 8}, {"name": "mill", "columns": 9}`,
  )

  expect shop_of(machines) fails json.Error { .. }
}

test "a plain character is drawn as any other is" {
  machine = Machine { ..mill, upper_case: each(false, true), ascii_only: each(false, true) }
  for code in 0..128 {
    text = "a{Char(u8(code))}"
    expect machine.draw(text) == machine.draw_any(text)
  }
}
