import ./samples { file, folder, mill, tree_of }

fn names_on(machine: Machine, entries: [Entry]) -> Text {
  jobs = Tree { folders: Map.of_pairs([("", copy entries)]) }
  screens_of(machine, jobs)[0].rows.map(entry => entry.name).join(" ")
}

test "each order" {
  entries = [
    Entry { ..file("r9"), modified: (5, 1) },
    Entry { ..file("R2"), modified: (5, 2) },
    Entry { ..file("r10"), modified: (5, 1) },
    folder("z"),
  ]

  expect names_on(mill, entries) == "z r10 R2 r9"
  expect names_on(Machine { ..mill, folders_first: false }, entries) == "r10 R2 r9 z"
  expect names_on(Machine { ..mill, order: :natural }, entries) == "z R2 r9 r10"
  expect names_on(Machine { ..mill, order: :oldest }, entries) == "z r10 r9 R2"
  expect names_on(Machine { ..mill, order: :newest }, entries) == "z R2 r10 r9"
  expect names_on(Machine { ..mill, order: :disk }, entries) == "z r9 R2 r10"
}

test "sorting ignores case in any alphabet" {
  machine = Machine { ..mill, order: each(:name, :natural) }
  expect names_on(machine, [file("Ящик"), file("арка")]) == "арка Ящик"
}

test "a folder takes a row, and a filtered file doesn't" {
  machine = Machine { ..mill, max_rows: 2, hide: ["a"] }
  expect names_on(machine, [file("a"), file("b"), file("c"), folder("d")]) == "d b"
}

test "everything below a hidden folder is out of reach" {
  screens = screens_of(Machine { ..mill, max_rows: 1 }, tree_of(["a/x.nc", "b/c/y.nc"]))
  expect screens[0].hidden == [Hidden { entry: folder("b"), reason: :past_last_row(1) }]
  expect screens[1] == Screen { folder: "a", rows: [file("x.nc")], hidden: [] }
  expect screens[3].rows.is_empty()
  expect screens[3].hidden == [Hidden { entry: file("y.nc"), reason: :inside("b") }]
}
