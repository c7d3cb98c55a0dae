import ./samples { file, folder, tree_of }

const unexamined = Contents { parts: none, digests: none }

fn unread(size: Int) -> Contents {
  Contents { parts: [Part { suffix: "", size }], digests: none }
}

fn holding(byte: u8) -> Contents { Contents { ..unread(1), digests: [[byte; 32]] } }

test "rows differ by their sizes or by their bytes" {
  expect compare([holding(1), holding(1)]) == :identical
  expect compare([holding(1), holding(1), holding(2)]) == :different
  expect compare([unread(1), unread(2)]) == :different
}

test "a row that can't be read leaves the question open, unless two others settle it" {
  expect compare([holding(1), holding(1), unread(1)]) == :unknown
  expect compare([unexamined, unexamined]) == :unknown
  expect compare([unexamined, holding(1), holding(2)]) == :different
}

test "a folder stands for the cutting files below it" {
  var jobs = tree_of(["a/z.nc", "a/b/y.nc"])
  jobs.folders.get_or_insert("a", []).push(Entry { ..file("sheet.pdf"), is_work: false })
  expect (try parts_of(jobs, "a", folder("a"))).map(part => part.suffix) == ["/b/y.nc", "/z.nc"]

  _ = jobs.folders.swap_remove("a/b")
  expect parts_of(jobs, "a", folder("a")) is none
}
