import ./samples { file, folder, mill }

fn groups_among(rows: [Entry]) -> List<Group> {
  find_groups(mill, Screen { folder: "", rows, hidden: [] }, Tree {})
}

test "files are read only if their sizes match" {
  expect groups_among([file("impeller_b"), file("impeller_a"), file("cap")])[0].files_to_read()
    == ["impeller_a", "impeller_b"]
  expect groups_among([file("impeller_a", 1), file("impeller_b", 2)])[0].files_to_read().is_empty()
}

test "a folder doesn't look like a file" {
  expect groups_among([file("impeller_a"), folder("impeller_b")]).is_empty()
}

test "other files matter only if they look like a cutting file" {
  sheets = [
    Entry { ..file("impeller.pdf"), is_work: false },
    Entry { ..file("impeller.txt"), is_work: false },
  ]
  expect groups_among(sheets).is_empty()
  expect groups_among([sheets[0], file("impeller.nc")]).size == 1
}
