import file_details
import system { FakeDisk }
import ./samples { mill }
import ./survey { find_risks }

with Fs, Disk, FileInfo, FileControl = FakeDisk.new()

fn write_files(paths: [Str]) {
  for path in paths { Fs.files["jobs/{path}"] = copy "G0".bytes }
}

fn entry_of(found: Tree, folder: Str, name: Str) -> Entry? {
  (try found.folders.get(folder)).first_where(entry => entry.name == name)
}

test "cutting files, and the folders that lead to them, are work" {
  write_files(["pumps/old/cope.NC", "pumps/sheet.pdf", "photos/2026/cope.jpg"])
  found = read_tree("jobs", ["nc"])
  expect found.folders.keys() == ["", "photos", "photos/2026", "pumps", "pumps/old"]
  expect entry_of(found, "pumps/old", "cope.NC")?.kind == :file(2)
  expect entry_of(found, "", "pumps")?.is_work == true
  expect entry_of(found, "", "photos")?.is_work == false
  expect entry_of(found, "pumps", "sheet.pdf")?.is_work == false
  expect found.gaps.is_empty()
}

test "names keep the disk's order, which on this disk is newest first" {
  io.make_folders("jobs")
  for name in ["b", "c", "a"] { io.save("jobs/{name}", "") }
  entries = try read_tree("jobs", ["nc"]).folders.get("")
  expect entries.map(entry => entry.name) == ["a", "c", "b"]
}

test "a folder that can't be listed is a gap, and may hold work" {
  write_files(["locked/cope.nc", "open/drag.nc"])
  file_details.chmod("jobs/locked", 0)
  found = read_tree("jobs", ["nc"])
  expect found.folders.keys() == ["", "open"]
  expect found.gaps == [io.Error { path: "locked", reason: :denied }]
  expect entry_of(found, "", "locked")?.is_work == true
}

test "links are followed inside the tree, and are gaps otherwise" {
  write_files(["pumps/cope.nc"])
  io.save("secret", "")
  file_details.make_symlink("pumps/cope.nc", "jobs/today.nc")
  file_details.make_symlink("..", "jobs/pumps/loop")
  file_details.make_symlink("../secret", "jobs/outside.nc")
  file_details.make_symlink("gone", "jobs/broken.nc")
  file_details.make_pipe("jobs/pipe.nc", 0o600)

  found = read_tree("jobs", ["nc"])
  expect entry_of(found, "", "today.nc")?.kind == :file(2)
  expect entry_of(found, "pumps", "loop")?.kind == :folder_link
  expect entry_of(found, "", "outside.nc")?.kind == :unknown
  expect entry_of(found, "", "pipe.nc") is none
  expect found.rowless.get("") == ["pipe.nc"]
  expect found.gaps.map(gap => gap.path).sorted() == ["broken.nc", "outside.nc"]
}

test "a missing tree is a failure, and not an empty survey" {
  expect read_tree("jobs", ["nc"]) fails io.Error { reason: :missing, .. }
}

test "a file that can't be read gets a gap, and the rest are still read" {
  write_files(["locked.nc", "cope.nc"])
  file_details.chmod("jobs/locked.nc", 0)
  var gaps = List<io.Error>()
  digests = read_digests("jobs", ["locked.nc", "gone.nc", "cope.nc"], edit gaps)
  expect digests == Map.of_pairs([("cope.nc", sha256.sha256("G0"))])
  expect gaps == [
    io.Error { path: "locked.nc", reason: :denied },
    io.Error { path: "gone.nc", reason: :missing },
  ]
}

type Gap = link_outside | broken_link | locked_folder | unsearchable_folder

test "folders are never called identical if either has a gap, of any kind, name or depth" {
  write_files(["impeller_a/cope.nc", "impeller_b/cope.nc"])
  io.make_folders("elsewhere")
  parent = "jobs/impeller_{each("a", "b")}{each("", "/old", "/old/2026")}"
  io.make_folders(system.any_path(parent))
  path = system.any_path("{parent}/{each("more", "more.nc", "more.old")}")
  match each(Gap.all) {
    :link_outside => file_details.make_symlink("/elsewhere", path)
    :broken_link => file_details.make_symlink("gone", path)
    :locked_folder => {
      io.make_folders(path)
      file_details.chmod(path, 0)
    }
    :unsearchable_folder => {
      io.make_folders("{path}/inner")
      file_details.chmod(path, 0o400)
    }
  }

  found = read_tree("jobs", ["nc"])
  var gaps = copy found.gaps
  ranking = find_risks([mill], found, paths => read_digests("jobs", paths, edit gaps))
  expect not gaps.is_empty()
  expect ranking.risks.map(risk => risk.danger.name) == ["unknown_contents"]
}
