import system { FakeDisk }
import unix { FileControl }
import ./disk { read_tree }

with Fs, Disk, FileInfo, FileControl = FakeDisk.new()

// Each link is a path in the tree, and its target.
fn linked_by(links: [(Str, Str)]) -> List<Text> {
  root = io.Folder.open_or_create("jobs")
  for path in ["a/x.nc", "a/y.nc", "b/c/x.nc", "b/z.nc", "jobs/a/x.nc"] {
    root.make_folders(split_path(path).0)
    root.save(path, "G0")
  }

  for (path, target) in links {
    root.with_parent(path, (folder, name) => {
      expect FileControl.any_link_in(target, folder.handle, name) is :done
    })
  }

  jobs = read_tree("jobs", ["nc"])
  var gaps = copy jobs.gaps
  linked = read_linked("jobs", jobs, edit gaps)
  expect gaps == []
  linked.keys().sorted()
}

test "a link holds itself, and what it leads to or through" {
  expect linked_by([("a/l.nc", "../b/./c//x.nc")]) == ["a/l.nc", "b", "b/c", "b/c/x.nc"]
}

test "a link doesn't hold its own folder, or what's in a folder that it leads to" {
  expect linked_by([("a/l.nc", "x.nc"), ("m", "b/"), ("a/up", "..")])
    == ["a/l.nc", "a/up", "a/x.nc", "b", "m"]
}

test "a link holds a folder that it enters and leaves" {
  expect linked_by([("l.nc", "a/../b/z.nc")]) == ["a", "b", "b/z.nc", "l.nc"]
}

test "after another link, two dots go up from where that one leads" {
  expect linked_by([("l.nc", "m/../z.nc"), ("m", "b/c")]) == ["b", "b/c", "b/z.nc", "l.nc", "m"]
}

test "an absolute link holds what it names below the top" {
  expect linked_by([("b/l.nc", "/here/jobs/a/x.nc"), ("b/top", "/here/jobs")])
    == ["a", "a/x.nc", "b/l.nc", "b/top"]
}

test "on a disk that ignores case, a link holds what it spells differently" {
  Fs.ignores_case = true
  expect linked_by([("l.nc", "A/X.NC")]) == ["a", "a/x.nc", "l.nc"]
}
