// Reads the job tree from the file system.
import cores
import file_details
import io
import sha256
import system
import unix { FileInfo }
import ./contents { Digest }
import ./machines { Extension, has_extension }
import ./tree { Entry, Kind, Tree, join }

// Fails only if the top can't be listed. Any other failure is kept as one of the tree's gaps.
pub fn read_tree(top: Path, cutting_extensions: [Extension]) -> Tree {
  root = io.Folder.open_to_read(top)
  var found = Tree {}, waiting: List<Text> = [""]
  while waiting.pop() is some(path) {
    entries = read_folder(top, root, path, cutting_extensions, edit found) catch e {
      if path.is_empty() { fail e }
      found.gaps.push(io.Error { path, reason: e.reason })
      continue
    }

    below = entries.filter(entry => entry.kind is :folder).map(entry => join(path, entry.name))
    waiting.append(below.sorted().reversed())
    found.folders[path] = entries
  }

  found.mark_work_folders()
  found
}

fn read_folder(
  top: Path,
  root: io.Folder,
  path: Str,
  cutting_extensions: [Extension],
  edit found: Tree,
) -> List<Entry> {
  folder = if path.is_empty() { io.Folder.open_to_read(top) } else { root.subfolder(path) }

  // io's listings are sorted, but a simple picker shows names in the order that they're stored.
  stored = match FileInfo.read_folder(folder.handle) {
    :ok(stored) => stored
    :failed(reason) => fail folder.error("", reason)
  }

  var entries = List<Entry>()
  for item in stored {
    name = item.text()
    unknown = Entry { name, kind: :unknown, is_work: has_extension(name, cutting_extensions) }
    stat = examine(top, folder, path, name) catch e {
      found.gaps.push(io.Error { path: join(path, name), reason: e.reason })
      entries.push(unknown)
      continue
    }

    if stat.is_link { found.links.push(join(path, name)) }
    kind = stat.kind else {
      found.rowless.get_or_insert(path, []).push(name)
      continue
    }

    entries.push(Entry { ..unknown, kind, modified: stat.modified })
  }

  entries
}

// A pipe, a socket or a device has no kind, and takes no row on a screen.
data Examined { kind: Kind?, modified: (Int, Int), is_link: Bool }

// Follows a link as a file server would, which is only as far as it stays inside the tree.
fn examine(top: Path, folder: io.Folder, path: Str, name: Str) -> Examined {
  var stat = folder.stat(name) else fail folder.error(name, :missing)
  is_link = stat.kind is :link
  if is_link {
    stat = io.stat(confined(top, join(path, name))) else fail folder.error(name, :missing)
  }

  kind: Kind? = match stat.kind {
    :file => :file(stat.size)
    :folder => if is_link { :folder_link } else { :folder }
    else => none
  }

  Examined { kind, modified: (stat.modified.seconds, stat.modified.subsecond_nanos), is_link }
}

fn confined(top: Path, path: Str) -> Path {
  top.inside(path) else panic("a path is made of names that a folder listed")
}

type Hashed = done(Digest) | failed(system.FsError)

// Reads the files on all cores. One that can't be read gets a gap in place of a digest.
pub fn read_digests(top: Path, paths: [Text], edit gaps: List<io.Error>) -> Map<Text, Digest> {
  outcomes = cores.map(paths, path => {
    digest = read_digest(top, path) catch e { return Hashed.failed(e.reason) }
    Hashed.done(digest)
  })

  var digests = Map<Text, Digest>()
  for at, outcome in outcomes {
    match outcome {
      :done(digest) => digests[paths[at]] = digest
      :failed(reason) => gaps.push(io.Error { path: paths[at], reason })
    }
  }

  digests
}

fn read_digest(top: Path, path: Str) -> Digest {
  // A Folder reaches a file at any depth, but follows no link.
  file = io.Folder.open_to_read(top).open(path) catch io.Error { reason: :link, .. } {
    file_details.open_regular_file(confined(top, path))
  }

  var hash = sha256.Sha256.new()
  file.fail_if_changed(() => file.read_with(chunk => hash.add(chunk)))
  hash.digest()
}
