// The job tree as plain data. Paths are relative to its top, which is "".
import io

pub type Kind =
  | file(size: Int)
  | folder
  | folder_link  // What it leads to is surveyed under its own path, so a loop does no harm.
  | unknown      // It has a name, but couldn't be examined. A screen is taken to list it as a file.

pub data Entry {
  name: Text,
  kind: Kind,
  modified: (Int, Int) = (0, 0),  // seconds and nanoseconds
  // Whether an operator would look for it: a cutting file, or a folder that may lead to one.
  is_work: Bool = true,
}

pub fn Entry.is_folder(self) -> Bool { @kind is :folder | :folder_link }

pub fn Entry.is_cutting_file(self) -> Bool { @is_work and not @is_folder() }

// An entry that couldn't be examined may be a folder of cutting files, whatever its name.
pub fn Entry.may_hold_work(self) -> Bool { @is_work or @kind is :unknown }

pub data Tree {
  // Each folder comes before those inside it, and has its entries in the disk's own order.
  folders: Map<Text, List<Entry>> = Map(),
  // What couldn't be examined. A folder that couldn't be listed is here, and not in `folders`.
  gaps: List<io.Error> = [],
  links: List<Text> = [],                  // the paths of the symbolic links that could be followed
  rowless: Map<Text, List<Text>> = Map(),  // the names of each folder's pipes, sockets and devices
}

pub fn join(folder: Str, name: Str) -> Text {
  if folder.is_empty() { name } else { "{folder}/{name}" }
}

// Returns the folder and the name that `join` would put together.
pub fn split_path(path: Str) -> (Str, Str) {
  slash = path.find_last('/') else return ("", path)
  (path[..slash], path[slash + 1..])
}

// Works from the bottom up, so that a folder is settled before the one that holds it.
pub fn Tree.mark_work_folders(edit self) {
  var without_work = Set<Text>()
  for path in reverse @folders.keys() {
    edit entries = @folders.get(path) else panic("the path is one of the keys")
    for edit entry in entries {
      if entry.is_folder() { entry.is_work = not without_work.has(join(path, entry.name)) }
    }

    if not entries.any(entry => entry.may_hold_work()) { without_work.add(path) }
  }
}

// Where a name's extension starts, or its size if it has none.
pub spec fn stem_size(name: [u8], is_folder: Bool) -> Int {
  claim 0 <= result <= name.size
  claim result == name.size or (not is_folder and result > 0 and name[result] == '.')
  claim is_folder or every at in 1..name.size { name[at] != '.' or at <= result < name.size }

  if not is_folder and name.find_last_where(byte => byte == '.') is some(dot) and dot > 0 {
    dot
  } else {
    name.size
  }
}

// Splits a name before its last dot. Folders, and names such as ".nc", have no extension.
pub fn split_extension(name: Str, is_folder: Bool) -> (Str, Str) {
  claim result.0.bytes == name.bytes[..stem_size(name, is_folder)]
  claim result.1.bytes == name.bytes[stem_size(name, is_folder)..]

  if not is_folder and name.find_last('.') is some(dot) and dot > 0 {
    return (name[..dot], name[dot..])
  }

  (name, "")
}

expect split_extension("4471.r2.nc", false) == ("4471.r2", ".nc")
expect split_extension("4471.r2", true) == ("4471.r2", "")
expect split_extension(".nc", false) == (".nc", "")
