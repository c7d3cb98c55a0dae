// The job tree as plain data. Paths are relative to its top, which is "".

pub type Kind =
  | file(size: Int)
  | folder
  | unknown  // It has a name, but couldn't be examined. A screen is taken to list it as a file.

pub data Entry {
  name: Text,
  kind: Kind,
  modified: (Int, Int) = (0, 0),  // seconds and nanoseconds
  // Whether an operator would look for it: a cutting file, or a folder that may lead to one.
  is_work: Bool = true,
}

pub fn Entry.is_folder(self) -> Bool { @kind is :folder }

pub fn Entry.is_cutting_file(self) -> Bool { @is_work and not @is_folder() }

// Splits a name before its last dot. Folders, and names such as ".nc", have no extension.
pub fn split_extension(name: Str, is_folder: Bool) -> (Str, Str) {
  if not is_folder and name.find_last('.') is some(dot) and dot > 0 {
    return (name[..dot], name[dot..])
  }

  (name, "")
}

expect split_extension("4471.r2.nc", false) == ("4471.r2", ".nc")
expect split_extension("4471.r2", true) == ("4471.r2", "")
expect split_extension(".nc", false) == (".nc", "")
