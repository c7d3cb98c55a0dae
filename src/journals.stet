// What `apply` records. It's saved whole before the first change, and never written again, so the
// tree alone says how far a run got.
import json { Json }
import system { FileTime }
import ./tree { join }

fn is_one_name(name: Str) -> Bool {
  name is not "" | "." | ".." and not name.has('/') and not name.has(0)
}

// A damaged journal can't name anything outside the tree.
pub type OneName = Text where is_one_name(it), "isn't the name of a file or a folder"

pub type FolderPath = Text
  where it.is_empty() or it.split('/').all(name => is_one_name(name)), "isn't a folder of the tree"

// Tells an entry from another that has taken its name. An inode's number is soon used again, so it
// goes with the time of creation, or where that's unknown, of a file's last change.
pub data Identity { inode: Int, time: FileTime? }

pub data Move {
  old_name: OneName,
  new_name: OneName,
  subfolder: OneName? = none,  // the new folder that it moves to
  is_folder: Bool,
  identity: Identity,
}

pub fn Move.new_path(self) -> Text { join(@subfolder else "", @new_name) }

// The changes in one folder, which goes by its old path.
pub data Batch { folder: FolderPath, moves: List<Move> }

pub fn Batch.subfolders(self) -> List<Text> {
  Set.of(@moves.filter_map(move => move.subfolder)).keys()
}

// Each folder comes before those inside it.
pub data Journal { batches: List<Batch> }

pub Journal is Json { is_saved = true }
