// Changes the job tree. No other module does.
import file_details
import io
import json
import system { FileKind, FileTime }
import unix { FileInfo }
import ./journals { Batch, Identity, Journal, Move }
import ./layouts { Layout }
import ./tree { join, split_path }

pub table Stage | advice: Str {
  preparing     | "nothing was changed"
  applying      | "undo will put things back"
  undoing       | "once that's mended, undo will put things back"
}

pub data Stopped { stage: Stage, cause: io.Error }

// Keeps other runs out of the tree until the result is dropped, if its disk has locks.
pub fn take_turn(top: Path) -> io.Lock? {
  lock = io.Folder.open_to_edit(top).lock() catch io.Error { reason: :unsupported, .. } {
    return none
  }

  lock
}

pub fn carry_out(top: Path, layouts: Map<Text, Layout>, journal_path: Path) {
  // The journal is saved before anything changes.
  claim before make_moves(_, _) { io.save_new returned _ }
  claim never uses files except [files.read, io.Folder.open_to_edit, io.save_new, make_moves]

  journal = journal_of(top, layouts) catch cause { fail Stopped { stage: :preparing, cause } }
  if journal.batches.is_empty() { return }
  io.save_new(journal_path, json.pretty(json.encode(journal)) + "\n")

  // The innermost folders go first, so that each is still at its old path.
  for batch in reverse journal.batches {
    make_moves(top, batch) catch cause { fail Stopped { stage: :applying, cause } }
  }
}

// No link is followed below the top, so this never leads out of the tree.
fn open_folder(top: Path, path: Str) -> io.Folder {
  root = io.Folder.open_to_edit(top)
  if path.is_empty() { root } else { root.subfolder(path) }
}

fn journal_of(top: Path, layouts: Map<Text, Layout>) -> Journal {
  var batches = List<Batch>()
  for path, layout in layouts {
    folder = open_folder(top, path)

    // Files move out first, since an entry that stays may take one's name.
    changes = layout.changes().sorted_by(placed => placed.subfolder.is_empty())
    moves = changes.map(placed => Move {
      old_name: placed.entry.name,
      new_name: placed.name,
      subfolder: if placed.subfolder.is_empty() { none } else { placed.subfolder },
      is_folder: placed.entry.is_folder(),
      identity: identify(folder, placed.entry.name),
    })

    if not moves.is_empty() { batches.push(Batch { folder: path, moves }) }
  }

  Journal { batches }
}

fn identify(folder: io.Folder, name: Str) -> Identity {
  stat = folder.stat(name) else fail folder.error(name, :missing)
  created = created_at(folder, name, stat.kind is :folder) catch io.Error { reason: :denied, .. } {
    none
  }

  // A folder's modification time would change with each new entry.
  time = if stat.kind is :folder { created } else { some(created else stat.modified) }
  Identity { inode: stat.inode, time }
}

fn created_at(folder: io.Folder, name: Str, is_folder: Bool) -> FileTime? {
  handle = if is_folder {
    folder.subfolder(name).into_handle()
  } else {
    folder.open(name).into_handle()
  }

  :ok(details) = FileInfo.id_of(handle) else return none
  FileTime.from_nanos(try details.created)
}

fn make_moves(top: Path, batch: Batch) {
  folder = open_folder(top, batch.folder)

  // A machine may sort by a subfolder's time, so stop here if that couldn't be put back.
  if not batch.folder.is_empty() {
    file_details.set_metadata(folder, modified: file_details.metadata_of(folder).modified)
  }

  keeping_time(folder, () => {
    // A power cut mustn't keep a file's move, and lose the folder that it moved to.
    subfolders = batch.subfolders()
    for name in subfolders { folder.make_folders(name, durable: false) }
    if not subfolders.is_empty() { folder.sync() }

    for move in batch.moves {
      folder.rename_new(move.old_name, move.new_path(), durable: false)
    }

    folder.sync_all(subfolders)
  })
}

// Makes the changes durable. The folder keeps its time, if this user may set it, even if one fails.
fn keeping_time(folder: io.Folder, change: fn() fails io.Error) {
  modified = file_details.metadata_of(folder).modified
  var failure: io.Error? = none
  change() catch e { failure = e }
  file_details.set_metadata(folder, modified: modified) catch e {
    if failure is none and e.reason is not :denied { failure = e }
  }

  if failure is some(e) { fail e }
  folder.sync()
}

// The paths are those afterwards, and a folder's ends with a slash.
pub data Undone { restored: Int = 0, not_restored: List<Text> = [] }

// The outermost folders go first, so that each is at its old path if it can be.
pub fn undo(top: Path, journal: Journal) -> Undone {
  var undone = Undone {}
  var stuck = Map<Text, Text>()  // the old and present paths of the folders that weren't restored
  for batch in journal.batches {
    path = present_path(batch.folder, stuck)
    reversal = undo_moves(top, path, batch) catch cause { fail Stopped { stage: :undoing, cause } }
    undone.restored += reversal.restored
    for move in reversal.left {
      present = join(path, move.new_path())
      if move.is_folder { stuck[join(batch.folder, move.old_name)] = present }
      undone.not_restored.push(if move.is_folder { "{present}/" } else { present })
    }
  }

  undone
}

fn present_path(old_path: Str, stuck: Map<Text, Text>) -> Text {
  var outer = old_path[..]
  while not outer.is_empty() {
    if stuck.get(outer) is some(present) { return present + old_path[outer.size..] }
    outer = split_path(outer).0
  }

  old_path
}

data Reversal { restored: Int = 0, left: List<Move> = [] }

fn undo_moves(top: Path, path: Str, batch: Batch) -> Reversal {
  folder = open_folder(top, path) catch io.Error { reason: :missing | :not_folder | :link, .. } {
    return Reversal { left: batch.moves }
  }

  var reversal = Reversal {}, pending = List<Move>()
  for move in reverse batch.moves {
    match whereabouts(folder, move) {
      :old_name => {}
      :new_name => pending.push(move)
      :gone => reversal.left.push(move)
    }
  }

  subfolders = batch.subfolders().filter(name => find(folder, name, :folder) is not none)
  if pending.is_empty() and subfolders.is_empty() {
    folder.sync()  // An earlier undo may have stopped just before it did that.
    return reversal
  }

  keeping_time(folder, () => {
    for move in pending {
      folder.rename_new(move.new_path(), move.old_name, durable: false) catch e {
        if e.reason is not :exists | :missing { fail e }
        reversal.left.push(move)
        continue
      }

      reversal.restored += 1
    }

    // A power cut mustn't remove a folder, and lose the moves that emptied it.
    if not subfolders.is_empty() { folder.sync() }
    for name in subfolders { _ = folder.remove_folder_if_empty(name, durable: false) }
  })

  reversal
}

type Whereabouts = old_name | new_name | gone

// This goes by name where it can, since an editor or a copy gives a file a new identity.
fn whereabouts(folder: io.Folder, move: Move) -> Whereabouts {
  kind: FileKind = if move.is_folder { :folder } else { :file }
  match (find(folder, move.old_name, kind), find(folder, move.new_path(), kind)) {
    (none, none) => :gone
    (some(_), none) => :old_name
    (none, some(_)) => :new_name
    (some(at_old), some(at_new)) => {
      is_back = not at_old.is_same_file(at_new) and identify(folder, move.old_name) == move.identity
      if is_back { :old_name } else { :new_name }
    }
  }
}

fn find(folder: io.Folder, path: Str, kind: FileKind) -> io.Stat? {
  stat = folder.stat(path) catch io.Error { reason: :link, .. } { none }
  if stat?.kind == kind { stat } else { none }
}
