// Changes the job tree. No other module does.
import file_details
import io
import json
import system { FileTime }
import unix { FileInfo }
import ./journals { Batch, Identity, Journal, Move }
import ./layouts { Layout }

pub table Stage | advice: Str {
  preparing     | "nothing was changed"
  applying      | "undo will put things back"
}

pub data Stopped { stage: Stage, cause: io.Error }

// Keeps other runs out of the tree until the result is dropped, if its disk has locks.
pub fn take_turn(top: Path) -> io.Lock? {
  lock = io.Folder.open_to_edit(top).lock() catch io.Error { reason: :unsupported, .. } {
    return none
  }

  lock
}

pub fn carry_out(top: Path, layouts: Map<Text, Layout>, journal_path: Path) {
  journal = journal_of(top, layouts) catch cause { fail Stopped { stage: :preparing, cause } }
  if journal.batches.is_empty() { return }
  io.save_new(journal_path, json.pretty(json.encode(journal)) + "\n")

  // The innermost folders go first, so that each is still at its old path.
  for batch in reverse journal.batches {
    make_moves(top, batch) catch cause { fail Stopped { stage: :applying, cause } }
  }
}

// No link is followed below the top, so this never leads out of the tree.
fn open_folder(top: Path, path: Str) -> io.Folder {
  root = io.Folder.open_to_edit(top)
  if path.is_empty() { root } else { root.subfolder(path) }
}

fn journal_of(top: Path, layouts: Map<Text, Layout>) -> Journal {
  var batches = List<Batch>()
  for path, layout in layouts {
    folder = open_folder(top, path)
    moves = layout.changes().map(placed => Move {
      old_name: placed.entry.name,
      new_name: placed.name,
      is_folder: placed.entry.is_folder(),
      identity: identify(folder, placed.entry.name),
    })

    if not moves.is_empty() { batches.push(Batch { folder: path, moves }) }
  }

  Journal { batches }
}

fn identify(folder: io.Folder, name: Str) -> Identity {
  stat = folder.stat(name) else fail folder.error(name, :missing)
  created = created_at(folder, name, stat.kind is :folder) catch io.Error { reason: :denied, .. } {
    none
  }

  Identity { inode: stat.inode, time: created else stat.modified }
}

fn created_at(folder: io.Folder, name: Str, is_folder: Bool) -> FileTime? {
  handle = if is_folder {
    folder.subfolder(name).into_handle()
  } else {
    folder.open(name).into_handle()
  }

  :ok(details) = FileInfo.id_of(handle) else return none
  FileTime.from_nanos(try details.created)
}

fn make_moves(top: Path, batch: Batch) {
  folder = open_folder(top, batch.folder)

  // A machine may sort by a subfolder's time, so stop here if that couldn't be put back.
  if not batch.folder.is_empty() {
    file_details.set_metadata(folder, modified: file_details.metadata_of(folder).modified)
  }

  keeping_time(folder, () => {
    for move in batch.moves {
      folder.rename_new(move.old_name, move.new_name, durable: false)
    }
  })
}

// Makes the changes durable. The folder keeps its time, if this user may set it, even if one fails.
fn keeping_time(folder: io.Folder, change: fn() fails io.Error) {
  modified = file_details.metadata_of(folder).modified
  var failure: io.Error? = none
  change() catch e { failure = e }
  file_details.set_metadata(folder, modified: modified) catch e {
    if failure is none and e.reason is not :denied { failure = e }
  }

  if failure is some(e) { fail e }
  folder.sync()
}
