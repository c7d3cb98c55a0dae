// Keeps just the latest of the files that a machine shows, so that a hidden file needn't be
// compared with them all.
import ./places { Place, Reach, Scope }
import ./revisions { Revision }

// The position is that of its screen, and then of its row.
pub data ShownFile { path: Text, revision: Revision, position: (Size, Size) }

// The latest files that show for each key, in each scope. There can be two, since letters and
// numbers have no order between them.
pub type Shortlists<K: Key + Copy> { latest: Map<(K, Scope), List<ShownFile>> }
  claim every _, files in @latest { not files.is_empty() }

pub fn Shortlists.new() -> Shortlists<K> {
  claim every key: K {
    every scope: Scope { result.kept(key, scope).is_empty() }
  }

  Shortlists { latest: Map() }
}

// Of equal revisions, the one that came first is kept.
fn keep_if_latest(edit latest: List<ShownFile>, file: ShownFile) {
  claim adds_file(old latest, latest, file)

  if latest.any(other => file.revision.is_later_than(other.revision) == false) { return }
  latest.retain(other => file.revision.is_later_than(other.revision) is none)
  latest.push(file)
}

pub fn latest_among(files: [ShownFile]) -> List<ShownFile> {
  claim every file in result { files.has(file) }
  claim every file in files { stand_for(result, file.revision) }

  var latest = List<ShownFile>()
  for file in files.sorted_by(file => file.position) { keep_if_latest(edit latest, file) }
  latest
}

// Returns the first of these files, unless one of them is at the same or a later revision.
pub fn older_among(shown: [ShownFile], hidden: Revision) -> Text? {
  if shown.any(file => hidden.is_later_than(file.revision) == false) { return none }
  shown.first()?.path
}

pub fn Shortlists.add(edit self, key: K, scopes: [Scope], file: ShownFile) {
  from key

  claim @adds_to(old self, key, scopes, file)
  claim @adds_only(old self, scopes, file.path)

  for at, scope in scopes {
    invariant @adds_to(old self, key, scopes[..at], file)

    edit latest = @latest.get_or_insert((key, scope), [])
    keep_if_latest(edit latest, file)
  }
}

pub fn Shortlists.shows(self, key: K, scope: Scope) -> Bool {
  claim result == any file: ShownFile { @kept(key, scope).has(file) }

  prove if @kept(key, scope) is [file, ..] { @kept(key, scope).has(file) }
  @latest.has((key, scope))
}

// An operator who finds the job in its usual folder, or near it, looks no further.
pub fn Shortlists.reach(self, key: K, place: Place) -> Reach {
  claim result == @kept_reach(key, place)

  if @shows(key, :folder(place.folder)) { return :own_folder }
  if place.near.any(scope => @shows(key, scope)) { :near } else { :tree }
}

pub fn Shortlists.latest_of(self, key: K, scopes: [Scope]) -> List<ShownFile> {
  claim every file in result { @keeps(key, scopes, file) }
  claim every file: ShownFile {
    stand_for(result, file.revision) or not @keeps(key, scopes, file)
  }

  latest_among(scopes.flat_map(scope => @latest.get((key, scope)) else []))
}

// The rest of this file says what the claims mean.

pub spec fn Shortlists.kept(self, key: K, scope: Scope) -> [ShownFile] {
  @latest.get((key, scope)) else []
}

pub spec fn Shortlists.keeps(self, key: K, scopes: [Scope], file: ShownFile) -> Bool {
  any scope in scopes { @kept(key, scope).has(file) }
}

pub spec fn Shortlists.kept_reach(self, key: K, place: Place) -> Reach {
  if any file: ShownFile { @keeps(key, place.scopes(:own_folder), file) } { return :own_folder }
  if any file: ShownFile { @keeps(key, place.scopes(:near), file) } { :near } else { :tree }
}

// Whether the revision has no number, or this file's is no lower.
pub spec fn ShownFile.stands_for(self, revision: Revision) -> Bool {
  revision is not :numbered(_, _)
    or (@revision is :numbered(_, _) and not revision.outnumbers(@revision))
}

pub spec fn stand_for(files: [ShownFile], revision: Revision) -> Bool {
  any file in files { file.stands_for(revision) }
}

// Whether `after` stands for this file and all that `before` did, and has nothing else.
spec fn adds_file(before: [ShownFile], after: [ShownFile], file: ShownFile) -> Bool {
  (every kept in after { kept == file or before.has(kept) })
    and stand_for(after, file.revision)
    and every revision: Revision {
      not stand_for(before, revision) or stand_for(after, revision)
    }
}

pub spec fn Shortlists.adds_to(
  self,
  before: Shortlists<K>,
  key: K,
  scopes: [Scope],
  file: ShownFile,
) -> Bool {
  every other: K {
    every scope: Scope {
      (had, has) = (before.kept(other, scope), @kept(other, scope))
      if other == key and scopes.has(scope) { adds_file(had, has, file) } else { has == had }
    }
  }
}

pub spec fn Shortlists.has_path(self, scope: Scope, path: Text) -> Bool {
  opaque
  any key: K {
    any file in @kept(key, scope) { file.path == path }
  }
}

pub spec fn Shortlists.adds_only(
  self,
  before: Shortlists<K>,
  scopes: [Scope],
  added: Text,
) -> Bool {
  every scope: Scope {
    every path: Text {
      not @has_path(scope, path)
        or before.has_path(scope, path)
        or (scopes.has(scope) and path == added)
    }
  }
}
