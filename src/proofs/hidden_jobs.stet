// Shows that judging by the latest revisions alone is as good as judging by all that are listed.
part of hidden_jobs

// Whether this is what comes of adding these rows of a folder to `before`.
spec fn JobIndex.adds_rows_to(self, before: JobIndex, folder: Text, rows: [Entry]) -> Bool {
  every job_key: Text {
    every scope: Scope {
      (had, has) = (before.by_job.kept(job_key, scope), @by_job.kept(job_key, scope))
      is_in_scope = scope.has(folder)
      (every file in has {
        had.has(file)
          or (is_in_scope and any row in rows { is_of_job(folder, row, job_key, file.revision) })
      })
        and every revision: Revision {
          is_added = is_in_scope and any row in rows { is_of_job(folder, row, job_key, revision) }
          stand_for(has, revision) or not (is_added or stand_for(had, revision))
        }
    }
  }
}

spec fn is_listed(screens: [Screen], scope: Scope, job_key: Text, revision: Revision) -> Bool {
  any screen in screens {
    scope.has(screen.folder)
      and any entry in screen.rows { is_of_job(screen.folder, entry, job_key, revision) }
  }
}

spec fn JobIndex.sums_up(self, screens: [Screen]) -> Bool {
  opaque
  every job_key: Text {
    every scope: Scope {
      kept = @by_job.kept(job_key, scope)
      (every file in kept { is_listed(screens, scope, job_key, file.revision) })
        and every revision: Revision {
          not is_listed(screens, scope, job_key, revision) or stand_for(kept, revision)
        }
    }
  }
}

// As `goes_by_number` says, but of the revisions that are kept here.
spec fn JobIndex.goes_by_kept(
  self,
  danger: Danger,
  place: Place,
  job_key: Text,
  hidden: Revision,
) -> Bool {
  opaque
  reach = @by_job.kept_reach(job_key, place)
  scopes = place.scopes(reach)
  has_rival = any file: ShownFile { @by_job.keeps(job_key, scopes, file) }
  is_latest = every file: ShownFile {
    not @by_job.keeps(job_key, scopes, file) or hidden.outnumbers(file.revision)
  }

  is_outdone = any file: ShownFile {
    @by_job.keeps(job_key, scopes, file) and file.revision.outnumbers(hidden)
  }

  (danger is :old_revision or not (has_rival and is_latest))
    and (suits_outdone(danger, place.folder, reach) or not is_outdone)
}

proof fn the_kept_stand_for_the_rivals(
  index: JobIndex,
  screens: [Screen],
  place: Place,
  name: Text,
  reach: Reach,
  job_key: Text,
) {
  require index.sums_up(screens), place.is_of(name, screens)

  claim every file: ShownFile {
    not index.by_job.keeps(job_key, place.scopes(reach), file)
      or is_rival(screens, place.folder, name, reach, job_key, file.revision)
  }

  claim every shown: Revision {
    not is_rival(screens, place.folder, name, reach, job_key, shown) or any file: ShownFile {
      index.by_job.keeps(job_key, place.scopes(reach), file) and file.stands_for(shown)
    }
  }
}

proof fn the_reach_is_the_same(
  index: JobIndex,
  screens: [Screen],
  place: Place,
  name: Text,
  job_key: Text,
) {
  require index.sums_up(screens), place.is_of(name, screens)

  claim reach_of(screens, place.folder, name, job_key) == index.by_job.kept_reach(job_key, place)

  the_kept_stand_for_the_rivals(index, screens, place, name, :own_folder, job_key)
  the_kept_stand_for_the_rivals(index, screens, place, name, :near, job_key)
}

proof fn the_latest_are_enough(
  index: JobIndex,
  screens: [Screen],
  danger: Danger,
  place: Place,
  name: Text,
  job_key: Text,
  hidden: Revision,
) {
  require index.sums_up(screens), place.is_of(name, screens)
  require index.goes_by_kept(danger, place, job_key, hidden)

  claim goes_by_number(danger, screens, place.folder, name, job_key, hidden)

  reach = index.by_job.kept_reach(job_key, place)
  the_reach_is_the_same(index, screens, place, name, job_key)
  the_kept_stand_for_the_rivals(index, screens, place, name, reach, job_key)
}

// The rest follows each path from its row to a verdict, to show that a spare's is a near one.

spec fn JobIndex.has_path(self, scope: Scope, path: Text) -> Bool {
  @by_job.has_path(scope, path) or @by_dates.has_path(scope, path)
}

spec fn JobIndex.adds_only(self, before: JobIndex, scopes: [Scope], added: Text) -> Bool {
  every scope: Scope {
    every path: Text {
      not @has_path(scope, path)
        or before.has_path(scope, path)
        or (scopes.has(scope) and path == added)
    }
  }
}

spec fn JobIndex.adds_only_rows(self, before: JobIndex, screen: Screen) -> Bool {
  every scope: Scope {
    every path: Text {
      not @has_path(scope, path)
        or before.has_path(scope, path)
        or (scope.has(screen.folder) and has_row(screen, path))
    }
  }
}

spec fn JobIndex.has_only_rows_of(self, screens: [Screen]) -> Bool {
  every scope: Scope {
    every path: Text {
      not @has_path(scope, path)
        or any screen in screens { scope.has(screen.folder) and has_row(screen, path) }
    }
  }
}

spec fn JobIndex.has_near(self, place: Place, path: Text) -> Bool {
  @has_path(:folder(place.folder), path) or any scope in place.near { @has_path(scope, path) }
}

proof fn the_near_scopes_are_near(index: JobIndex, screens: [Screen], place: Place, name: Text) {
  require index.has_only_rows_of(screens), place.is_of(name, screens)

  claim every path: Text {
    not index.has_near(place, path) or shows_near(screens, path, place.folder, name)
  }
}
