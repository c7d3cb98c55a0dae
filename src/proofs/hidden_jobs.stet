// Shows that judging by the latest revisions alone is as good as judging by all that are listed.
part of hidden_jobs

spec fn Visible.kept(self, family: Family, scope: Scope) -> [Job] {
  @latest.get((family, scope)) else []
}

spec fn Visible.keeps(self, family: Family, scopes: [Scope], job: Job) -> Bool {
  any scope in scopes { @kept(family, scope).has(job) }
}

// Whether the revision has no number, or this job's is no lower.
spec fn Job.stands_for(self, revision: Revision) -> Bool {
  revision is not :numbered(_, _)
    or (@revision is :numbered(_, _) and not revision.outnumbers(@revision))
}

spec fn stand_for(jobs: [Job], revision: Revision) -> Bool {
  any job in jobs { job.stands_for(revision) }
}

// Whether `after` stands for this job and all that `before` did, and has nothing else.
spec fn adds_job(before: [Job], after: [Job], job: Job) -> Bool {
  (every kept in after { kept == job or before.has(kept) })
    and stand_for(after, job.revision)
    and every revision: Revision {
      not stand_for(before, revision) or stand_for(after, revision)
    }
}

spec fn Visible.adds_to(self, before: Visible, family: Family, scopes: [Scope], job: Job) -> Bool {
  every other: Family {
    every scope: Scope {
      (had, has) = (before.kept(other, scope), @kept(other, scope))
      if other == family and scopes.has(scope) { adds_job(had, has, job) } else { has == had }
    }
  }
}

spec fn Visible.adds_file_to(self, before: Visible, key: Text, scopes: [Scope], job: Job) -> Bool {
  every job_key: Text {
    every scope: Scope {
      (had, has) = (before.kept(:job(job_key), scope), @kept(:job(job_key), scope))
      if job_key == key and scopes.has(scope) { adds_job(had, has, job) } else { has == had }
    }
  }
}

// Whether this is what comes of adding these rows of a folder to `before`.
spec fn Visible.adds_rows_to(self, before: Visible, folder: Text, rows: [Entry]) -> Bool {
  every job_key: Text {
    every scope: Scope {
      (had, has) = (before.kept(:job(job_key), scope), @kept(:job(job_key), scope))
      is_in_scope = scope.has(folder)
      (every job in has {
        had.has(job)
          or (is_in_scope and any row in rows { is_of_job(folder, row, job_key, job.revision) })
      })
        and every revision: Revision {
          is_added = is_in_scope and any row in rows { is_of_job(folder, row, job_key, revision) }
          stand_for(has, revision) or not (is_added or stand_for(had, revision))
        }
    }
  }
}

spec fn is_listed(screens: [Screen], scope: Scope, job_key: Text, revision: Revision) -> Bool {
  any screen in screens {
    scope.has(screen.folder)
      and any entry in screen.rows { is_of_job(screen.folder, entry, job_key, revision) }
  }
}

spec fn Visible.sums_up(self, screens: [Screen]) -> Bool {
  opaque
  every job_key: Text {
    every scope: Scope {
      kept = @kept(:job(job_key), scope)
      (every job in kept { is_listed(screens, scope, job_key, job.revision) })
        and every revision: Revision {
          not is_listed(screens, scope, job_key, revision) or stand_for(kept, revision)
        }
    }
  }
}

spec fn Visible.kept_reach(self, family: Family, place: Place) -> Reach {
  if any job: Job { @keeps(family, place.scopes(:own_folder), job) } { return :own_folder }
  if any job: Job { @keeps(family, place.scopes(:near), job) } { :near } else { :tree }
}

// As `goes_by_number` says, but of the revisions that are kept here.
spec fn Visible.goes_by_kept(
  self,
  danger: Danger,
  place: Place,
  job_key: Text,
  hidden: Revision,
) -> Bool {
  opaque
  reach = @kept_reach(:job(job_key), place)
  scopes = place.scopes(reach)
  has_rival = any job: Job { @keeps(:job(job_key), scopes, job) }
  is_latest = every job: Job {
    not @keeps(:job(job_key), scopes, job) or hidden.outnumbers(job.revision)
  }

  is_outdone = any job: Job {
    @keeps(:job(job_key), scopes, job) and job.revision.outnumbers(hidden)
  }

  (danger is :old_revision or not (has_rival and is_latest))
    and (suits_outdone(danger, place.folder, reach) or not is_outdone)
}

proof fn the_kept_stand_for_the_rivals(
  visible: Visible,
  screens: [Screen],
  place: Place,
  name: Text,
  reach: Reach,
  job_key: Text,
) {
  require visible.sums_up(screens), place.is_of(name, screens)

  claim every job: Job {
    not visible.keeps(:job(job_key), place.scopes(reach), job)
      or is_rival(screens, place.folder, name, reach, job_key, job.revision)
  }

  claim every shown: Revision {
    not is_rival(screens, place.folder, name, reach, job_key, shown) or any job: Job {
      visible.keeps(:job(job_key), place.scopes(reach), job) and job.stands_for(shown)
    }
  }
}

proof fn the_reach_is_the_same(
  visible: Visible,
  screens: [Screen],
  place: Place,
  name: Text,
  job_key: Text,
) {
  require visible.sums_up(screens), place.is_of(name, screens)

  claim reach_of(screens, place.folder, name, job_key) == visible.kept_reach(:job(job_key), place)

  the_kept_stand_for_the_rivals(visible, screens, place, name, :own_folder, job_key)
  the_kept_stand_for_the_rivals(visible, screens, place, name, :near, job_key)
}

proof fn the_latest_are_enough(
  visible: Visible,
  screens: [Screen],
  danger: Danger,
  place: Place,
  name: Text,
  job_key: Text,
  hidden: Revision,
) {
  require visible.sums_up(screens), place.is_of(name, screens)
  require visible.goes_by_kept(danger, place, job_key, hidden)

  claim goes_by_number(danger, screens, place.folder, name, job_key, hidden)

  reach = visible.kept_reach(:job(job_key), place)
  the_reach_is_the_same(visible, screens, place, name, job_key)
  the_kept_stand_for_the_rivals(visible, screens, place, name, reach, job_key)
}

// The rest follows each path from its row to a verdict, to show that a spare's is a near one.

spec fn Visible.has_path(self, scope: Scope, path: Text) -> Bool {
  opaque
  any family: Family {
    any job in @kept(family, scope) { job.path == path }
  }
}

spec fn Visible.adds_only(self, before: Visible, scopes: [Scope], added: Text) -> Bool {
  every scope: Scope {
    every path: Text {
      not @has_path(scope, path)
        or before.has_path(scope, path)
        or (scopes.has(scope) and path == added)
    }
  }
}

spec fn Visible.adds_only_rows(self, before: Visible, screen: Screen) -> Bool {
  every scope: Scope {
    every path: Text {
      not @has_path(scope, path)
        or before.has_path(scope, path)
        or (scope.has(screen.folder) and has_row(screen, path))
    }
  }
}

spec fn Visible.has_only_rows_of(self, screens: [Screen]) -> Bool {
  every scope: Scope {
    every path: Text {
      not @has_path(scope, path)
        or any screen in screens { scope.has(screen.folder) and has_row(screen, path) }
    }
  }
}

spec fn Visible.has_near(self, place: Place, path: Text) -> Bool {
  @has_path(:folder(place.folder), path) or any scope in place.near { @has_path(scope, path) }
}

proof fn the_near_scopes_are_near(visible: Visible, screens: [Screen], place: Place, name: Text) {
  require visible.has_only_rows_of(screens), place.is_of(name, screens)

  claim every path: Text {
    not visible.has_near(place, path) or shows_near(screens, path, place.folder, name)
  }
}
