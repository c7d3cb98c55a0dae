// Shows that judging by the latest revisions alone is as good as judging by all that are listed.
part of hidden_jobs

spec fn Visible.kept(self, family: Family, scope: Scope) -> [Job] {
  @latest.get((family, scope)) else []
}

spec fn Visible.keeps(self, family: Family, scopes: [Scope], job: Job) -> Bool {
  any scope in scopes { @kept(family, scope).has(job) }
}

// Whether there's a job here, and, if the revision has a number, one whose number is no lower.
spec fn stand_for(jobs: [Job], revision: Revision) -> Bool {
  any job in jobs {
    revision is not :numbered(_, _)
      or (job.revision is :numbered(_, _) and not revision.outnumbers(job.revision))
  }
}

// Whether `after` stands for this job and all that `before` did, and has nothing else.
spec fn adds_job(before: [Job], after: [Job], job: Job) -> Bool {
  (every kept in after { kept == job or before.has(kept) })
    and stand_for(after, job.revision)
    and every revision: Revision {
      not stand_for(before, revision) or stand_for(after, revision)
    }
}

spec fn Visible.adds_to(self, before: Visible, family: Family, scopes: [Scope], job: Job) -> Bool {
  every other: Family {
    every scope: Scope {
      (had, has) = (before.kept(other, scope), @kept(other, scope))
      if other == family and scopes.has(scope) { adds_job(had, has, job) } else { has == had }
    }
  }
}

spec fn Visible.adds_file_to(self, before: Visible, key: Text, scopes: [Scope], job: Job) -> Bool {
  every job_key: Text {
    every scope: Scope {
      (had, has) = (before.kept(:job(job_key), scope), @kept(:job(job_key), scope))
      if job_key == key and scopes.has(scope) { adds_job(had, has, job) } else { has == had }
    }
  }
}

// Whether this is what comes of adding these rows of a folder to `before`.
spec fn Visible.adds_rows_to(self, before: Visible, folder: Text, rows: [Entry]) -> Bool {
  every job_key: Text {
    every scope: Scope {
      (had, has) = (before.kept(:job(job_key), scope), @kept(:job(job_key), scope))
      is_in_scope = scope.has(folder)
      (every job in has {
        had.has(job)
          or (is_in_scope and any row in rows { is_of_job(folder, row, job_key, job.revision) })
      })
        and every revision: Revision {
          is_added = is_in_scope and any row in rows { is_of_job(folder, row, job_key, revision) }
          stand_for(has, revision) or not (is_added or stand_for(had, revision))
        }
    }
  }
}

spec fn is_listed(screens: [Screen], scope: Scope, job_key: Text, revision: Revision) -> Bool {
  any screen in screens {
    scope.has(screen.folder)
      and any entry in screen.rows { is_of_job(screen.folder, entry, job_key, revision) }
  }
}

spec fn Visible.sums_up(self, screens: [Screen]) -> Bool {
  every job_key: Text {
    every scope: Scope {
      kept = @kept(:job(job_key), scope)
      (every job in kept { is_listed(screens, scope, job_key, job.revision) })
        and every revision: Revision {
          not is_listed(screens, scope, job_key, revision) or stand_for(kept, revision)
        }
    }
  }
}

spec fn Visible.kept_reach(self, family: Family, place: Place) -> Reach {
  if not @kept(family, :folder(place.folder)).is_empty() { return :own_folder }
  if any scope in place.near { not @kept(family, scope).is_empty() } { :near } else { :tree }
}

// As `goes_by_number` says, but of the revisions that are kept here.
spec fn Visible.goes_by_kept(
  self,
  danger: Danger,
  place: Place,
  job_key: Text,
  hidden: Revision,
) -> Bool {
  reach = @kept_reach(:job(job_key), place)
  scopes = place.scopes(reach)
  has_rival = any job: Job { @keeps(:job(job_key), scopes, job) }
  is_latest = every job: Job {
    not @keeps(:job(job_key), scopes, job) or hidden.outnumbers(job.revision)
  }

  is_outdone = any job: Job {
    @keeps(:job(job_key), scopes, job) and job.revision.outnumbers(hidden)
  }

  (danger is :old_revision or not (has_rival and is_latest))
    and (suits_outdone(danger, place.folder, reach) or not is_outdone)
}

proof fn the_latest_are_enough(
  visible: Visible,
  screens: [Screen],
  danger: Danger,
  place: Place,
  folder: Text,
  name: Text,
  job_key: Text,
  hidden: Revision,
) {
  about visible.sums_up(screens),
    place.is_of(folder, name, screens),
    goes_by_number(danger, screens, folder, name, job_key, hidden)

  require visible.sums_up(screens), place.is_of(folder, name, screens)
  require visible.goes_by_kept(danger, place, job_key, hidden)

  claim goes_by_number(danger, screens, folder, name, job_key, hidden)
}
