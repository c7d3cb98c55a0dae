// Shows that judging by the latest revisions alone is as good as judging by all that are listed.
part of hidden_jobs

spec fn Visible.kept(self, family: Family, scope: Text?) -> [Job] {
  @latest.get((family, scope)) else []
}

// Whether there's a job here, and, if the revision has a number, one whose number is no lower.
spec fn stand_for(jobs: [Job], revision: Revision) -> Bool {
  any job in jobs {
    revision is not :numbered(_, _)
      or (job.revision is :numbered(_, _) and not revision.outnumbers(job.revision))
  }
}

// Whether this is what comes of adding these rows of a folder to `before`.
spec fn Visible.adds_rows_to(self, before: Visible, folder: Text, rows: [Entry]) -> Bool {
  every job_key: Text {
    every scope: Text? {
      (had, has) = (before.kept(:job(job_key), scope), @kept(:job(job_key), scope))
      is_in_scope = scope is none or scope == folder
      (every job in has {
        had.has(job)
          or (is_in_scope and any row in rows { is_of_job(folder, row, job_key, job.revision) })
      })
        and every revision: Revision {
          is_added = is_in_scope and any row in rows { is_of_job(folder, row, job_key, revision) }
          stand_for(has, revision) or not (is_added or stand_for(had, revision))
        }
    }
  }
}

spec fn Visible.sums_up(self, screens: [Screen]) -> Bool {
  every job_key: Text {
    every scope: Text? {
      kept = @kept(:job(job_key), scope)
      (every job in kept { is_listed(screens, scope, job_key, job.revision) })
        and every revision: Revision {
          not is_listed(screens, scope, job_key, revision) or stand_for(kept, revision)
        }
    }
  }
}

// As `goes_by_number` says, but of the revisions that are kept here.
spec fn Visible.goes_by_kept(
  self,
  danger: Danger,
  folder: Text,
  job_key: Text,
  hidden: Revision,
) -> Bool {
  beside = @kept(:job(job_key), folder)
  rivals = if beside.is_empty() { @kept(:job(job_key), none) } else { beside }
  may_doubt = beside.is_empty() and find_mark(folder) is not none
  (danger is :old_revision
      or rivals.is_empty()
      or any job in rivals { not hidden.outnumbers(job.revision) })
    and (danger is :hidden_spare
      or (danger is :maybe_old_revision and may_doubt)
      or every job in rivals { not job.revision.outnumbers(hidden) })
}

proof fn the_latest_are_enough(
  visible: Visible,
  screens: [Screen],
  danger: Danger,
  folder: Text,
  job_key: Text,
  hidden: Revision,
) {
  about visible.sums_up(screens), goes_by_number(danger, screens, folder, job_key, hidden)

  require visible.sums_up(screens), visible.goes_by_kept(danger, folder, job_key, hidden)

  claim goes_by_number(danger, screens, folder, job_key, hidden)
}
