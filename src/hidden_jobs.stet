// Finds the cutting files that a machine hides, and what its operator would pick in their place.
part proofs/hidden_jobs

import ./lineages { Lineage }
import ./names { Name, parse }
import ./revisions { Revision, find_mark }
import ./risks { Danger, Risk, Sighting }
import ./screens { Hidden, Screen }
import ./tree { Entry, join }

data Job { path: Text, revision: Revision }

type Family =
  | job(Text)
  | dated_job(job: Text, dates: Text)
  | pattern(Text)
  | lineage(job: Text, outer: List<Revision>)  // the paths that have these before another revision

// The latest revisions that show of each family, in each folder and, under none, in the whole tree.
// There can be two, since letters and numbers have no order between them.
type Visible { latest: Map<(Family, Text?), List<Job>> = Map() }
  claim every _, jobs in @latest { not jobs.is_empty() }

fn Visible.add(edit self, family: Family, folder: Text?, job: Job) {
  claim every other: Family {
    every scope: Text? {
      (other == family and scope == folder)
        or @latest.get((other, scope)) == (old @latest).get((other, scope))
    }
  }

  claim every kept in @kept(family, folder) {
    kept == job or (old self).kept(family, folder).has(kept)
  }

  claim stand_for(@kept(family, folder), job.revision)
  claim every revision: Revision {
    not stand_for((old self).kept(family, folder), revision)
      or stand_for(@kept(family, folder), revision)
  }

  edit latest = @latest.get_or_insert((family, folder), [])
  if latest.any(other => job.revision.is_later_than(other.revision) == false) { return }
  latest.retain(other => job.revision.is_later_than(other.revision) is none)
  latest.push(job)
}

// An operator who finds the job in its usual folder looks no further.
fn Visible.scope(self, family: Family, folder: Text) -> Text? {
  if @latest.has((family, folder)) { folder } else { none }
}

fn Visible.latest_of(self, family: Family, scope: Text?) -> List<Job> {
  @latest.get((family, scope)) else []
}

// Returns the danger of hiding this name, and the file that shows in its place. `older` shows, and
// is older by some revision in its path, which may not be the one that's read as its own.
fn Visible.judge(self, hidden: Name, folder: Text, older: Text?) -> (Danger, Text?) {
  claim @goes_by_kept(result.0, folder, hidden.job_key(), hidden.revision)
  claim not result.0.is_of_look_alikes()

  job_key = hidden.job_key()
  scope = @scope(:job(job_key), folder)
  same_dates = @latest_of(:dated_job(job_key, hidden.dates_key()), scope)
  twin = same_dates.first_where(job => hidden.revision.is_later_than(job.revision) == false)
  verdicts =
    @latest_of(:job(job_key), scope).map(job => verdict_beside(hidden.revision, job, twin?.path))
  if verdicts.max_by(((danger, _)) => Int(danger)) is some((danger, path)) {
    // A folder's revision may overrule a file's, so "rev10/cope_v1" is no spare of "rev9/cope_v2".
    is_overruled = older is not none and scope is none and find_mark(folder) is not none
    return if danger is :hidden_spare and is_overruled {
      (:maybe_old_revision, older)
    } else {
      (danger, path)
    }
  }

  // A new revision may have been given other words, as in "4471_cope_fixed_r10".
  if hidden.pattern_key() is some(key) {
    same_pattern = @latest_of(:pattern(key), @scope(:pattern(key), folder))
    is_covered = same_pattern.any(job => hidden.revision.is_later_than(job.revision) == false)
    if not is_covered and same_pattern is [job, ..] { return (:maybe_old_revision, job.path) }
  }

  if older is none { (:invisible_job, none) } else { (:maybe_old_revision, older) }
}

// `twin` is a file of the job that shows, has the hidden one's dates, and is no older.
fn verdict_beside(hidden: Revision, shown: Job, twin: Text?) -> (Danger, Text) {
  is_later = hidden.is_later_than(shown.revision) else return (:maybe_old_revision, shown.path)
  if is_later { return (:old_revision, shown.path) }
  if shown.revision.is_later_than(hidden) == true { return (:hidden_spare, shown.path) }
  if twin is some(path) { (:hidden_spare, path) } else { (:maybe_old_revision, shown.path) }
}

// Returns a listed file that's older at the first of its path's revisions that differs.
fn Visible.older_in_lineage(self, hidden: Lineage, folder: Text) -> Text? {
  job_key = hidden.rest.job_key()
  for at, revision in hidden.revisions {
    family: Family = :lineage(job_key, copy hidden.revisions[..at])
    shown = @latest_of(family, @scope(family, folder))
    if shown.all(job => revision.is_later_than(job.revision) != false) {
      return shown.first()?.path
    }

    if shown.any(job => job.revision.is_later_than(revision) == true) { return none }
  }

  none
}

fn lineages_on(screens: [Screen]) -> Visible {
  var visible = Visible {}
  for screen in screens {
    context = Lineage.of_folder(screen.folder)
    for entry in screen.rows {
      if not entry.is_cutting_file() { continue }
      lineage = context.below(entry.name, false)
      job_key = lineage.rest.job_key()
      for at, revision in lineage.revisions {
        job = Job { path: join(screen.folder, entry.name), revision }
        for scope in [some(screen.folder), none] {
          visible.add(:lineage(job_key, copy lineage.revisions[..at]), scope, job)
        }
      }
    }
  }

  visible
}

fn Visible.add_file(edit self, folder: Text, path: Text, name: Name) {
  claim name.job_key() returns _
  claim every job_key: Text {
    every scope: Text? {
      (before, after) = ((old self).kept(:job(job_key), scope), @kept(:job(job_key), scope))
      is_added = job_key == name.job_key() and (scope is none or scope == folder)
      (every job in after {
        before.has(job) or (is_added and job.revision == name.revision)
      })
        and (not is_added or stand_for(after, name.revision))
        and every revision: Revision {
          not stand_for(before, revision) or stand_for(after, revision)
        }
    }
  }

  job = Job { path, revision: name.revision }
  (job_key, dates_key) = (name.job_key(), name.dates_key())
  for scope in [some(folder), none] {
    @add(:job(job_key), scope, job)
    @add(:dated_job(job_key, dates_key), scope, job)
    if name.pattern_key() is some(key) { @add(:pattern(key), scope, job) }
  }
}

fn Visible.add_screen(edit self, screen: Screen) {
  claim @adds_rows_to(old self, screen.folder, screen.rows)

  context = names.parse_folder_path(screen.folder)
  for at, entry in screen.rows {
    invariant @adds_rows_to(old self, screen.folder, screen.rows[..at])

    if not entry.is_cutting_file() { continue }
    name = parse(entry.name, false).within(context)
    @add_file(screen.folder, join(screen.folder, entry.name), name)
    prove is_of_job(screen.folder, entry, name.job_key(), name.revision)
  }
}

fn visible_on(screens: [Screen]) -> Visible {
  claim result.sums_up(screens)

  var visible = Visible {}
  for at, screen in screens {
    invariant visible.sums_up(screens[..at])

    visible.add_screen(screen)
  }

  visible
}

// Returns one risk for each hidden cutting file, whose path is the risk's last.
pub fn find_hidden(machine: Str, screens: [Screen]) -> List<Risk> {
  claim every screen in screens { reports_hidden(result, machine, screens, screen) }
  claim every risk in result { not risk.danger.is_of_look_alikes() }

  if screens.all(screen => screen.hidden.is_empty()) { return [] }

  (visible, lineages) = (visible_on(screens), lineages_on(screens))
  all_screens: ProofOnly<[Screen]> = proof_only(screens)
  screens.flat_map(screen => hidden_on(machine, screen, visible, lineages, all_screens))
}

fn hidden_on(
  machine: Str,
  screen: Screen,
  visible: Visible,
  lineages: Visible,
  screens: ProofOnly<[Screen]>,
) -> List<Risk> {
  proved require visible.sums_up(screens)
  claim reports_hidden(result, machine, screens, screen)
  claim every risk in result { not risk.danger.is_of_look_alikes() }

  context = names.parse_folder_path(screen.folder)
  folder_lineage = Lineage.of_folder(screen.folder)
  var found = List<Risk>()
  for at, item in screen.hidden {
    invariant every done in screen.hidden[..at] {
      reports(found, machine, screens, screen.folder, done)
    }

    if not item.entry.is_cutting_file() { continue }
    name = parse(item.entry.name, false).within(context)
    older = lineages.older_in_lineage(folder_lineage.below(item.entry.name, false), screen.folder)
    (danger, shown) = visible.judge(name, screen.folder, older)
    prove is_fair(danger, screens, screen.folder, item.entry)
    path = join(screen.folder, item.entry.name)
    paths: List<Text> = if shown is some(other) { [other, path] } else { [path] }
    found.push(Risk {
      danger,
      paths,
      sightings: [Sighting { machine, symptom: :hidden(item.reason) }],
    })
  }

  found
}

// The rest of this file says what the claims mean.

pub spec fn reports_hidden(risks: [Risk], machine: Str, screens: [Screen], screen: Screen) -> Bool {
  every item in screen.hidden { reports(risks, machine, screens, screen.folder, item) }
}

// A hidden cutting file has a risk of a fair kind, which names it, the machine and the reason.
spec fn reports(
  risks: [Risk],
  machine: Str,
  screens: [Screen],
  folder: Text,
  item: Hidden,
) -> Bool {
  not item.entry.is_cutting_file() or any risk in risks {
    risk.paths.last() == join(folder, item.entry.name)
      and is_fair(risk.danger, screens, folder, item.entry)
      and any seen in risk.sightings {
        seen.machine == machine and seen.symptom == :hidden(item.reason)
      }
  }
}

spec fn is_fair(danger: Danger, screens: [Screen], folder: Text, entry: Entry) -> Bool {
  opaque
  every job_key: Text {
    every revision: Revision {
      not is_of_job(folder, entry, job_key, revision)
        or goes_by_number(danger, screens, folder, job_key, revision)
    }
  }
}

// If revision ten is hidden and only lower numbers show, that's an old revision. If nine is hidden
// and ten shows, it's only a spare. And so on for any numbers. But if its folder's path has a
// revision too, a ten that shows only elsewhere may leave a doubt.
spec fn goes_by_number(
  danger: Danger,
  screens: [Screen],
  folder: Text,
  job_key: Text,
  hidden: Revision,
) -> Bool {
  opaque
  has_rival = any shown: Revision { is_rival(screens, folder, job_key, shown) }
  is_latest = every shown: Revision {
    not is_rival(screens, folder, job_key, shown) or hidden.outnumbers(shown)
  }

  is_outdone = any shown: Revision {
    is_rival(screens, folder, job_key, shown) and shown.outnumbers(hidden)
  }

  may_doubt = find_mark(folder) is not none
    and not any other: Revision { is_listed(screens, folder, job_key, other) }

  (danger is :old_revision or not (has_rival and is_latest))
    and (danger is :hidden_spare or (danger is :maybe_old_revision and may_doubt) or not is_outdone)
}

// A hidden file is compared with the revisions of its job that are listed in its own folder, or, if
// there are none, in any folder.
spec fn is_rival(screens: [Screen], folder: Text, job_key: Text, revision: Revision) -> Bool {
  is_in_folder = any other: Revision { is_listed(screens, folder, job_key, other) }
  is_listed(screens, if is_in_folder { folder } else { none }, job_key, revision)
}

// Whether this revision of the job is listed in the folder, or, if that's none, in any folder.
spec fn is_listed(screens: [Screen], scope: Text?, job_key: Text, revision: Revision) -> Bool {
  any screen in screens {
    (scope is none or scope == screen.folder)
      and any entry in screen.rows { is_of_job(screen.folder, entry, job_key, revision) }
  }
}

spec fn is_of_job(folder: Str, entry: Entry, job_key: Text, revision: Revision) -> Bool {
  opaque
  entry.is_cutting_file()
    and full_name(folder, entry).job_key() returns _
    and full_name(folder, entry).job_key() == job_key
    and full_name(folder, entry).revision == revision
}

// A file's name, with what it leaves to its folders.
fn full_name(folder: Str, entry: Entry) -> Name {
  parse(entry.name, false).within(names.parse_folder_path(folder))
}
