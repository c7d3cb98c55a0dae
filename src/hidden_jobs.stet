// Finds the cutting files that a machine hides, and what its operator would pick in their place.
import ./names { Name, parse }
import ./revisions { Revision }
import ./risks { Danger, Risk, Sighting }
import ./screens { Screen }
import ./tree { join }

data Job { path: Text, revision: Revision }

type Family = job(Text) | dated_job(job: Text, dates: Text) | pattern(Text)

// The latest revisions that show of each family, in each folder and, under none, in the whole tree.
// There can be two, since letters and numbers have no order between them.
type Visible { latest: Map<(Family, Text?), List<Job>> = Map() }

fn Visible.add(edit self, family: Family, folder: Text?, job: Job) {
  edit latest = @latest.get_or_insert((family, folder), [])
  if latest.any(other => job.revision.is_later_than(other.revision) == false) { return }
  latest.retain(other => job.revision.is_later_than(other.revision) is none)
  latest.push(job)
}

// An operator who finds the job in its usual folder looks no further.
fn Visible.scope(self, family: Family, folder: Text) -> Text? {
  if @latest.has((family, folder)) { folder } else { none }
}

fn Visible.latest_of(self, family: Family, scope: Text?) -> List<Job> {
  @latest.get((family, scope)) else []
}

// Returns the danger of hiding this name, and the file that shows in its place.
fn Visible.judge(self, hidden: Name, folder: Text) -> (Danger, Text?) {
  job_key = hidden.job_key()
  scope = @scope(:job(job_key), folder)
  same_dates = @latest_of(:dated_job(job_key, hidden.dates_key()), scope)
  twin = same_dates.first_where(job => hidden.revision.is_later_than(job.revision) == false)
  verdicts =
    @latest_of(:job(job_key), scope).map(job => verdict_beside(hidden.revision, job, twin?.path))
  if verdicts.max_by(((danger, _)) => Int(danger)) is some((danger, path)) { return (danger, path) }

  // A new revision may have been given other words, as in "4471_cope_fixed_r10".
  if hidden.pattern_key() is some(key) {
    same_pattern = @latest_of(:pattern(key), @scope(:pattern(key), folder))
    is_covered = same_pattern.any(job => hidden.revision.is_later_than(job.revision) == false)
    if not is_covered and same_pattern is [job, ..] { return (:maybe_old_revision, job.path) }
  }

  (:invisible_job, none)
}

// `twin` is a file of the job that shows, has the hidden one's dates, and is no older.
fn verdict_beside(hidden: Revision, shown: Job, twin: Text?) -> (Danger, Text) {
  is_later = hidden.is_later_than(shown.revision) else return (:maybe_old_revision, shown.path)
  if is_later { return (:old_revision, shown.path) }
  if shown.revision.is_later_than(hidden) == true { return (:hidden_spare, shown.path) }
  if twin is some(path) { (:hidden_spare, path) } else { (:maybe_old_revision, shown.path) }
}

fn visible_on(screens: [Screen]) -> Visible {
  var visible = Visible {}
  for screen in screens {
    context = names.parse_folder_path(screen.folder)
    for entry in screen.rows {
      if not entry.is_cutting_file() { continue }
      name = parse(entry.name, false).within(context)
      job = Job { path: join(screen.folder, entry.name), revision: name.revision }
      (job_key, dates_key) = (name.job_key(), name.dates_key())
      for scope in [some(screen.folder), none] {
        visible.add(:job(job_key), scope, job)
        visible.add(:dated_job(job_key, dates_key), scope, job)
        if name.pattern_key() is some(key) { visible.add(:pattern(key), scope, job) }
      }
    }
  }

  visible
}

// Each cutting file that the screen hides has a risk, which names it, the machine and the reason.
pub spec fn reports_hidden(risks: [Risk], machine: Str, screen: Screen) -> Bool {
  every item in screen.hidden {
    not item.entry.is_cutting_file() or any risk in risks {
      risk.paths.last() == join(screen.folder, item.entry.name) and any seen in risk.sightings {
        seen.machine == machine and seen.symptom == :hidden(item.reason)
      }
    }
  }
}

// Returns one risk for each hidden cutting file, whose path is the risk's last.
pub fn find_hidden(machine: Str, screens: [Screen]) -> List<Risk> {
  claim every screen in screens { reports_hidden(result, machine, screen) }
  claim every risk in result { not risk.danger.is_of_look_alikes() }

  visible = visible_on(screens)
  screens.flat_map(screen => hidden_on(machine, screen, visible))
}

fn hidden_on(machine: Str, screen: Screen, visible: Visible) -> List<Risk> {
  claim reports_hidden(result, machine, screen)
  claim every risk in result { not risk.danger.is_of_look_alikes() }

  context = names.parse_folder_path(screen.folder)
  var found = List<Risk>()
  for item in screen.hidden {
    if not item.entry.is_cutting_file() { continue }
    (danger, shown) = visible.judge(parse(item.entry.name, false).within(context), screen.folder)
    path = join(screen.folder, item.entry.name)
    paths: List<Text> = if shown is some(other) { [other, path] } else { [path] }
    found.push(Risk {
      danger,
      paths,
      sightings: [Sighting { machine, symptom: :hidden(item.reason) }],
    })
  }

  found
}
