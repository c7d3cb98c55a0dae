// Finds the cutting files that a machine hides, and what its operator would pick in their place.
part proofs/hidden_jobs

import ./full_names { FullName }
import ./lineages { Lineage }
import ./names { parse }
import ./places {
  Place, Reach, Scope, folder_words, folder_words_on, has_words_of, is_near, place_of, scopes_of,
}
import ./revisions { Revision, find_mark }
import ./risks { Danger, Risk, Sighting }
import ./screens { Hidden, Screen }
import ./tags { parse_untagged }
import ./tree { Entry, join }
import ./word_sets { WordSets }

// The position is that of its screen, and then of its row.
data Job { path: Text, revision: Revision, position: (Size, Size) }

type Family =
  | job(Text)
  | dated_job(job: Text, dates: Text)
  | pattern(Text)
  | worded_pattern(pattern: Text, words: List<Text>)
  | lineage(job: Text, outer: List<Revision>)  // the paths that have these before another revision

// The latest revisions that show of each family, in each scope. There can be two, since letters and
// numbers have no order between them.
type Visible {
  latest: Map<(Family, Scope), List<Job>> = Map(),
  words_by_pattern: Map<Text, WordSets> = Map(),
}
  claim every _, jobs in @latest { not jobs.is_empty() }

// Of equal revisions, the one that came first is kept.
fn keep_if_latest(edit latest: List<Job>, job: Job) {
  claim adds_job(old latest, latest, job)

  if latest.any(other => job.revision.is_later_than(other.revision) == false) { return }
  latest.retain(other => job.revision.is_later_than(other.revision) is none)
  latest.push(job)
}

fn latest_among(jobs: [Job]) -> List<Job> {
  claim every job in result { jobs.has(job) }
  claim every job in jobs { stand_for(result, job.revision) }

  var latest = List<Job>()
  for job in jobs.sorted_by(job => job.position) { keep_if_latest(edit latest, job) }
  latest
}

fn Visible.add(edit self, family: Family, scopes: [Scope], job: Job) {
  claim @adds_to(old self, family, scopes, job)
  claim @adds_only(old self, scopes, job.path)

  for at, scope in scopes {
    invariant @adds_to(old self, family, scopes[..at], job)

    edit latest = @latest.get_or_insert((family, scope), [])
    keep_if_latest(edit latest, job)
  }
}

fn Visible.shows(self, family: Family, scope: Scope) -> Bool {
  claim result == any job: Job { @kept(family, scope).has(job) }

  prove if @kept(family, scope) is [job, ..] { @kept(family, scope).has(job) }
  @latest.has((family, scope))
}

// An operator who finds the job in its usual folder, or near it, looks no further.
fn Visible.reach(self, family: Family, place: Place) -> Reach {
  claim result == @kept_reach(family, place)

  if @shows(family, :folder(place.folder)) { return :own_folder }
  if place.near.any(scope => @shows(family, scope)) { :near } else { :tree }
}

fn Visible.latest_of(self, family: Family, scopes: [Scope]) -> List<Job> {
  claim every job in result { @keeps(family, scopes, job) }
  claim every job: Job {
    stand_for(result, job.revision) or not @keeps(family, scopes, job)
  }

  latest_among(scopes.flat_map(scope => @latest.get((family, scope)) else []))
}

// The latest of the pattern's files that have no word but these.
fn Visible.latest_within(self, key: Text, words: [Text], scopes: [Scope]) -> List<Job> {
  sets = @words_by_pattern.get(key) else return []
  latest_among(
    sets.within(Set.of(words)).flat_map(fewer => @latest_of(:worded_pattern(key, fewer), scopes))
  )
}

// If some of the pattern's files have no word but these, only they count, so that a current drag
// doesn't excuse an old cope.
fn Visible.latest_of_pattern(self, key: Text, words: [Text], place: Place) -> List<Job> {
  scopes =
    place.scopes(if @shows(:pattern(key), :folder(place.folder)) { :own_folder } else { :tree })
  closest = @latest_within(key, words, scopes)
  if closest.is_empty() { @latest_of(:pattern(key), scopes) } else { closest }
}

// Returns the first of these files, unless one of them is at the same or a later revision.
fn older_among(shown: [Job], hidden: Revision) -> Text? {
  if shown.any(job => hidden.is_later_than(job.revision) == false) { return none }
  shown.first()?.path
}

// Returns the danger of hiding this name, and the file that shows in its place. `older` shows, and
// is older by some revision in its path, which may not be the one that's read as its own.
fn Visible.judge(self, hidden: FullName, place: Place, older: Text?) -> (Danger, Text?) {
  claim @goes_by_kept(result.0, place, hidden.job_key(), hidden.revision)
  claim not result.0.is_of_look_alikes()
  claim result.0 is not :hidden_spare or (result.1 is some(path) and @has_near(place, path))

  job_key = hidden.job_key()
  reach = @reach(:job(job_key), place)
  scopes = place.scopes(reach)
  same_dates = @latest_of(:dated_job(job_key, hidden.dates_key()), scopes)
  twin = same_dates.first_where(job => hidden.revision.is_later_than(job.revision) == false)
  verdicts =
    @latest_of(:job(job_key), scopes).map(job => verdict_beside(hidden.revision, job, twin?.path))
  if verdicts.max_by(((danger, _)) => Int(danger)) is some((danger, path)) {
    if danger is not :hidden_spare or reach is :own_folder { return (danger, path) }

    // A folder's revision may overrule a file's, so "rev10/cope_v1" is no spare of "rev9/cope_v2".
    if older is not none and find_mark(place.folder) is not none {
      return (:maybe_old_revision, older)
    }

    // Nor is "cope/4471_r10" a spare of "drag/4471_r10".
    return if reach is :near { (:hidden_spare, path) } else { (:invisible_job, none) }
  }

  // A new revision may have been given other words, as in "4471_cope_fixed_r10".
  if hidden.pattern_key() is some(key) {
    same_pattern = @latest_of_pattern(key, hidden.word_keys(), place)
    if older_among(same_pattern, hidden.revision) is some(path) {
      return (:maybe_old_revision, path)
    }
  }

  if older is none { (:invisible_job, none) } else { (:maybe_old_revision, older) }
}

// `twin` is a file of the job that shows, has the hidden one's dates, and is no older.
fn verdict_beside(hidden: Revision, shown: Job, twin: Text?) -> (Danger, Text) {
  is_later = hidden.is_later_than(shown.revision) else return (:maybe_old_revision, shown.path)
  if is_later { return (:old_revision, shown.path) }
  if shown.revision.is_later_than(hidden) == true { return (:hidden_spare, shown.path) }
  if twin is some(path) { (:hidden_spare, path) } else { (:maybe_old_revision, shown.path) }
}

// Returns a listed file that's older at the first of its path's revisions that differs. It looks no
// further than `limit`.
fn Visible.older_in_lineage(self, hidden: Lineage, place: Place, limit: Reach) -> Text? {
  job_key = hidden.rest.job_key()
  for at, revision in hidden.revisions {
    family: Family = :lineage(job_key, copy hidden.revisions[..at])
    reach = @reach(family, place)
    if Int(reach) > Int(limit) { return none }

    shown = @latest_of(family, place.scopes(reach))
    if shown.all(job => revision.is_later_than(job.revision) != false) {
      return shown.first()?.path
    }

    if shown.any(job => job.revision.is_later_than(revision) == true) { return none }
  }

  none
}

fn lineages_on(screens: [Screen]) -> Visible {
  var visible = Visible {}
  for number, screen in screens {
    if not screen.rows.any(entry => entry.is_cutting_file()) { continue }
    (context, scopes) = (Lineage.of_folder(screen.folder), scopes_of(screen.folder))
    for row, entry in screen.rows {
      if not entry.is_cutting_file() { continue }
      lineage = context.below(entry.name, false)
      job_key = lineage.rest.job_key()
      for at, revision in lineage.revisions {
        job = Job { path: join(screen.folder, entry.name), revision, position: (number, row) }
        visible.add(:lineage(job_key, copy lineage.revisions[..at]), scopes, job)
      }
    }
  }

  visible
}

// Gives an invisible job a second look, if none of it shows anywhere.
fn Visible.reconsider(
  self,
  take verdict: (Danger, Text?),
  job_key: Text,
  find_older: fn() -> Text?,
) -> (Danger, Text?) {
  // It never makes a hidden file a spare, or lowers its risk.
  claim result == verdict or (verdict.0 is :invisible_job and result.0 is :maybe_old_revision)
  claim Int(result.0) <= Int(verdict.0)

  if verdict.0 is not :invisible_job or @shows(:job(job_key), :tree) { return verdict }
  if find_older() is some(path) { (:maybe_old_revision, path) } else { verdict }
}

// One screen's files, as if it were the whole tree, by their sorted words without any tag.
fn untagged_on(screen: Screen, context: FullName) -> Visible {
  var visible = Visible {}
  for row, entry in screen.rows {
    if not entry.is_cutting_file() { continue }
    name = context.below(parse_untagged(entry.name))
    key = name.pattern_key() else continue
    words = name.word_keys().sorted()
    job = Job { path: join(screen.folder, entry.name), revision: name.revision, position: (0, row) }
    visible.add(:worded_pattern(key, words), [:tree], job)
    visible.words_by_pattern.get_or_insert(key, WordSets()).add(words)
  }

  visible
}

// Looks at the pattern's files that have the same words, or failing those, no others. Returns the
// latest of them, if they may all be older.
fn Visible.older_by_words(self, hidden: FullName) -> Text? {
  key = try hidden.pattern_key()
  words = hidden.word_keys().sorted()
  same = @latest_of(:worded_pattern(key, words), [:tree])
  counted = if same.is_empty() { @latest_within(key, words, [:tree]) } else { same }
  older_among(counted, hidden.revision)
}

fn Visible.add_file(edit self, scopes: [Scope], name: FullName, job: Job) {
  claim name.job_key() returns _
  claim @adds_file_to(old self, name.job_key(), scopes, job)
  claim @adds_only(old self, scopes, job.path)

  job_key = name.job_key()
  @add(:job(job_key), scopes, job)
  @add(:dated_job(job_key, name.dates_key()), scopes, job)

  key = name.pattern_key() else return
  words = name.word_keys()

  // Nearness counts only within a job.
  own_and_tree = scopes.filter(scope => scope is not :worded(_))
  @add(:pattern(key), own_and_tree, job)
  @add(:worded_pattern(key, words), own_and_tree, job)
  @words_by_pattern.get_or_insert(key, WordSets()).add(words)
}

fn Visible.add_screen(edit self, number: Size, screen: Screen) {
  claim @adds_rows_to(old self, screen.folder, screen.rows)
  claim @adds_only_rows(old self, screen)

  if not screen.rows.any(entry => entry.is_cutting_file()) { return }

  (context, scopes) = (FullName.of_folder(screen.folder), scopes_of(screen.folder))
  for at, entry in screen.rows {
    invariant @adds_rows_to(old self, screen.folder, screen.rows[..at])
    invariant @adds_only_rows(old self, screen)

    if not entry.is_cutting_file() { continue }
    (name, path) = (context.below(parse(entry.name, false)), join(screen.folder, entry.name))
    @add_file(scopes, name, Job { path, revision: name.revision, position: (number, at) })
    prove is_of_job(screen.folder, entry, name.job_key(), name.revision)
  }
}

fn visible_on(screens: [Screen]) -> Visible {
  claim result.sums_up(screens) and result.has_only_rows_of(screens)

  var visible = Visible {}
  for at, screen in screens {
    invariant visible.sums_up(screens[..at])
    invariant visible.has_only_rows_of(screens)

    visible.add_screen(at, screen)
  }

  visible
}

// Returns one risk for each hidden cutting file, whose path is the risk's last.
pub fn find_hidden(machine: Str, screens: [Screen]) -> List<Risk> {
  claim every screen in screens { reports_hidden(result, machine, screens, screen) }
  claim every risk in result { not risk.danger.is_of_look_alikes() }
  claim every risk in result {
    risk.danger is not :hidden_spare or are_near(risk.paths, screens)
  }

  if screens.all(screen => screen.hidden.is_empty()) { return [] }

  (visible, lineages) = (visible_on(screens), lineages_on(screens))
  sets = folder_words_on(screens)
  all_screens: ProofOnly<[Screen]> = proof_only(screens)
  screens.flat_map(screen => hidden_on(machine, screen, visible, lineages, sets, all_screens))
}

fn hidden_on(
  machine: Str,
  screen: Screen,
  visible: Visible,
  lineages: Visible,
  sets: WordSets,
  screens: ProofOnly<[Screen]>,
) -> List<Risk> {
  proved require visible.sums_up(screens) and visible.has_only_rows_of(screens)
  proved require screens.has(screen) and has_words_of(sets, screens)
  claim reports_hidden(result, machine, screens, screen)
  claim every risk in result { not risk.danger.is_of_look_alikes() }
  claim every risk in result {
    risk.danger is not :hidden_spare or are_near(risk.paths, screens)
  }

  if screen.hidden.is_empty() { return [] }

  (context, words) = (FullName.of_folder(screen.folder), folder_words(screen.folder))
  folder_lineage = Lineage.of_folder(screen.folder)
  var found = List<Risk>()
  var untagged: Visible? = none  // Most screens never need it.
  for item in screen.hidden {
    if not item.entry.is_cutting_file() { continue }
    name = context.below(parse(item.entry.name, false))
    place = place_of(screen.folder, words, item.entry.name, sets, screens)
    job_key = name.job_key()
    reach = visible.reach(:job(job_key), place)
    older: Text? = match reach {
      :own_folder => none
      else => lineages.older_in_lineage(folder_lineage.below(item.entry.name, false), place, reach)
    }

    (danger, shown) = visible.reconsider(visible.judge(name, place, older), job_key, () => {
      if untagged is none { untagged = untagged_on(screen, context) }
      untagged?.older_by_words(context.below(parse_untagged(item.entry.name)))
    })

    proof the_latest_are_enough(
      visible, screens, danger, place, item.entry.name, job_key, name.revision,
    )
    prove is_fair(danger, screens, screen.folder, item.entry)
    path = join(screen.folder, item.entry.name)
    paths: List<Text> = if shown is some(other) { [other, path] } else { [path] }
    proof the_near_scopes_are_near(visible, screens, place, item.entry.name)
    prove danger is not :hidden_spare or are_near(paths, screens)
    found.push(Risk {
      danger,
      paths,
      sightings: [Sighting { machine, symptom: :hidden(item.reason) }],
    })
  }

  found
}

// The rest of this file says what the claims mean.

// Whether these are the paths of a shown file and a hidden one, and the first's folders have no
// word that the second's path lacks.
pub spec fn are_near(paths: [Text], screens: [Screen]) -> Bool {
  opaque
  paths.size == 2 and any screen in screens {
    any item in screen.hidden {
      paths[1] == join(screen.folder, item.entry.name)
        and shows_near(screens, paths[0], screen.folder, item.entry.name)
    }
  }
}

spec fn shows_near(screens: [Screen], path: Text, folder: Text, name: Text) -> Bool {
  opaque
  any screen in screens {
    has_row(screen, path) and is_near(screen.folder, folder, name)
  }
}

spec fn has_row(screen: Screen, path: Text) -> Bool {
  opaque
  any entry in screen.rows { path == join(screen.folder, entry.name) }
}

pub spec fn reports_hidden(risks: [Risk], machine: Str, screens: [Screen], screen: Screen) -> Bool {
  every item in screen.hidden { reports(risks, machine, screens, screen.folder, item) }
}

// A hidden cutting file has a risk of a fair kind, which names it, the machine and the reason.
spec fn reports(
  risks: [Risk],
  machine: Str,
  screens: [Screen],
  folder: Text,
  item: Hidden,
) -> Bool {
  not item.entry.is_cutting_file() or any risk in risks {
    risk.paths.last() == join(folder, item.entry.name)
      and is_fair(risk.danger, screens, folder, item.entry)
      and any seen in risk.sightings {
        seen.machine == machine and seen.symptom == :hidden(item.reason)
      }
  }
}

spec fn is_fair(danger: Danger, screens: [Screen], folder: Text, entry: Entry) -> Bool {
  opaque
  every job_key: Text {
    every revision: Revision {
      not is_of_job(folder, entry, job_key, revision)
        or goes_by_number(danger, screens, folder, entry.name, job_key, revision)
    }
  }
}

// If revision ten is hidden and only lower numbers show, that's an old revision. If nine is hidden
// and ten shows, it's a spare, or an invisible job if none of its job shows near it. But if its
// folder's path has a revision too, a ten that shows only elsewhere may leave a doubt.
spec fn goes_by_number(
  danger: Danger,
  screens: [Screen],
  folder: Text,
  name: Text,
  job_key: Text,
  hidden: Revision,
) -> Bool {
  opaque
  reach = reach_of(screens, folder, name, job_key)
  has_rival = any shown: Revision { is_rival(screens, folder, name, reach, job_key, shown) }
  is_latest = every shown: Revision {
    not is_rival(screens, folder, name, reach, job_key, shown) or hidden.outnumbers(shown)
  }

  is_outdone = any shown: Revision {
    is_rival(screens, folder, name, reach, job_key, shown) and shown.outnumbers(hidden)
  }

  (danger is :old_revision or not (has_rival and is_latest))
    and (suits_outdone(danger, folder, reach) or not is_outdone)
}

spec fn suits_outdone(danger: Danger, folder: Text, reach: Reach) -> Bool {
  match danger {
    :hidden_spare => reach is not :tree
    :invisible_job => reach is :tree
    :maybe_old_revision => reach is not :own_folder and find_mark(folder) is not none
    else => false
  }
}

// A hidden file is compared with the revisions of its job that are listed in its own folder.
// Failing those it's compared with the near ones, and failing those, with all.
spec fn reach_of(screens: [Screen], folder: Text, name: Text, job_key: Text) -> Reach {
  if any shown: Revision { is_rival(screens, folder, name, :own_folder, job_key, shown) } {
    :own_folder
  } else if any shown: Revision { is_rival(screens, folder, name, :near, job_key, shown) } {
    :near
  } else {
    :tree
  }
}

// Whether this revision of the job is listed within reach of the file with this folder and name.
spec fn is_rival(
  screens: [Screen],
  folder: Text,
  name: Text,
  reach: Reach,
  job_key: Text,
  revision: Revision,
) -> Bool {
  opaque
  any screen in screens {
    is_in_reach = match reach {
      :own_folder => screen.folder == folder
      :near => is_near(screen.folder, folder, name)
      :tree => true
    }

    is_in_reach and any entry in screen.rows { is_of_job(screen.folder, entry, job_key, revision) }
  }
}

spec fn is_of_job(folder: Str, entry: Entry, job_key: Text, revision: Revision) -> Bool {
  opaque
  entry.is_cutting_file()
    and full_name(folder, entry).job_key() returns _
    and full_name(folder, entry).job_key() == job_key
    and full_name(folder, entry).revision == revision
}

// A file's name, with what it leaves to its folders.
fn full_name(folder: Str, entry: Entry) -> FullName {
  FullName.of_folder(folder).below(parse(entry.name, false))
}
