// Finds the cutting files that a machine hides, and what its operator would pick in their place.
part proofs/hidden_jobs

import ./full_names { FullName }
import ./lineages { Lineage, LineageIndex }
import ./names { parse }
import ./pattern_indexes { PatternIndex, UntaggedIndex }
import ./places {
  Place, Reach, Scope, folder_words, folder_words_on, has_words_of, is_near, place_of, scopes_of,
}
import ./revisions { Revision, find_mark }
import ./risks { Danger, Risk, Sighting }
import ./screens { Hidden, Screen }
import ./shortlists { Shortlists, ShownFile, stand_for }
import ./tree { Entry, join }
import ./word_sets { WordSets }

// What it means that a file is hidden. A path is that of the file that shows in its place.
type Verdict = old_revision(Text) | maybe_old_revision(Text) | invisible_job | hidden_spare(Text)

table danger_of(verdict: Verdict) -> Danger {
  :old_revision(_)       => :old_revision
  :maybe_old_revision(_) => :maybe_old_revision
  :invisible_job         => :invisible_job
  :hidden_spare(_)       => :hidden_spare
}

// The paths that a risk names.
fn Verdict.paths(self, hidden: Text) -> List<Text> {
  match self {
    :old_revision(shown) | :maybe_old_revision(shown) | :hidden_spare(shown) => [shown, hidden]
    :invisible_job => [hidden]
  }
}

// Gives an invisible job another look, for a file that shows and may be older.
fn Verdict.or_doubt(take self, find_older: fn() -> Text?) -> Verdict {
  // It never makes a hidden file a spare, or lowers its risk.
  claim result == self or (self is :invisible_job and result is :maybe_old_revision(_))
  claim Int(danger_of(result)) <= Int(danger_of(self))

  if self is :invisible_job and find_older() is some(path) { return :maybe_old_revision(path) }
  self
}

// The shown files, by their job, and by their job and dates.
type JobIndex {
  by_job: Shortlists<Text> = Shortlists(),
  by_dates: Shortlists<(Text, Text)> = Shortlists(),
}

fn JobIndex.add(edit self, name: FullName, scopes: [Scope], file: ShownFile) {
  claim name.job_key() returns _
  claim @by_job.adds_to(old @by_job, name.job_key(), scopes, file)
  claim @adds_only(old self, scopes, file.path)

  job_key = name.job_key()
  @by_job.add(job_key, scopes, file)
  @by_dates.add((job_key, name.dates_key()), scopes, file)
}

// Returns the mildest verdict that a file of the job gives, or none if these scopes have none.
fn JobIndex.verdict(self, hidden: FullName, job_key: Text, scopes: [Scope]) -> Verdict? {
  same_dates = @by_dates.latest_of((job_key, hidden.dates_key()), scopes)
  twin = same_dates.first_where(file => hidden.revision.is_later_than(file.revision) == false)
  verdicts = @by_job.latest_of(job_key, scopes)
    .map(file => verdict_beside(hidden.revision, file, twin?.path))
  verdicts.max_by(verdict => Int(danger_of(verdict)))
}

// `twin` is a file of the job that shows, has the hidden one's dates, and is no older.
fn verdict_beside(hidden: Revision, shown: ShownFile, twin: Text?) -> Verdict {
  is_later = hidden.is_later_than(shown.revision) else return :maybe_old_revision(shown.path)
  if is_later { return :old_revision(shown.path) }
  if shown.revision.is_later_than(hidden) == true { return :hidden_spare(shown.path) }
  if twin is some(path) { :hidden_spare(path) } else { :maybe_old_revision(shown.path) }
}

// All the cutting files that one machine shows, filed in each way that they're looked up.
type Indexes {
  jobs: JobIndex = JobIndex {},
  patterns: PatternIndex = PatternIndex(),
  lineages: LineageIndex = LineageIndex(),
}

fn Indexes.new(screens: [Screen]) -> Indexes {
  claim result.jobs.sums_up(screens) and result.jobs.has_only_rows_of(screens)

  var indexes = Indexes {}
  for at, screen in screens {
    invariant indexes.jobs.sums_up(screens[..at])
    invariant indexes.jobs.has_only_rows_of(screens)

    indexes.add_screen(at, screen)
  }

  indexes
}

fn Indexes.add_screen(edit self, number: Size, screen: Screen) {
  claim @jobs.adds_rows_to(old @jobs, screen.folder, screen.rows)
  claim @jobs.adds_only_rows(old @jobs, screen)

  if not screen.rows.any(entry => entry.is_cutting_file()) { return }

  (folder, lineage) = (FullName.of_folder(screen.folder), Lineage.of_folder(screen.folder))
  scopes = scopes_of(screen.folder)
  for at, entry in screen.rows {
    invariant @jobs.adds_rows_to(old @jobs, screen.folder, screen.rows[..at])
    invariant @jobs.adds_only_rows(old @jobs, screen)

    if not entry.is_cutting_file() { continue }
    (name, path) = (folder.below(parse(entry.name, false)), join(screen.folder, entry.name))
    file = ShownFile { path, revision: name.revision, position: (number, at) }
    @jobs.add(name, scopes, file)
    prove is_of_job(screen.folder, entry, name.job_key(), name.revision)
    @patterns.add(name, screen.folder, file)
    @lineages.add(lineage.below(entry.name, false), scopes, file)
  }
}

// What the hidden files of one screen have in common.
data Surroundings {
  screen: read Screen,
  folder: FullName,
  lineage: Lineage,
  untagged: UntaggedIndex? = none,  // Most screens never need it.
}

fn Surroundings.find_older_untagged(edit self, hidden_name: Str) -> Text? {
  if @untagged is none { @untagged = UntaggedIndex(@screen, @folder) }
  @untagged?.find_older(hidden_name)
}

data HiddenFile { written: Str, name: read FullName, place: read Place }

// Makes all of a hidden file's comparisons, in their order.
fn Indexes.judge(self, hidden: HiddenFile, edit around: Surroundings) -> Verdict {
  claim @jobs.goes_by_kept(
    danger_of(result),
    hidden.place,
    hidden.name.job_key(),
    hidden.name.revision,
  )
  claim result is not :hidden_spare(path) or @jobs.has_near(hidden.place, path)

  HiddenFile { written, name, place } = hidden
  job_key = name.job_key()
  reach = @jobs.by_job.reach(job_key, place)

  // Its own job decides, if any of that shows. Other files can only raise a doubt.
  verdict = @jobs.verdict(name, job_key, place.scopes(reach))
    else return Verdict.invisible_job
      .or_doubt(() => @patterns.find_older(name, place))
      .or_doubt(() => @lineages.find_older(around.lineage.below(written, false), place, reach))
      .or_doubt(() => around.find_older_untagged(written))

  if verdict is not :hidden_spare(_) or reach is :own_folder { return verdict }

  // A folder's revision may overrule a file's, so "rev10/cope_v1" is no spare of "rev9/cope_v2".
  if find_mark(place.folder) is not none
      and @lineages.find_older(around.lineage.below(written, false), place, reach) is some(path) {
    return :maybe_old_revision(path)
  }

  // Nor is "cope/4471_r10" a spare of "drag/4471_r10".
  if reach is :near { verdict } else { :invisible_job }
}

// Returns one risk for each hidden cutting file, whose path is the risk's last.
pub fn find_hidden(machine: Str, screens: [Screen]) -> List<Risk> {
  claim every screen in screens { reports_hidden(result, machine, screens, screen) }
  claim every risk in result { not risk.danger.is_of_look_alikes() }
  claim every risk in result {
    risk.danger is not :hidden_spare or are_near(risk.paths, screens)
  }

  if screens.all(screen => screen.hidden.is_empty()) { return [] }

  (indexes, sets) = (Indexes(screens), folder_words_on(screens))
  all_screens: ProofOnly<[Screen]> = proof_only(screens)
  screens.flat_map(screen => hidden_on(machine, screen, indexes, sets, all_screens))
}

fn hidden_on(
  machine: Str,
  screen: Screen,
  indexes: Indexes,
  sets: WordSets,
  screens: ProofOnly<[Screen]>,
) -> List<Risk> {
  proved require indexes.jobs.sums_up(screens) and indexes.jobs.has_only_rows_of(screens)
  proved require screens.has(screen) and has_words_of(sets, screens)
  claim reports_hidden(result, machine, screens, screen)
  claim every risk in result { not risk.danger.is_of_look_alikes() }
  claim every risk in result {
    risk.danger is not :hidden_spare or are_near(risk.paths, screens)
  }

  if screen.hidden.is_empty() { return [] }

  (folder, words) = (FullName.of_folder(screen.folder), folder_words(screen.folder))
  var around = Surroundings { screen, folder, lineage: Lineage.of_folder(screen.folder) }
  var found = List<Risk>()
  for item in screen.hidden {
    if not item.entry.is_cutting_file() { continue }
    name = folder.below(parse(item.entry.name, false))
    place = place_of(screen.folder, words, item.entry.name, sets, screens)
    verdict = indexes.judge(HiddenFile { written: item.entry.name, name, place }, edit around)
    (danger, paths) = (danger_of(verdict), verdict.paths(join(screen.folder, item.entry.name)))

    proof the_latest_are_enough(
      indexes.jobs,
      screens,
      danger,
      place,
      item.entry.name,
      name.job_key(),
      name.revision,
    )
    prove is_fair(danger, screens, screen.folder, item.entry)
    proof the_near_scopes_are_near(indexes.jobs, screens, place, item.entry.name)
    prove danger is not :hidden_spare or are_near(paths, screens)
    found.push(Risk {
      danger,
      paths,
      sightings: [Sighting { machine, symptom: :hidden(item.reason) }],
    })
  }

  found
}

// The rest of this file says what the claims mean.

// Whether these are the paths of a shown file and a hidden one, and the first's folders have no
// word that the second's path lacks.
pub spec fn are_near(paths: [Text], screens: [Screen]) -> Bool {
  opaque
  paths.size == 2 and any screen in screens {
    any item in screen.hidden {
      paths[1] == join(screen.folder, item.entry.name)
        and shows_near(screens, paths[0], screen.folder, item.entry.name)
    }
  }
}

spec fn shows_near(screens: [Screen], path: Text, folder: Text, name: Text) -> Bool {
  opaque
  any screen in screens {
    has_row(screen, path) and is_near(screen.folder, folder, name)
  }
}

spec fn has_row(screen: Screen, path: Text) -> Bool {
  opaque
  any entry in screen.rows { path == join(screen.folder, entry.name) }
}

pub spec fn reports_hidden(risks: [Risk], machine: Str, screens: [Screen], screen: Screen) -> Bool {
  every item in screen.hidden { reports(risks, machine, screens, screen.folder, item) }
}

// A hidden cutting file has a risk of a fair kind, which names it, the machine and the reason.
spec fn reports(
  risks: [Risk],
  machine: Str,
  screens: [Screen],
  folder: Text,
  item: Hidden,
) -> Bool {
  not item.entry.is_cutting_file() or any risk in risks {
    risk.paths.last() == join(folder, item.entry.name)
      and is_fair(risk.danger, screens, folder, item.entry)
      and any seen in risk.sightings {
        seen.machine == machine and seen.symptom == :hidden(item.reason)
      }
  }
}

spec fn is_fair(danger: Danger, screens: [Screen], folder: Text, entry: Entry) -> Bool {
  opaque
  every job_key: Text {
    every revision: Revision {
      not is_of_job(folder, entry, job_key, revision)
        or goes_by_number(danger, screens, folder, entry.name, job_key, revision)
    }
  }
}

// If revision ten is hidden and only lower numbers show, that's an old revision. If nine is hidden
// and ten shows, it's a spare, or an invisible job if none of its job shows near it. But if its
// folder's path has a revision too, a ten that shows only elsewhere may leave a doubt.
spec fn goes_by_number(
  danger: Danger,
  screens: [Screen],
  folder: Text,
  name: Text,
  job_key: Text,
  hidden: Revision,
) -> Bool {
  opaque
  reach = reach_of(screens, folder, name, job_key)
  has_rival = any shown: Revision { is_rival(screens, folder, name, reach, job_key, shown) }
  is_latest = every shown: Revision {
    not is_rival(screens, folder, name, reach, job_key, shown) or hidden.outnumbers(shown)
  }

  is_outdone = any shown: Revision {
    is_rival(screens, folder, name, reach, job_key, shown) and shown.outnumbers(hidden)
  }

  (danger is :old_revision or not (has_rival and is_latest))
    and (suits_outdone(danger, folder, reach) or not is_outdone)
}

spec fn suits_outdone(danger: Danger, folder: Text, reach: Reach) -> Bool {
  match danger {
    :hidden_spare => reach is not :tree
    :invisible_job => reach is :tree
    :maybe_old_revision => reach is not :own_folder and find_mark(folder) is not none
    else => false
  }
}

// A hidden file is compared with the revisions of its job that are listed in its own folder.
// Failing those it's compared with the near ones, and failing those, with all.
spec fn reach_of(screens: [Screen], folder: Text, name: Text, job_key: Text) -> Reach {
  if any shown: Revision { is_rival(screens, folder, name, :own_folder, job_key, shown) } {
    :own_folder
  } else if any shown: Revision { is_rival(screens, folder, name, :near, job_key, shown) } {
    :near
  } else {
    :tree
  }
}

// Whether this revision of the job is listed within reach of the file with this folder and name.
spec fn is_rival(
  screens: [Screen],
  folder: Text,
  name: Text,
  reach: Reach,
  job_key: Text,
  revision: Revision,
) -> Bool {
  opaque
  any screen in screens {
    is_in_reach = match reach {
      :own_folder => screen.folder == folder
      :near => is_near(screen.folder, folder, name)
      :tree => true
    }

    is_in_reach and any entry in screen.rows { is_of_job(screen.folder, entry, job_key, revision) }
  }
}

spec fn is_of_job(folder: Str, entry: Entry, job_key: Text, revision: Revision) -> Bool {
  opaque
  entry.is_cutting_file()
    and full_name(folder, entry).job_key() returns _
    and full_name(folder, entry).job_key() == job_key
    and full_name(folder, entry).revision == revision
}

// A file's name, with what it leaves to its folders.
fn full_name(folder: Str, entry: Entry) -> FullName {
  FullName.of_folder(folder).below(parse(entry.name, false))
}
