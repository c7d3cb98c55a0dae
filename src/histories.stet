// Says which of one folder's cutting files are their jobs' latest, and which are superseded. An
// earlier `apply` may have shortened a later revision's name, and put a tag or a tail before it. So
// a file is superseded by any job that has only words of its own, with or without those.
import ./full_names { FullName }
import ./names { parse }
import ./revisions { Revision }
import ./tags { without_tag_or_tail }
import ./tree { Entry }
import ./word_sets { WordSets, has_only }

// A job's lettered revisions, or the rest. Letters and numbers have no order between them, so each
// series has a latest of its own. Each file is also in a bare series, which goes by names without
// tags or tails. That's kept apart, since "LH" may be no tag, and then "RH" can't stand in for it.
pub data Series { job: List<Text>, is_bare: Bool, is_lettered: Bool }

data Issue { job: List<Text>, bare_job: List<Text>, revision: Revision }

fn Issue.series(self, is_bare: Bool) -> Series {
  job = if is_bare { @bare_job } else { @job }
  Series { job, is_bare, is_lettered: @revision is :lettered(_, _) }
}

// The pattern number and the words. Repeats are counted, so "side_1_op_2" lacks a word of
// "side_1_op_1".
fn job_of(name: FullName) -> List<Text> {
  words = name.job_words()
  var parts: List<Text> = [name.job_pattern()]
  for at, word in words {
    parts.push("{word}/{words[..at].count(other => other == word)}")
  }

  parts
}

pub type History {
  issues: Map<Text, Issue>,  // by the file's name
  latest: Map<Series, Revision>,
  jobs: WordSets,
}
  claim every series, top in @latest { series.is_lettered or top is not :lettered(_, _) }
  claim every _, issue in @issues {
    every is_bare: Bool {
      is_within(issue.series(is_bare), issue.revision, @latest, @jobs)
    }
  }

spec fn is_within(
  series: Series,
  revision: Revision,
  latest: Map<Series, Revision>,
  jobs: WordSets,
) -> Bool {
  revision is not :numbered(_, _)
    or (jobs.all.has(series.job)
      and latest.get(series) is some(top)
      and top is :numbered(_, _)
      and not revision.outnumbers(top))
}

spec fn History.is_outnumbered(self, own: Issue, series: Series) -> Bool {
  any _, other in @issues {
    other.series(series.is_bare) == series and other.revision.outnumbers(own.revision)
  }
}

// Whether the file has every word of this series, and one of the series has a greater number.
pub spec fn History.trails(self, file: Entry, series: Series) -> Bool {
  opaque
  @issues.get(file.name) is some(own)
    and (every word in series.job { own.job.has(word) })
    and @is_outnumbered(own, series)
}

// Whether the file is of this series, and none of it has a greater number.
pub spec fn History.leads(self, file: Entry, series: Series) -> Bool {
  opaque
  @issues.get(file.name) is some(own)
    and own.series(series.is_bare) == series
    and not @is_outnumbered(own, series)
}

pub fn History.new(folder: Str, entries: [Entry]) -> History {
  context = FullName.of_folder(folder)
  var history = History { issues: Map(), latest: Map(), jobs: WordSets() }
  for entry in entries {
    if not entry.is_cutting_file() { continue }
    own = parse(entry.name, false)
    bare_job = job_of(context.below(without_tag_or_tail(own, entry.name)))
    name = context.below(own)
    history.add(entry.name, Issue { job: job_of(name), bare_job, revision: name.revision })
  }

  history
}

fn History.add(edit self, name: Text, issue: Issue) {
  for is_bare in [false, true] {
    series = issue.series(is_bare)
    @jobs.add(series.job)
    edit so_far = @latest.get_or_insert(series, :unmarked)
    if issue.revision.is_later_than(so_far) == true { so_far = issue.revision }
  }

  @issues[name] = issue
}

fn History.has_later(self, series: Series, issue: Issue) -> Bool {
  claim result or not @is_outnumbered(issue, series)

  @latest.get(series)?.is_later_than(issue.revision) == true
}

// Returns the series whose latest revision is among these files.
pub fn History.current_in(self, files: [Entry]) -> List<Series> {
  claim every series in result {
    any file in files { @leads(file, series) }
  }

  files.flat_map(file => @led_by(file))
}

pub fn History.led_by(self, file: Entry) -> List<Series> {
  claim every series in result { @leads(file, series) }

  issue = @issues.get(file.name) else return []
  [false, true]
    .map(is_bare => issue.series(is_bare))
    .filter(series => not @has_later(series, issue))
}

// Returns the series that have a later revision than the file's, and no word that it lacks.
pub fn History.superseding(self, file: Entry) -> List<Series> {
  claim every series: Series { result.has(series) or not @trails(file, series) }

  issue = @issues.get(file.name) else return []
  own_words = Set.of(issue.job)
  prove every series: Series {
    not @trails(file, series) or (@jobs.all.has(series.job) and has_only(series.job, own_words))
  }

  candidates = @jobs.within(own_words).flat_map(job => all_series(job))
  prove every series: Series { candidates.has(series) or not @trails(file, series) }

  candidates.filter(series => @has_later(series, issue))
}

fn all_series(job: List<Text>) -> List<Series> {
  claim every series: Series { result.has(series) == (series.job == job) }

  [false, true].flat_map(is_bare => {
    [false, true].map(is_lettered => Series { job, is_bare, is_lettered })
  })
}
