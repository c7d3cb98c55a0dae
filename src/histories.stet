// Says which of one folder's cutting files are their jobs' latest, and which are superseded.
import ./names { parse, parse_folder_path }
import ./revisions { Revision }
import ./tree { Entry }

// A job's lettered revisions, or the rest. Letters and numbers have no order between them, so each
// series has a latest of its own.
pub data Series { job: Text, is_lettered: Bool }

data Issue { job: Text, revision: Revision }

fn Issue.series(self) -> Series {
  Series { job: @job, is_lettered: @revision is :lettered(_, _) }
}

pub type History {
  issues: Map<Text, Issue>,  // by the file's name
  latest: Map<Series, Revision>,
}
  claim every _, issue in @issues { issue.is_within(@latest) }

spec fn Issue.is_within(self, latest: Map<Series, Revision>) -> Bool {
  @revision is not :numbered(_, _)
    or (latest.get(@series()) is some(top)
      and top is :numbered(_, _)
      and not @revision.outnumbers(top))
}

spec fn History.is_outnumbered(self, own: Issue) -> Bool {
  any _, other in @issues {
    other.job == own.job and other.revision.outnumbers(own.revision)
  }
}

// Whether the file is of this series, and another of its job has a greater number.
pub spec fn History.trails(self, file: Entry, series: Series) -> Bool {
  opaque
  @issues.get(file.name) is some(own) and own.series() == series and @is_outnumbered(own)
}

// Whether the file is of this series, and none of its job has a greater number.
pub spec fn History.leads(self, file: Entry, series: Series) -> Bool {
  opaque
  @issues.get(file.name) is some(own) and own.series() == series and not @is_outnumbered(own)
}

pub fn History.new(folder: Str, entries: [Entry]) -> History {
  context = parse_folder_path(folder)
  var issues = Map<Text, Issue>(), latest = Map<Series, Revision>()
  for entry in entries {
    invariant every _, issue in issues { issue.is_within(latest) }
    invariant every series, top in latest { series.is_lettered or top is not :lettered(_, _) }

    if not entry.is_cutting_file() { continue }
    name = parse(entry.name, false).within(context)
    issue = Issue { job: name.job_key(), revision: name.revision }
    edit so_far = latest.get_or_insert(issue.series(), :unmarked)
    if issue.revision.is_later_than(so_far) == true { so_far = issue.revision }
    issues[entry.name] = issue
  }

  History { issues, latest }
}

// Returns the series whose latest revision is among these files.
pub fn History.current_in(self, files: [Entry]) -> List<Series> {
  claim every series in result {
    any file in files { @leads(file, series) }
  }

  files.filter_map(file => {
    series = (try @issues.get(file.name)).series()
    if @superseding(file).has(series) { none } else { some(series) }
  })
}

// Returns the series of the file's job that have a later revision than its own.
pub fn History.superseding(self, file: Entry) -> List<Series> {
  claim every series: Series { result.has(series) or not @trails(file, series) }

  issue = @issues.get(file.name) else return []
  both = [false, true].map(is_lettered => Series { job: issue.job, is_lettered })
  both.filter(series => @latest.get(series)?.is_later_than(issue.revision) == true)
}
