// Compares the survey's risks with a plain model's, on generated trees and machines.
import ./model_names { Pattern, Stem }
import ./model_shops { Body, Item, Picker, Shop, Steps, machines_for }
import ./report
import ./risks { Danger, Risk, Symptom }
import ./survey { find_risks }

// The name below the row, and the body, of each file behind it.
fn bodies_behind(shop: Shop, row: Item) -> List<(Text, Body)> {
  shop.files_behind(row).sorted_by(item => item.path()).filter_map(item => {
    (copy item.path().trim_prefix(row.path()), (try item.file).body)
  })
}

fn danger_of_alike(shop: Shop, alike: [Item]) -> Danger {
  rows = alike.map(row => bodies_behind(shop, row))
  sizes = rows.map(row => row.map(((name, body)) => (copy name, body.size)))
  readable = rows.filter(row => row.all(((_, body)) => body is not :unreadable))
  if Set.of(sizes).size > 1 or Set.of(readable).size > 1 { return :different_contents }
  if readable.size < rows.size { :unknown_contents } else { :identical_contents }
}

// Those that pass the test, or all of them if none does.
fn preferring(shown: [Item], is_better: fn(Item) -> Bool) -> List<Item> {
  better = shown.filter(is_better)
  if better.is_empty() { copy shown } else { better }
}

fn nearest(hidden: Item, shown: [Item]) -> List<Item> {
  preferring(shown, item => item.parent == hidden.parent)
}

fn is_near(shown: Item, hidden: Item) -> Bool {
  shown.folder_words.all(word => hidden.path_words().has(word))
}

// Narrows the files down by each revision in the hidden one's path, until all that are left may be
// older, or one is later.
fn older_by_path(hidden: Item, same_job: [Item]) -> List<Item> {
  var left = copy same_job
  for at, issue in hidden.path_issues() {
    left.retain(item => at < item.path_issues().size)
    issues = left.map(item => item.path_issues()[at])
    if issues.all(other => issue.follows(other) != false) { return left }
    if issues.any(other => other.follows(issue) == true) { break }
    left.retain(item => item.path_issues()[at] == issue)
  }

  []
}

// Returns the danger, and the files that may be named as showing in the hidden one's place.
fn danger_of_hidden(hidden: Item, shown: [Item]) -> (Danger, List<Item>) {
  job = hidden.job
  same_pattern = shown.filter(item => item.is_cutting_file() and item.job.pattern == job.pattern)
  anywhere = same_pattern.filter(item => item.job.words == job.words)
  same_job = nearest(hidden, preferring(anywhere, item => is_near(item, hidden)))
  no_older = same_job.filter(item => job.issue.follows(item.job.issue) == false)
  spares =
    no_older.filter(item => item.job.issue.follows(job.issue) == true or item.job.day == job.day)
  if not spares.is_empty() {
    is_moved = spares[0].parent != hidden.parent and not hidden.folder_issues.is_empty()
    older = if is_moved { older_by_path(hidden, same_job) } else { [] }
    if not older.is_empty() { return (:maybe_old_revision, older) }
    return if is_near(spares[0], hidden) { (:hidden_spare, spares) } else { (:invisible_job, []) }
  }

  doubtful = same_job.filter(item => job.issue.follows(item.job.issue) != true)
  if not doubtful.is_empty() { return (:maybe_old_revision, doubtful) }
  if not same_job.is_empty() { return (:old_revision, same_job) }

  if job.pattern is :absent { return (:invisible_job, []) }

  // A job's words take in its folders' pattern numbers, which don't count here.
  allowed = job.words + Pattern.all.map(pattern => copy pattern.digits)
  cousins =
    preferring(nearest(hidden, same_pattern), item => item.job.words.all(word => allowed.has(word)))
  if cousins.is_empty() or cousins.any(item => job.issue.follows(item.job.issue) == false) {
    return (:invisible_job, [])
  }

  (:maybe_old_revision, cousins)
}

// A risk on one machine. That of a hidden file has only its own path.
data Finding { paths: List<Text>, danger: Danger, symptom: Symptom }

fn findings_on(machine: Str, risks: [Risk]) -> List<Finding> {
  risks.flat_map(risk => risk.sightings.filter(seen => seen.machine == machine).map(seen => {
    paths = if seen.symptom is :hidden(_) { risk.paths.last_items(1) } else { risk.paths[..] }
    Finding { paths, danger: risk.danger, symptom: seen.symptom }
  }))
}

fn finding_for_row(shop: Shop, picker: Picker, item: Item, shown: [Item]) -> Finding? {
  row = picker.row(item, item.name())
  alike = shown.filter(other => {
    other.parent == item.parent
      and other.is_folder() == item.is_folder()
      and picker.row(other, other.name()).text == row.text
  })

  if not alike.any(other => shop.is_work(other)) { return none }
  paths = alike.sorted_by(other => other.name()).map(other => other.path())
  if alike.size > 1 {
    return Finding { paths, danger: danger_of_alike(shop, alike), symptom: :same_row(row.text) }
  }

  if not row.cuts_revision(item.name(), item.stem) { return none }
  Finding { paths, danger: :cut_revision, symptom: :cut_row(row.text) }
}

test "a tree has just the risks that the model gives it, on any machines" (
  first: Stem,
  steps: Steps,
  pickers: [Picker; 4],
) {
  shop = Shop(first, steps)
  risks = find_risks(machines_for(pickers), shop.tree(), paths => shop.read_digests(paths)).risks
  expect Set.of(risks.map(risk => (risk.danger, copy risk.paths))).size == risks.size

  for at, picker in pickers {
    hidden = picker.hidden(shop)
    shown = shop.items.filter(item => not hidden.has(item.path()))
    var expected = List<Finding>()
    for item in shown {
      if finding_for_row(shop, picker, item, shown) is some(found) { expected.push_unique(found) }
    }

    for item in shop.items.filter(item => item.is_cutting_file()) {
      reason = hidden.get(item.path()) else continue
      (danger, stand_ins) = danger_of_hidden(item, shown)
      expected.push(Finding { paths: [item.path()], danger, symptom: :hidden(reason) })

      for risk in risks {
        if risk.paths.last() != item.path() or findings_on("{at}", [risk]).is_empty() { continue }
        expect risk.paths.size == if stand_ins.is_empty() { 1 } else { 2 }
        expect stand_ins.is_empty() or stand_ins.any(other => other.path() == risk.paths[0])
      }
    }

    expect findings_on("{at}", risks).sorted_by(found => found.paths)
      == expected.sorted_by(found => found.paths)
  }
}

test "the report has every risk, in order, with all its paths and machines" (
  first: Stem,
  steps: Steps,
  pickers: [Picker; 2],
) {
  shop = Shop(first, steps)
  ranking = find_risks(machines_for(pickers), shop.tree(), paths => shop.read_digests(paths))
  text = report.ranked_risks(ranking)
  paragraphs = text.split_text("\n\n").list()
  expect paragraphs.size == 1 + ranking.risks.size
  for at, risk in ranking.risks {
    lines = paragraphs[1 + at].lines().map(line => copy line.trim())
    heading = ["{at + 1}. {risk.danger.title}"] + risk.paths
    expect lines[..heading.size] == heading
    expect lines[heading.size..].map(line => copy line.cut(' ').0)
      == risk.sightings.map(seen => seen.machine)
  }
}
