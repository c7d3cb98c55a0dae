// Gathers the risks of every machine into one ranking, and the advice for every folder.
import ./contents { Digest }
import ./cut_revisions { find_cut_revisions }
import ./hidden_jobs { find_hidden, reports_hidden }
import ./look_alikes { Group, find_groups }
import ./machines { Machine }
import ./risks { Ranking, Risk, merge, rank }
import ./screens { screens_of }
import ./suggestions { Advice, advise }
import ./tree { Tree }

// Calls `read_digests` once, so that a file is read once however many machines confuse it.
pub fn find_risks(
  machines: [Machine],
  jobs: Tree,
  read_digests: fn([Text]) -> Map<Text, Digest>,
) -> Ranking {
  // No cutting file is missing from a machine's screen without the survey saying so.
  claim every machine in machines {
    every screen in screens_of(machine, jobs) { reports_hidden(result.risks, machine.name, screen) }
  }

  var groups = List<Group>(), found = List<Risk>()
  for machine in machines {
    shown = screens_of(machine, jobs)
    found.append(find_hidden(machine.name, shown))
    for screen in shown {
      alike = find_groups(machine, screen, jobs)
      alike_paths = Set.of(alike.flat_map(group => group.paths()))
      found.append(find_cut_revisions(machine, screen, alike_paths))
      groups.append(alike)
    }
  }

  digests = read_digests(Set.of(groups.flat_map(group => group.files_to_read())).keys())
  for group in groups { found.push(group.risk(digests)) }
  rank(merge(found))
}

// Leaves out the folders whose names are fine.
pub fn advice_by_folder(machines: [Machine], jobs: Tree) -> Map<Text, Advice> {
  var by_folder = Map<Text, Advice>()
  for folder, entries in jobs.folders {
    advice = advise(machines, entries)
    if not advice.is_empty() { by_folder[folder] = advice }
  }

  by_folder
}
