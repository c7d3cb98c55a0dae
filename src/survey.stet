// Gathers the risks of every machine into one ranking.
import ./contents { Digest }
import ./hidden_jobs { find_hidden }
import ./look_alikes { Group, find_groups }
import ./machines { Machine }
import ./risks { Ranking, Risk, merge, rank }
import ./screens { screens_of }
import ./tree { Tree }

// Calls `read_digests` once, so that a file is read once however many machines confuse it.
pub fn find_risks(
  machines: [Machine],
  jobs: Tree,
  read_digests: fn([Text]) -> Map<Text, Digest>,
) -> Ranking {
  var groups = List<Group>(), found = List<Risk>()
  for machine in machines {
    shown = screens_of(machine, jobs)
    found.append(find_hidden(machine.name, shown))
    for screen in shown { groups.append(find_groups(machine, screen, jobs)) }
  }

  digests = read_digests(Set.of(groups.flat_map(group => group.files_to_read())).keys())
  for group in groups { found.push(group.risk(digests)) }
  rank(merge(found))
}
