// Gathers the risks of every machine into one ranking, and the advice for every folder.
import ./contents { Digest }
import ./cut_revisions { find_cut_revisions }
import ./hidden_jobs { find_hidden, reports_hidden }
import ./look_alikes { Group, find_groups, has_groups_of, reports_look_alikes }
import ./machines { Machine }
import ./risks { Ranking, Risk, merge, rank }
import ./screens { screens_of }
import ./suggestions { Advice, advise }
import ./tree { Tree }

// Calls `read_digests` once, so that a file is read once however many machines confuse it.
pub fn find_risks(
  machines: [Machine],
  jobs: Tree,
  read_digests: fn([Text]) -> Map<Text, Digest>,
) -> Ranking {
  // No cutting file is missing from a machine's screen without the survey saying so.
  claim every machine in machines {
    every screen in screens_of(machine, jobs) { reports_hidden(result.risks, machine.name, screen) }
  }

  // All rows that look alike are reported, as the kind of risk that their contents make them.
  claim any digests_for returned known {
    every machine in machines {
      every screen in screens_of(machine, jobs) {
        reports_look_alikes(result.risks, machine, screen, jobs, known)
      }
    }
  }

  findings = examine(machines, jobs)
  findings.ranked(digests_for(findings.groups, read_digests))
}

// What the names alone show. A group's kind of risk isn't known until its files have been read.
data Findings { risks: List<Risk>, groups: List<Group> }

fn examine(machines: [Machine], jobs: Tree) -> Findings {
  claim every machine in machines {
    every screen in screens_of(machine, jobs) { reports_hidden(result.risks, machine.name, screen) }
  }

  claim every machine in machines {
    every screen in screens_of(machine, jobs) {
      has_groups_of(result.groups, machine, screen, jobs)
    }
  }

  var risks = List<Risk>(), groups = List<Group>()
  for machine in machines {
    shown = screens_of(machine, jobs)
    risks.append(find_hidden(machine.name, shown))
    for screen in shown {
      alike = find_groups(machine, screen, jobs)
      alike_paths = Set.of(alike.flat_map(group => group.paths()))
      risks.append(find_cut_revisions(machine, screen, alike_paths))
      groups.append(alike)
    }
  }

  Findings { risks, groups }
}

fn Findings.ranked(take self, known: Map<Text, Digest>) -> Ranking {
  claim every risk in old @risks {
    any kept in result.risks { kept.includes(risk) }
  }

  claim every group in old @groups {
    any risk in result.risks { group.is_reported_as(risk, known) }
  }

  var found = take @risks
  for group in @groups { found.push(group.risk(known)) }
  rank(merge(found))
}

fn digests_for(
  groups: [Group],
  read_digests: fn([Text]) -> Map<Text, Digest>,
) -> Map<Text, Digest> {
  read_digests(Set.of(groups.flat_map(group => group.files_to_read())).keys())
}

// Leaves out the folders whose names are fine.
pub fn advice_by_folder(machines: [Machine], jobs: Tree) -> Map<Text, Advice> {
  var by_folder = Map<Text, Advice>()
  for folder, entries in jobs.folders {
    advice = advise(machines, entries)
    if not advice.is_empty() { by_folder[folder] = advice }
  }

  by_folder
}
