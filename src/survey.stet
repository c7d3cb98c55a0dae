// Gathers the risks of every machine into one ranking, and the advice for every folder.
import ./contents { Digest }
import ./cut_revisions { find_cut_revisions, misleads, reports_cut }
import ./hidden_jobs { are_near, find_hidden, reports_hidden }
import ./look_alikes { Group, find_groups, has_groups_of, paths_of, reports_look_alikes }
import ./machines { Machine, Shop }
import ./risks { Ranking, Risk, merge, rank }
import ./screens { Screen, screens_of }
import ./suggestions { Advice, advise }
import ./tree { Tree, join }

// Calls `read_digests` once, so that a file is read once however many machines confuse it.
pub fn find_risks(
  machines: [Machine],
  jobs: Tree,
  read_digests: fn([Text]) -> Map<Text, Digest>,
) -> Ranking {
  // No cutting file is missing from a machine's screen without the survey saying so, and revision
  // ten counts as later than revision nine in what it says.
  claim every machine in machines {
    every screen in screens_of(machine, jobs) {
      reports_hidden(result.risks, machine.name, screens_of(machine, jobs), screen)
    }
  }

  // A hidden file is never called a spare of one whose folders have a word that its own path lacks.
  claim every risk in result.risks {
    risk.danger is not :hidden_spare or are_near_on_a_machine(risk.paths, machines, jobs)
  }

  // All rows that look alike are reported, as the kind of risk that their contents make them.
  claim any digests_for returned known {
    every machine in machines {
      every screen in screens_of(machine, jobs) {
        reports_look_alikes(result.risks, machine, screen, jobs, known)
      }
    }
  }

  // No other risk is said to be of look-alikes, so nothing else is called identical.
  claim any digests_for returned known {
    every risk in result.risks {
      not risk.danger.is_of_look_alikes() or any group: Group {
        is_on_a_screen(group, machines, jobs) and group.is_named_by(risk, known)
      }
    }
  }

  // A row whose revision is cut short is reported as that, or as a look-alike.
  claim any digests_for returned known {
    every machine in machines {
      every screen in screens_of(machine, jobs) {
        every entry in screen.rows {
          if misleads(machine, entry) {
            reports_cut(result.risks, machine, screen.folder, entry) or any group: Group {
              group.has_row(machine.name, join(screen.folder, entry.name))
                and any risk in result.risks { group.is_reported_as(risk, known) }
            }
          }
        }
      }
    }
  }

  findings = examine(machines, jobs)
  findings.ranked(digests_for(findings.groups, read_digests))
}

// What the names alone show. A group's kind of risk isn't known until its files have been read.
data Findings { risks: List<Risk>, groups: List<Group> }

spec fn is_on_a_screen(group: Group, machines: [Machine], jobs: Tree) -> Bool {
  any machine in machines {
    any screen in screens_of(machine, jobs) { group.is_on(machine, screen, jobs) }
  }
}

spec fn are_near_on_a_machine(paths: [Text], machines: [Machine], jobs: Tree) -> Bool {
  any machine in machines { are_near(paths, screens_of(machine, jobs)) }
}

spec fn has_cut_rows(risks: [Risk], groups: [Group], machine: Machine, screen: Screen) -> Bool {
  every entry in screen.rows {
    not misleads(machine, entry)
      or reports_cut(risks, machine, screen.folder, entry)
      or any group in groups { group.has_row(machine.name, join(screen.folder, entry.name)) }
  }
}

fn examine(machines: [Machine], jobs: Tree) -> Findings {
  claim every machine in machines {
    every screen in screens_of(machine, jobs) {
      reports_hidden(result.risks, machine.name, screens_of(machine, jobs), screen)
    }
  }

  claim every machine in machines {
    every screen in screens_of(machine, jobs) {
      has_groups_of(result.groups, machine, screen, jobs)
    }
  }

  claim every machine in machines {
    every screen in screens_of(machine, jobs) {
      has_cut_rows(result.risks, result.groups, machine, screen)
    }
  }

  claim every risk in result.risks { not risk.danger.is_of_look_alikes() }
  claim every group in result.groups { is_on_a_screen(group, machines, jobs) }
  claim every risk in result.risks {
    risk.danger is not :hidden_spare or are_near_on_a_machine(risk.paths, machines, jobs)
  }

  var risks = List<Risk>(), groups = List<Group>()
  for machine in machines {
    shown = screens_of(machine, jobs)
    risks.append(find_hidden(machine.name, shown))
    for screen in shown {
      on_rows = examine_rows(machine, screen, jobs)
      risks.append(take on_rows.risks)
      groups.append(take on_rows.groups)
    }
  }

  Findings { risks, groups }
}

fn examine_rows(machine: Machine, screen: Screen, jobs: Tree) -> Findings {
  claim has_groups_of(result.groups, machine, screen, jobs)
  claim has_cut_rows(result.risks, result.groups, machine, screen)
  claim every risk in result.risks { risk.danger is :cut_revision }
  claim every group in result.groups { group.is_on(machine, screen, jobs) }

  groups = find_groups(machine, screen, jobs)
  Findings { risks: find_cut_revisions(machine, screen, paths_of(groups)), groups }
}

fn Findings.ranked(take self, known: Map<Text, Digest>) -> Ranking {
  claim every risk in old @risks {
    any kept in result.risks { kept.includes(risk) }
  }

  claim every group in old @groups {
    any risk in result.risks { group.is_reported_as(risk, known) }
  }

  claim every kept in result.risks {
    (any risk in old @risks { kept.danger == risk.danger and kept.paths == risk.paths })
      or any group in old @groups { group.is_named_by(kept, known) }
  }

  var found = take @risks
  for group in take @groups { found.push(group.risk(known)) }
  rank(merge(found))
}

fn digests_for(
  groups: [Group],
  read_digests: fn([Text]) -> Map<Text, Digest>,
) -> Map<Text, Digest> {
  read_digests(Set.of(groups.flat_map(group => group.files_to_read())).keys())
}

// Leaves out the folders whose names are fine.
pub fn advice_by_folder(shop: Shop, jobs: Tree) -> Map<Text, Advice> {
  claim every folder, advice in result {
    jobs.folders.get(folder) is some(entries) and advice.is_for(shop.machines, entries)
  }

  var by_folder = Map<Text, Advice>()
  for folder, entries in jobs.folders {
    if advise(shop, entries) is some(advice) { by_folder[folder] = advice }
  }

  by_folder
}
