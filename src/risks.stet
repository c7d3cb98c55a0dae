// The kinds of risk, and their ranking.
import ./screens { Reason }

// The worst comes first.
pub table Danger     | title: Str {
  old_revision       | "An old revision shows, and a later one is hidden"
  different_contents | "Rows look alike, and their contents differ"
  unknown_contents   | "Rows look alike, and their contents couldn't be compared"
  cut_revision       | "A revision is cut short, and reads as another"
  maybe_old_revision | "A revision shows that may be older than a hidden one"
  invisible_job      | "A job is invisible"
  identical_contents | "Rows look alike, but their contents are identical"
  hidden_spare       | "A file is hidden, but the same or a later revision shows"
}

pub spec fn Danger.is_of_look_alikes(self) -> Bool {
  self is :different_contents | :unknown_contents | :identical_contents
}

pub type Symptom = same_row(Text) | cut_row(Text) | hidden(Reason)

pub data Sighting { machine: Text, symptom: Symptom }

// A folder's path ends with a slash. A file that shows in place of a hidden one comes before it.
pub data Risk { danger: Danger, paths: List<Text>, sightings: List<Sighting> }

// Whether this risk says all that the other does.
pub spec fn Risk.includes(self, other: Risk) -> Bool {
  @danger == other.danger
    and @paths == other.paths
    and every sighting in other.sightings { @sightings.has(sighting) }
}

// Makes one risk of those that differ only in the machine that they were seen on.
pub fn merge(risks: [Risk]) -> List<Risk> {
  // It loses no risk or sighting, makes up no risk, and has none twice.
  claim every risk in risks {
    any kept in result { kept.includes(risk) }
  }

  claim every kept in result {
    any risk in risks { kept.danger == risk.danger and kept.paths == risk.paths }
  }

  claim every j in 0..result.size {
    every i in 0..j {
      result[i].danger != result[j].danger or result[i].paths != result[j].paths
    }
  }

  var merged = Map<(Danger, List<Text>), Risk>()
  for at, risk in risks {
    invariant every key, kept in merged {
      key == (kept.danger, kept.paths) and any seen in risks { key == (seen.danger, seen.paths) }
    }

    invariant every seen in risks[..at] {
      merged.get((seen.danger, seen.paths)) is some(kept) and kept.includes(seen)
    }

    edit kept = merged.get_or_insert((risk.danger, risk.paths), Risk { ..risk, sightings: [] })
    kept.sightings.extend(risk.sightings)
  }

  merged.values()
}

// A report can only be made from one of these.
pub type Ranking { pub readonly risks: List<Risk> }
  // Look-alikes with different contents always rank above those with identical contents.
  claim every i, a in @risks {
    every j, b in @risks {
      if a.danger is :different_contents and b.danger is :identical_contents { i < j }
    }
  }
  // The other kinds are in order too.
  claim every i, a in @risks {
    every j, b in @risks {
      if Int(a.danger) < Int(b.danger) { i < j }
    }
  }

// Among equal dangers, one that's on more machines comes first, and then one with more files.
pub fn rank(risks: [Risk]) -> Ranking {
  claim is_permutation(result.risks, risks)

  var ranked = copy risks
  ranked.sort_by(risk => (-risk.sightings.size, -risk.paths.size, risk.paths))
  ranked.sort_by_int(risk => Int(risk.danger))
  Ranking { risks: ranked }
}
