fn seen_on(machine: Str, danger: Danger, paths: [Text]) -> Risk {
  Risk { danger, paths, sightings: [Sighting { machine, symptom: :same_row("") }] }
}

test "danger outweighs machines, which outweigh files, which outweigh paths" {
  ranking = rank(merge([
    seen_on("mill", :identical_contents, ["a", "b", "c", "d"]),
    seen_on("router", :identical_contents, ["a", "b", "c", "d"]),
    seen_on("mill", :different_contents, ["g", "h"]),
    seen_on("mill", :different_contents, ["e", "f"]),
    seen_on("mill", :different_contents, ["i", "j", "k"]),
    seen_on("mill", :different_contents, ["l", "m"]),
    seen_on("router", :different_contents, ["l", "m"]),
  ]))

  expect ranking.risks.map(risk => risk.paths.join("")) == ["lm", "ijk", "ef", "gh", "abcd"]
  expect ranking.risks[0].sightings.map(sighting => sighting.machine) == ["mill", "router"]
}
