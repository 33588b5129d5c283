import ../testing/samples { holding, release }

fn wanted_versions(
  mirror: Resources,
  take ranked: List<Release>,
  known: [Text] = [],
) -> List<Text> {
  fill_disk(mirror, ranked, known).wanted.map(it => copy it.version)
}

test "the disk is filled in order, passing over what doesn't fit" {
  mirror = Resources { held: Map(), disk_bytes: 40, bandwidth_left: 1000 }
  expect wanted_versions(mirror, [release("a", [30]), release("b", [11]), release("c", [10])])
    == ["a", "c"]
}

test "a release gives way to a more important one, if the mirror can afford to fetch that" {
  var mirror = Resources { held: holding([release("old")]), disk_bytes: 10, bandwidth_left: 10 }
  ranked: List<Release> = [release("new"), release("old")]
  expect fill_disk(mirror, ranked, ["old"])
    == Assignment { wanted: [release("new")], unwanted: ["old"] }
  mirror.bandwidth_left = 9
  expect fill_disk(mirror, ranked, ["old"]) == Assignment { wanted: [release("old")], unwanted: [] }
}

test "other folders and stray files leave less room" {
  mirror = Resources {
    held: holding([release("photos", [5]), release("a", [10, 5])]),
    disk_bytes: 29,
    bandwidth_left: 1000,
  }

  expect wanted_versions(mirror, [release("a"), release("b")], known: ["a"]) == ["a"]
}

test "a release that the mirror can't afford to finish is kept only in room that's left over" {
  ranked: List<Release> = [release("begun", [5, 50]), release("old")]
  known: List<Text> = ["begun", "old"]
  held = holding([release("begun", [5]), release("old")])
  var mirror = Resources { held, disk_bytes: 65, bandwidth_left: 49 }
  expect fill_disk(mirror, ranked, known)
    == Assignment { wanted: [ranked[1]], postponed: [ranked[0]], unwanted: [] }
  mirror.disk_bytes = 64
  expect fill_disk(mirror, ranked, known) == Assignment { wanted: [ranked[1]], unwanted: ["begun"] }
  mirror.bandwidth_left = 50
  expect fill_disk(mirror, ranked, known) == Assignment { wanted: [ranked[0]], unwanted: ["old"] }
}
