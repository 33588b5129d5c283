import ../catalog { Listing, Stage }
import ../coverage { Member, Region }
import ../retention { Retention }
import ../status { Status }
import ../status/indexes { IndexSummary, Indexes }
import ../status/progress { Progress }
import ../testing/samples { holding, release, start_time }
import ../values { Allowance, Downloads, Name }

const long_ago = Stage.announced(start_time - 1000h)

// A mirror that's serving these versions. Each download takes 10 bytes of its bandwidth.
fn other(volunteer: Str, versions: [Text], bandwidth_left: Allowance = 1_000_000) -> Member {
  index = IndexSummary { number: 1, expires: start_time + 1h, versions: Set.of(versions) }
  status = Status {
    checked_in: start_time,
    indexes: Indexes { latest: index, published: index },
    retention: Retention(),
    disk_bytes: 0,
    disk_used: 0,
    bandwidth_left,
    downloads: Map(),
    assigned: Map.of(
      versions,
      version => (copy version, Progress { since: start_time, most_files: 0 }),
    ),
  }

  Member { name: "other", volunteer, status: Frozen.of(status) }
}

// A mirror that has just been assigned these versions, and doesn't serve them yet.
fn preparing(volunteer: Str, versions: [Text], bandwidth_left: Allowance = 1_000_000) -> Member {
  var member = other(volunteer, versions, bandwidth_left)
  member.status.edit_value(it => it.indexes.published = none)
  member
}

// The ranking for Ann's mirror, in a region that wants two volunteers and 100 downloads at a
// launch. The releases are given oldest first, each with its downloads from Ann's mirror.
fn ranking(
  releases: [(Name, Stage, Downloads)],
  take others: List<Member> = [],
  held: [Release] = [],
  urgent: [Text] = [],
  bandwidth_left: Allowance = 1000,
) -> List<Text> {
  place = Neighborhood {
    region: Region { min_volunteers: 2, launch_downloads: 100 },
    name: "own",
    others,
    volunteer: "ann",
    own_downloads: Map.of(releases, it => (copy it.0, it.2)),
  }

  listings = List.filled_by(releases.size, at => {
    (version, stage, _) = releases[at]
    Listing { release: release(version), stage, position: at, urgent: urgent.has(version) }
  })

  mirror = Resources { held: holding(held), disk_bytes: 1000, bandwidth_left }
  standings = place.standings(listings, start_time)
  rank(place, mirror, standings, Duty(place, mirror, standings, start_time), start_time)
    .map(it => copy it.version)
}

test "popular releases come first, and the newer of two that tie" {
  expect ranking([("a", long_ago, 5), ("b", long_ago, 9), ("c", long_ago, 5)]) == ["b", "c", "a"]
  expect ranking([]).is_empty()
}

test "other mirrors' downloads count while they keep checking in" {
  var bo = other("bo", [])
  bo.status.edit_value(it => it.downloads = Map.of_pairs([("a", 3)]))
  expect ranking([("a", long_ago, 3), ("b", long_ago, 5)], [bo]) == ["a", "b"]
  bo.status.edit_value(it => it.checked_in = start_time - 6h)
  expect ranking([("a", long_ago, 3), ("b", long_ago, 5)], [bo]) == ["b", "a"]
}

test "a gap comes before a spare copy, and one volunteer's two mirrors don't close it" {
  releases: List<(Name, Stage, Downloads)> = [("hit", long_ago, 90), ("rare", long_ago, 1)]
  expect ranking(releases, [other("bo", ["hit"]), other("cy", ["hit"])]) == ["rare", "hit"]
  expect ranking(releases, [other("bo", ["hit"]), other("bo", ["hit"])]) == ["hit", "rare"]

  // A second copy of Ann's would add no independence.
  expect ranking(releases, [other("ann", ["hit"])]) == ["rare", "hit"]
}

test "too little bandwidth for a release's demand is a gap" {
  releases: List<(Name, Stage, Downloads)> = [("hit", long_ago, 90), ("rare", long_ago, 1)]
  expect ranking(releases, [other("bo", ["hit"], 450), other("cy", ["hit"], 450)])[0] == "rare"
  expect ranking(releases, [other("bo", ["hit"], 450), other("cy", ["hit"], 449)])[0] == "hit"
}

test "a release is ranked by the launch estimate until a week after it's announced" {
  // The new release has its volunteers but not its bandwidth, so each release has an ordinary gap.
  others: List<Member> = [other("bo", ["old", "new"], 10), other("cy", ["new"], 10)]
  expect ranking([("old", long_ago, 99), ("new", :upcoming, 0)], others)[0] == "new"
  expect ranking([("old", long_ago, 101), ("new", :upcoming, 0)], others)[0] == "old"
  expect ranking([("old", long_ago, 99), ("new", :announced(start_time - 167h), 0)], others)[0]
    == "new"
  expect ranking([("old", long_ago, 99), ("new", :announced(start_time - 168h), 0)], others)[0]
    == "old"
}

test "a region's only copy of its favorite release isn't given up for a new one" {
  expect ranking([("old", long_ago, 1), ("new", :upcoming, 0)]) == ["old", "new"]
}

test "a launch outranks other gaps while this mirror would add a volunteer that it needs" {
  hit = other("bo", ["hit"])
  for (stage, first) in [
    (Stage.upcoming, "new"),
    (:announced(start_time - 167h), "new"),
    (:announced(start_time - 168h), "hit"),
  ] {
    expect ranking([("hit", long_ago, 900), ("new", stage, 0)], [hit])[0] == first
  }

  releases: List<(Name, Stage, Downloads)> = [("hit", long_ago, 900), ("new", :upcoming, 0)]
  expect ranking(releases, [hit, preparing("bo", ["new"]), preparing("bo", ["new"])])[0] == "new"
  expect ranking(releases, [hit, preparing("bo", ["new"]), other("cy", ["new"])])[0] == "hit"
  expect ranking(releases, [hit, preparing("ann", ["new"])])[0] == "hit"
}

test "a preparing mirror's bandwidth counts for a launch, and only once if it's serving too" {
  releases: List<(Name, Stage, Downloads)> = [("old", long_ago, 1), ("new", :upcoming, 0)]
  both = other("bo", ["old", "new"], 500)
  expect ranking(releases, [both, preparing("cy", ["new"], 500)])[0] == "old"
  expect ranking(releases, [both, preparing("cy", ["new"], 499)])[0] == "new"
}

test "preparing mirrors count at any stage, but not for one that has the release" {
  others: List<Member> = [other("bo", ["old"]), preparing("bo", ["new"]), preparing("cy", ["new"])]
  releases: List<(Name, Stage, Downloads)> = [("old", long_ago, 9), ("new", :upcoming, 0)]
  expect ranking(releases, others, held: [release("new")])[0] == "new"
  expect ranking(releases, others, held: [release("new", [9])])[0] == "old"
  expect ranking([("old", long_ago, 9), ("rare", long_ago, 1), ("new", long_ago, 2)], others)
    == ["old", "rare", "new"]
}

test "a favorite that others are only preparing comes first just for a mirror that has it" {
  releases: List<(Name, Stage, Downloads)> = [
    ("hit", :announced(start_time), 1),
    ("new", :upcoming, 0),
  ]
  others: List<Member> = [preparing("bo", ["hit"]), preparing("cy", ["hit"])]
  expect ranking(releases, others, held: [release("hit")])[0] == "hit"
  expect ranking(releases, others)[0] == "new"
}

test "an urgent release that's covered outranks a launch that isn't, until its own is over" {
  others: List<Member> = [other("bo", ["fix"]), other("cy", ["fix"])]
  for (stage, first) in [
    (Stage.upcoming, "fix"),
    (:announced(start_time - 168h + 1ms), "fix"),
    (:announced(start_time - 168h), "new"),
  ] {
    expect ranking([("fix", stage, 0), ("new", :upcoming, 900)], others, urgent: ["fix"])[0]
      == first
  }
}

test "a favorite that no other mirror serves outranks an urgent release only if this one can serve it" {
  releases: List<(Name, Stage, Downloads)> = [
    ("hit", long_ago, 1),
    ("fix", :upcoming, 0),
    ("new", :upcoming, 0),
  ]
  held = [release("hit")]
  expect ranking(releases, [], held, ["fix"], bandwidth_left: 10) == ["hit", "fix", "new"]
  expect ranking(releases, [], held, ["fix"], bandwidth_left: 9) == ["fix", "hit", "new"]
  expect ranking(releases, urgent: ["fix"]) == ["fix", "hit", "new"]
}

test "a favorite that's urgent too follows a newer urgent release, unless this is its only copy" {
  releases: List<(Name, Stage, Downloads)> = [
    ("a", :upcoming, 0),
    ("hit", :announced(start_time), 900),
    ("b", :upcoming, 0),
  ]
  urgent: List<Text> = ["a", "hit", "b"]
  expect ranking(releases, [], [], urgent) == ["b", "hit", "a"]
  expect ranking(releases, [], [release("hit")], urgent) == ["hit", "b", "a"]
}
