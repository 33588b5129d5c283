// Regions of full mirrors that find themselves short of a release.
import server/scenarios
import ./rounds { Rounds, Start }
import ./samples { release }
import ./scenes { with_server }
import ./service { Service, bare }
import ./values { Downloads }
import ./layouts

with scenarios

// All the mirrors served 1.0. The urgent 2.0 was announced as soon as it was ready, and its launch
// ends within two rounds.
fn end_of_urgent_launch(
  take service: Service,
  volunteers: [Int],
  min_volunteers: Int,
  new_downloads: Downloads,
) -> Rounds {
  starts = volunteers.map(number => {
    Start { volunteer: "v{number}", releases: [release("1.0")], downloads: [("1.0", 50)] }
  })

  var region = Rounds(service, [release("1.0")], starts, min_volunteers)
  region.service.add(release("2.0"))
  region.service.mark("2.0")
  region.watch(28, it => expect not it.serving("1.0").is_empty())
  region.service.announce("2.0")
  for edit mirror in region.mirrors { mirror.machine.downloads["2.0"] = new_downloads }
  region.watch(167, it => {
    expect it.serving("2.0").size == volunteers.size - 1 and it.serving("1.0").size == 1
  })

  region
}

test "a region keeps two copies of an urgent release when its launch ends" {
  set_time_limit(180s)
  with_server(() => {
    var region = end_of_urgent_launch(:server, [0, 1, 2, 3, 4, 5, 6, 7, 8, 9], 2, 30)
    region.watch(48, it => expect it.serving("2.0").size >= 2 and it.serving("1.0").size >= 1)
    expect region.serving("1.0").size == 8 and region.serving("2.0").size == 2
    expect region.fetched().count(version => version == "2.0") == 9
  })
}

type Few = Int where 1 <= it <= 3
type LessPopular = Int where 0 <= it <= 49

test "the end of any urgent launch leaves the copies that the region needs and has room for" (
  min_volunteers: Few,
  extra_mirrors: Few,
  new_downloads: LessPopular,
) {
  volunteers = List.filled_by(min_volunteers * 2 + extra_mirrors - 1, at => Int(at))
  var region = end_of_urgent_launch(bare(), volunteers, min_volunteers, new_downloads)
  region.watch(60, it => {
    expect it.serving("2.0").size >= min_volunteers and it.serving("1.0").size >= 1
  })

  expect region.serving("2.0").size == min_volunteers
  expect region.serving("1.0").size == volunteers.size - min_volunteers
  expect region.mirrors.all(mirror => mirror.fetched.count(version => version == "2.0") <= 1)
}

test "of the mirrors that have given a release up, only as many as are needed go back to it" (
  min_volunteers: Few,
  extra_mirrors: Few,
) {
  volunteers = List.filled_by(min_volunteers * 2 + extra_mirrors, at => Int(at))
  var region = end_of_urgent_launch(bare(), volunteers, min_volunteers, 0)
  region.run(3)
  region.mirrors[region.serving("2.0")[0]].is_silent = true
  region.watch(12, it => {
    expect it.mirrors.count(mirror => mirror.advertises("2.0") and not mirror.is_silent)
      <= min_volunteers
  })

  expect region.serving("2.0").size == min_volunteers
}

test "just one mirror takes over the most downloaded release from one that has fallen silent" {
  set_time_limit(120s)
  with_server(() => {
    var region = layouts.one_release_each(:server, reports_all: true)
    before = region.indexes()
    region.mirrors[0].is_silent = true
    region.watch(34, it => expect it.indexes()[..9] == before[..9])
    expect region.serving("r0") == [9]
    region.watch(60, it => expect it.indexes()[..9] == before[..9])
    expect region.mirrors.count(mirror => mirror.ordered.has("r0")) == 1
    expect region.fetched() == ["r0"] and region.removed() == ["r9"]
  })
}
