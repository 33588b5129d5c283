// Regions of full mirrors that find themselves short of a release.
import server/scenarios
import ../testing/layouts { FewFiles, SpareMirrors, VolunteerNumber, VolunteersNeeded }
import ../testing/rounds { Rounds, Start }
import ../testing/samples { release }
import ../testing/scenes { with_server }
import ../testing/service { Service, bare }
import ../values { Downloads }

with scenarios

// All the mirrors served 1.0. The urgent 2.0 was announced as soon as it was ready, and its launch
// ends within two rounds.
fn end_of_urgent_launch(
  take service: Service,
  volunteers: [Int],
  min_volunteers: Int,
  new_downloads: Downloads,
) -> Rounds {
  starts = volunteers.map(number => layouts.with_old("v{number}"))
  var region = layouts.launch(service, starts, min_volunteers, is_marked: true)
  region.watch(28, it => expect not it.serving("1.0").is_empty())
  region.service.announce("2.0")
  for edit mirror in region.mirrors { mirror.machine.downloads["2.0"] = new_downloads }
  region.watch(167, it => {
    expect it.serving("2.0").size == volunteers.size - 1 and it.serving("1.0").size == 1
  })

  region
}

test "a region keeps two copies of an urgent release when its launch ends" {
  set_time_limit(180s)
  with_server(() => {
    var region = end_of_urgent_launch(:server, [0, 1, 2, 3, 4, 5, 6, 7, 8, 9], 2, 30)
    region.watch(48, it => expect it.serving("2.0").size >= 2 and it.serving("1.0").size >= 1)
    expect region.serving("1.0").size == 8 and region.serving("2.0").size == 2
    expect region.fetched().count(version => version == "2.0") == 9
  })
}

type LessPopular = Int where 0 <= it <= 49

test "the end of any urgent launch leaves the copies that the region needs and has room for" (
  min_volunteers: VolunteersNeeded,
  extra_mirrors: SpareMirrors,
  new_downloads: LessPopular,
  shares_volunteers: Bool,
) {
  // The first few may be the only mirrors that their volunteers run, and can't all be spared.
  var volunteers = List.filled_by(min_volunteers * 2 + extra_mirrors - 1, at => Int(at))
  if shares_volunteers {
    for at in 0..volunteers.size - 1 { volunteers[at] = min(at, max(0, min_volunteers * 2 - 3)) }
  }

  var region = end_of_urgent_launch(bare(), volunteers, min_volunteers, new_downloads)
  region.watch(60, it => {
    expect it.serving("2.0").size >= min_volunteers and it.serving("1.0").size >= 1
  })

  expect region.serving("2.0").size == min_volunteers
  expect region.serving("1.0").size == volunteers.size - min_volunteers
  expect region.mirrors.all(mirror => mirror.fetched.count(version => version == "2.0") <= 1)
}

type Volunteers = List<VolunteerNumber> where 4 <= it.size <= 8

test "whoever runs the mirrors, the end of an urgent launch leaves the needed copies" (
  volunteers: Volunteers,
  new_downloads: LessPopular,
) {
  // This is the most that there's room for, as a volunteer can count once for each of two releases.
  min_volunteers =
    Set.of(volunteers).keys().sum(one => min(2, volunteers.count(it => it == one))) / 2
  var region =
    end_of_urgent_launch(bare(), volunteers.map(it => Int(it)), min_volunteers, new_downloads)
  region.watch(60, it => {
    expect Set.of(it.serving("2.0").map(at => volunteers[at])).size >= min_volunteers
  })

  expect Set.of(region.serving("1.0").map(at => volunteers[at])).size >= min_volunteers
}

test "of the mirrors that have given a release up, only as many as are needed go back to it" (
  min_volunteers: VolunteersNeeded,
  extra_mirrors: SpareMirrors,
) {
  volunteers = List.filled_by(min_volunteers * 2 + extra_mirrors, at => Int(at))
  var region = end_of_urgent_launch(bare(), volunteers, min_volunteers, 0)
  region.run(3)
  region.mirrors[region.serving("2.0")[0]].is_silent = true
  region.watch(12, it => {
    expect it.mirrors.count(mirror => mirror.advertises("2.0") and not mirror.is_silent)
      <= min_volunteers
  })

  expect region.serving("2.0").size == min_volunteers
}

test "just one mirror takes over the most downloaded release from one that has fallen silent" {
  set_time_limit(120s)
  with_server(() => {
    var region = layouts.one_release_each(:server, reports_all: true)
    before = region.indexes()
    region.mirrors[0].is_silent = true
    region.watch(34, it => expect it.indexes()[..9] == before[..9])
    expect region.serving("r0") == [9]
    region.watch(60, it => expect it.indexes()[..9] == before[..9])
    expect region.mirrors.count(mirror => mirror.ordered.has("r0")) == 1
    expect region.fetched() == ["r0"] and region.removed() == ["r9"]
  })
}

type ReleaseNumber = Int where 0 <= it <= 9
type SilentMirror = Int where 0 <= it <= 9

// The first release on each mirror, in the order of their check-ins.
type Turns = List<ReleaseNumber> where 3 <= it.size <= 8

test "whichever mirror falls silent, only the copies that have to move do" (
  turns: Turns,
  room: FewFiles,
  min_volunteers: VolunteersNeeded,
  silent: SilentMirror,
) {
  releases = List.filled_by(10, at => release("r{at}"))
  starts = List.filled_by(turns.size, at => Start {
    volunteer: "v{at}",
    releases: List.filled_by(room, slot => copy releases[(turns[at] + slot * 3) % 10]),
    downloads: List.filled_by(
      10,
      number => (copy releases[number].version, Downloads(100 - number)),
    ),
  })

  var region = Rounds(bare(), releases, starts, min_volunteers)
  layouts.settle(edit region)
  (fetched, removed) = (region.fetched().size, region.removed().size)
  region.mirrors[silent % turns.size].is_silent = true
  layouts.settle(edit region)

  // If the least needed copies that are left are on mirrors that already have a lost release,
  // another has to make room for it, and what that one gives up then takes their place.
  moves = if room == 1 or min_volunteers == 1 { room } else { room * 2 }
  expect region.fetched().size <= fetched + moves and region.removed().size <= removed + moves

  // The more downloaded releases have their copies, as far as the room goes.
  copies = min(min_volunteers, turns.size - 1)
  for number in 0..min(10, (turns.size - 1) * room / copies - 1) {
    expect region.serving("r{number}").size >= copies
  }
}

test "a shortage isn't left for good to mirrors that can't fetch it" {
  var region = layouts.one_release_each(bare(), reports_all: true)
  for at in [8, 9] {
    region.mirrors[at].machine.disk_bytes = 20
    region.mirrors[at].fetches_per_hour = 0
  }

  region.mirrors[0].is_silent = true
  region.run(36 + 48 * 2)
  expect region.serving("r0").size == 1
}

test "in a settled region, no mirror is still leaving a shortage to another" (
  layout: layouts.Layout,
) {
  var region = layout.settled()
  before = (region.indexes(), region.fetched())

  // Nothing is left to a mirror that has been stuck, so now each decides alone.
  now = Clock.now()
  if edit region.service is :bare(state) {
    for name in state.statuses.all().keys() {
      _ = state.statuses.update(name, row => row.edit_value(it => it.reliance.last_stuck = now))
    }
  }

  region.watch(2, it => expect (it.indexes(), it.fetched()) == before)
}
