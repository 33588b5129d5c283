// Regions that have settled, for the tests that then disturb them or launch a release in them.
import ../values { Downloads, Name }
import ./rounds { Rounds, Start }
import ./samples { release }
import ./service { Service }

// Each mN of m0 to m9 serves release rN. It reports 100 - N downloads of that one, or of every rN.
pub fn one_release_each(take service: Service, reports_all: Bool) -> Rounds {
  releases = List.filled_by(10, at => release("r{at}"))
  downloads: List<(Name, Downloads)> =
    List.filled_by(10, at => (copy releases[at].version, Downloads(100 - at)))
  starts = List.filled_by(10, at => Start {
    volunteer: "v{at}",
    releases: [releases[at]],
    downloads: if reports_all { downloads } else { [downloads[at]] },
  })

  Rounds(service, releases, starts)
}

// A mirror that's full with release 1.0, which has this many files of 10 bytes.
pub fn with_old(
  volunteer: Str,
  bandwidth: Int = 1_000_000,
  downloads: Downloads = 50,
  file_count: Size = 1,
) -> Start {
  Start {
    volunteer,
    releases: [release("1.0", List.filled(file_count, 10))],
    downloads: [("1.0", downloads)],
    bandwidth,
  }
}

// The mirrors, which `with_old` makes, all serve 1.0. 2.0 is as large, and has just been added.
pub fn launch(
  take service: Service,
  starts: [Start],
  min_volunteers: Int,
  launch_downloads: Int = 0,
  is_marked: Bool = false,
  hours_served: Int = rounds.first_day,
) -> Rounds {
  first = starts[0].releases[0]
  var region = Rounds(service, [first], starts, min_volunteers, launch_downloads, hours_served)
  region.service.add(release("2.0", first.files.map(file => file.bytes)))
  if is_marked { region.service.mark("2.0") }
  region
}

// These are the ranges that drawn regions share.
pub type VolunteersNeeded = Int where 1 <= it <= 3
pub type SpareMirrors = Int where 1 <= it <= 3
pub type VolunteerNumber = Int where 0 <= it <= 4

// Each file has 10 bytes.
pub type FewFiles = Int where 1 <= it <= 3

type TensOfDownloads = Int where 0 <= it <= 4
type FiftiesOfDownloads = Int where 0 <= it <= 4

// A mirror that's `short` has the bandwidth for about 60 downloads. Its photos fill another 10
// bytes of disk.
pub data Plan {
  volunteer: VolunteerNumber,
  files_of_room: FewFiles,
  is_short: Bool,
  has_photos: Bool,
  popularity: [TensOfDownloads; 4],
}

// One of a layout's mirrors, which are at most six.
pub type MirrorNumber = Int where 0 <= it <= 5

type Plans = List<Plan> where 2 <= it.size <= 6

// An upcoming release, whose region needs `size` times 50 downloads.
pub data Upcoming { file_count: FewFiles, size: FiftiesOfDownloads, is_marked: Bool }

pub data Layout {
  file_counts: [FewFiles; 4],
  plans: Plans,
  min_volunteers: VolunteersNeeded,
  upcoming: Upcoming?,
}

// A region with four announced releases, which the service has placed as it saw fit.
pub fn Layout.settled(self) -> Rounds {
  releases = List.filled_by(4, at => release("r{at}", List.filled(@file_counts[at], 10)))
  starts = @plans.map(plan => Start {
    volunteer: "v{plan.volunteer}",
    releases: [],
    downloads: List.filled_by(
      4,
      at => (copy releases[at].version, Downloads(plan.popularity[at] * 10)),
    ),
    bandwidth: if plan.is_short { 600 } else { 1_000_000 },
  })

  var region = Rounds(service.bare(), releases, starts, @min_volunteers)
  for at, plan in @plans {
    edit machine = region.mirrors[at].machine
    machine.disk_bytes = plan.files_of_room * 10
    if plan.has_photos {
      machine.files = samples.holding([release("photos")])
      machine.disk_bytes += 10
    }
  }

  settle(edit region)
  if @upcoming is some(upcoming) {
    region.service.set_needs(@min_volunteers, upcoming.size * 50)
    region.service.add(release("new", List.filled(upcoming.file_count, 10)))
    if upcoming.is_marked { region.service.mark("new") }
    settle(edit region)
  }

  region
}

// Runs until nothing has changed for longer than a mirror can wait for room.
pub fn settle(edit region: Rounds) {
  var quiet_hours = 0
  for _ in 0..300 {
    before = (region.indexes(), region.fetched(), region.removed())
    region.run(1)
    is_quiet = before == (region.indexes(), region.fetched(), region.removed())
    quiet_hours = if is_quiet { quiet_hours + 1 } else { 0 }
    if quiet_hours > 26 { return }
  }

  panic("the region hasn't settled in 300 hours")
}
