// Whether enough of the world can get a release.
import json { Json }
import ./catalog { Release }
import ./coverage { Coverage, Member, Region }
import ./state { State }

pub data RegionReadiness {
  region: Text,
  ready: Bool,
  volunteers: List<Text>,
  min_volunteers: Int,
  downloads: Int,
  launch_downloads: Int,
}

pub data Readiness { ready: Bool, regions: List<RegionReadiness> }
pub Readiness is Json

// The region's mirrors that have checked in.
pub fn members(state: State, region: Str) -> List<Member> {
  claim every member in result {
    state.mirrors.row(member.name) is some(mirror)
      and mirror.region == region
      and mirror.volunteer == member.volunteer
      and state.statuses.row(member.name) is some(status)
      and identical(status, member.status)
  }

  // None is left out, and none is listed twice.
  claim every name: Text {
    if state.mirrors.row(name) is some(mirror)
        and mirror.region == region
        and state.statuses.row(name) is not none {
      any member in result { member.name == name }
    }
  }

  claim result.all_distinct(member => member.name)

  state.mirrors.all_with_key(it => it.region, region).to_list().filter_map(((name, mirror)) => {
    Member { name, volunteer: mirror.volunteer, status: try state.statuses.get(name) }
  })
}

// The volunteer has a mirror in the region that serves the release.
spec fn serves_in(
  state: State,
  region: Str,
  volunteer: Str,
  release: Release,
  now: Moment,
) -> Bool {
  any name: Text {
    state.mirrors.row(name) is some(mirror)
      and mirror.region == region
      and mirror.volunteer == volunteer
      and state.statuses.row(name) is some(status)
      and coverage.serves(status, release, now)
  }
}

fn coverage_in(state: State, region: Str, release: Release, now: Moment) -> Coverage {
  claim every volunteer: Text {
    result.volunteers.has(volunteer) == serves_in(state, region, volunteer, release, now)
  }

  claim result.downloads == coverage.measure(members(state, region), release, now).downloads

  coverage.measure(members(state, region), release, now)
}

spec fn meets_needs(found: Coverage, needs: Region) -> Bool {
  found.volunteers.size >= needs.min_volunteers and found.downloads >= needs.launch_downloads
}

fn is_covered(state: State, region: Str, needs: Region, release: Release, now: Moment) -> Bool {
  claim result == meets_needs(coverage_in(state, region, release, now), needs)

  // One volunteer is never enough for a region that asks for more, however many mirrors they run.
  claim if result and needs.min_volunteers >= 2 {
    every lost: Text {
      any other: Text {
        other != lost and serves_in(state, region, other, release, now)
      }
    }
  }

  needs.is_covered_by(coverage_in(state, region, release, now))
}

// With no regions at all, nobody can get the release, so it isn't ready.
pub fn is_ready(state: State, release: Release, now: Moment) -> Bool {
  claim result
    == (state.regions.size() > 0 and every name: Text {
      if state.regions.row(name) is some(region) {
        meets_needs(coverage_in(state, name, release, now), region)
      }
    })

  // A ready release survives the loss of any one volunteer, in each region that asks for two.
  claim every name: Text {
    if result and state.regions.row(name) is some(region) and region.min_volunteers >= 2 {
      every lost: Text {
        any other: Text {
          other != lost and serves_in(state, name, other, release, now)
        }
      }
    }
  }

  state.regions.size() > 0
    and state.regions.all()
      .to_list()
      .all(((name, region)) => is_covered(state, name, region, release, now))
}

// The line sets what was found beside what's needed, and lists each volunteer once.
spec fn RegionReadiness.shows(self, found: Coverage, needs: Region) -> Bool {
  @ready == meets_needs(found, needs)
    and is_permutation(@volunteers, found.volunteers.keys())
    and @min_volunteers == needs.min_volunteers
    and @downloads == found.downloads
    and @launch_downloads == needs.launch_downloads
}

pub fn report(state: State, release: Release, now: Moment) -> Readiness {
  claim result.ready == is_ready(state, release, now)
  claim result.ready == (not result.regions.is_empty() and result.regions.all(line => line.ready))

  // It has one line for each region.
  claim result.regions.size == state.regions.entries().size
  claim every at, line in result.regions {
    (name, region) = state.regions.entries()[at]
    line.region == name and line.shows(coverage_in(state, name, release, now), region)
  }

  regions = state.regions.all().to_list().map(((name, region)) => {
    found = coverage_in(state, name, release, now)
    RegionReadiness {
      region: name,
      ready: region.is_covered_by(found),
      volunteers: found.volunteers.keys().sorted(),
      min_volunteers: region.min_volunteers,
      downloads: found.downloads,
      launch_downloads: region.launch_downloads,
    }
  })

  Readiness { ready: is_ready(state, release, now), regions }
}
