// Whether enough of the world can get a release.
import json { Json }
import ./catalog { Release }
import ./coverage { Member }
import ./state { State }

pub data RegionReadiness {
  region: Text,
  ready: Bool,
  volunteers: List<Text>,
  min_volunteers: Int,
  downloads: Int,
  launch_downloads: Int,
}

pub data Readiness { ready: Bool, regions: List<RegionReadiness> }
pub Readiness is Json

// The region's mirrors that have checked in.
pub fn members(state: State, region: Str) -> List<Member> {
  claim every member in result {
    state.mirrors.row(member.name) is some(mirror)
      and mirror.region == region
      and mirror.volunteer == member.volunteer
      and state.statuses.row(member.name) is some(status)
      and identical(status, member.status)
  }

  state.mirrors.all_with_key(it => it.region, region).to_list().filter_map(((name, mirror)) => {
    Member { name, volunteer: mirror.volunteer, status: try state.statuses.get(name) }
  })
}

// With no regions at all, nobody can get the release, so it isn't ready.
pub fn is_ready(state: State, release: Release, now: Moment) -> Bool {
  claim if result {
    every name: Text {
      if state.regions.row(name) is some(region) {
        coverage.measure(members(state, name), release, now).volunteers.size
            >= region.min_volunteers
          and coverage.measure(members(state, name), release, now).downloads
            >= region.launch_downloads
      }
    }
  }

  state.regions.size() > 0 and state.regions.all().to_list().all(((name, region)) => {
    region.is_covered_by(coverage.measure(members(state, name), release, now))
  })
}

pub fn report(state: State, release: Release, now: Moment) -> Readiness {
  regions = state.regions.all().to_list().map(((name, region)) => {
    found = coverage.measure(members(state, name), release, now)
    RegionReadiness {
      region: name,
      ready: region.is_covered_by(found),
      volunteers: found.volunteers.keys().sorted(),
      min_volunteers: region.min_volunteers,
      downloads: found.downloads,
      launch_downloads: region.launch_downloads,
    }
  })

  Readiness { ready: is_ready(state, release, now), regions }
}
