// The route that shows where downloaders can't be sent to a mirror in their own region.
import json { Json }
import server/http { Request, Response }
import server/verbs { Verbs }
import ./access { Maintainer }
import ./catalog { Release }
import ./coverage
import ./outlets
import ./state { database, State }

pub fn add_routes(edit router: http.Router<Text>) {
  // With the most mirrors and releases, this can take longer than the usual 250 ms.
  router.with(http.Options { cpu: 3s }, group => group.read("GET /gaps", list))
}

type Fallback = abroad | source

data Gap is Json { region: Text, version: Text, sent_to: Fallback }
data Gaps is Json { gaps: List<Gap> }

fn list(_: Maintainer, request: Request) -> Response {
  now = Clock.now()
  database.read(request, state => http.json_of(200, Gaps { gaps: find(state, now) }))
}

// One of the region's mirrors both has an address and counts for the release in readiness.
spec fn is_offered(state: State, region: Str, release: Release, now: Moment) -> Bool {
  any name: Text {
    state.mirrors.row(name) is some(mirror)
      and mirror.region == region
      and mirror.url is not none
      and state.statuses.row(name) is some(status)
      and coverage.serves(status, release, now)
  }
}

// By region name, and then newest release first.
fn find(state: State, now: Moment) -> List<Gap> {
  releases =
    state.active_releases().filter(it => it.stage is :announced(_)).map(it => copy it.release)
  regions = state.regions.all().keys()
  served = regions.map(region => served_in(state, region, releases, now))
  var anywhere = Set<Text>()
  for versions in served { anywhere.add_all(versions) }

  var gaps = List<Gap>()
  for at, region in regions {
    for release in releases {
      if served[at].has(release.version) { continue }
      sent_to = if anywhere.has(release.version) { Fallback.abroad } else { :source }
      gaps.push(Gap { region, version: release.version, sent_to })
    }
  }

  gaps
}

// The versions of those releases that a mirror in the region serves at an address.
fn served_in(state: State, region: Str, releases: [Release], now: Moment) -> Set<Text> {
  claim every version: Text {
    result.has(version) == any release in releases {
      release.version == version and is_offered(state, region, release, now)
    }
  }

  local = outlets.find(state, region)
  var versions = Set<Text>()
  for release in releases {
    download_size = release.download_size()
    prove every outlet in local {
      outlet.status.serves(release.version, download_size, now)
        == coverage.serves(outlet.status, release, now)
    }

    if local.any(outlet => outlet.status.serves(release.version, download_size, now)) {
      versions.add(release.version)
    }
  }

  versions
}
