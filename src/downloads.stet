// The routes that downloaders call. They need no token, and save nothing.
import error
import json { Json }
import server/http { Anyone, Response }
import server/saved_state
import server/verbs { Verbs }
import ./catalog { File, Release }
import ./charges { Budget, Charges }
import ./coverage
import ./lottery
import ./outlets { Outlet }
import ./state { database, State }
import ./values { Allowance, Name }

pub fn add_routes(edit router: http.Router<Text>) {
  router.read("GET /download/:version", show_files)
  router.read("GET /download/:version/:file", download)
}

spec fn is_announced(state: State, version: Str, release: Release) -> Bool {
  state.releases.row(version) is some(listing)
    and listing.stage is :announced(_)
    and listing.release == release
}

// A stranger can't tell an upcoming release from an unknown one.
fn announced_release(state: State, version: Str) -> Release {
  claim succeeds == (state.releases.row(version)?.stage is some(:announced(_)))
  claim if succeeds { is_announced(state, version, result) }

  listing = state.releases.get(version) else fail error.not_found()
  match listing.stage {
    :upcoming => fail error.not_found()
    :retired => fail error.new(410, "That release is retired.", code: "retired")
    :announced(_) => listing.release
  }
}

data Contents is Json { version: Text, files: List<File> }

fn show_files(_: Anyone, version: Str) -> Contents {
  claim never uses saved_state.Store except [saved_state.Database.state]

  release = announced_release(database.state(), version)
  Contents { version: release.version, files: release.files }
}

data Preferences is http.Query { region: Text?, avoid: Text = "" }

// A file of an announced release, and the volunteers whose mirrors are to be passed over.
data Download { release: Release, file: File, region: Text?, avoided: Set<Name> }

spec fn Download.is_of(self, state: State, version: Str, name: Str) -> Bool {
  is_announced(state, version, @release) and @release.files.has(@file) and @file.name == name
}

// The mirror counts for the release in readiness, and its volunteer isn't to be passed over.
spec fn Download.may_use(self, outlet: Outlet, now: Moment) -> Bool {
  coverage.serves(outlet.status, @release, now) and not @avoided.has(outlet.volunteer)
}

fn download(_: Anyone, version: Str, file: Str, query: http.Later<Preferences>) -> Response {
  claim never uses saved_state.Store except [saved_state.Database.state]
  claim never uses http.any_redirect except [send]
  claim before send(seen, wanted, _) { wanted.is_of(seen, version, file) }

  // An attempt is only lost to another download, so some caller always gets through.
  loop {
    state = database.state()
    if send(state, look_up(state, version, file, query), Clock.now()) is some(response) {
      return response
    }
  }
}

fn look_up(state: State, version: Str, name: Str, query: http.Later<Preferences>) -> Download {
  claim if succeeds { result.is_of(state, version, name) }

  release = announced_release(state, version)
  file = release.files.first_where(it => it.name == name) else fail error.not_found()
  preferences = query.read()
  if preferences.region is some(region) and not state.regions.has(region) {
    fail error.bad_request("There is no such region.", code: "unknown_region")
  }

  failed = preferences.avoid.split(',').filter(mirror => not mirror.is_empty())
  if failed.size > 10 { fail error.bad_request("avoid can name at most 10 mirrors.") }
  avoided = Set.of(failed.filter_map(mirror => state.mirrors.read(mirror, it => copy it.volunteer)))
  Download { release, file, region: preferences.region, avoided }
}

// Returns none if another core charged the chosen mirror first, and it can't take this download.
fn send(state: State, wanted: Download, now: Moment) -> Response? {
  claim before to_mirror(outlet, asked) {
    outlet.is_in(state, none) and wanted.may_use(outlet, now) and identical(asked, wanted)
  }

  claim before to_source(asked) {
    identical(asked, wanted)
      and any choose(_, region, _, _) returned chosen { region is none and chosen is none }
  }

  claim never uses http.any_redirect except [to_mirror, to_source]

  nearby = if wanted.region is some(region) { choose(state, region, wanted, now) } else { none }
  outlet = nearby else choose(state, none, wanted, now) else return to_source(wanted)
  to_mirror(outlet, wanted)
}

fn to_mirror(outlet: Outlet, wanted: Download) -> Response? {
  claim before http.any_redirect(_, to) {
    to == "{outlet.url}{wanted.release.version}/{wanted.file.name}"
  }

  // There's a redirect just when the file has been charged, once, to this mirror's budget.
  claim Charges.charge.calls.size <= 1
  claim before Charges.charge(budget, bytes) {
    budget == outlet.budget and bytes == wanted.file.bytes
  }

  claim if succeeds { (result is not none) == (Charges.charge returned true) }

  response = redirect("{outlet.url}{wanted.release.version}/{wanted.file.name}")
  if not Charges.charge(outlet.budget, wanted.file.bytes) { return none }
  response.header("x-mirror", outlet.name)
}

// Draws one of the candidates in the region, or anywhere if it's none.
fn choose(state: State, region: Str?, wanted: Download, now: Moment) -> Outlet? {
  claim if result is some(outlet) { outlet.is_in(state, region) and wanted.may_use(outlet, now) }

  // None is chosen only if each that could be used has been charged too much.
  claim if result is none {
    every outlet in outlets.find(state, region) {
      if wanted.may_use(outlet, now) {
        any Charges.charged(budget) returned charged {
          budget == outlet.budget and charged + wanted.file.bytes > budget.bytes
        }
      }
    }
  }

  download_size = wanted.release.download_size()
  serving = outlets.find(state, region).filter(outlet => {
    outlet.status.serves(wanted.release.version, download_size, now)
      and not wanted.avoided.has(outlet.volunteer)
  })

  var weights = List<Allowance>()
  for at, outlet in serving {
    invariant weights.size == at
    invariant every done in 0..at {
      weights[done] > 0
        or any Charges.charged(budget) returned charged {
          budget == serving[done].budget and charged + wanted.file.bytes > budget.bytes
        }
    }

    weights.push(weight(outlet.budget, Charges.charged(outlet.budget), wanted.file))
  }

  serving[try lottery.draw(weights)]
}

// The bandwidth that's left after charges, or 0 if that's too little for the file.
fn weight(budget: Budget, charged: Allowance, file: File) -> Allowance {
  left = budget.bytes - charged
  if left >= file.bytes { left } else { 0 }
}

fn to_source(wanted: Download) -> Response {
  claim before http.any_redirect(_, to) { to == "{wanted.release.source}{wanted.file.name}" }

  // A source in older data may have a password, for example, which no redirect can carry.
  redirect("{wanted.release.source}{wanted.file.name}") catch _ {
    fail error.new(503, "A release's source can't be redirected to.", code: "bad_source")
  }
}

fn redirect(location: Str) -> Response {
  http.any_redirect(302, location).header("cache-control", "no-store")
}

// Whether a downloader could be sent to this mirror's address or release's source.
pub fn can_redirect_to(url: Str) -> Bool {
  _ = redirect(url) catch _ { return false }
  true
}
