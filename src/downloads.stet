// The routes that downloaders call. They need no token, and save nothing.
import error
import json { Json }
import server/http { Anyone, Response }
import server/verbs { Verbs }
import ./catalog { File, Release }
import ./charges { Budget, Charges }
import ./lottery
import ./outlets { Outlet }
import ./state { database, State }
import ./values { Allowance, Name }

pub fn add_routes(edit router: http.Router<Text>) {
  router.read("GET /download/:version", show_files)
  router.read("GET /download/:version/:file", download)
}

// A stranger can't tell an upcoming release from an unknown one.
fn announced_release(state: State, version: Str) -> Release {
  listing = state.releases.get(version) else fail error.not_found()
  match listing.stage {
    :upcoming => fail error.not_found()
    :retired => fail error.new(410, "That release is retired.", code: "retired")
    :announced(_) => listing.release
  }
}

data Contents is Json { version: Text, files: List<File> }

fn show_files(_: Anyone, version: Str) -> Contents {
  release = announced_release(database.state(), version)
  Contents { version: release.version, files: release.files }
}

data Preferences is http.Query { region: Text?, avoid: Text = "" }

// A file of an announced release, and the volunteers whose mirrors are to be passed over.
data Download { release: Release, file: File, region: Text?, avoided: Set<Name> }

fn download(_: Anyone, version: Str, file: Str, query: http.Later<Preferences>) -> Response {
  // An attempt is only lost to another download, so some caller always gets through.
  loop {
    state = database.state()
    if send(state, look_up(state, version, file, query), Clock.now()) is some(response) {
      return response
    }
  }
}

fn look_up(state: State, version: Str, name: Str, query: http.Later<Preferences>) -> Download {
  release = announced_release(state, version)
  file = release.files.first_where(it => it.name == name) else fail error.not_found()
  preferences = query.read()
  if preferences.region is some(region) and not state.regions.has(region) {
    fail error.bad_request("There is no such region.", code: "unknown_region")
  }

  failed = preferences.avoid.split(',').filter(mirror => not mirror.is_empty())
  if failed.size > 10 { fail error.bad_request("avoid can name at most 10 mirrors.") }
  avoided = Set.of(failed.filter_map(mirror => state.mirrors.read(mirror, it => copy it.volunteer)))
  Download { release, file, region: preferences.region, avoided }
}

// Returns none if another core charged the chosen mirror first, and it can't take this download.
fn send(state: State, wanted: Download, now: Moment) -> Response? {
  nearby = if wanted.region is some(region) { choose(state, region, wanted, now) } else { none }
  outlet = nearby else choose(state, none, wanted, now) else return to_source(wanted)
  response = redirect("{outlet.url}{wanted.release.version}/{wanted.file.name}")
  if not Charges.charge(outlet.budget, wanted.file.bytes) { return none }
  response.header("x-mirror", outlet.name)
}

// Draws one of the candidates in the region, or anywhere if it's none.
fn choose(state: State, region: Str?, wanted: Download, now: Moment) -> Outlet? {
  download_size = wanted.release.download_size()
  serving = outlets.find(state, region).filter(outlet => {
    outlet.serves(wanted.release.version, download_size, now)
      and not wanted.avoided.has(outlet.volunteer)
  })

  weights =
    serving.map(outlet => weight(outlet.budget, Charges.charged(outlet.budget), wanted.file))
  serving[try lottery.draw(weights)]
}

// The bandwidth that's left after charges, or 0 if that's too little for the file.
fn weight(budget: Budget, charged: Allowance, file: File) -> Allowance {
  left = budget.bytes - charged
  if left >= file.bytes { left } else { 0 }
}

fn to_source(wanted: Download) -> Response {
  // A source may have a password, for example, which no redirect can carry.
  redirect("{wanted.release.source}{wanted.file.name}") catch _ {
    fail error.new(503, "A release's source can't be redirected to.", code: "bad_source")
  }
}

fn redirect(location: Str) -> Response {
  http.any_redirect(302, location).header("cache-control", "no-store")
}
