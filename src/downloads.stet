// The routes that downloaders call. They need no token, and save nothing.
import error
import json { Json }
import server/http { Anyone, Response }
import server/verbs { Verbs }
import ./catalog { File, Release }
import ./charges { Budget, Charges }
import ./lottery
import ./outlets { Outlet }
import ./state { database, State }
import ./values { Allowance }

pub fn add_routes(edit router: http.Router<Text>) {
  router.read("GET /download/:version", show_files)
  router.read("GET /download/:version/:file", download)
}

// A stranger can't tell an upcoming release from an unknown one.
fn announced_release(state: State, version: Str) -> Release {
  listing = state.releases.get(version) else fail error.not_found()
  match listing.stage {
    :upcoming => fail error.not_found()
    :retired => fail error.new(410, "That release is retired.", code: "retired")
    :announced(_) => listing.release
  }
}

data Contents is Json { version: Text, files: List<File> }

fn show_files(_: Anyone, version: Str) -> Contents {
  release = announced_release(database.state(), version)
  Contents { version: release.version, files: release.files }
}

data Preferences is http.Query { region: Text? }

fn download(_: Anyone, version: Str, file: Str, query: http.Later<Preferences>) -> Response {
  // An attempt is only lost to another download, so some caller always gets through.
  loop {
    state = database.state()
    release = announced_release(state, version)
    wanted = release.files.first_where(it => it.name == file) else fail error.not_found()
    preferences = query.read()
    if preferences.region is some(region) and not state.regions.has(region) {
      fail error.bad_request("There is no such region.", code: "unknown_region")
    }

    if send(state, release, wanted, preferences.region, Clock.now()) is some(response) {
      return response
    }
  }
}

// Returns none if another core charged the chosen mirror first, and it can't take this download.
fn send(state: State, release: Release, file: File, region: Str?, now: Moment) -> Response? {
  nearby = if region is none { none } else { choose(state, region, release, file, now) }
  outlet = nearby else choose(state, none, release, file, now) else return to_source(release, file)
  response = redirect("{outlet.url}{release.version}/{file.name}").header("x-mirror", outlet.name)
  if Charges.charge(outlet.budget, file.bytes) { response } else { none }
}

// Draws one of the candidates in the region, or anywhere if it's none.
fn choose(state: State, region: Str?, release: Release, file: File, now: Moment) -> Outlet? {
  download_size = release.download_size()
  serving = outlets.find(state, region).filter(it => it.serves(release.version, download_size, now))
  weights = serving.map(it => weight(it.budget, Charges.charged(it.budget), file))
  serving[try lottery.draw(weights)]
}

// The bandwidth that's left after charges, or 0 if that's too little for the file.
fn weight(budget: Budget, charged: Allowance, file: File) -> Allowance {
  left = budget.bytes - charged
  if left >= file.bytes { left } else { 0 }
}

fn to_source(release: Release, file: File) -> Response {
  // A source may have a password, for example, which no redirect can carry.
  redirect("{release.source}{file.name}") catch _ {
    fail error.new(503, "A release's source can't be redirected to.", code: "bad_source")
  }
}

fn redirect(location: Str) -> Response {
  http.any_redirect(302, location).header("cache-control", "no-store")
}
