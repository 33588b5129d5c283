// The routes that downloaders call. They need no token, and save nothing.
import error
import json { Json }
import server/http { Anyone, Response }
import server/verbs { Verbs }
import ./catalog { File, Release }
import ./lottery
import ./outlets { Outlet }
import ./state { database, State }

pub fn add_routes(edit router: http.Router<Text>) {
  router.read("GET /download/:version", show_files)
  router.read("GET /download/:version/:file", download)
}

// A stranger can't tell an upcoming release from an unknown one.
fn announced_release(state: State, version: Str) -> Release {
  listing = state.releases.get(version) else fail error.not_found()
  match listing.stage {
    :upcoming => fail error.not_found()
    :retired => fail error.new(410, "That release is retired.", code: "retired")
    :announced(_) => listing.release
  }
}

data Contents is Json { version: Text, files: List<File> }

fn show_files(_: Anyone, version: Str) -> Contents {
  release = announced_release(database.state(), version)
  Contents { version: release.version, files: release.files }
}

data Preferences is http.Query { region: Text? }

fn download(_: Anyone, version: Str, file: Str, query: http.Later<Preferences>) -> Response {
  state = database.state()
  release = announced_release(state, version)
  wanted = release.files.first_where(it => it.name == file) else fail error.not_found()
  preferences = query.read()
  if preferences.region is some(region) and not state.regions.has(region) {
    fail error.bad_request("There is no such region.", code: "unknown_region")
  }

  now = Clock.now()
  nearby = if preferences.region is some(region) {
    choose(state, region, release, now)
  } else {
    none
  }

  if (nearby else choose(state, none, release, now)) is some(outlet) {
    return redirect("{outlet.url}{release.version}/{wanted.name}").header("x-mirror", outlet.name)
  }

  // A source may have a password, for example, which no redirect can carry.
  redirect("{release.source}{wanted.name}") catch _ {
    fail error.new(503, "A release's source can't be redirected to.", code: "bad_source")
  }
}

// Draws one of the candidates in the region, or anywhere if it's none.
fn choose(state: State, region: Str?, release: Release, now: Moment) -> Outlet? {
  download_size = release.download_size()
  serving = outlets.find(state, region).filter(it => it.serves(release.version, download_size, now))
  serving[try lottery.draw(serving.map(it => it.status.bandwidth_left))]
}

fn redirect(location: Str) -> Response {
  http.any_redirect(302, location).header("cache-control", "no-store")
}
