// The routes for releases.
import error
import json { Json }
import server/http { Request, Response }
import server/verbs { Verbs }
import ./access { Maintainer }
import ./catalog { File, Listing, Release, Stage }
import ./downloads
import ./readiness { Readiness }
import ./state { database, State }
import ./values { Name }

pub fn add_routes(edit router: http.Router<Text>) {
  router.read("GET /releases", list)
  router.read("GET /releases/:version", show)
  router.read("GET /releases/:version/readiness", show_readiness)
  router.write("POST /releases", add)
  router.write("PUT /releases/:version/urgent", set_urgent)
  router.write("POST /releases/:version/announce", announce)
  router.write("POST /releases/:version/retire", retire)
}

table stage_name(stage: Stage) -> Str {
  :upcoming     => "upcoming"
  :announced(_) => "announced"
  :retired      => "retired"
}

data Summary is Json { version: Text, stage: Text, urgent: Bool }
data Summaries is Json { releases: List<Summary> }

data ReleaseView is Json {
  version: Text,
  stage: Text,
  urgent: Bool,
  source: Text,
  files: List<File>,
}

fn summary(listing: Listing) -> Summary {
  Summary {
    version: listing.release.version,
    stage: stage_name(listing.stage),
    urgent: listing.urgent,
  }
}

fn list(_: Maintainer, request: Request) -> Summaries {
  database.read(request, state => Summaries { releases: state.active_releases().map(summary) })
}

fn show(_: Maintainer, request: Request, version: Name) -> ReleaseView {
  listing = error.found(database.read(request, state => state.releases.get(version)))
  ReleaseView {
    version,
    stage: stage_name(listing.stage),
    urgent: listing.urgent,
    source: listing.release.source,
    files: listing.release.files,
  }
}

fn show_readiness(_: Maintainer, request: Request, version: Name) -> Readiness {
  now = Clock.now()
  database.read(request, state => {
    listing = error.found(state.releases.get(version))
    if listing.stage is :retired { fail retired() }
    readiness.report(state, listing.release, now)
  })
}

fn retired() -> error.Error { error.conflict("That release is retired.", code: "retired") }

fn add(caller: Maintainer, request: Request, release: Release) -> Response {
  // This can't be part of the type Source, since older data may have such a source.
  if not downloads.can_redirect_to(release.source) {
    fail error.bad_request(
      "A source needs a valid host and port, and no user name, password or backslash."
    )
  }

  database.write(request, caller, (state, _) => {
    if state.releases.has(release.version) {
      fail error.conflict("That version has been used.", code: "release_exists")
    }

    listing = Listing { release, stage: :upcoming, position: state.releases.size() }
    state.releases.insert(release.version, listing)
    http.json_of(201, summary(listing))
  })
}

data Mark is Json { urgent: Bool }

fn set_urgent(caller: Maintainer, request: Request, version: Name, mark: Mark) -> Response {
  database.write(request, caller, (state, _) => {
    var listing = error.found(state.releases.get(version))
    if listing.stage is :retired { fail retired() }
    listing.urgent = mark.urgent
    state.releases.put(version, listing)
    http.json_of(200, summary(listing))
  })
}

fn announce(caller: Maintainer, request: Request, version: Name) -> Response {
  database.write(request, caller, (state, tx) => {
    http.json_of(200, summary(mark_announced(edit state, version, tx.now)))
  })
}

spec fn may_announce(state: State, version: Str, now: Moment) -> Bool {
  listing = state.releases.row(version) else return false
  listing.stage is :announced(_)
    or (listing.stage is :upcoming and readiness.is_ready(state, listing.release, now))
}

fn mark_announced(edit state: State, version: Str, now: Moment) -> Listing {
  claim succeeds == may_announce(old state, version, now)
  claim if succeeds { state.releases.row(version) == result }

  // Announcing a release again changes nothing.
  claim if succeeds and (old state).releases.row(version) is some(was) {
    result.stage == if was.stage is :upcoming { :announced(now) } else { was.stage }
  }

  var listing = error.found(state.releases.get(version))
  match listing.stage {
    :retired => fail retired()
    :announced(_) => {}
    :upcoming => {
      if not readiness.is_ready(state, listing.release, now) {
        fail error.conflict("Not every region is ready for that release.", code: "not_ready")
      }

      listing.stage = :announced(now)
      state.releases.put(version, listing)
    }
  }

  listing
}

fn retire(caller: Maintainer, request: Request, version: Name) -> Response {
  database.write(request, caller, (state, _) => {
    var listing = error.found(state.releases.get(version))
    listing.stage = :retired
    state.releases.put(version, listing)
    http.json_of(200, summary(listing))
  })
}
