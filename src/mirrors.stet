// The routes with which maintainers manage mirrors.
import codec
import error
import json { Json }
import server/auth
import server/http { Request, Response }
import server/verbs { Verbs }
import ./access { Maintainer }
import ./catalog { Source }
import ./charges { Charges }
import ./downloads
import ./state { database, Mirror, State }
import ./status { Status }
import ./values { Name }

pub fn add_routes(edit router: http.Router<Text>) {
  router.read("GET /mirrors", list)
  router.write("POST /mirrors", register)
  router.write("PUT /mirrors/:name", reassign)
  router.write("POST /mirrors/:name/key", replace_key)
  router.write("PUT /mirrors/:name/url", set_url)
  router.write("DELETE /mirrors/:name/url", clear_url)
  router.write("DELETE /mirrors/:name", remove)
}

data CheckInView {
  at: Moment,
  disk_bytes: Int,
  disk_used: Int,
  bandwidth_left: Int,
  advertises: List<Text>,
}

// Only the list shows `charged` and `last_check_in`.
data MirrorView is Json {
  name: Text,
  volunteer: Text,
  region: Text,
  url: Text?,
  charged: Int? = none,
  last_check_in: CheckInView? = none,
}

data Mirrors is Json { mirrors: List<MirrorView>, next: Text? }

fn view(name: Str, mirror: Mirror) -> MirrorView {
  MirrorView { name, volunteer: mirror.volunteer, region: mirror.region, url: mirror.url }
}

fn check_in_view(status: Status, now: Moment) -> CheckInView {
  CheckInView {
    at: status.checked_in,
    disk_bytes: status.disk_bytes,
    disk_used: status.disk_used,
    bandwidth_left: status.bandwidth_left,
    advertises: status.indexes.latest.versions.keys()
      .filter(version => status.advertises(version, now)),
  }
}

type PageSize = Int where 1 <= it <= 200
data Wanted is http.Query { from: Text = "", limit: PageSize = 50 }

fn list(_: Maintainer, request: Request, wanted: Wanted) -> Mirrors {
  now = Clock.now()
  page = database.read(request, state => {
    state.mirrors.all().page(wanted.from, wanted.limit, (name, mirror) => {
      last_check_in = state.statuses.read(name, status => check_in_view(status, now))
      budget = state.statuses.read(name, status => mirror.budget(name, status))
      some((MirrorView { ..view(name, mirror), last_check_in }, budget))
    })
  })

  var mirrors = List<MirrorView>()
  for (shown, budget) in take page.items {
    charged = if budget is some(current) { Charges.charged(current) } else { 0 }
    mirrors.push(MirrorView { ..shown, charged })
  }

  Mirrors { mirrors, next: page.next }
}

fn check_registered(state: State, volunteer: Str, region: Str) {
  if not state.volunteers.has(volunteer) {
    fail error.bad_request("That volunteer isn't registered.", code: "unknown_volunteer")
  }

  if not state.regions.has(region) {
    fail error.bad_request("There is no such region.", code: "unknown_region")
  }
}

data NewMirror is Json { name: Name, volunteer: Name, region: Name }

fn register(caller: Maintainer, request: Request, new: NewMirror) -> Response {
  key = auth.new_token()
  database
    .write(request, caller, (state, tx) => {
      check_registered(state, new.volunteer, new.region)
      if state.mirrors.has(new.name) {
        fail error.conflict("A mirror already has that name.", code: "mirror_exists")
      }

      mirror = Mirror {
        volunteer: new.volunteer,
        region: new.region,
        key_hash: codec.hex(key.hash),
        registration: tx.new_id(),
      }

      state.mirrors.insert(new.name, mirror)
      http.json_of(201, view(new.name, mirror))
    })
    .with_token("key", key)
}

data Placement is Json { volunteer: Name, region: Name }

fn reassign(caller: Maintainer, request: Request, name: Name, placement: Placement) -> Response {
  database.write(request, caller, (state, _) => {
    var mirror = error.found(state.mirrors.get(name))
    check_registered(state, placement.volunteer, placement.region)
    mirror.volunteer = placement.volunteer
    mirror.region = placement.region
    state.mirrors.put(name, mirror)
    http.json_of(200, view(name, mirror))
  })
}

fn replace_key(caller: Maintainer, request: Request, name: Name) -> Response {
  key = auth.new_token()
  database
    .write(request, caller, (state, _) => {
      var mirror = error.found(state.mirrors.get(name))
      mirror.key_hash = codec.hex(key.hash)
      state.mirrors.put(name, mirror)
      http.json_of(200, view(name, mirror))
    })
    .with_token("key", key)
}

data Address is Json { url: Source }

fn set_url(caller: Maintainer, request: Request, name: Name, address: Address) -> Response {
  // Otherwise every download that drew this mirror would fail.
  if not downloads.can_redirect_to(address.url) {
    fail error.bad_request("An address needs a valid host and port, and no user name or backslash.")
  }

  database.write(request, caller, (state, _) => {
    var mirror = error.found(state.mirrors.get(name))
    if state.mirrors.find(it => it.url, address.url) is some((holder, _)) and holder != name {
      fail error.conflict("Another mirror has that address.", code: "url_taken")
    }

    mirror.url = address.url
    state.mirrors.put(name, mirror)
    http.json_of(200, view(name, mirror))
  })
}

fn clear_url(caller: Maintainer, request: Request, name: Name) -> Response {
  database.write(request, caller, (state, _) => {
    if not state.mirrors.update(name, mirror => mirror.url = none) { fail error.not_found() }
    http.empty(204)
  })
}

fn remove(caller: Maintainer, request: Request, name: Name) -> Response {
  database.write(request, caller, (state, _) => {
    if not state.mirrors.has(name) { fail error.not_found() }
    state.mirrors.remove(name)
    state.statuses.remove(name)
    http.empty(204)
  })
}
