// The service as a long test sees it, with one region. It's either the real server, or just the
// state and the function behind a check-in, which is quick enough to run many drawn cases.
import json
import tasks
import server/scenarios { TestClient }
import ../catalog { Listing, Release }
import ../check_ins
import ../coverage { Region }
import ../orders { Orders }
import ../readiness
import ../report { Report }
import ../state { Mirror, State }
import ./scenes { maintainer }

pub type Service = server | bare(State)

pub fn bare() -> Service { :bare(State {}) }

pub fn Service.set_needs(edit self, min_volunteers: Int, launch_downloads: Int) {
  match edit self {
    :server => expect scenes.put_region("eu", min_volunteers, launch_downloads).status() == 200
    :bare(state) => state.regions.put("eu", Region { min_volunteers, launch_downloads })
  }
}

pub fn Service.add_mirror(edit self, name: Str, volunteer: Str) -> TestClient {
  match edit self {
    :server => {
      client = scenes.add_mirror(name, volunteer)
      expect scenes.put_url(name, "https://{name}.example/").status() == 200
      client
    }
    :bare(state) => {
      state.mirrors.put(name, Mirror { volunteer, region: "eu", key_hash: name })
      scenarios.as_user(name)
    }
  }
}

pub fn Service.remove_mirror(edit self, name: Str) {
  match edit self {
    :server => expect maintainer().delete("/mirrors/{name}").status() == 204
    :bare(state) => state.mirrors.remove(name)
  }
}

pub fn Service.check_in(edit self, name: Str, client: TestClient, report: Report) -> Orders {
  match edit self {
    :server => {
      reply = client.post("/check-in", json.encode(report))
      expect reply.status() == 200
      json.decode<Orders>(reply.body)
    }
    :bare(state) => check_ins.check_in(edit state, name, report, Clock.now(), 1000h)
  }
}

pub fn Service.add(edit self, release: Release) {
  match edit self {
    :server => expect scenes.post_release(release).status() == 201
    :bare(state) => {
      listing = Listing { release, stage: :upcoming, position: state.releases.size() }
      state.releases.put(release.version, listing)
    }
  }
}

pub fn Service.mark(edit self, version: Str, urgent: Bool = true) {
  match edit self {
    :server => expect scenes.put_urgent(version, urgent).status() == 200
    :bare(state) => _ = state.releases.update(version, it => it.urgent = urgent)
  }
}

pub fn Service.is_ready(self, version: Str) -> Bool {
  match self {
    :server => maintainer().get("/releases/{version}/readiness").json_at("ready") == "true"
    :bare(state) => {
      state.releases.get(version) is some(listing)
        and readiness.is_ready(state, listing.release, Clock.now())
    }
  }
}

pub fn Service.announce(edit self, version: Str) {
  expect @is_ready(version)
  now = Clock.now()
  match edit self {
    :server => expect scenes.announce(version).status() == 200
    :bare(state) => _ = state.releases.update(version, it => it.stage = :announced(now))
  }
}

pub fn Service.wait(self, time: Duration) {
  match self {
    :server => scenarios.wait(time, jumps: 1)
    :bare(_) => _ = tasks.sleep(time)
  }
}
