// Helpers for the tests that run the real server on a simulated network, disk and clock.
import json
import server/scenarios { Reply, TestClient, as_user }
import ./catalog { Release }
import ./main

const maintainer_token = "a-long-token-for-a-maintainer"

pub fn with_server(scene: fn()) {
  scenarios.run(main.main, settings: ["MAINTAINER_TOKENS=mia:{maintainer_token}"], scene)
}

pub fn maintainer() -> TestClient {
  as_user("mia").with_header("authorization", "Bearer {maintainer_token}")
}

pub fn put_region(name: Str, min_volunteers: Int = 1, launch_downloads: Int = 0) -> Reply {
  needs =
    json.object().put("min_volunteers", min_volunteers).put("launch_downloads", launch_downloads)
  maintainer().put("/regions/{name}", needs.finish())
}

pub fn put_volunteer(name: Str) -> Reply {
  maintainer()
    .put("/volunteers/{name}", json.object().put("contact", "{name}@example.org").finish())
}

pub fn post_mirror(name: Str, volunteer: Str, region: Str) -> Reply {
  mirror = json.object().put("name", name).put("volunteer", volunteer).put("region", region)
  maintainer().post("/mirrors", mirror.finish())
}

// A client that signs in with the key in this reply.
pub fn key_holder(reply: Reply) -> TestClient {
  as_user(reply.text_at("name")).with_header("authorization", "Bearer {reply.text_at("key")}")
}

// Registers a mirror, and its volunteer too.
pub fn add_mirror(name: Str, volunteer: Str = "ann", region: Str = "eu") -> TestClient {
  expect put_volunteer(volunteer).status() == 200
  key_holder(post_mirror(name, volunteer, region))
}

pub fn post_release(release: Release) -> Reply {
  maintainer().post("/releases", json.encode(release))
}
