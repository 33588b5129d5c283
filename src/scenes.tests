// Helpers for the tests that run the real server on a simulated network, disk and clock.
import json
import server/scenarios { Reply, TestClient, as_user }
import ./main

const maintainer_token = "a-long-token-for-a-maintainer"

pub fn with_server(scene: fn()) {
  scenarios.run(main.main, settings: ["MAINTAINER_TOKENS=mia:{maintainer_token}"], scene)
}

pub fn maintainer() -> TestClient {
  as_user("mia").with_header("authorization", "Bearer {maintainer_token}")
}

pub fn put_region(name: Str, min_volunteers: Int = 1, launch_downloads: Int = 0) -> Reply {
  needs =
    json.object().put("min_volunteers", min_volunteers).put("launch_downloads", launch_downloads)
  maintainer().put("/regions/{name}", needs.finish())
}
