// Helpers for the tests that run the real server on a simulated network, disk and clock.
import io
import json
import server/scenarios { Reply, TestClient, as_user, kill, start }
import ../catalog { Release }
import ../main
import ../report { Report }
import ../values { Allowance }
import ./samples

const maintainer_token = "a-long-token-for-a-maintainer"

pub fn with_server(scene: fn()) {
  scenarios.run(main.main, settings: ["MAINTAINER_TOKENS=mia:{maintainer_token}"], scene)
}

pub fn maintainer() -> TestClient {
  as_user("mia").with_header("authorization", "Bearer {maintainer_token}")
}

pub fn put_region(name: Str, min_volunteers: Int = 1, launch_downloads: Int = 0) -> Reply {
  needs =
    json.object().put("min_volunteers", min_volunteers).put("launch_downloads", launch_downloads)
  maintainer().put("/regions/{name}", needs.finish())
}

pub fn put_volunteer(name: Str) -> Reply {
  maintainer()
    .put("/volunteers/{name}", json.object().put("contact", "{name}@example.org").finish())
}

pub fn post_mirror(name: Str, volunteer: Str, region: Str) -> Reply {
  mirror = json.object().put("name", name).put("volunteer", volunteer).put("region", region)
  maintainer().post("/mirrors", mirror.finish())
}

// A client that signs in with the key in this reply.
pub fn key_holder(reply: Reply) -> TestClient {
  as_user(reply.text_at("name")).with_header("authorization", "Bearer {reply.text_at("key")}")
}

// Registers a mirror, and its volunteer too.
pub fn add_mirror(name: Str, volunteer: Str = "ann", region: Str = "eu") -> TestClient {
  expect put_volunteer(volunteer).status() == 200
  key_holder(post_mirror(name, volunteer, region))
}

pub fn put_url(name: Str, url: Str) -> Reply {
  maintainer().put("/mirrors/{name}/url", json.object().put("url", url).finish())
}

pub fn post_release(release: Release) -> Reply {
  maintainer().post("/releases", json.encode(release))
}

pub fn announce(version: Str) -> Reply { maintainer().post("/releases/{version}/announce", "") }

pub fn put_urgent(version: Str, urgent: Bool = true) -> Reply {
  maintainer().put("/releases/{version}/urgent", json.object().put("urgent", urgent).finish())
}

// Sets up region eu, the upcoming release 1.0 and a mirror named m, which hasn't checked in.
pub fn set_up_mirror() -> TestClient {
  _ = put_region("eu")
  _ = post_release(samples.release("1.0"))
  add_mirror("m")
}

// The report of a mirror that has intact copies of these releases, and has published the last
// index.
pub fn report(
  number: Int,
  held: [Release],
  disk_bytes: Allowance = 1000,
  bandwidth: Allowance = 1000,
) -> Report {
  Report {
    number,
    published: if number == 1 { none } else { number - 1 },
    disk_bytes,
    monthly_bandwidth: bandwidth + 100,
    bandwidth_used: 100,
    files: samples.holding(held),
  }
}

pub fn next_number(mirror: TestClient) -> Int { mirror.get("/check-in").int_at("next_number") }

pub fn check_in(
  mirror: TestClient,
  held: [Release],
  disk_bytes: Allowance = 1000,
  bandwidth: Allowance = 1000,
) -> Reply {
  mirror.post("/check-in", json.encode(report(next_number(mirror), held, disk_bytes, bandwidth)))
}

// Checks in twice: once to be sent an index of these releases, and once to say that it's published.
pub fn serve(mirror: TestClient, held: [Release], bandwidth: Allowance = 1000) {
  for _ in 0..2 {
    expect check_in(mirror, held, bandwidth: bandwidth).status() == 200
  }
}

// The files in the server's data folder, by name.
pub type Backup = Map<Text, List<u8>>

pub fn back_up() -> Backup {
  Map.of(io.list_names("data"), name => (copy name, io.read("data/{name}")))
}

// Stops the server, and starts it again on the backup.
pub fn restore(backup: Backup) {
  kill()
  for name in io.list_names("data") { scenarios.remove_file("data/{name}") }
  for name, bytes in backup { scenarios.write_file("data/{name}", bytes) }
  start([])
}

// The last build that took a source with a password wrote this folder. It has only release 2.0,
// which is upcoming, and whose source is https://ann:secret@src.example/.
const older_data = embed "../../test/older_data/"

pub fn restore_older_data() {
  restore(Map.of(older_data, ((name, bytes)) => (copy name, copy bytes)))
}
