import server/scenarios { TestClient, kill, start, wait }
import ./inventory { Folder }
import ./testing/samples { release }
import ./testing/scenes {
  add_mirror, maintainer, post_release, put_region, set_up_mirror, with_server,
}
import ./values { Downloads, Name }

with scenarios

fn empty_report(number: Int) -> Text {
  json.object()
    .put("number", number)
    .put("disk_bytes", 99)
    .put("monthly_bandwidth", 99)
    .put("bandwidth_used", 0)
    .object("files", json.object())
    .finish()
}

test "a release is fetched, then advertised, and removed only after its last index expires" {
  with_server(() => {
    mirror = set_up_mirror()
    first = scenes.check_in(mirror, [])
    expect first.text_at("fetch.0.url") == "https://example.org/1.0/f0"
    expect first.int_at("publish.releases.size") == 0

    wait(10h)
    second = scenes.check_in(mirror, [release("1.0")])
    expect second.text_at("publish.releases.0.version") == "1.0"
      and second.int_at("fetch.size") == 0
    expect second.is_time_near("publish.expires", 24h)

    _ = maintainer().post("/releases/1.0/retire", "")
    kill()
    start([])
    wait(24h + 59m)
    third = scenes.check_in(mirror, [release("1.0")])
    expect third.int_at("publish.releases.size") == 0 and third.int_at("remove.size") == 0

    wait(2m)
    expect scenes.check_in(mirror, [release("1.0")]).json_at("remove")
      == `[{"release":"1.0","name":"f0"}]`
  })
}

test "a report that's repeated, late or early gets no orders" {
  with_server(() => {
    mirror = set_up_mirror().with_header("idempotency-key", "k")
    expect mirror.post("/check-in", empty_report(1)).status() == 200
    for number in [1, 0, 3] {
      expect mirror.post("/check-in", empty_report(number)).text_at("error") == "out_of_order"
    }

    expect mirror.post("/check-in", empty_report(2)).status() == 200
  })
}

test "a maintainer can't check in" {
  with_server(() => {
    expect maintainer().post("/check-in", empty_report(1)).status() == 403
    expect maintainer().get("/check-in").status() == 403
  })
}

test "a mirror that's registered again keeps the files of the indexes that it published before" {
  with_server(() => {
    _ = scenes.check_in(set_up_mirror(), [release("1.0")])
    _ = maintainer().delete("/mirrors/m")
    _ = maintainer().post("/releases/1.0/retire", "")
    again = add_mirror("m")
    expect scenes.check_in(again, [release("1.0")]).int_at("remove.size") == 0
    wait(25h + 1m)
    expect scenes.check_in(again, [release("1.0")]).int_at("remove.size") == 1
  })
}

test "a folder that isn't a release takes up space, but is never removed" {
  with_server(() => {
    mirror = set_up_mirror()
    for _ in 0..2 {
      reply = scenes.check_in(mirror, [release("photos", [991])])
      expect reply.int_at("remove.size") == 0 and reply.int_at("fetch.size") == 0
      wait(26h)
    }
  })
}

test "a served release isn't given up for one that the mirror can't afford to finish" {
  // Removing a release's files may leave its empty folder behind.
  files_held = each(0, 1)
  with_server(() => {
    mirror = set_up_mirror()
    newer = release("2.0", [1, 11])
    _ = post_release(newer)
    var held: Map<Text, Folder> = samples.holding([release("1.0")])
    held["2.0"] = samples.folder_of(newer.files[..files_held])
    report = Report { ..scenes.report(1, [], disk_bytes: 12, bandwidth: 10), files: held }
    reply = mirror.post("/check-in", json.encode(report))
    expect reply.int_at("fetch.size") == 0
    expect reply.int_at("publish.releases.size") == 1
  })
}

test "two served releases aren't given up when the mirror can afford only one new one" {
  with_server(() => {
    mirror = set_up_mirror()
    for version in ["1.1", "2.0", "2.1"] { _ = post_release(release(version)) }
    reply = scenes.check_in(mirror, [release("1.0"), release("1.1")], disk_bytes: 20, bandwidth: 19)
    expect reply.int_at("publish.releases.size") == 1
  })
}

// The release that an empty mirror is told to fetch, when it has room for one.
fn first_choice(mirror: TestClient, downloads: [(Name, Downloads)] = []) -> Text {
  var report = scenes.report(scenes.next_number(mirror), [], disk_bytes: 10)
  report.downloads = Map.of_pairs(downloads)
  mirror.post("/check-in", json.encode(report)).text_at("fetch.0.release")
}

test "a mirror's assignment goes by its own downloads, volunteer and region" {
  with_server(() => {
    for region in ["asia", "eu"] { _ = put_region(region, min_volunteers: 2) }
    for version in ["old", "new"] { _ = post_release(release(version)) }
    first = add_mirror("first", "ann", "asia")
    for _ in 0..2 { _ = scenes.check_in(first, [release("new")], disk_bytes: 10) }

    expect first_choice(add_mirror("second", "ann", "asia")) == "old"
    expect first_choice(add_mirror("abroad", "ann", "eu")) == "new"
    independent = add_mirror("independent", "bo", "asia")
    expect first_choice(independent) == "new"
    expect first_choice(independent, [("old", 1)]) == "old"
  })
}
