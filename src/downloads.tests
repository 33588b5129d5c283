// The cases that the owner gave for downloads, and others like them.
import tasks
import server/scenarios { Reply, TestClient, anonymous, kill, start, wait }
import server/two_worlds
import ./charges { Period }
import ./testing/samples { bad_hash, good_hash }
import ./testing/scenes {
  add_mirror, announce, check_in, maintainer, post_release, put_region, put_url, serve, with_server,
}
import ./values { Name }

with scenarios

fn two_files(version: Name) -> Release {
  Release {
    version,
    source: "https://src.example/{version}/",
    files: [
      File { name: "a.tgz", bytes: 10, sha256: good_hash },
      File { name: "b.zip", bytes: 40, sha256: "c".repeat(64) },
    ],
  }
}

const first = two_files("1.0")

data Fleet { e1: TestClient, e2: TestClient, e3: TestClient, n1: TestClient }

fn Fleet.all(self) -> List<TestClient> { [@e1, @e2, @e3, @n1] }

fn add_serving(name: Str, volunteer: Str, region: Str) -> TestClient {
  mirror = add_mirror(name, volunteer, region)
  expect put_url(name, "https://{name}.example/pub/").status() == 200
  serve(mirror, [first], bandwidth: 100)
  mirror
}

// Four mirrors serve the announced release 1.0, with 100 bytes left each.
fn set_up() -> Fleet {
  for region in ["eu", "na"] { _ = put_region(region) }
  _ = post_release(first)
  fleet = Fleet {
    e1: add_serving("e1", "ann", "eu"),
    e2: add_serving("e2", "ann", "eu"),
    e3: add_serving("e3", "bo", "eu"),
    n1: add_serving("n1", "cy", "na"),
  }

  expect announce("1.0").status() == 200
  fleet
}

fn with_fleet(scene: fn(Fleet)) { with_server(() => scene(set_up())) }

fn get(path: Str) -> Reply { anonymous().get("/download/{path}") }

// Asks for a file of release 1.0, and returns the name of the mirror that it's sent to, or
// "source".
fn sent_to(file: Str, query: Str = "region=eu") -> Text {
  reply = get("1.0/{file}?{query}")
  expect reply.status() == 302 and reply.header("cache-control") == "no-store"
  if not reply.contains("x-mirror") {
    expect reply.header("location") == "https://src.example/1.0/{file}"
    return "source"
  }

  name = reply.header("x-mirror")
  expect reply.header("location") == "https://{name}.example/pub/1.0/{file}"
  name
}

fn gaps() -> Text { maintainer().get("/gaps").json_at("gaps") }

fn downloads_in_eu() -> Int {
  maintainer().get("/releases/1.0/readiness").int_at("regions.0.downloads")
}

test "a release can be downloaded from when it's announced until it's retired" {
  with_fleet(fleet => {
    second = two_files("2.0")
    _ = post_release(second)
    for mirror in fleet.all() { serve(mirror, [first, second], bandwidth: 100) }
    for rest in ["", "/a.tgz?region=eu", "/c.zip", "/a.tgz?region=mars", "/a.tgz?region=%ff"] {
      (upcoming, unknown) = (get("2.0{rest}"), get("9.9{rest}"))
      expect upcoming.status() == 404 and unknown.status() == 404 and upcoming.body == unknown.body
    }

    expect announce("2.0").status() == 200
    expect get("2.0").body == "\{\"version\":\"2.0\",\"files\":{json.encode(second.files)}}"
    expect get("2.0/a.tgz?region=eu").status() == 302
    expect get("2.0/c.zip?region=eu").status() == 404
      and get("2.0/c.zip?region=mars").status() == 404
    for region in ["mars", "EU", "a".repeat(20_000)] {
      refused = get("2.0/a.tgz?region={region}")
      expect refused.status() == 400 and refused.text_at("error") == "unknown_region"
    }

    _ = maintainer().post("/releases/2.0/retire", "")
    for rest in ["", "/a.tgz?region=eu", "/-c.zip?region=mars"] {
      refused = get("2.0{rest}")
      expect refused.status() == 410 and refused.text_at("error") == "retired"
    }
  })
}

fn clear_urls() {
  for name in ["e1", "e2", "e3", "n1"] {
    expect maintainer().delete("/mirrors/{name}/url").status() == 204
  }
}

test "if no mirror has an address, a downloader is sent to the source" {
  with_fleet(_ => {
    clear_urls()
    reply = get("1.0/b.zip")
    expect reply.status() == 302 and reply.header("location") == "https://src.example/1.0/b.zip"
    expect reply.header("cache-control") == "no-store" and not reply.contains("x-mirror")
  })
}

test "a source's password isn't shown to a downloader" {
  with_server(() => {
    scenes.restore_older_data()
    for mirror in set_up().all() { serve(mirror, [first, two_files("2.0")]) }
    expect announce("2.0").status() == 200
    clear_urls()
    reply = get("2.0/a.tgz")
    expect reply.status() == 503 and reply.text_at("error") == "bad_source"
    expect not reply.contains("secret") and not get("2.0").contains("secret")
  })
}

test "mirrors with an address are drawn in proportion to their bandwidth" {
  set_time_limit(120s)
  with_fleet(fleet => {
    _ = check_in(fleet.e1, [first], bandwidth: 9_000_000)
    _ = check_in(fleet.e3, [first], bandwidth: 1_000_000)
    _ = maintainer().delete("/mirrors/e2/url")
    drawn = List.filled_by(1_000, _ => sent_to("a.tgz"))
    expect 850 <= drawn.count(it => it == "e1") <= 950 and drawn.all(it => it is "e1" | "e3")
    expect downloads_in_eu() == 250_002
  })
}

test "a downloader isn't sent to a mirror that has fallen silent, or has a damaged file" {
  with_fleet(fleet => {
    in_eu = [fleet.e1, fleet.e2, fleet.e3]
    for _ in 0..5 {
      wait(1h)
      for mirror in in_eu { _ = check_in(mirror, [first], bandwidth: 100) }
    }

    wait(59m)
    expect sent_to("a.tgz", "region=na") == "n1"
    wait(1m)
    expect sent_to("a.tgz", "region=na") is "e1" | "e2" | "e3"
    expect gaps() == `[{"region":"na","version":"1.0","sent_to":"abroad"}]`

    var damaged = first
    damaged.files[0].sha256 = bad_hash
    for mirror in in_eu { _ = check_in(mirror, [damaged], bandwidth: 100) }
    expect sent_to("b.zip") == "source"
    expect gaps()
      == `[{"region":"eu","version":"1.0","sent_to":"source"},{"region":"na","version":"1.0","sent_to":"source"}]`
  })
}

// What e1, e2, e3 and n1 have been charged.
fn charges() -> List<Int> {
  listed = maintainer().get("/mirrors")
  List.filled_by(4, at => listed.int_at("mirrors.{at}.charged"))
}

fn use_up_bandwidth() {
  for file in ["b.zip", "a.tgz"] {
    drawn = List.filled_by(9, _ => sent_to(file))
    expect drawn[..6].sorted() == ["e1", "e1", "e2", "e2", "e3", "e3"]
    expect drawn[6..] == ["n1", "n1", "source"]
  }
}

test "downloads use up the region's mirrors, then the others, and then go to the source" {
  with_fleet(_ => {
    use_up_bandwidth()
    expect charges() == [100, 100, 100, 100]
    expect downloads_in_eu() == 6 and gaps() == "[]"
  })
}

test "a HEAD request is charged like any other" {
  with_server(() => {
    _ = put_region("eu")
    _ = post_release(samples.release("1.0"))
    mirror = add_mirror("m")
    _ = put_url("m", "https://m.example/")
    serve(mirror, [samples.release("1.0")], bandwidth: 25)
    expect announce("1.0").status() == 200
    for _ in 0..2 {
      reply = anonymous().call("HEAD", "/download/1.0/f0", "")
      expect reply.status() == 302 and reply.header("location") == "https://m.example/1.0/f0"
    }

    expect maintainer().get("/mirrors").int_at("mirrors.0.charged") == 20
    expect get("1.0/f0").header("location") == "https://example.org/1.0/f0"
  })
}

test "an accepted check-in clears a mirror's charges, and a refused one or an edit doesn't" {
  with_fleet(fleet => {
    use_up_bandwidth()
    expect fleet.e3.post("/check-in", json.encode(scenes.report(1, [first]))).status() == 409
    expect maintainer().delete("/mirrors/e3/url").status() == 204
    expect put_url("e3", "https://new.example/").status() == 200
    expect maintainer().put("/mirrors/e3", `{"volunteer":"cy","region":"na"}`).status() == 200
    expect maintainer().put("/mirrors/e3", `{"volunteer":"bo","region":"eu"}`).status() == 200
    e3 = scenes.key_holder(maintainer().post("/mirrors/e3/key", ""))
    expect sent_to("a.tgz") == "source"

    _ = check_in(e3, [first], bandwidth: 45)
    expect charges() == [100, 100, 0, 100]
    expect get("1.0/b.zip?region=eu").header("location") == "https://new.example/1.0/b.zip"
    expect sent_to("b.zip") == "source"

    // It could afford this file, but not the release's largest.
    _ = check_in(e3, [first], bandwidth: 39)
    expect sent_to("a.tgz") == "source"
  })
}

test "a mirror that's registered again has no charges, even at the same check-in number" {
  with_fleet(_ => {
    use_up_bandwidth()
    _ = maintainer().delete("/mirrors/e1")
    e1 = add_mirror("e1")
    expect maintainer().get("/mirrors").json_at("mirrors.0")
      == `{"name":"e1","volunteer":"ann","region":"eu","charged":0}`
    expect put_url("e2", "https://e1.example/pub/").status() == 200

    _ = put_url("e1", "https://new.example/")
    serve(e1, [first], bandwidth: 100)
    expect get("1.0/b.zip").header("x-mirror") == "e1" and charges() == [40, 100, 100, 100]
  })
}

test "of 200 downloads at once, each mirror gets just the 10 that it can afford" {
  with_fleet(_ => {
    drawn = tasks.map_index(200, _ => sent_to("a.tgz", ""))
    for name in ["e1", "e2", "e3", "n1"] { expect drawn.count(it => it == name) == 10 }
    expect drawn.count(it => it == "source") == 160
  })
}

test "a mirror's weight is what it has left after charges" {
  budget = Budget { mirror: "m", period: Period { registration: "", check_in: 1 }, bytes: 100 }
  expect [0, 30, 60, 61].map(charged => weight(budget, charged, first.files[1])) == [100, 70, 40, 0]
}

test "avoid passes over every mirror of the named mirrors' volunteers" {
  with_fleet(_ => {
    for _ in 0..4 {
      expect sent_to("a.tgz", "region=eu&avoid=e1") == "e3"
      expect sent_to("a.tgz", "region=eu&avoid=e2,e3,nobody") == "n1"
      expect sent_to("a.tgz", "region=eu&avoid=e1,e3,n1") == "source"
    }

    // The mirror that failed may no longer be a candidate itself.
    _ = maintainer().delete("/mirrors/e1/url")
    for _ in 0..4 { expect sent_to("a.tgz", "avoid=e1,n1") == "e3" }

    _ = maintainer().put("/mirrors/n1", `{"volunteer":"bo","region":"na"}`)
    expect sent_to("a.tgz", "region=eu&avoid=e1,e3") == "source"
  })
}

test "avoid takes ten names of any kind, and a request with more charges nothing" {
  with_fleet(_ => {
    ten = "e1,B,c,d,e,f,g,h,%00,{"j".repeat(20_000)}"
    expect get("1.0/a.tgz?region=eu&avoid={ten},k").status() == 400 and charges() == [0, 0, 0, 0]
    expect sent_to("a.tgz", "region=eu&avoid={ten},") == "e3"
    expect sent_to("a.tgz", "region=&avoid=") != "source"
  })
}

// Runs a scene on several cores, with one mirror that can afford one download of b.zip.
fn with_last_download(scene: fn(TestClient)) {
  with_server(() => {
    _ = put_region("eu")
    _ = post_release(first)
    mirror = add_serving("e1", "ann", "eu")
    expect announce("1.0").status() == 200
    kill()
    start(["STET_CORES=4"])
    expect sent_to("b.zip") == "e1"
    scene(mirror)
  })
}

test "of downloads that race on several cores, one gets a mirror's last bytes" {
  with_last_download(_ => {
    drawn = simulate(only: [], () => tasks.map_index(3, _ => sent_to("b.zip")))
    expect drawn.sorted() == ["e1", "source", "source"]
  })
}

test "downloads that race a check-in are charged either before it or after it" {
  with_last_download(mirror => {
    report = json.encode(scenes.report(3, [first], bandwidth: 80))
    (raced, _) = simulate(
      only: [],
      () => tasks.all(
        () => tasks.map_index(3, _ => sent_to("b.zip")),
        () => expect mirror.post("/check-in", report).status() == 200,
      ),
    )

    charged = maintainer().get("/mirrors").int_at("mirrors.0.charged")
    sent_before = raced.count(it => it == "e1") * 40 - charged
    expect sent_before is 0 | 40
    if raced.has("source") { expect sent_before == 40 or charged == 80 }
    expect List.filled_by(3, _ => sent_to("b.zip")).count(it => it == "e1") * 40 == 80 - charged
  })
}

test "downloads save nothing, and change neither readiness nor the next orders" {
  with_fleet(fleet => {
    _ = post_release(two_files("2.0"))
    orders = check_in(fleet.e1, [first], bandwidth: 150)
    _ = check_in(fleet.e1, [first], bandwidth: 150)
    (saved, readiness) = (scenes.back_up(), maintainer().get("/releases/1.0/readiness").body)
    use_up_bandwidth()
    expect scenes.back_up() == saved
      and maintainer().get("/releases/1.0/readiness").body == readiness

    next_orders = check_in(fleet.e1, [first], bandwidth: 150)
    for part in ["fetch", "remove", "publish.releases"] {
      expect next_orders.json_at(part) == orders.json_at(part)
    }
  })
}

test "a downloader can't learn a volunteer's name or contact" {
  two_worlds.run(with_server, worlds => {
    _ = set_up()
    for name in ["di", "ed"] { _ = scenes.put_volunteer(name) }
    _ = worlds.secretly_either(
      owner: maintainer(),
      outsiders: [anonymous()],
      () => maintainer().put("/mirrors/e3", `{"volunteer":"di","region":"eu"}`),
      () => maintainer().put("/mirrors/e3", `{"volunteer":"ed","region":"eu"}`),
    )

    expect sent_to("a.tgz", "region=eu&avoid=e1") == "e3"
    expect sent_to("a.tgz", "avoid=e1,n1,di") == "e3" and sent_to("a.tgz", "avoid=e1,e3") == "n1"
    expect get("1.0").status() == 200
  })
}
