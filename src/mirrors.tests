import server/scenarios { kill, start }
import ./testing/samples { release }
import ./testing/scenes {
  add_mirror, key_holder, maintainer, post_mirror, put_region, put_url, put_volunteer, with_server,
}

with scenarios

test "a mirror needs a new name, a registered volunteer and a region" {
  with_server(() => {
    _ = put_region("eu")
    _ = put_volunteer("ann")
    expect maintainer().get("/volunteers").text_at("volunteers.0.contact") == "ann@example.org"
    expect post_mirror("m", "anne", "eu").text_at("error") == "unknown_volunteer"
    expect post_mirror("m", "ann", "asia").text_at("error") == "unknown_region"
    expect post_mirror("m", "ann", "eu").status() == 201
    expect post_mirror("m", "ann", "eu").text_at("error") == "mirror_exists"
    expect maintainer().get("/mirrors").json_at("mirrors")
      == `[{"name":"m","volunteer":"ann","region":"eu","charged":0}]`
  })
}

// A known key gets 403 from a maintainer's route, and any other gets 401.
test "a key works until it's replaced or its mirror is removed" {
  with_server(() => {
    _ = put_region("eu")
    first = add_mirror("m")
    expect first.get("/mirrors").status() == 403
    second = key_holder(maintainer().post("/mirrors/m/key", ""))
    expect first.get("/mirrors").status() == 401 and second.get("/mirrors").status() == 403
    expect maintainer().delete("/mirrors/m").status() == 204
    expect second.get("/mirrors").status() == 401
  })
}

test "a key is never saved, logged or listed" {
  with_server(() => {
    _ = put_region("eu")
    _ = put_volunteer("ann")
    for reply in [post_mirror("m", "ann", "eu"), maintainer().post("/mirrors/m/key", "")] {
      key = reply.text_at("key")
      _ = key_holder(reply).post("/check-in", json.encode(scenes.report(1, [])))
      expect scenarios.count_writes_containing(key) == 0
      expect not scenarios.server_log(0).any(line => line.contains(key))
      expect not maintainer().get("/mirrors").contains(key)
    }
  })
}

test "a region can be removed once its mirrors have moved" {
  with_server(() => {
    for region in ["eu", "asia"] { _ = put_region(region) }
    _ = add_mirror("m")
    expect maintainer().delete("/regions/eu").status() == 409
    expect maintainer().put("/mirrors/m", `{"volunteer":"ann","region":"asia"}`).status() == 200
    expect maintainer().delete("/regions/eu").status() == 204
    expect maintainer().delete("/regions/eu").status() == 404
  })
}

test "mirrors are listed in pages, each with its last check-in" {
  with_server(() => {
    _ = put_region("eu")
    _ = scenes.post_release(release("1.0"))
    scenes.serve(add_mirror("a"), [release("1.0")], bandwidth: 70)
    _ = add_mirror("b")

    first = maintainer().get("/mirrors?limit=1")
    expect first.json_at("mirrors.0.last_check_in.advertises") == `["1.0"]`
    expect first.int_at("mirrors.0.last_check_in.disk_used") == 10
    expect first.int_at("mirrors.0.last_check_in.bandwidth_left") == 70
    expect maintainer().get("/mirrors?from={first.text_at("next")}").body
      == `{"mirrors":[{"name":"b","volunteer":"ann","region":"eu","charged":0}]}`
  })
}

test "a page has 1 to 200 mirrors" {
  with_server(() => {
    statuses = [0, 1, 200, 201].map(limit => maintainer().get("/mirrors?limit={limit}").status())
    expect statuses == [400, 200, 200, 400]
  })
}

test "a correction is refused for an unknown mirror, then volunteer, then region" {
  with_server(() => {
    _ = put_region("eu")
    _ = add_mirror("m")
    both_unknown = `{"volunteer":"nobody","region":"mars"}`
    expect maintainer().put("/mirrors/other", both_unknown).status() == 404
    for (body, code) in [
      (both_unknown, "unknown_volunteer"),
      (`{"volunteer":"ann","region":"mars"}`, "unknown_region"),
    ] {
      refused = maintainer().put("/mirrors/m", body)
      expect refused.status() == 400 and refused.text_at("error") == code
    }
  })
}

const address = "https://e1.example/pub/"

test "an address belongs to one mirror, until it's cleared or the mirror is removed" {
  with_server(() => {
    _ = put_region("eu")
    for name in ["e1", "e2"] { _ = add_mirror(name) }
    expect put_url("e1", address).body
      == `{"name":"e1","volunteer":"ann","region":"eu","url":"https://e1.example/pub/"}`

    taken = put_url("e2", address)
    expect taken.status() == 409 and taken.text_at("error") == "url_taken"
    expect put_url("e1", address).status() == 200

    for _ in 0..2 {
      expect maintainer().delete("/mirrors/e1/url").status() == 204
    }

    expect not maintainer().get("/mirrors").body.contains("url")
    expect put_url("e2", address).status() == 200

    _ = maintainer().delete("/mirrors/e2")
    _ = add_mirror("e2")
    expect not maintainer().get("/mirrors").body.contains("url")
    expect put_url("e1", address).status() == 200
  })
}

test "an address needs a known mirror, the form of a source, and to work in a redirect" {
  with_server(() => {
    _ = put_region("eu")
    _ = add_mirror("e1")
    expect put_url("nobody", address).status() == 404
    expect maintainer().delete("/mirrors/nobody/url").status() == 404
    for url in [
      "ftp://x.example/",
      "https://x.example/pub",
      "https://ann:secret@x.example/",
      "https://x.example:99999/",
      `https://x.example/a\b/`,
    ] {
      expect put_url("e1", url).status() == 400
    }
  })
}

test "an address outlasts a new volunteer, region or key, and a restart" {
  with_server(() => {
    for region in ["eu", "na"] { _ = put_region(region) }
    _ = add_mirror("e1")
    _ = put_volunteer("bo")
    _ = put_url("e1", address)
    expect maintainer().put("/mirrors/e1", `{"volunteer":"bo","region":"na"}`).status() == 200
    expect maintainer().post("/mirrors/e1/key", "").status() == 200
    kill()
    start([])
    expect maintainer().get("/mirrors").text_at("mirrors.0.url") == address
  })
}
