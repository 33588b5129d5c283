import tasks
import server/scenarios { kill, start }
import ./testing/samples { good_hash }
import ./testing/scenes { maintainer, post_release, put_urgent, with_server }

with scenarios

test "active releases are listed newest first" {
  with_server(() => {
    for version in ["1.9", "1.10", "1.11"] {
      expect post_release(samples.release(version)).status() == 201
    }

    expect maintainer().post("/releases/1.11/retire", "").text_at("stage") == "retired"
    expect maintainer().get("/releases").json_at("releases")
      == `[{"version":"1.10","stage":"upcoming","urgent":false},{"version":"1.9","stage":"upcoming","urgent":false}]`
  })
}

test "a version is never used again, even after it's retired" {
  with_server(() => {
    _ = post_release(samples.release("1.0", [10]))
    expect post_release(samples.release("1.0", [20])).text_at("error") == "release_exists"
    _ = maintainer().post("/releases/1.0/retire", "")
    expect post_release(samples.release("1.0", [20])).text_at("error") == "release_exists"
    expect maintainer().get("/releases/1.0").int_at("files.0.bytes") == 10
  })
}

test "a release with no files, an unsafe name, a repeated name or a bad hash is refused" {
  with_server(() => {
    valid = json.encode(samples.release("1.0", [10, 20]))
    for body in [
      `{"version":"1.0","source":"https://example.org/","files":[]}`,
      valid.replace("f1", "../f1"),
      valid.replace("f1", "F0"),
      valid.replace(`"1.0"`, `".."`),
      valid.replace(good_hash, "abc"),
      valid.replace("20", "0"),
    ] {
      expect maintainer().post("/releases", body).status() == 400
    }

    expect maintainer().post("/releases", valid).status() == 201
  })
}

test "a source that would be refused as a mirror's address is refused, and the version stays free" {
  with_server(() => {
    _ = scenes.put_region("eu")
    _ = scenes.add_mirror("m")
    since = scenarios.checkpoint()
    for source in [
      "https://ann:secret@src.example/",
      "https://:secret@src.example/",
      "http://secret@src.example/",
      "https://ann:secret/x@src.example/",
      "https://src.example:99999/",
      "https://[::1/",
      `https://src.example/a\b/`,
    ] {
      refused = post_release(Release { ..samples.release("3.0"), source })
      expect refused.status() == 400 and scenes.put_url("m", source).status() == 400
      expect refused.text_at("message")
        == "A source needs a valid host and port, and no user name, password or backslash."
    }

    expect not since.was_logged("secret") and scenarios.count_files_containing("secret") == 0
    expect post_release(Release { ..samples.release("3.0"), source: "https://src.example/3.0/" })
        .status()
      == 201
    expect post_release(Release { ..samples.release("3.1"), source: "http://[::1]:8080/@lang/" })
        .status()
      == 201
  })
}

test "a release in older data is unmarked, and keeps a source that would now be refused" {
  with_server(() => {
    scenes.restore_older_data()
    expect maintainer().get("/releases/2.0").text_at("source") == "https://ann:secret@src.example/"
    expect shown_mark("2.0") == "false" and put_urgent("2.0").status() == 200
    expect maintainer().post("/releases/2.0/retire", "").status() == 200
  })
}

fn shown_mark(version: Str) -> Text { maintainer().get("/releases/{version}").json_at("urgent") }

test "a mark can be set again or cleared, and outlasts a restart and retirement" {
  with_server(() => {
    _ = scenes.put_region("eu")
    expect post_release(samples.release("3.0")).json_at("urgent") == "false"
    for urgent in [true, false, false, true, true] {
      expect put_urgent("3.0", urgent).json_at("urgent") == "{urgent}"
      expect shown_mark("3.0") == "{urgent}"
      expect maintainer().get("/releases").json_at("releases.0.urgent") == "{urgent}"
      expect scenes.announce("3.0").text_at("error") == "not_ready"
    }

    kill()
    start([])
    expect shown_mark("3.0") == "true"
    expect maintainer().post("/releases/3.0/retire", "").body
      == `{"version":"3.0","stage":"retired","urgent":true}`
    for urgent in [true, false] {
      refused = put_urgent("3.0", urgent)
      expect refused.status() == 409 and refused.text_at("error") == "retired"
    }

    expect shown_mark("3.0") == "true"
  })
}

test "only a maintainer's true or false, at a known release's own route, sets a mark" {
  with_server(() => {
    _ = scenes.put_region("eu")
    _ = post_release(samples.release("3.0"))
    for body in [`{}`, `{"urgent":"yes"}`, `{"urgent":null}`, `{"urgent":1}`] {
      expect maintainer().put("/releases/3.0/urgent", body).status() == 400
    }

    expect put_urgent("9.9").status() == 404
    expect scenes.add_mirror("m").put("/releases/3.0/urgent", `{"urgent":true}`).status() == 403
    expect shown_mark("3.0") == "false"

    marked = json.encode(samples.release("3.1")).replace(`"files"`, `"urgent":true,"files"`)
    expect maintainer().post("/releases", marked).status() == 400
  })
}

test "a mark that races a retirement is either kept or refused" {
  with_server(() => {
    _ = post_release(samples.release("3.0"))
    replies = simulate(only: [], () => tasks.map_index(2, at => {
      if at == 0 { put_urgent("3.0") } else { maintainer().post("/releases/3.0/retire", "") }
    }))

    expect maintainer().get("/releases/3.0").text_at("stage") == "retired"
    expect replies[1].json_at("urgent") == shown_mark("3.0")
    expect replies[0].status() == if shown_mark("3.0") == "true" { 200 } else { 409 }
  })
}
