import server/scenarios
import ./samples { good_hash }
import ./scenes { maintainer, post_release, with_server }

with scenarios

test "active releases are listed newest first" {
  with_server(() => {
    for version in ["1.9", "1.10", "1.11"] {
      expect post_release(samples.release(version)).status() == 201
    }

    expect maintainer().post("/releases/1.11/retire", "").text_at("stage") == "retired"
    expect maintainer().get("/releases").json_at("releases")
      == `[{"version":"1.10","stage":"upcoming"},{"version":"1.9","stage":"upcoming"}]`
  })
}

test "a version is never used again, even after it's retired" {
  with_server(() => {
    _ = post_release(samples.release("1.0", [10]))
    expect post_release(samples.release("1.0", [20])).text_at("error") == "release_exists"
    _ = maintainer().post("/releases/1.0/retire", "")
    expect post_release(samples.release("1.0", [20])).text_at("error") == "release_exists"
    expect maintainer().get("/releases/1.0").int_at("files.0.bytes") == 10
  })
}

test "a release with no files, an unsafe name, a repeated name or a bad hash is refused" {
  with_server(() => {
    valid = json.encode(samples.release("1.0", [10, 20]))
    for body in [
      `{"version":"1.0","source":"https://example.org/","files":[]}`,
      valid.replace("f1", "../f1"),
      valid.replace("f1", "F0"),
      valid.replace(`"1.0"`, `".."`),
      valid.replace(good_hash, "abc"),
      valid.replace("20", "0"),
    ] {
      expect maintainer().post("/releases", body).status() == 400
    }

    expect maintainer().post("/releases", valid).status() == 201
  })
}

test "a source that would be refused as a mirror's address is refused, and the version stays free" {
  with_server(() => {
    _ = scenes.put_region("eu")
    _ = scenes.add_mirror("m")
    since = scenarios.checkpoint()
    for source in [
      "https://ann:secret@src.example/",
      "https://:secret@src.example/",
      "http://secret@src.example/",
      "https://ann:secret/x@src.example/",
      "https://src.example:99999/",
      "https://[::1/",
      `https://src.example/a\b/`,
    ] {
      refused = post_release(Release { ..samples.release("3.0"), source })
      expect refused.status() == 400 and scenes.put_url("m", source).status() == 400
      expect refused.text_at("message")
        == "A source needs a valid host and port, and no user name, password or backslash."
    }

    expect not since.was_logged("secret") and scenarios.count_files_containing("secret") == 0
    expect post_release(Release { ..samples.release("3.0"), source: "https://src.example/3.0/" })
        .status()
      == 201
    expect post_release(Release { ..samples.release("3.1"), source: "http://[::1]:8080/@lang/" })
        .status()
      == 201
  })
}

test "a release in older data keeps a source that would now be refused" {
  with_server(() => {
    scenes.restore_older_data()
    expect maintainer().get("/releases/2.0").text_at("source") == "https://ann:secret@src.example/"
    expect maintainer().post("/releases/2.0/retire", "").status() == 200
  })
}
