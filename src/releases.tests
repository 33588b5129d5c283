import server/scenarios
import ./samples { good_hash }
import ./scenes { maintainer, post_release, with_server }

with scenarios

test "active releases are listed newest first" {
  with_server(() => {
    for version in ["1.9", "1.10", "1.11"] {
      expect post_release(samples.release(version)).status() == 201
    }

    expect maintainer().post("/releases/1.11/retire", "").text_at("stage") == "retired"
    expect maintainer().get("/releases").json_at("releases")
      == `[{"version":"1.10","stage":"upcoming"},{"version":"1.9","stage":"upcoming"}]`
  })
}

test "a version is never used again, even after it's retired" {
  with_server(() => {
    _ = post_release(samples.release("1.0", [10]))
    expect post_release(samples.release("1.0", [20])).text_at("error") == "release_exists"
    _ = maintainer().post("/releases/1.0/retire", "")
    expect post_release(samples.release("1.0", [20])).text_at("error") == "release_exists"
    expect maintainer().get("/releases/1.0").int_at("files.0.bytes") == 10
  })
}

test "a release with no files, an unsafe name, a repeated name or a bad hash is refused" {
  with_server(() => {
    valid = json.encode(samples.release("1.0", [10, 20]))
    for body in [
      `{"version":"1.0","source":"https://example.org/","files":[]}`,
      valid.replace("f1", "../f1"),
      valid.replace("f1", "F0"),
      valid.replace(`"1.0"`, `".."`),
      valid.replace(good_hash, "abc"),
      valid.replace("20", "0"),
    ] {
      expect maintainer().post("/releases", body).status() == 400
    }

    expect maintainer().post("/releases", valid).status() == 201
  })
}
