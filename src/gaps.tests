import server/scenarios
import ./testing/samples { release }
import ./testing/scenes {
  add_mirror, announce, maintainer, post_release, put_region, put_url, serve, with_server,
}

with scenarios

fn shown() -> List<Text> {
  listed = json.decode<Gaps>(maintainer().get("/gaps").body)
  listed.gaps.map(gap => "{gap.region} {gap.version} {gap.sent_to.name}")
}

test "gaps are of announced releases, by region name and then newest first" {
  with_server(() => {
    expect shown().is_empty()
    _ = put_region("eu")
    releases = [release("9"), release("10"), release("2", [50]), release("old"), release("new")]
    for added in releases { _ = post_release(added) }
    mirror = add_mirror("m")
    serve(mirror, releases)
    for version in ["2", "9", "old", "10"] { _ = announce(version) }

    _ = maintainer().post("/releases/old/retire", "")

    // The mirror counts in readiness, but has no address.
    expect shown() == ["eu 2 source", "eu 10 source", "eu 9 source"]
    _ = put_url("m", "https://m.example/")
    expect shown().is_empty()

    // Now it can't afford release 2, and there's a region with no mirrors.
    serve(mirror, releases, bandwidth: 49)
    _ = put_region("asia")
    expect shown() == ["asia 2 source", "asia 10 abroad", "asia 9 abroad", "eu 2 source"]
  })
}
