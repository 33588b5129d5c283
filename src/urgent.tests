// The cases that the owner gave for urgent releases, and others like them.
import server/scenarios { TestClient, anonymous, wait }
import server/two_worlds
import ./testing/rounds { Rounds }
import ./testing/samples { release }
import ./testing/scenes {
  add_mirror, announce, maintainer, post_release, put_region, put_urgent, with_server,
}

with scenarios

// Ann's big mirror has room for ten releases, and Bo's small one for one.
const big = 0
const small = 1

// Both have served the announced 1.0 for two days, and the big one has come to serve 2.0 as well.
fn big_and_small() -> Rounds {
  _ = put_region("eu")
  _ = post_release(release("1.0"))
  var pair = Rounds { service: :server }
  pair.add_mirror("ann", disk_bytes: 100)
  pair.add_mirror("bo", disk_bytes: 10)
  for edit mirror in pair.mirrors { mirror.machine.downloads["1.0"] = 50 }
  pair.run(3)
  expect announce("1.0").status() == 200
  pair.expect_rounds(48, "publish 1.0", to_big: "publish 1.0")
  _ = post_release(release("2.0"))
  pair.expect_rounds(1, "publish 1.0", to_big: "publish 1.0, fetch 2.0")
  pair.expect_rounds(2, "publish 1.0")
  pair
}

// Describes a mirror's last orders, as in "publish 1.0, fetch 2.0". An empty index alone is "".
fn Rounds.told(self, at: Int) -> Text {
  orders = @mirrors[at].last_orders else panic("it has checked in")
  steps = orders.publish.releases.map(it => "publish {it.version}").sorted()
    + orders.remove.map(it => "remove {it.release}")
    + orders.fetch.map(it => "fetch {it.release}")
  steps.join(", ")
}

fn Rounds.expect_rounds(
  edit self,
  count: Int,
  to_small: Str,
  to_big: Str = "publish 1.0, publish 2.0",
) {
  for _ in 0..count {
    @run(1)
    expect @told(big) == to_big and @told(small) == to_small
  }
}

test "a full mirror makes no room for an unmarked release that its region has enough of" {
  with_server(() => {
    var pair = big_and_small()
    pair.expect_rounds(30, "publish 1.0")
    expect maintainer().get("/releases").json_at("releases.0.urgent") == "false"
    expect maintainer().get("/releases/2.0").json_at("urgent") == "false"
  })
}

test "a full mirror changes over to an urgent release, once its old indexes have expired" {
  with_server(() => {
    var pair = big_and_small()
    expect put_urgent("2.0").body == `{"version":"2.0","stage":"upcoming","urgent":true}`
    pair.expect_rounds(24, "")
    pair.expect_rounds(1, "remove 1.0")
    pair.expect_rounds(1, "fetch 2.0")
    pair.expect_rounds(2, "publish 2.0")
  })
}

test "a mirror that's making room goes back when the mark is cleared" {
  with_server(() => {
    var pair = big_and_small()
    _ = put_urgent("2.0")
    pair.expect_rounds(1, "")
    _ = put_urgent("2.0", false)
    pair.expect_rounds(30, "publish 1.0")
  })
}

test "the newer of two urgent releases comes first, if it fits the disk and the bandwidth" {
  (bytes, disk_bytes, bandwidth, expected) =
    each((10, 10, 1_000, "fetch 2.1"), (20, 10, 1_000, "fetch 2.0"), (20, 20, 19, "fetch 2.0"))
  with_server(() => {
    var pair = big_and_small()
    _ = post_release(release("2.1", [bytes]))
    pair.mirrors[big].machine.downloads["2.0"] = 500
    pair.run(3)
    for version in ["2.1", "2.0"] { _ = put_urgent(version) }
    pair.add_mirror("bo", disk_bytes, bandwidth)
    pair.check_in(2)
    expect pair.told(2) == expected
  })
}

test "a mark works until a week after the announcement, and is then only shown" {
  hours_left = each(1, 0)
  with_server(() => {
    var pair = big_and_small()
    expect announce("2.0").status() == 200
    pair.expect_rounds(7 * 24 - hours_left, "publish 1.0")
    expect put_urgent("2.0").status() == 200
    pair.expect_rounds(hours_left, "")
    pair.expect_rounds(30, "publish 1.0")
    expect maintainer().get("/releases/2.0").json_at("urgent") == "true"
  })
}

test "an announcement shows the mark, and a download or a mirror's orders don't" {
  with_server(() => {
    pair = big_and_small()
    _ = put_urgent("2.0")
    expect announce("2.0").body == `{"version":"2.0","stage":"announced","urgent":true}`
    orders = scenes.check_in(
      pair.mirrors[big].machine.client,
      [release("1.0"), release("2.0")],
      disk_bytes: 100,
    )
    for reply in [anonymous().get("/download/2.0"), orders] {
      expect reply.status() == 200 and reply.contains("2.0") and not reply.contains("urgent")
    }
  })
}

const both = [release("1.0"), release("2.0")]

// Returns a mirror that serves the announced 1.0 and the upcoming 2.0.
fn serve_both() -> TestClient {
  _ = put_region("eu")
  for added in both { _ = post_release(added) }
  mirror = add_mirror("m")
  _ = scenes.put_url("m", "https://m.example/")
  scenes.serve(mirror, both)
  expect announce("1.0").status() == 200
  mirror
}

// Sets the mark in one world, and clears it in the other.
fn mark_secretly(edit worlds: two_worlds.Worlds, version: Str, outsiders: [TestClient]) {
  reply = worlds.secretly_either(
    owner: maintainer(),
    outsiders: outsiders,
    () => put_urgent(version, true),
    () => put_urgent(version, false),
  )

  expect reply.status() == 200

  // two_worlds can't make up this request, since the region has mirrors.
  for client in outsiders { _ = client.delete("/regions/eu") }
}

test "a downloader can't tell whether a launching release is marked" {
  version = each("1.0", "2.0")
  two_worlds.run(with_server, worlds => {
    _ = serve_both()
    mark_secretly(edit worlds, version, [anonymous()])
    worlds.also_get(["/download/{version}", "/download/{version}/f0"])
  })
}

test "a mirror can't tell whether a release is marked once its launch is over" {
  set_time_limit(120s)
  two_worlds.run(with_server, worlds => {
    mirror = serve_both()
    expect announce("2.0").status() == 200
    _ = put_urgent("1.0")
    _ = post_release(release("3.0"))
    wait(24h * 7, jumps: 1)

    mark_secretly(edit worlds, "1.0", [mirror, anonymous()])
    for disk_bytes in [10, 20, 30] {
      for count in 0..=2 {
        expect scenes.check_in(mirror, both[..count], disk_bytes).status() == 200
      }
    }
  })
}
