import server/scenarios { Reply, move_clock, wait }
import ./testing/samples
import ./testing/scenes {
  add_mirror, announce, check_in, maintainer, post_release, put_region, serve, with_server,
}

with scenarios

const new_release = samples.release("1.0", [4, 10])

fn readiness() -> Reply { maintainer().get("/releases/1.0/readiness") }
fn is_shown_ready() -> Bool { readiness().json_at("ready") == "true" }

// Runs a scene that has the release, and a region "eu" with these needs.
fn with_needs(min_volunteers: Int, launch_downloads: Int, scene: fn()) {
  with_server(() => {
    _ = put_region("eu", min_volunteers, launch_downloads)
    _ = post_release(new_release)
    scene()
  })
}

test "one volunteer's mirrors count once, though their bandwidth adds up" {
  with_needs(2, 0, () => {
    for name in ["a1", "a2", "a3"] { serve(add_mirror(name, "ann"), [new_release]) }
    expect readiness().body
      == `{"ready":false,"regions":[{"region":"eu","ready":false,"volunteers":["ann"],"min_volunteers":2,"downloads":300,"launch_downloads":0}]}`

    serve(add_mirror("b", "bo"), [new_release])
    expect is_shown_ready()

    // It turns out that Ann runs that one too.
    _ = maintainer().put("/mirrors/b", `{"volunteer":"ann","region":"eu"}`)
    expect not is_shown_ready()
  })
}

test "the bandwidth that's left has to cover the launch's downloads of the largest file" {
  with_needs(1, 50, () => {
    mirror = add_mirror("m")
    serve(mirror, [new_release], bandwidth: 499)
    expect not is_shown_ready()
    serve(mirror, [new_release], bandwidth: 500)
    expect is_shown_ready()

    // Fetching another release will use some of it.
    _ = post_release(samples.release("2.0", [1]))
    serve(mirror, [new_release], bandwidth: 500)
    expect not is_shown_ready()
  })
}

test "every region has to be covered by its own mirrors, and there has to be a region" {
  with_needs(1, 0, () => {
    _ = maintainer().delete("/regions/eu")
    expect not is_shown_ready()
    for region in ["asia", "eu"] { _ = put_region(region) }
    serve(add_mirror("a", "ann", "asia"), [new_release])
    expect readiness().json_at("regions.0.ready") == "true" and not is_shown_ready()
    serve(add_mirror("e", "ann", "eu"), [new_release])
    expect is_shown_ready()
  })
}

test "a mirror counts once it has published the release, and not after it loses a file" {
  with_needs(1, 0, () => {
    mirror = add_mirror("m")
    _ = check_in(mirror, [new_release])
    expect not is_shown_ready()
    _ = check_in(mirror, [new_release])
    expect is_shown_ready()
    _ = check_in(mirror, [samples.release("1.0", [4])])
    expect not is_shown_ready()
  })
}

test "a mirror stops counting after six silent hours, or if the clock goes back as far" {
  with_needs(1, 0, () => {
    serve(add_mirror("m"), [new_release])
    wait(5h + 59m)
    expect is_shown_ready()
    wait(2m)
    expect not is_shown_ready()
    move_clock(0s - 13h)
    expect not is_shown_ready()
  })
}

test "a mirror that checks in but doesn't publish stops counting when its old index expires" {
  with_needs(1, 0, () => {
    mirror = add_mirror("m")
    _ = check_in(mirror, [new_release])
    var report = scenes.report(2, [new_release])
    for hours in [23, 2] {
      wait(1h * hours)
      expect mirror.post("/check-in", json.encode(report)).status() == 200
      expect is_shown_ready() == (hours == 23)
      report.number += 1
    }
  })
}

test "a release can be announced only while it's ready, and then stays announced" {
  with_needs(1, 0, () => {
    mirror = add_mirror("m")
    expect announce("1.0").text_at("error") == "not_ready"
    serve(mirror, [new_release])
    wait(7h)
    expect announce("1.0").text_at("error") == "not_ready"
    serve(mirror, [new_release])
    expect announce("1.0").text_at("stage") == "announced"
    wait(7h)
    expect announce("1.0").text_at("stage") == "announced" and not is_shown_ready()
  })
}

test "a retired release can't be announced, though its mirrors haven't heard yet" {
  with_needs(1, 0, () => {
    serve(add_mirror("m"), [new_release])
    _ = maintainer().post("/releases/1.0/retire", "")
    expect announce("1.0").text_at("error") == "retired"
      and readiness().text_at("error") == "retired"
  })
}
