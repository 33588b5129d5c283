// Tests of the whole server: races, failures and who may call what.
import json
import tasks
import server/access_test { Customer }
import server/request_search
import server/scenarios { TestClient, anonymous, wait }
import server/two_worlds
import ./orders { Orders }
import ./report { Report }
import ./testing/samples { release }
import ./testing/scenes {
  add_mirror, check_in, maintainer, post_release, put_region, serve, set_up_mirror, with_server,
}

with scenarios

// Checks in, and returns the next report, for when the hold on a new mirror's files is over. It has
// release 1.0, and gives the first index's expiry, so that a restart doesn't bring another hold.
fn report_after_first_day(mirror: TestClient) -> Report {
  first = json.decode<Orders>(check_in(mirror, []).body).publish
  wait(26h, jumps: 1)
  Report { ..scenes.report(2, [release("1.0")]), published_expires: first.expires }
}

test "of two reports with the same number, only one gets orders" {
  with_server(() => {
    mirror = set_up_mirror()
    reports = [scenes.report(1, []), scenes.report(1, [release("1.0")])]
    statuses = simulate(only: [], () => {
      tasks.map_index(2, at => mirror.post("/check-in", json.encode(reports[at])).status())
    })

    expect statuses.has(200) and statuses.has(409)
  })
}

test "a check-in that races a retirement doesn't lose the files of the index that it's sent" {
  with_server(() => {
    mirror = set_up_mirror()
    report = json.encode(report_after_first_day(mirror))
    replies = simulate(only: [], () => tasks.map_index(2, at => {
      if at == 0 {
        mirror.post("/check-in", report)
      } else {
        maintainer().post("/releases/1.0/retire", "")
      }
    }))

    was_indexed = replies[0].int_at("publish.releases.size") == 1
    expect check_in(mirror, [release("1.0")]).int_at("remove.size")
      == if was_indexed { 0 } else { 1 }
  })
}

test "a mirror that's removed as it checks in leaves nothing behind" {
  with_server(() => {
    mirror = set_up_mirror()
    report = json.encode(scenes.report(1, []))
    statuses = simulate(only: [], () => tasks.map_index(2, at => {
      if at == 0 {
        mirror.post("/check-in", report).status()
      } else {
        maintainer().delete("/mirrors/m").status()
      }
    }))

    expect statuses == [200, 204] or statuses == [401, 204]
    expect scenes.next_number(add_mirror("m")) == 1
  })
}

test "a mirror may have four calls open, which holds up neither another mirror nor a maintainer" {
  with_server(() => {
    busy = set_up_mirror()
    other = add_mirror("other")
    report = json.encode(scenes.report(1, []))
    (own, edits, another) = tasks.all(
      () => tasks.map_index(6, _ => busy.with_slow_body(5s).post("/check-in", report).status()),
      () => tasks.map_index(20, at => {
        maintainer().with_slow_body(5s).put("/volunteers/v{at}", `{"contact":"x"}`).status()
      }),
      () => {
        wait(1s)
        other.post("/check-in", report).status()
      },
    )

    expect own.sorted() == [200, 409, 409, 409, 429, 429]
    expect another == 200 and edits.all(status => status == 200)
    expect check_in(busy, []).status() == 200
  })
}

// This runs many times, each with a crash, a power loss or a disk fault at a different point.
test "whatever fails, an index that reached a mirror keeps its files" {
  with_server(() => {
    mirror = set_up_mirror()
    var report = report_after_first_day(mirror)
    reply = simulate(() => mirror.post("/check-in", json.encode(report)))
    expect maintainer().post("/releases/1.0/retire", "").status() == 200

    // The report still names the first index, so only the saved record can protect the files.
    report.number = scenes.next_number(mirror)
    removals = mirror.post("/check-in", json.encode(report)).int_at("remove.size")
    if reply.end is :status(200) { expect report.number == 3 }
    expect removals == if report.number == 3 { 0 } else { 1 }
  })
}

test "a mirror that serves an index of which there's no record keeps its files" {
  with_server(() => {
    mirror = set_up_mirror()
    _ = check_in(mirror, [])
    _ = maintainer().post("/releases/1.0/retire", "")
    wait(26h)

    // This is how it looks when the server has been restored from a backup.
    var report = scenes.report(2, [release("1.0")])
    report.published = 57
    expect mirror.post("/check-in", json.encode(report)).int_at("remove.size") == 0
    wait(25h + 1m)
    expect check_in(mirror, [release("1.0")]).int_at("remove.size") == 1
  })
}

test "a stranger can use only downloads and the health check, and a mirror those and its check-in" {
  with_server(() => {
    mirror = set_up_mirror()
    for (method, pattern) in scenarios.served_routes() {
      if pattern is "/healthz" | "/download/:version" | "/download/:version/:file" { continue }
      path = pattern.replace(":name", "m").replace(":version", "1.0")
      expect anonymous().call(method, path, "").status() == 401
      if path != "/check-in" { expect mirror.call(method, path, "").status() == 403 }
    }

    expect scenarios.served_routes().size >= 23
  })
}

test "neither a mirror nor a stranger can learn how to contact a volunteer" {
  set_time_limit(120s)
  two_worlds.run(with_server, worlds => {
    mirror = set_up_mirror()
    other = add_mirror("other", volunteer: "bo")
    _ = worlds.secretly_either(
      owner: maintainer(),
      outsiders: [mirror, other, anonymous()],
      () => maintainer().put("/volunteers/bo", `{"contact":"bo@home.example"}`),
      () => maintainer().put("/volunteers/bo", `{"contact":"+1 555 0100"}`),
    )

    for client in [mirror, other] {
      serve(client, [release("1.0")])
      expect client.post("/check-in", json.encode(scenes.report(1, []))).status() == 409
    }

    // two_worlds can't make up this request, since the region has mirrors.
    for client in [mirror, other, anonymous()] { _ = client.delete("/regions/eu") }
  })
}

fn set_up_customer(name: Str) -> Customer {
  _ = put_region("eu")
  _ = post_release(release(name))
  mirror = add_mirror(name, volunteer: name)
  serve(mirror, [release(name)])
  Customer { people: [mirror], staff: [maintainer()] }
}

// This sends thousands of generated requests, and fails if one breaks a rule in state.stet, causes
// a panic or gets a 500.
test "no sequence of requests breaks a rule" (seed: request_search.Seed) {
  set_time_limit(120s)
  request_search.run(with_server, seed, set_up_customer)
}
