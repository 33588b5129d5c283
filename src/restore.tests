// The numbers of a mirror's indexes go back when a backup is restored, or when it's registered
// again. These tests then have one number stand for two indexes.
import json
import server/scenarios { Reply, TestClient }
import ./samples { release }
import ./scenes {
  add_mirror, back_up, maintainer, next_number, post_release, put_region, restore, with_server,
}
import ./status { Report }

with scenarios

fn set_up() -> TestClient {
  _ = put_region("eu")
  _ = post_release(release("1.0"))
  add_mirror("m")
}

// Checks in as a mirror that has the files of release 1.0, and is serving this index.
fn check_in_serving(mirror: TestClient, published: Int?) -> Reply {
  report = Report { ..scenes.report(next_number(mirror), [release("1.0")]), published }
  reply = mirror.post("/check-in", json.encode(report))
  expect reply.status() == 200
  reply
}

fn can_announce() -> Bool {
  maintainer().post("/releases/1.0/announce", "").status() == 200
}

type Setback = restored | registered_again

test "an old index isn't taken for a new one that has the same number" {
  setback = each(Setback.all)
  with_server(() => {
    var mirror = set_up()
    _ = scenes.check_in(mirror, [])
    backup = back_up()
    for _ in 0..2 { _ = scenes.check_in(mirror, []) }
    match setback {
      :restored => restore(backup)
      :registered_again => {
        _ = maintainer().delete("/mirrors/m")
        mirror = add_mirror("m")
      }
    }

    // No reply reaches the mirror, so it goes on serving the first index 3, which is empty.
    expect next_number(mirror) < 3
    while next_number(mirror) <= 5 {
      _ = check_in_serving(mirror, 3)
      expect not can_announce()
    }

    _ = check_in_serving(mirror, 5)
    expect can_announce()
  })
}
