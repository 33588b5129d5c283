// The server forgets indexes, and uses their numbers again, when a backup is restored or a mirror
// is registered again.
import json
import server/scenarios { Reply, TestClient, kill, start, wait }
import ./orders { Orders }
import ./report { Report }
import ./testing/samples { release }
import ./testing/scenes {
  add_mirror, announce, back_up, maintainer, next_number, restore, set_up_mirror, with_server,
}

with scenarios

// Checks in as a mirror that has the files of release 1.0, and is serving this index.
fn check_in_serving(mirror: TestClient, published: Int?, expires: Moment? = none) -> Reply {
  report = Report {
    ..scenes.report(next_number(mirror), [release("1.0")]),
    published,
    published_expires: expires,
  }

  reply = mirror.post("/check-in", json.encode(report))
  expect reply.status() == 200
  reply
}

fn can_announce() -> Bool { announce("1.0").status() == 200 }

type Setback = restored | registered_again

test "an old index isn't taken for a new one that has the same number" {
  setback = each(Setback.all)
  with_server(() => {
    var mirror = set_up_mirror()
    _ = scenes.check_in(mirror, [])
    backup = back_up()
    for _ in 0..2 { _ = scenes.check_in(mirror, []) }
    match setback {
      :restored => restore(backup)
      :registered_again => {
        _ = maintainer().delete("/mirrors/m")
        mirror = add_mirror("m")
      }
    }

    // No reply reaches the mirror, so it goes on serving the first index 3, which is empty.
    expect next_number(mirror) < 3
    while next_number(mirror) <= 5 {
      _ = check_in_serving(mirror, 3)
      expect not can_announce()
    }

    _ = check_in_serving(mirror, 5)
    expect can_announce()
  })
}

test "an index that's newer than the backup keeps its files, whether or not it's still served" {
  published = each(some(3), some(4), none)
  with_server(() => {
    mirror = set_up_mirror()
    scenes.serve(mirror, [])
    backup = back_up()
    wait(26h)
    scenes.serve(mirror, [release("1.0")])

    restore(backup)
    _ = maintainer().post("/releases/1.0/retire", "")
    for number in 3..=5 {
      reply = check_in_serving(mirror, published)
      expect reply.int_at("publish.number") == number and reply.int_at("remove.size") == 0
    }

    wait(24h + 59m)
    expect check_in_serving(mirror, 5).int_at("remove.size") == 0
    wait(2m)
    expect check_in_serving(mirror, 6).int_at("remove.size") == 1
  })
}

// Each of these leaves a backup that agrees with the mirror's next report, though it has never seen
// the mirror's last index.
type Coincidence = no_index | second_restore | second_registration

test "a forgotten index keeps its files even if the mirror's report agrees with the backup" {
  coincidence = each(Coincidence.all)
  with_server(() => {
    var mirror = set_up_mirror()
    first_backup = back_up()
    _ = scenes.check_in(mirror, [])
    backup = back_up()
    wait(26h)
    match coincidence {
      :no_index => {}
      :second_restore => restore(first_backup)
      :second_registration => {
        _ = maintainer().delete("/mirrors/m")
        mirror = add_mirror("m")
      }
    }

    forgotten = check_in_serving(mirror, 1)
    expect forgotten.int_at("publish.releases.size") == 1

    restore(backup)
    mirror = scenes.key_holder(maintainer().post("/mirrors/m/key", ""))
    _ = maintainer().post("/releases/1.0/retire", "")
    published = if coincidence is :no_index { none } else { forgotten.int_at("publish.number") }
    expect check_in_serving(mirror, published).int_at("remove.size") == 0
    wait(24h + 59m)
    expect check_in_serving(mirror, 2).int_at("remove.size") == 0
    wait(2m)
    expect check_in_serving(mirror, 3).int_at("remove.size") == 1
  })
}

fn expiry_in(reply: Reply) -> Moment { json.decode<Orders>(reply.body).publish.expires }

test "a restart delays removals only for a mirror that doesn't give its index's expiry" {
  sends_expiry = each(true, false)
  with_server(() => {
    mirror = set_up_mirror()
    expires = expiry_in(check_in_serving(mirror, none))
    _ = maintainer().post("/releases/1.0/retire", "")
    wait(26h)
    kill()
    start([])
    reply = check_in_serving(mirror, 1, if sends_expiry { expires } else { none })
    expect reply.int_at("remove.size") == if sends_expiry { 1 } else { 0 }
  })
}

test "an index with the right number and another expiry doesn't count" {
  difference = each(0ms, 1ms)
  with_server(() => {
    mirror = set_up_mirror()
    expires = expiry_in(check_in_serving(mirror, none))
    _ = check_in_serving(mirror, 1, expires + difference)
    expect can_announce() == (difference == 0ms)
  })
}

test "nothing is removed for 25 hours after a mirror stops naming an index that wasn't on record" {
  with_server(() => {
    mirror = set_up_mirror()
    _ = check_in_serving(mirror, 7)
    wait(26h)
    _ = maintainer().post("/releases/1.0/retire", "")
    for _ in 0..=24 {
      expect check_in_serving(mirror, none).int_at("remove.size") == 0
      wait(1h)
    }

    expect check_in_serving(mirror, none).json_at("remove") == `[{"release":"1.0","name":"f0"}]`
  })
}
