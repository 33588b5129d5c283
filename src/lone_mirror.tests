// A mirror that runs out of disk or bandwidth, and is its region's only one.
import server/scenarios
import ./inventory { HeldFile }
import ./orders { Orders, Removal }
import ./testing/pretend { PretendMirror, check_in_safely }
import ./testing/rounds { Rounds, Start }
import ./testing/samples { good_hash, release }
import ./testing/scenes { with_server }

with scenarios

fn serving_alone() -> PretendMirror {
  start = Start { volunteer: "ann", releases: [release("r0")], downloads: [] }
  Rounds(:server, [release("r0")], [start]).mirrors[0].machine
}

fn is_idle(given: Orders) -> Bool {
  given.publish.releases.is_empty() and given.fetch.is_empty() and given.remove.is_empty()
}

test "a mirror that reports a disk of 0 removes its files 25 hours after their last index" {
  with_server(() => {
    var mirror = serving_alone()
    deadline = check_in_safely(edit mirror).publish.expires + 1h
    mirror.disk_bytes = 0
    for hours_left in reverse 0..24 {
      scenarios.wait(deadline - 1h * hours_left - 1s - Clock.now(), jumps: 1)
      expect is_idle(check_in_safely(edit mirror))
    }

    scenarios.wait(deadline - Clock.now())
    expect check_in_safely(edit mirror).remove == [Removal { release: "r0", name: "f0" }]
  })
}

test "a mirror that's over its bandwidth keeps its files, and carries on once it has more" {
  with_server(() => {
    var mirror = serving_alone()
    mirror.disk_bytes = 20
    _ = scenes.post_release(release("2.0"))
    mirror.bandwidth_used = mirror.monthly_bandwidth + 1
    for _ in 0..72 {
      expect is_idle(check_in_safely(edit mirror))
      scenarios.wait(1h, jumps: 1)
    }

    mirror.bandwidth_used = 0
    given = check_in_safely(edit mirror)
    expect given.publish.releases == [release("r0")]
    expect given.fetch.map(fetch => fetch.release) == ["2.0"]
  })
}

test "a stray file in a release's folder is removed only if the release doesn't fit beside it" {
  (disk_bytes, removed, fetched) = each((14, "part", ""), (15, "", "f0"))
  with_server(() => {
    _ = scenes.put_region("eu")
    _ = scenes.post_release(release("2.0"))
    var mirror = PretendMirror {
      client: scenes.add_mirror("m"),
      disk_bytes,
      monthly_bandwidth: 1000,
    }

    for _ in 0..26 {
      _ = check_in_safely(edit mirror, max_fetches: 0)
      scenarios.wait(1h, jumps: 1)
    }

    mirror.files["2.0"] = Map.of_pairs([("part", HeldFile { bytes: 5, sha256: good_hash })])
    given = check_in_safely(edit mirror)
    expect given.remove.map(removal => removal.name).join(",") == removed
    expect given.fetch.map(fetch => fetch.file.name).join(",") == fetched
  })
}
