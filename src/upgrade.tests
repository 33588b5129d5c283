// Data that an earlier build wrote, in the middle of both a launch and an outage.
import json
import server/scenarios { Reply, TestClient, wait }
import ./catalog { Release }
import ./status { Status }
import ./status/version_1 { StatusV1 }
import ./testing/samples { release }
import ./testing/scenes { maintainer, with_server }

with scenarios

// The last build with version 1 of Status wrote this folder. Region eu needs one volunteer, and its
// mirrors have room for one release each. m1 and m2 serve 1.0. m0 has made room for 2.0, and first
// reported one of its two files at `last_progress`. Three hours later, all three fell silent for
// eight hours, and so far only m1 has come back.
const outage_data = embed "../test/outage_data/"
const last_progress = Moment.from_ms(1_804_680_028_279)
const written = Moment.from_ms(1_804_719_700_000)

fn check_in(mirror: TestClient, held: Release) -> Reply {
  var report = scenes.report(scenes.next_number(mirror), [held], disk_bytes: 20)
  report.downloads["1.0"] = 10
  mirror.post("/check-in", json.encode(report))
}

fn keeps_old_release(mirror: TestClient) -> Bool {
  check_in(mirror, release("1.0", [10, 10])).int_at("publish.releases.size") == 1
}

test "an upgrade keeps a region's indexes, its outage and how far a mirror has got" {
  with_server(() => {
    wait(written - Clock.now(), jumps: 1)
    scenes.restore(Map.of(outage_data, ((name, bytes)) => (copy name, copy bytes)))
    mirrors =
      List.filled_by(3, at => scenes.key_holder(maintainer().post("/mirrors/m{at}/key", "")))
    expect maintainer().get("/releases/1.0/readiness").json_at("regions.0.volunteers") == `["v1"]`

    // m0 has been silent for over six hours, so only the outage keeps m2 from replacing it.
    expect keeps_old_release(mirrors[2])

    // m0 gains no more files, and is replaced 48 hours after it last did.
    deadline = last_progress + 48h
    for hours_left in reverse 0..37 {
      wait(deadline - 1h * hours_left - 1m - Clock.now(), jumps: 1)
      expect check_in(mirrors[0], release("2.0", [10])).text_at("fetch.0.file.name") == "f1"
      expect keeps_old_release(mirrors[1]) and keeps_old_release(mirrors[2])
    }

    wait(deadline - Clock.now())
    expect not keeps_old_release(mirrors[1])
  })
}

test "an upgrade keeps all that a status records" (saved: StatusV1) {
  found = Status.upgrade(saved)
  expect found.assigned.keys() == saved.preparing_since.keys()
  for version, run in found.assigned {
    expect run.since == saved.preparing_since.get(version)
    expect run.most_files == (saved.most_files.get(version) else 0)
  }

  expect saved == StatusV1 {
    checked_in: found.checked_in,
    latest: found.indexes.latest,
    published: found.indexes.published,
    unknown_number: found.indexes.unknown_number,
    names_no_index: found.indexes.names_no_index,
    retention: found.retention,
    disk_bytes: found.disk_bytes,
    disk_used: found.disk_used,
    bandwidth_left: found.bandwidth_left,
    downloads: found.downloads,
    preparing_since: saved.preparing_since,
    most_files: saved.most_files,
    outage: found.outage,
    fetching: found.reliance.fetching,
    clutter: found.reliance.clutter,
    last_stuck: found.reliance.last_stuck,
  }
}
