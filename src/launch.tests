// Launches in a region whose mirrors are all full with a popular release.
import server/scenarios { Reply, wait }
import ./pretend { PretendMirror, check_in_safely }
import ./samples { holding, release }
import ./scenes { add_mirror, maintainer, post_release, put_region, with_server }
import ./values { Downloads }

with scenarios

// The mirrors check in hourly, in order and a minute apart. `hour` is that of their next round.
data Launch { mirrors: List<PretendMirror>, hour: Int }

// The region needs two volunteers, and has ten mirrors with room for one release each. They serve
// 1.0, which was announced over a week ago. Then 2.0 is added, just before hour 0.
fn Launch.new(downloads: Downloads, launch_downloads: Int) -> Launch {
  _ = put_region("eu", min_volunteers: 2, launch_downloads: launch_downloads)
  _ = post_release(release("1.0"))
  mirrors = List.filled_by(10, at => PretendMirror {
    client: add_mirror("m{at}", "v{at}"),
    disk_bytes: 10,
    monthly_bandwidth: 1000,
    sends_expiry: true,
    files: holding([release("1.0")]),
    downloads: Map.of_pairs([("1.0", downloads)]),
  })

  var launch = Launch { mirrors, hour: -4 }
  launch.run_through(-3)
  expect maintainer().post("/releases/1.0/announce", "").status() == 200
  wait(24h * 8, jumps: 1)
  launch.run_through(-1)
  _ = post_release(release("2.0"))
  launch
}

fn Launch.run_through(edit self, last_hour: Int) {
  while @hour <= last_hour {
    next_round = Clock.now() + 1h
    for edit mirror in @mirrors {
      mirror.bandwidth_used = 0
      _ = check_in_safely(edit mirror)
      wait(1m, jumps: 1)
    }

    wait(next_round - Clock.now(), jumps: 1)
    @hour += 1
  }
}

// The numbers of the mirrors whose indexes have this release, as in "013".
fn Launch.advertising(self, version: Str) -> Text {
  var numbers = ""
  for at, mirror in @mirrors {
    if mirror.published is some(index) and index.releases.any(it => it.version == version) {
      numbers.add_int(at)
    }
  }

  numbers
}

// Just these mirrors advertise 1.0 after each round, from the next through that of `last_hour`.
fn Launch.expect_old_through(edit self, last_hour: Int, numbers: Str) {
  while @hour <= last_hour {
    @run_through(@hour)
    expect @advertising("1.0") == numbers
  }
}

fn announce() -> Reply { maintainer().post("/releases/2.0/announce", "") }

test "a launch takes two mirrors from a more popular release, until a week after it's announced" {
  with_server(() => {
    var launch = Launch(downloads: 200, launch_downloads: 150)
    launch.expect_old_through(0, "23456789")
    expect announce().text_at("error") == "not_ready"
    launch.expect_old_through(30, "23456789")
    expect announce().text_at("stage") == "announced"
    launch.expect_old_through(30 + 6 * 24, "23456789")
    expect launch.advertising("2.0") == "01"
    launch.expect_old_through(30 + 7 * 24, "23456789")
    launch.run_through(30 + 8 * 24)
    expect launch.advertising("2.0") == "" and launch.advertising("1.0") == "23456789"
  })
}

test "a launch that needs six mirrors' bandwidth takes just six" {
  with_server(() => {
    var launch = Launch(downloads: 50, launch_downloads: 600)
    launch.expect_old_through(0, "6789")
  })
}
