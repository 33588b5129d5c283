// These tests run the real server against pretend mirrors that follow their orders. Each mirror
// checks what it's told against its own disk and the indexes that it has seen, and shares no logic
// with the server.
import json
import server/scenarios { Reply, TestClient, kill, start, wait }
import ./inventory { Folder, HeldFile }
import ./orders { Orders }
import ./retention { Index }
import ./samples { bad_hash, release }
import ./scenes { add_mirror, maintainer, next_number, post_release, put_region, with_server }
import ./status { DownloadCounts, Report }

with scenarios

data PretendMirror {
  client: TestClient,
  disk_bytes: Int,
  bandwidth_used: Int = 0,
  files: Map<Text, Folder> = Map(),
  downloads: DownloadCounts = Map(),
  published: Int? = none,
  indexes: List<Index> = [],
}

const monthly_bandwidth = 200

fn PretendMirror.disk_used(self) -> Int {
  @files.values().sum(folder => folder.values().sum(file => file.bytes))
}

fn PretendMirror.ask(edit self) -> Orders {
  report = Report {
    number: next_number(@client),
    published: @published,
    disk_bytes: @disk_bytes,
    monthly_bandwidth,
    bandwidth_used: @bandwidth_used,
    files: @files,
    downloads: @downloads,
  }

  reply = @client.post("/check-in", json.encode(report))
  expect reply.status() == 200
  orders = json.decode<Orders>(reply.body)
  @indexes.push(orders.publish)
  orders
}

// Follows the orders, but gets through at most `max_fetches` of the fetches.
fn PretendMirror.check_in(edit self, max_fetches: Int = 99) -> Orders {
  orders = @ask()
  for fetch in orders.fetch.first_items(max_fetches) {
    used_before = @disk_used()
    file = HeldFile { bytes: fetch.file.bytes, sha256: fetch.file.sha256 }
    @files.get_or_insert(fetch.release, Map()).put(fetch.file.name, file)
    @bandwidth_used += file.bytes
    expect @disk_used() <= max(@disk_bytes, used_before) and @bandwidth_used <= monthly_bandwidth
  }

  for removal in orders.remove {
    for index in @indexes {
      expect index.expires <= Clock.now() or index.releases.all(it => it.version != removal.release)
    }

    edit folder = @files.get(removal.release) else panic("it was told to remove what it lacks")
    expect folder.swap_remove(removal.name) is not none
  }

  @files.retain((_, folder) => not folder.is_empty())
  @published = orders.publish.number
  orders
}

// The server only knows what a mirror had when it reported, so this is given that.
fn expect_backed(index: Index, files: Map<Text, Folder>) {
  for named in index.releases {
    for file in named.files {
      expect files.get(named.version)?.get(file.name)
        == HeldFile { bytes: file.bytes, sha256: file.sha256 }
    }
  }
}

type Which = Int where 0 <= it <= 2
type Hours = Int where 1 <= it <= 26
type DiskSize = Int where 0 <= it <= 70

type Event =
  | check_in(Which)
  | interrupted(Which)
  | lost_reply(Which)
  | damage(Which)
  | resize(Which, DiskSize)
  | spend(Which)
  | new_month
  | register_again(Which)
  | add_release
  | retire(Which)
  | pass(Hours)
  | crash

fn numbered_release(number: Int) -> Reply { post_release(release("v{number}", [10, 5])) }

test "whatever happens, no mirror is given an unsafe order" (events: List<Event>) {
  set_time_limit(120s)
  with_server(() => {
    _ = put_region("eu", 2, 5)
    var release_count = 2
    for number in 0..release_count { _ = numbered_release(number) }
    var fleet = List.filled_by(3, at => PretendMirror {
      client: add_mirror("m{at}", "v{at / 2}"),
      disk_bytes: 30,
    })

    // The mirrors begin with files and published indexes, and are past their first day.
    for edit mirror in fleet { _ = mirror.check_in() }
    wait(26h)
    for edit mirror in fleet { _ = mirror.check_in() }

    for event in events {
      match event {
        :check_in(at) => check_in_safely(edit fleet[at])
        :interrupted(at) => check_in_safely(edit fleet[at], max_fetches: 1)
        :lost_reply(at) => _ = fleet[at].ask()
        :damage(at) => if fleet[at].files.keys().first() is some(version) {
          fleet[at].files.get_or_insert(version, Map())
            .put("f0", HeldFile { bytes: 10, sha256: bad_hash })
        }
        :resize(at, size) => fleet[at].disk_bytes = size
        :spend(at) =>
          fleet[at].bandwidth_used = max(fleet[at].bandwidth_used, monthly_bandwidth - 12)
        :new_month => for edit mirror in fleet { mirror.bandwidth_used = 0 }
        :register_again(at) => {
          _ = maintainer().delete("/mirrors/m{at}")
          fleet[at].client = add_mirror("m{at}", "v{at / 2}")
        }
        :add_release => {
          _ = numbered_release(release_count)
          release_count += 1
        }
        :retire(number) => _ = maintainer().post("/releases/v{number}/retire", "")
        :pass(hours) => wait(1h * hours)
        :crash => {
          kill()
          start([])
        }
      }
    }

    for edit mirror in fleet { check_in_safely(edit mirror) }
  })
}

fn check_in_safely(edit mirror: PretendMirror, max_fetches: Int = 99) {
  reported = copy mirror.files
  expect_backed(mirror.check_in(max_fetches).publish, reported)
}

test "full mirrors make room for a new release, keep the favorite available, and then settle" {
  with_server(() => {
    _ = put_region("eu", 2, 5)
    for number in 0..3 { _ = numbered_release(number) }

    // Four mirrors with room for two releases each can just hold two copies of four.
    var fleet = List.filled_by(4, at => PretendMirror {
      client: add_mirror("m{at}", "v{at}"),
      disk_bytes: 30,
    })

    for edit mirror in fleet {
      mirror.downloads = Map.of_pairs([("v0", 1), ("v1", 2), ("v2", 3)])
    }

    run_for(edit fleet, 96, () => {})
    for number in 0..3 {
      expect maintainer().post("/releases/v{number}/announce", "").status() == 200
    }

    _ = numbered_release(3)

    // The most downloaded release is always on offer. The others may have to give way for a while.
    run_for(edit fleet, 96, () => expect readiness(2).int_at("regions.0.volunteers.size") >= 1)
    for number in 0..4 { expect readiness(number).json_at("ready") == "true" }
    settled = fleet.map(mirror => copy mirror.files)
    run_for(edit fleet, 48, () => expect readiness(3).json_at("ready") == "true")
    expect fleet.map(mirror => copy mirror.files) == settled
  })
}

fn readiness(number: Int) -> Reply { maintainer().get("/releases/v{number}/readiness") }

// Has each mirror check in every four hours.
fn run_for(edit fleet: List<PretendMirror>, hours: Int, after_each_round: fn()) {
  for _ in 0..hours by 4 {
    for edit mirror in fleet { check_in_safely(edit mirror) }
    after_each_round()
    wait(4h)
  }
}
