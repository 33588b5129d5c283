// A pretend mirror that follows its orders. It checks what it's told against its own disk and the
// indexes that it has seen, and shares no logic with the server.
import json
import server/scenarios { TestClient }
import ../inventory { Folder, HeldFile }
import ../orders { Orders }
import ../report { DownloadCounts, Report }
import ../retention { Index }
import ./scenes { next_number }

pub data PretendMirror {
  client: TestClient,
  disk_bytes: Int,
  monthly_bandwidth: Int,
  sends_expiry: Bool = false,
  bandwidth_used: Int = 0,
  files: Map<Text, Folder> = Map(),
  downloads: DownloadCounts = Map(),
  published: Index? = none,
  indexes: List<Index> = [],
  lost_since_backup: List<Index> = [],
}

fn PretendMirror.disk_used(self) -> Int {
  @files.values().sum(folder => folder.values().sum(file => file.bytes))
}

pub fn PretendMirror.report(self, number: Int) -> Report {
  Report {
    number,
    published: @published?.number,
    published_expires: if @sends_expiry { @published?.expires } else { none },
    disk_bytes: @disk_bytes,
    monthly_bandwidth: @monthly_bandwidth,
    bandwidth_used: @bandwidth_used,
    files: @files,
    downloads: @downloads,
  }
}

fn PretendMirror.ask(self) -> Orders {
  reply = @client.post("/check-in", json.encode(@report(next_number(@client))))
  expect reply.status() == 200
  json.decode<Orders>(reply.body)
}

pub fn PretendMirror.lose_reply(edit self) -> Orders {
  orders = @ask()
  @indexes.push(orders.publish)
  @lost_since_backup.push(orders.publish)
  orders
}

// Follows the orders, but gets through at most `max_fetches` of the fetches.
pub fn PretendMirror.follow(edit self, orders: Orders, max_fetches: Int) {
  expect_backed(orders.publish, @files)
  @indexes.push(orders.publish)
  for fetch in orders.fetch.first_items(max_fetches) {
    used_before = @disk_used()
    file = HeldFile { bytes: fetch.file.bytes, sha256: fetch.file.sha256 }
    @files.get_or_insert(fetch.release, Map()).put(fetch.file.name, file)
    @bandwidth_used += file.bytes
    expect @disk_used() <= max(@disk_bytes, used_before) and @bandwidth_used <= @monthly_bandwidth
  }

  for removal in orders.remove {
    for index in @indexes {
      expect index.expires <= Clock.now() or index.releases.all(it => it.version != removal.release)
    }

    edit folder = @files.get(removal.release) else panic("it was told to remove what it lacks")
    expect folder.swap_remove(removal.name) is not none
  }

  @files.retain((_, folder) => not folder.is_empty())
  @published = orders.publish
}

// The server only knows what a mirror had when it reported, so this is given that.
fn expect_backed(index: Index, files: Map<Text, Folder>) {
  for named in index.releases {
    for file in named.files {
      expect files.get(named.version)?.get(file.name)
        == HeldFile { bytes: file.bytes, sha256: file.sha256 }
    }
  }
}

pub fn check_in_safely(edit mirror: PretendMirror, max_fetches: Int = 99) -> Orders {
  orders = mirror.ask()
  mirror.follow(orders, max_fetches)
  orders
}
