// What a mirror is told to do. Whichever releases it's been assigned, these orders are safe.
import json { Json }
import ./catalog { File, Release }
import ./inventory { Inventory, is_intact, lacked }
import ./retention { Index, Retention }
import ./values { Allowance }

pub data Fetch { release: Text, url: Text, file: File }
pub data Removal { release: Text, name: Text }
pub data Orders { publish: Index, remove: List<Removal>, fetch: List<Fetch> }
pub Orders is Json

// These orders remove no file that the index names.
pub spec fn Orders.spares(self, index: Index) -> Bool {
  every release in index.releases {
    every removal in @remove { removal.release != release.version }
  }
}

// What a mirror has to work with.
pub data Resources { held: Inventory, disk_bytes: Allowance, bandwidth_left: Allowance }

// A mirror should carry the `wanted` releases, most important first. It keeps what it has of the
// `postponed` ones until it can afford the rest, and gives up its files of the `unwanted` versions.
pub data Assignment { wanted: List<Release>, postponed: List<Release> = [], unwanted: List<Text> }

pub spec fn Assignment.is_consistent(self) -> Bool {
  every release in @wanted { not @unwanted.has(release.version) }
}

pub spec fn Assignment.includes(self, version: Str) -> Bool {
  (@wanted + @postponed).any(release => release.version == version)
}

// These orders carry out the assignment as far as they safely can, and do nothing else.
pub spec fn Orders.carries_out(
  self,
  assignment: Assignment,
  mirror: Resources,
  retention: Retention,
  now: Moment,
) -> Bool {
  @advertises_all(mirror, assignment.wanted)
    and removes_all(@remove, mirror.held, assignment.unwanted, retention, now)
    and fetches_only(@fetch, mirror.held, assignment.wanted)
    and fetches_all(@fetch, mirror, assignment.wanted)
    and @fetch.sum(fetch => fetch.file.bytes)
      <= assignment.wanted.sum(release => traffic_for(mirror.held, release))
}

// The index has just those wanted releases that the mirror has in full, and can afford to serve.
spec fn Orders.advertises_all(self, mirror: Resources, wanted: [Release]) -> Bool {
  (every release in @publish.releases { wanted.has(release) and mirror.can_serve(release) })
    and every release in wanted {
      if mirror.can_serve(release) { @publish.releases.has(release) }
    }
}

pub spec fn Resources.can_serve(self, release: Release) -> Bool {
  every file in release.files {
    is_intact(@held, release.version, file) and file.bytes <= @bandwidth_left
  }
}

// The removals are just the mirror's files of those unwanted versions that it needn't keep.
spec fn removes_all(
  removals: [Removal],
  held: Inventory,
  unwanted: [Text],
  retention: Retention,
  now: Moment,
) -> Bool {
  every removal: Removal {
    removals.has(removal)
      == (unwanted.has(removal.release)
        and not retention.keeps(removal.release, now)
        and held.get(removal.release) is some(folder)
        and folder.has(removal.name))
  }
}

// Each fetch is of a wanted release's file that the mirror lacks, from that release's source, and
// comes with the rest of that release.
spec fn fetches_only(fetches: [Fetch], held: Inventory, wanted: [Release]) -> Bool {
  every fetch in fetches {
    any release in wanted {
      fetch.is_needed_for(release, held) and completes(fetches, held, release)
    }
  }
}

spec fn Fetch.is_needed_for(self, release: Release, held: Inventory) -> Bool {
  @release == release.version
    and release.files.has(@file)
    and not is_intact(held, @release, @file)
    and @url == release.source + @file.name
}

// A release's missing files are all fetched if they fit along with those of the releases before it.
spec fn fetches_all(fetches: [Fetch], mirror: Resources, wanted: [Release]) -> Bool {
  every at, release in wanted {
    if mirror.can_fetch(wanted[..at + 1]) { completes(fetches, mirror.held, release) }
  }
}

spec fn completes(fetches: [Fetch], held: Inventory, release: Release) -> Bool {
  every file in release.files {
    is_intact(held, release.version, file)
      or any fetch in fetches { fetch.release == release.version and fetch.file == file }
  }
}

spec fn Resources.can_fetch(self, releases: [Release]) -> Bool {
  releases.sum(release => traffic_for(@held, release)) <= @bandwidth_left
    and releases.sum(release => space_for(@held, release))
      <= max(0, @disk_bytes - inventory.bytes_used(@held))
}

pub spec fn traffic_for(held: Inventory, release: Release) -> Int {
  claim if every file in release.files { is_intact(held, release.version, file) } { result == 0 }

  lacked(held, release).sum(file => file.bytes)
}

spec fn space_for(held: Inventory, release: Release) -> Int {
  lacked(held, release).sum(file => inventory.growth(held, release.version, file))
}

pub fn decide(
  edit retention: Retention,
  number: Int,
  mirror: Resources,
  assignment: Assignment,
  now: Moment,
) -> Orders {
  // The index names only files that the mirror has.
  claim every release in result.publish.releases {
    every file in release.files { is_intact(mirror.held, release.version, file) }
  }

  // This index and all earlier ones stay protected, and nothing that they name is removed.
  claim retention.protects(result.publish, now)
  claim if assignment.is_consistent() { result.spares(result.publish) }
  claim every earlier: Index {
    if (old retention).protects(earlier, now) { retention.protects(earlier, now) }
  }

  claim every index: Index {
    if retention.protects(index, now) and now < index.expires + 1h { result.spares(index) }
  }

  // What's fetched fits, even if nothing is removed first.
  claim result.fetch.sum(fetch => fetch.file.bytes) <= mirror.bandwidth_left
  claim result.fetch.sum(fetch => inventory.growth(mirror.held, fetch.release, fetch.file))
    <= max(0, mirror.disk_bytes - inventory.bytes_used(mirror.held))

  claim result.carries_out(assignment, mirror, retention, now)
  claim retention.honors(old retention, now)
  claim retention.adds_only(result.publish, old retention)
  claim result.publish.number == number and result.publish.expires == now + 24h

  publish = retention.issue(number, to_advertise(mirror, assignment.wanted), now)
  Orders {
    publish,
    remove: to_remove(retention, mirror.held, assignment.unwanted, now),
    fetch: to_fetch(mirror, assignment.wanted),
  }
}

// A mirror that's out of bandwidth keeps its files, but sends clients elsewhere.
fn to_advertise(mirror: Resources, wanted: [Release]) -> List<Release> {
  claim every release in result {
    inventory.is_complete(mirror.held, release)
      and wanted.has(release)
      and release.download_size() <= mirror.bandwidth_left
  }

  claim every release in wanted {
    if inventory.is_complete(mirror.held, release)
        and release.download_size() <= mirror.bandwidth_left {
      result.has(release)
    }
  }

  wanted.filter(release => {
    inventory.is_complete(mirror.held, release) and release.download_size() <= mirror.bandwidth_left
  })
}

fn to_remove(
  retention: Retention,
  held: Inventory,
  unwanted: [Text],
  now: Moment,
) -> List<Removal> {
  claim every removal in result {
    unwanted.has(removal.release) and not retention.keeps(removal.release, now)
  }

  claim removes_all(result, held, unwanted, retention, now)

  var removals = List<Removal>()
  for version in unwanted {
    if retention.keeps(version, now) { continue }
    folder = held.get(version) else continue
    for name, _ in folder { removals.push(Removal { release: version, name }) }
  }

  removals
}

// A release is fetched whole or not at all, since part of one can't be advertised.
fn to_fetch(mirror: Resources, wanted: [Release]) -> List<Fetch> {
  claim result.sum(fetch => fetch.file.bytes) <= mirror.bandwidth_left
  claim result.sum(fetch => inventory.growth(mirror.held, fetch.release, fetch.file))
    <= max(0, mirror.disk_bytes - inventory.bytes_used(mirror.held))
  claim fetches_all(result, mirror, wanted)
  claim fetches_only(result, mirror.held, wanted)
  claim result.sum(fetch => fetch.file.bytes)
    <= wanted.sum(release => traffic_for(mirror.held, release))

  free_disk = max(0, mirror.disk_bytes - inventory.bytes_used(mirror.held))
  var fetches = List<Fetch>(), disk: Int = free_disk, bandwidth: Int = mirror.bandwidth_left
  for at, release in wanted {
    invariant bandwidth >= 0
      and fetches.sum(fetch => fetch.file.bytes) + bandwidth == mirror.bandwidth_left
    invariant disk >= 0
      and fetches.sum(fetch => inventory.growth(mirror.held, fetch.release, fetch.file)) + disk
        <= free_disk
    invariant bandwidth + wanted[..at].sum(done => traffic_for(mirror.held, done))
      >= mirror.bandwidth_left
    invariant disk + wanted[..at].sum(done => space_for(mirror.held, done)) >= free_disk
    invariant every done in 0..at {
      if mirror.can_fetch(wanted[..done + 1]) { completes(fetches, mirror.held, wanted[done]) }
    }

    invariant fetches_only(fetches, mirror.held, wanted)

    needed = fetches_for(mirror.held, release)
    traffic = needed.sum(fetch => fetch.file.bytes)
    space = needed.sum(fetch => inventory.growth(mirror.held, fetch.release, fetch.file))
    if space > disk {
      // It has to wait for old files to go, so less important releases mustn't take what's free.
      disk = 0
    } else if traffic <= bandwidth {
      fetches.append(needed)
      disk -= space
      bandwidth -= traffic
    }
  }

  fetches
}

fn fetches_for(held: Inventory, release: Release) -> List<Fetch> {
  claim completes(result, held, release)
  claim every fetch in result { fetch.is_needed_for(release, held) }
  claim result.sum(fetch => fetch.file.bytes) == traffic_for(held, release)
  claim result.sum(fetch => inventory.growth(held, fetch.release, fetch.file))
    == space_for(held, release)

  inventory.missing_files(held, release).map(file => {
    Fetch { release: release.version, url: "{release.source}{file.name}", file }
  })
}
