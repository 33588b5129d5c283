// Fits ranked releases into a mirror's disk and bandwidth.
import ../catalog { Release }
import ../inventory { folder_size }
import ../orders { Assignment, Resources, traffic_for }
import ./ranking { follows_only }

// The disk that would be free if the mirror had these releases, and no other known ones.
spec fn room_left(mirror: Resources, known: [Text], wanted: [Release]) -> Int {
  mirror.disk_bytes
    - inventory.bytes_used(mirror.held)
    + known.sum(version => folder_size(mirror.held, version))
    - wanted.sum(release => full_size(mirror, release))
}

spec fn full_size(mirror: Resources, release: Release) -> Int {
  folder_size(mirror.held, release.version)
    + release.files.sum(file => inventory.growth(mirror.held, release.version, file))
}

spec fn traffic(mirror: Resources, releases: [Release]) -> Int {
  releases.sum(release => traffic_for(mirror.held, release))
}

// The mirror has the room and the bandwidth for this release too.
pub spec fn can_add(mirror: Resources, known: [Text], wanted: [Release], release: Release) -> Bool {
  full_size(mirror, release) <= room_left(mirror, known, wanted)
    and traffic(mirror, wanted) + traffic_for(mirror.held, release) <= mirror.bandwidth_left
}

// The release doesn't fit beside the first few that are wanted, each of which is among the
// `rivals`.
pub spec fn is_crowded_out(
  mirror: Resources,
  known: [Text],
  wanted: [Release],
  release: Release,
  rivals: [Release],
) -> Bool {
  any count in 0..=wanted.size {
    not can_add(mirror, known, wanted[..count], release)
      and every taken in wanted[..count] { rivals.has(taken) }
  }
}

pub spec fn takes_in_turn(
  mirror: Resources,
  known: [Text],
  wanted: [Release],
  ranked: [Release],
) -> Bool {
  every at, release in ranked {
    wanted.has(release) or is_crowded_out(mirror, known, wanted, release, ranked[..at])
  }
}

pub proof fn only_rivals_crowd_out(
  mirror: Resources,
  known: [Text],
  wanted: [Release],
  ranked: [Release],
  release: Release,
  rivals: [Release],
) {
  claim if takes_in_turn(mirror, known, wanted, ranked) and follows_only(ranked, release, rivals) {
    wanted.has(release) or is_crowded_out(mirror, known, wanted, release, rivals)
  }
}

// Takes each release in turn if there's still room and bandwidth for it. `known` is the versions
// among the mirror's folders, including retired ones. Any other folder isn't this service's to
// remove.
pub fn fill_disk(mirror: Resources, take ranked: List<Release>, known: [Text]) -> Assignment {
  claim result.is_consistent()
  claim every release in result.wanted + result.postponed { (old ranked).has(release) }
  claim every release in old ranked {
    result.wanted.has(release) or not can_add(mirror, known, result.wanted, release)
  }

  // Nothing takes the place of the first.
  claim if (old ranked).first() is some(first) and can_add(mirror, known, [], first) {
    result.wanted.has(first)
  }

  // A release is passed over only if it doesn't fit beside those that are ranked before it.
  claim takes_in_turn(mirror, known, result.wanted, old ranked)

  // The mirror can afford all that's wanted, so it gives up nothing for a release that can't come.
  claim traffic(mirror, result.wanted) <= mirror.bandwidth_left

  // What it keeps fits once the rest has gone, so it never waits for room that won't come.
  claim (result.wanted + result.postponed).is_empty()
    or room_left(mirror, known, result.wanted + result.postponed) >= 0

  // It gives up a release that it has begun only for lack of room.
  claim every release in old ranked {
    if folder_size(mirror.held, release.version) > 0 {
      (result.wanted + result.postponed).has(release)
        or full_size(mirror, release) > room_left(mirror, known, result.wanted + result.postponed)
    }
  }

  claim every version: Text {
    result.unwanted.has(version) == (known.has(version) and not result.includes(version))
  }

  reclaimable = known.sum(version => folder_size(mirror.held, version))
  var room = mirror.disk_bytes - (inventory.bytes_used(mirror.held) - reclaimable)
  var bandwidth: Int = mirror.bandwidth_left
  var wanted = List<Release>(), unfinished = List<(Release, Int)>()
  for at, release in take ranked {
    invariant room == room_left(mirror, known, wanted) and (wanted.is_empty() or room >= 0)
    invariant bandwidth == mirror.bandwidth_left - traffic(mirror, wanted) and bandwidth >= 0
    invariant if at == 0 {
      wanted.is_empty()
    } else {
      wanted.has((old ranked)[0]) or not can_add(mirror, known, [], (old ranked)[0])
    }

    invariant every done in (old ranked)[..at] {
      wanted.has(done) or not can_add(mirror, known, wanted, done)
    }

    invariant every done in (old ranked)[..at] {
      if folder_size(mirror.held, done.version) > 0 {
        wanted.has(done) or any begun in unfinished { begun.0 == done }
      }
    }

    invariant every taken in wanted { (old ranked)[..at].has(taken) }
    invariant every done in 0..at {
      wanted.has((old ranked)[done])
        or is_crowded_out(mirror, known, wanted, (old ranked)[done], (old ranked)[..done])
    }

    invariant every begun in unfinished {
      (old ranked).has(begun.0) and begun.1 == full_size(mirror, begun.0)
    }

    used = folder_size(mirror.held, release.version)
    space = used + release.files.sum(file => inventory.growth(mirror.held, release.version, file))
    missing = inventory.missing_files(mirror.held, release).sum(file => file.bytes)
    prove (space <= room and missing <= bandwidth)
      or not can_add(mirror, known, wanted[..wanted.size], release)
    if space <= room and missing <= bandwidth {
      room -= space
      bandwidth -= missing
      wanted.push(release)
    } else if used > 0 {
      unfinished.push((release, space))
    }
  }

  // Any room that's left saves the mirror from fetching the same files again next month.
  var postponed = List<Release>()
  for at, (release, space) in unfinished {
    invariant room == room_left(mirror, known, wanted + postponed)
      and ((wanted + postponed).is_empty() or room >= 0)
    invariant every done in unfinished[..at] { postponed.has(done.0) or done.1 > room }

    if space > room { continue }
    room -= space
    postponed.push(release)
  }

  kept = Set.of(wanted.map(it => copy it.version) + postponed.map(it => copy it.version))
  Assignment { wanted, postponed, unwanted: known.filter(version => not kept.has(version)) }
}
