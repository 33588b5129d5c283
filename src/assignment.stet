// Which releases a mirror should carry. This is policy, and orders.stet keeps any choice safe.
import ./catalog { Release }
import ./inventory
import ./orders { Assignment, Resources }

// Takes each release in turn if there's still room for it. `known` is the versions among the
// mirror's folders, including retired ones. Any other folder isn't this service's to remove.
pub fn fill_disk(mirror: Resources, take ranked: List<Release>, known: [Text]) -> Assignment {
  reclaimable = known.sum(version => folder_size(mirror, version))
  var room = mirror.disk_bytes - (inventory.bytes_used(mirror.held) - reclaimable)
  var wanted = List<Release>()
  for release in take ranked {
    // Nothing should be dropped for a release that the mirror can't afford to fetch.
    is_new = not mirror.held.has(release.version)
    if is_new and release.files.sum(file => file.bytes) > mirror.bandwidth_left { continue }

    space = folder_size(mirror, release.version)
      + release.files.sum(file => inventory.growth(mirror.held, release.version, file))
    if space > room { continue }
    room -= space
    wanted.push(release)
  }

  wanted_versions = Set.of(wanted.map(release => copy release.version))
  Assignment { wanted, unwanted: known.filter(version => not wanted_versions.has(version)) }
}

fn folder_size(mirror: Resources, version: Str) -> Int {
  inventory.bytes_in(mirror.held.get(version) else return 0)
}
