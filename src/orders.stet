// What a mirror is told to do. Whichever releases it's been assigned, these orders are safe.
import json { Json }
import ./catalog { File, Release }
import ./inventory { Inventory, is_intact }
import ./retention { Index, Retention }
import ./values { Allowance }

pub data Fetch { release: Text, url: Text, file: File }
pub data Removal { release: Text, name: Text }
pub data Orders { publish: Index, remove: List<Removal>, fetch: List<Fetch> }
pub Orders is Json

// What a mirror has to work with.
pub data Resources { held: Inventory, disk_bytes: Allowance, bandwidth_left: Allowance }

// The releases that a mirror should carry, most important first, and the versions that it has files
// of and shouldn't carry.
pub data Assignment { wanted: List<Release>, unwanted: List<Text> }

pub fn decide(
  edit retention: Retention,
  number: Int,
  mirror: Resources,
  assignment: Assignment,
  now: Moment,
) -> Orders {
  // The index names only files that the mirror has.
  claim every release in result.publish.releases {
    every file in release.files { is_intact(mirror.held, release.version, file) }
  }

  // This index and all earlier ones stay protected, and nothing that they name is removed.
  claim retention.protects(result.publish, now)
  claim every earlier: Index {
    if (old retention).protects(earlier, now) { retention.protects(earlier, now) }
  }

  claim every index: Index {
    if retention.protects(index, now) and now < index.expires + 1h {
      every release in index.releases {
        every removal in result.remove { removal.release != release.version }
      }
    }
  }

  claim retention.honors(old retention, now)
  claim result.publish.number == number

  publish = retention.issue(number, to_advertise(mirror, assignment.wanted), now)
  Orders { publish, remove: to_remove(retention, mirror.held, assignment.unwanted, now), fetch: [] }
}

// A mirror that's out of bandwidth keeps its files, but sends clients elsewhere.
fn to_advertise(mirror: Resources, wanted: [Release]) -> List<Release> {
  claim every release in result {
    inventory.is_complete(mirror.held, release) and wanted.has(release)
  }

  claim every release in wanted {
    if inventory.is_complete(mirror.held, release)
        and release.download_size() <= mirror.bandwidth_left {
      result.has(release)
    }
  }

  wanted.filter(release => {
    inventory.is_complete(mirror.held, release) and release.download_size() <= mirror.bandwidth_left
  })
}

fn to_remove(
  retention: Retention,
  held: Inventory,
  unwanted: [Text],
  now: Moment,
) -> List<Removal> {
  claim every removal in result {
    unwanted.has(removal.release) and not retention.keeps(removal.release, now)
  }

  var removals = List<Removal>()
  for version in unwanted {
    if retention.keeps(version, now) { continue }
    folder = held.get(version) else continue
    for name, _ in folder { removals.push(Removal { release: version, name }) }
  }

  removals
}
