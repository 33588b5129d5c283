// What a region's other mirrors go by, in deciding what they can leave to this one.
import ../inventory { Inventory }
import ../orders { Assignment, Orders }

// For this long after it was stuck, no shortage is left to a mirror. Otherwise a few that can't
// fetch could pass one between them for good.
const probation = 24h * 30

pub data Reliance {
  // The versions that it was last told to fetch.
  fetching: Set<Text> = Set(),
  // The disk that it can't free for another release.
  clutter: Int = 0,
  // The last check-in that found it out of time for a release.
  last_stuck: Moment? = none,
}

pub fn Reliance.new(
  held: Inventory,
  disk_used: Int,
  assignment: Assignment,
  given: Orders,
  last_stuck: Moment?,
) -> Reliance {
  Reliance {
    fetching: Set.of(given.fetch.map(fetch => copy fetch.release)),
    clutter: disk_used - usable_bytes(held, assignment),
    last_stuck,
  }
}

// What's in the releases' folders, apart from any stray files in those of the wanted ones.
fn usable_bytes(held: Inventory, assignment: Assignment) -> Int {
  assignment.wanted.sum(
    release => min(inventory.folder_size(held, release.version), release.size())
  )
    + assignment.postponed.sum(release => inventory.folder_size(held, release.version))
    + assignment.unwanted.sum(version => inventory.folder_size(held, version))
}

pub fn Reliance.is_on_probation(self, now: Moment) -> Bool {
  @last_stuck is some(at) and now < at + probation
}
