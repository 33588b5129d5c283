// What a mirror reports when it checks in.
import json { Json }
import ./inventory { Inventory }
import ./orders { Resources }
import ./values { Allowance, Downloads, Name }

// How often a mirror has served each release in the last 30 days. Each report replaces the last, so
// nothing is counted twice.
pub type DownloadCounts = Map<Name, Downloads>
  where it.size <= 1_000, "must have at most 1,000 releases"

// `number` counts the mirror's check-ins, and the index that answers one has the same number.
// `published` is the number of the index that the mirror is serving, and `published_expires` is
// that index's expiry, which tells it from any other with the same number.
pub data Report {
  number: Int,
  published: Int?,
  published_expires: Moment? = none,
  disk_bytes: Allowance,
  monthly_bandwidth: Allowance,
  bandwidth_used: Allowance,
  files: Inventory,
  downloads: DownloadCounts = Map(),
}

pub Report is Json

pub fn Report.resources(self) -> Resources {
  claim identical(result.held, @files) and result.disk_bytes == @disk_bytes
  claim result.bandwidth_left == max(0, @monthly_bandwidth - @bandwidth_used)

  Resources {
    held: @files,
    disk_bytes: @disk_bytes,
    bandwidth_left: max(0, @monthly_bandwidth - @bandwidth_used),
  }
}
