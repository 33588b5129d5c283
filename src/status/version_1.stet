// A mirror's status as earlier builds saved it. Their data and backups need this to open.
import server/store
import ../outage { Outage }
import ../report { DownloadCounts }
import ../retention { Retention }
import ../values { Allowance }
import ./indexes { IndexSummary, Indexes }
import ./progress { Progress }
import ./reliance { Reliance }

pub data StatusV1 {
  checked_in: Moment,
  latest: IndexSummary,
  published: IndexSummary?,
  unknown_number: Int? = none,
  names_no_index: Bool = false,
  retention: Retention,
  disk_bytes: Allowance,
  disk_used: Int,
  bandwidth_left: Allowance,
  downloads: DownloadCounts,
  preparing_since: Map<Text, Moment> = Map(),
  most_files: Map<Text, Int> = Map(),
  outage: Outage? = none,
  fetching: Set<Text> = Set(),
  clutter: Int = 0,
  last_stuck: Moment? = none,
}

pub StatusV1 is store.Row { preparing_since as "assigned_since" }

pub fn StatusV1.indexes(self) -> Indexes {
  Indexes {
    latest: @latest,
    published: @published,
    unknown_number: @unknown_number,
    names_no_index: @names_no_index,
  }
}

// The oldest data has no counts, so any file that a mirror then reports is progress.
pub fn StatusV1.assigned(self) -> Map<Text, Progress> {
  Map.of_pairs(@preparing_since.map((version, since) => {
    (copy version, Progress { since, most_files: @most_files.get(version) else 0 })
  }))
}

pub fn StatusV1.reliance(self) -> Reliance {
  Reliance { fetching: @fetching, clutter: @clutter, last_stuck: @last_stuck }
}
