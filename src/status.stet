// What a mirror reports when it checks in, and what's remembered of it until the next time.
import json { Json }
import server/store
import ./catalog { PositiveFileSize, Release }
import ./inventory { Inventory, is_intact }
import ./orders { Assignment, Orders, Resources }
import ./outage { Outage }
import ./retention { Index, Retention, grace, index_lifetime }
import ./startup { Uptime }
import ./values { Allowance, Downloads, Name }

// How often a mirror has served each release in the last 30 days. Each report replaces the last, so
// nothing is counted twice.
pub type DownloadCounts = Map<Name, Downloads>
  where it.size <= 1_000, "must have at most 1,000 releases"

// `number` counts the mirror's check-ins, and the index that answers one has the same number.
// `published` is the number of the index that the mirror is serving, and `published_expires` is
// that index's expiry, which tells it from any other with the same number.
pub data Report {
  number: Int,
  published: Int?,
  published_expires: Moment? = none,
  disk_bytes: Allowance,
  monthly_bandwidth: Allowance,
  bandwidth_used: Allowance,
  files: Inventory,
  downloads: DownloadCounts = Map(),
}

pub Report is Json

pub fn Report.resources(self) -> Resources {
  claim identical(result.held, @files) and result.disk_bytes == @disk_bytes
  claim result.bandwidth_left == max(0, @monthly_bandwidth - @bandwidth_used)

  Resources {
    held: @files,
    disk_bytes: @disk_bytes,
    bandwidth_left: max(0, @monthly_bandwidth - @bandwidth_used),
  }
}

pub data IndexSummary { number: Int, expires: Moment, versions: Set<Text> }

fn Report.may_name(self, index: IndexSummary) -> Bool {
  claim result
    == (@published == index.number
      and (@published_expires is none or @published_expires == index.expires))

  @published == index.number and (@published_expires else index.expires) == index.expires
}

// `latest` is the last index that the mirror was sent, and `published` is the one that it said it
// was serving. `bandwidth_left` is what remains once it has fetched what it was told to.
//
// If it was serving an index that isn't on record, `unknown_number` is that index's. Numbers go
// back when a backup is restored or a mirror is registered again, so a new index may get the same
// one. It's remembered after the mirror stops naming any index, which `names_no_index` shows.
//
// `preparing_since` has each version that the mirror was last assigned, with the time at which its
// 48 hours last began. `most_files` has the most intact files of each that it has reported, in its
// unbroken run of check-ins that assigned it that one.
//
// `outage` is the one that its region was coming back from when it checked in.
//
// The rest tells the region's other mirrors what they can leave to this one. `fetching` has the
// versions that it was last told to fetch, `clutter` is the disk that it can't free for another
// release, and `last_stuck` is the last check-in that found it out of time for one.
pub data Status {
  checked_in: Moment,
  latest: IndexSummary,
  published: IndexSummary?,
  unknown_number: Int? = none,
  names_no_index: Bool = false,
  retention: Retention,
  disk_bytes: Allowance,
  disk_used: Int,
  bandwidth_left: Allowance,
  downloads: DownloadCounts,
  preparing_since: Map<Text, Moment> = Map(),
  most_files: Map<Text, Int> = Map(),
  outage: Outage? = none,
  fetching: Set<Text> = Set(),
  clutter: Int = 0,
  last_stuck: Moment? = none,
}

pub Status is store.Row { preparing_since as "assigned_since" }

const max_silence = 6h

// After this long without progress a mirror is stuck, and its region stops waiting for it.
const max_preparation = 48h

// For this long after it was stuck, no shortage is left to a mirror. Otherwise a few that can't
// fetch could pass one between them for good.
const probation = 24h * 30

// A check-in that's far in the future was timed by a wrong clock, so it doesn't count either.
pub fn Status.is_live(self, now: Moment) -> Bool {
  now - max_silence < @checked_in < now + max_silence
}

// The mirror was live when the outage began, and hasn't come back yet.
pub fn Status.is_cut_off_by(self, outage: Outage) -> Bool {
  @checked_in <= outage.began
    and (@is_live(outage.began) or (outage.previous is some(began) and @is_live(began)))
}

// The last report named an index. Older data lacks `names_no_index`, so that alone can't tell.
fn Status.named_index(self) -> Bool {
  @published is not none or (@unknown_number is not none and not @names_no_index)
}

// The release is in the last index that the mirror was sent, which it may not have published yet.
pub fn Status.was_sent(self, version: Str) -> Bool { @latest.versions.has(version) }

// Clients can find this release on the mirror now, and still will once it has followed its orders.
pub fn Status.advertises(self, version: Str, now: Moment) -> Bool {
  @is_live(now)
    and @was_sent(version)
    and @published is some(index)
    and now < index.expires
    and index.versions.has(version)
}

// Here and below, `download_size` is the release's. Callers work it out once for all their mirrors.
pub fn Status.can_afford(self, download_size: PositiveFileSize) -> Bool {
  @bandwidth_left >= download_size
}

pub fn Status.serves(self, version: Str, download_size: PositiveFileSize, now: Moment) -> Bool {
  @advertises(version, now) and @can_afford(download_size)
}

pub fn Status.prepares(self, version: Str, download_size: PositiveFileSize, now: Moment) -> Bool {
  @is_working_on(version, now) and @can_afford(download_size)
}

pub fn Status.is_assigned(self, version: Str) -> Bool { @preparing_since.has(version) }

// The mirror has been assigned this release, and isn't stuck.
pub fn Status.is_working_on(self, version: Str, now: Moment) -> Bool {
  @is_live(now) and @preparing_since.get(version) is some(since) and now < since + max_preparation
}

// Older data has no counts, so any file that a mirror then reports is progress.
pub fn Status.best_count(self, version: Str) -> Int { @most_files.get(version) else 0 }

// The mirror was serving the release at its last check-in, or would have been if the newest index
// that it could have hadn't expired, as it does in an outage.
fn Status.was_serving(self, version: Str) -> Bool {
  @was_sent(version)
    and @published is some(index)
    and index.versions.has(version)
    and (@checked_in < index.expires or index.number == @latest.number - 1)
}

data Progress { version: Text, since: Moment, most_files: Int }

// How far the mirror has got, if this check-in assigns it the release. Serving it ends a
// run, so that a repair gets 48 hours and a count of its own.
fn progress_on(release: Release, before: Status?, held: Inventory, now: Moment) -> Progress {
  version = release.version
  count = inventory.intact_count(held, release)
  if before is some(was)
      and was.preparing_since.get(version) is some(since)
      and not was.was_serving(version)
      and count <= was.best_count(version) {
    Progress { version, since, most_files: was.best_count(version) }
  } else {
    Progress { version, since: now, most_files: count }
  }
}

// The mirror was assigned the release, and isn't stuck now that it has these files.
pub fn Status.is_progressing(self, release: Release, held: Inventory, now: Moment) -> Bool {
  @is_assigned(release.version)
    and now < progress_on(release, self, held, now).since + max_preparation
}

pub fn Status.is_dependable(self, now: Moment) -> Bool {
  @is_live(now) and not (@last_stuck is some(at) and now < at + probation)
}

fn Status.is_out_of_time(self, now: Moment) -> Bool {
  @preparing_since.any(
    (version, since) => now >= since + max_preparation and not @was_sent(version)
  )
}

// The disk that releases can have.
pub fn Status.capacity(self) -> Int { @disk_bytes - @clutter }

// `bandwidth_left` already allows for fetching this release.
pub fn Status.has_paid_for(self, version: Str) -> Bool {
  @was_sent(version) or @fetching.has(version)
}

pub fn next_number(status: Status?) -> Int { (status?.latest.number else 0) + 1 }

spec fn IndexSummary.describes(self, index: Index) -> Bool {
  @number == index.number and @expires == index.expires and every version: Text {
    @versions.has(version) == any release in index.releases { release.version == version }
  }
}

// This status holds what the mirror reported at `now`, and what it was told.
pub spec fn Status.records(self, report: Report, given: Orders, now: Moment) -> Bool {
  @checked_in == now
    and @latest.describes(given.publish)
    and @bandwidth_left + given.fetch.sum(fetch => fetch.file.bytes)
      == max(0, report.monthly_bandwidth - report.bandwidth_used)
    and @disk_bytes == report.disk_bytes
    and identical(@downloads, report.downloads)
}

// The mirror is new to this release, was serving it, or has more of its files than at any check-in
// of this run.
spec fn begins_again(before: Status?, report: Report, release: Release) -> Bool {
  was = before else return true
  not was.is_assigned(release.version)
    or was.was_serving(release.version)
    or inventory.intact_count(report.files, release) > was.best_count(release.version)
}

// Just the wanted releases have a time, which moves only when the mirror makes progress.
pub spec fn Status.tracks(
  self,
  wanted: [Release],
  report: Report,
  before: Status?,
  now: Moment,
) -> Bool {
  every version: Text {
    if @preparing_since.get(version) is some(since) {
      any release in wanted {
        release.version == version
          and if begins_again(before, report, release) {
            since == now
          } else {
            before?.preparing_since.get(version) == since
          }
      }
    } else {
      every release in wanted { release.version != version }
    }
  }
}

// This index is on record, and the mirror can't mean another by its number.
spec fn Status.knows(self, index: IndexSummary) -> Bool {
  (identical(index, @latest) or identical(some(index), @published))
    and @unknown_number != index.number
}

// The mirror is taken to serve an index just when it names one that it's known to have been sent.
// Any other number that it names is remembered.
pub spec fn Status.identifies(self, report: Report, before: Status?) -> Bool {
  if @published is some(index) {
    report.may_name(index) and before is some(was) and was.knows(index) and @unknown_number is none
  } else {
    @unknown_number == (report.published else before?.unknown_number)
      and every index: IndexSummary {
        if before is some(was) and was.knows(index) { not report.may_name(index) }
      }
  }
}

// The mirror is new here, names an index that isn't known, or has stopped naming any.
spec fn Status.may_have_missed_index(self, named: Int?, before: Status?) -> Bool {
  was = before else return true
  if named is none { was.named_index() } else { @published is none }
}

// The mirror gives both the number and the expiry of an index that's on record.
pub spec fn confirms_record(report: Report, before: Status?) -> Bool {
  was = before else return false
  report.published_expires is not none
    and (report.may_name(was.latest) or (was.published is some(index) and report.may_name(index)))
}

// Answers a report. `before` is none at a mirror's first check-in, and `outage` is the one that its
// region is coming back from.
pub fn answer(
  before: Status?,
  report: Report,
  assignment: Assignment,
  outage: Outage?,
  now: Moment,
  uptime: Uptime,
) -> (Status, Orders) {
  claim if before is some(was) { result.0.retention.honors(was.retention, now) }
  claim result.0.records(report, result.1, now)
  claim result.0.identifies(report, before)
  claim result.0.tracks(assignment.wanted, report, before, now)

  // If the mirror may have published an index that isn't known, it keeps everything for 25 hours.
  claim if result.0.may_have_missed_index(report.published, before) {
    every version: Text {
      every at: Moment {
        if now <= at < now + 25h { result.0.retention.keeps(version, at) }
      }
    }
  }

  // So it does for the server's first 25 hours, unless it shows that its index is on record.
  claim if uptime < 25h and not confirms_record(report, before) {
    every version: Text {
      every at: Moment {
        if now <= at < now - uptime + 25h { result.0.retention.keeps(version, at) }
      }
    }
  }

  // Otherwise it keeps no more than its indexes need, and no hold lasts any longer.
  claim if before is some(was)
      and not result.0.may_have_missed_index(report.published, before)
      and (uptime >= 25h or confirms_record(report, before)) {
    result.0.retention.adds_only(result.1.publish, was.retention)
  }

  claim every version: Text {
    every at: Moment {
      if at >= now + 25h and result.0.retention.keeps(version, at) {
        (before?.retention else Retention()).keeps(version, at)
      }
    }
  }

  claim result.1.carries_out(assignment, report.resources(), result.0.retention, now)
  claim if assignment.is_consistent() { result.1.spares(result.1.publish) }

  published = if before is some(was) { was.index_named_by(report) } else { none }
  unknown_number = if published is none {
    report.published else before?.unknown_number
  } else {
    none
  }

  // A mirror that was registered again, or whose record came from a backup, may have published
  // indexes that aren't known here.
  has_published = report.published is not none or (before is some(was) and was.named_index())
  var retention = before?.retention else Retention()
  if before is none or (has_published and published is none) { retention.keep_everything(now) }

  // A backup may also agree with the report by chance, and any start may have been on one. That's
  // ruled out by a known index's expiry, since a mirror never goes back to an older index.
  is_confirmed = published is not none and report.published_expires is not none
  if not is_confirmed and uptime < index_lifetime + grace {
    retention.keep_everything(now - uptime)
  }

  mirror = report.resources()
  given = orders.decide(edit retention, report.number, mirror, assignment, now)
  progress = assignment.wanted.map(release => progress_on(release, before, report.files, now))
  disk_used = inventory.bytes_used(report.files)
  status = Status {
    checked_in: now,
    latest: summarize(given.publish),
    published,
    unknown_number,
    names_no_index: report.published is none,
    retention,
    disk_bytes: report.disk_bytes,
    disk_used,
    bandwidth_left: mirror.bandwidth_left - given.fetch.sum(fetch => fetch.file.bytes),
    downloads: report.downloads,
    preparing_since: Map.of(progress, it => (copy it.version, it.since)),
    most_files: Map.of(progress, it => (copy it.version, it.most_files)),
    outage,
    fetching: Set.of(given.fetch.map(fetch => copy fetch.release)),
    clutter: disk_used - usable_bytes(report.files, assignment),
    last_stuck: if before is some(was) and was.is_out_of_time(now) {
      now
    } else {
      before?.last_stuck
    },
  }

  (status, given)
}

// Whichever index a mirror names, it keeps everything for 25 hours once it stops. This goes by the
// two reports alone, so it doesn't depend on what a status remembers.
pub proof fn holds_after_last_index(
  before: Status?,
  reports: (Report, Report),
  assignments: (Assignment, Assignment),
  outages: (Outage?, Outage?),
  times: (Moment, Moment),
  uptimes: (Uptime, Uptime),
) {
  require reports.0.published is not none, reports.1.published is none

  claim every version: Text {
    (naming, _) = answer(before, reports.0, assignments.0, outages.0, times.0, uptimes.0)
    (stopped, _) = answer(naming, reports.1, assignments.1, outages.1, times.1, uptimes.1)
    every at: Moment {
      if times.1 <= at < times.1 + 25h { stopped.retention.keeps(version, at) }
    }
  }
}

// If the latest index never reached the mirror, it's still serving the one that it had before.
fn Status.index_named_by(self, report: Report) -> IndexSummary? {
  if report.published == @unknown_number {
    none
  } else if report.may_name(@latest) {
    @latest
  } else if @published is some(index) and report.may_name(index) {
    @published
  } else {
    none
  }
}

// What's in the releases' folders, apart from any stray files in those of the wanted ones.
fn usable_bytes(held: Inventory, assignment: Assignment) -> Int {
  assignment.wanted.sum(
    release => min(inventory.folder_size(held, release.version), release.size())
  )
    + assignment.postponed.sum(release => inventory.folder_size(held, release.version))
    + assignment.unwanted.sum(version => inventory.folder_size(held, version))
}

fn summarize(index: Index) -> IndexSummary {
  IndexSummary {
    number: index.number,
    expires: index.expires,
    versions: Set.of(index.releases.map(release => copy release.version)),
  }
}
