// What's remembered of a mirror from one check-in to the next. `answer` makes each new status.
import server/store
import ./catalog { PositiveFileSize, Release }
import ./inventory
import ./orders { Assignment, Orders }
import ./outage { Outage }
import ./report { DownloadCounts, Report }
import ./retention { Retention }
import ./startup { Uptime }
import ./status/indexes { Indexes, allow_for_unknown, confirms_record }
import ./status/progress { Progress }
import ./status/reliance { Reliance }
import ./status/version_1 { StatusV1 }
import ./values { Allowance }

pub data Status {
  checked_in: Moment,
  indexes: Indexes,
  retention: Retention,
  disk_bytes: Allowance,
  disk_used: Int,
  // What remains once the mirror has fetched what it was told to.
  bandwidth_left: Allowance,
  downloads: DownloadCounts,
  // Each version that it was last assigned, even if it already has all the files.
  assigned: Map<Text, Progress> = Map(),
  reliance: Reliance = Reliance {},
  // The one that its region was coming back from when it checked in.
  outage: Outage? = none,
}

pub Status is store.Row {
  version = 2

  fn upgrade(take saved: StatusV1) -> Status {
    Status {
      checked_in: saved.checked_in,
      indexes: saved.indexes(),
      retention: saved.retention,
      disk_bytes: saved.disk_bytes,
      disk_used: saved.disk_used,
      bandwidth_left: saved.bandwidth_left,
      downloads: saved.downloads,
      assigned: saved.assigned(),
      reliance: saved.reliance(),
      outage: saved.outage,
    }
  }
}

const max_silence = 6h

// A check-in that's far in the future was timed by a wrong clock, so it doesn't count either.
pub fn Status.is_live(self, now: Moment) -> Bool {
  now - max_silence < @checked_in < now + max_silence
}

// The mirror was live when the outage began, and hasn't come back yet.
pub fn Status.is_cut_off_by(self, outage: Outage) -> Bool {
  @checked_in <= outage.began
    and (@is_live(outage.began) or (outage.previous is some(began) and @is_live(began)))
}

// The release is in the last index that the mirror was sent, which it may not have published yet.
pub fn Status.was_sent(self, version: Str) -> Bool { @indexes.latest.versions.has(version) }

// Clients can find this release on the mirror now, and still will once it has followed its orders.
pub fn Status.advertises(self, version: Str, now: Moment) -> Bool {
  @is_live(now)
    and @was_sent(version)
    and @indexes.published is some(index)
    and now < index.expires
    and index.versions.has(version)
}

// Here and below, `download_size` is the release's. Callers work it out once for all their mirrors.
fn Status.can_afford(self, download_size: PositiveFileSize) -> Bool {
  @bandwidth_left >= download_size
}

pub fn Status.serves(self, version: Str, download_size: PositiveFileSize, now: Moment) -> Bool {
  @advertises(version, now) and @can_afford(download_size)
}

pub fn Status.prepares(self, version: Str, download_size: PositiveFileSize, now: Moment) -> Bool {
  @is_working_on(version, now) and @can_afford(download_size)
}

pub fn Status.is_assigned(self, version: Str) -> Bool { @assigned.has(version) }

// The mirror has been assigned this release, and isn't stuck.
pub fn Status.is_working_on(self, version: Str, now: Moment) -> Bool {
  @is_live(now) and @assigned.get(version) is some(run) and not run.is_out_of_time(now)
}

pub fn Status.best_count(self, version: Str) -> Int { @assigned.get(version)?.most_files else 0 }

// The mirror was serving the release at its last check-in, or would have been if the newest index
// that it could have hadn't expired, as it does in an outage.
fn Status.was_serving(self, version: Str) -> Bool {
  @was_sent(version)
    and @indexes.published is some(index)
    and index.versions.has(version)
    and (@checked_in < index.expires or index.number == @indexes.latest.number - 1)
}

// The run that the next check-in would carry on. Serving a release ends one, so that a repair gets
// 48 hours and a count of its own.
fn Status.run_for(self, version: Str) -> Progress? {
  run = try @assigned.get(version)
  if @was_serving(version) { none } else { run }
}

// The mirror was assigned the release, and isn't stuck now that it has this many of its files.
pub fn Status.is_progressing(self, version: Str, intact_files: Int, now: Moment) -> Bool {
  @is_assigned(version) and not Progress(@run_for(version), intact_files, now).is_out_of_time(now)
}

fn Status.is_stuck(self, now: Moment) -> Bool {
  @assigned.any((version, run) => run.is_out_of_time(now) and not @was_sent(version))
}

pub fn Status.is_dependable(self, now: Moment) -> Bool {
  @is_live(now) and not @reliance.is_on_probation(now)
}

// The disk that releases can have.
pub fn Status.capacity(self) -> Int { @disk_bytes - @reliance.clutter }

// `bandwidth_left` already allows for fetching this release.
pub fn Status.has_paid_for(self, version: Str) -> Bool {
  @was_sent(version) or @reliance.fetching.has(version)
}

pub fn next_number(status: Status?) -> Int { (status?.indexes.latest.number else 0) + 1 }

// This status holds what the mirror reported at `now`, and what it was told.
pub spec fn Status.records(self, report: Report, given: Orders, now: Moment) -> Bool {
  @checked_in == now
    and @indexes.latest.describes(given.publish)
    and @bandwidth_left + given.fetch.sum(fetch => fetch.file.bytes)
      == max(0, report.monthly_bandwidth - report.bandwidth_used)
    and @disk_bytes == report.disk_bytes
    and identical(@downloads, report.downloads)
}

// The mirror is new to this release, was serving it, or has more of its files than at any check-in
// of this run.
spec fn begins_again(before: Status?, report: Report, release: Release) -> Bool {
  was = before else return true
  not was.is_assigned(release.version)
    or was.was_serving(release.version)
    or inventory.intact_count(report.files, release) > was.best_count(release.version)
}

// Just the wanted releases have a time, which moves only when the mirror makes progress.
pub spec fn Status.tracks(
  self,
  wanted: [Release],
  report: Report,
  before: Status?,
  now: Moment,
) -> Bool {
  every version: Text {
    if @assigned.get(version) is some(found) {
      any release in wanted {
        release.version == version
          and if begins_again(before, report, release) {
            found.since == now
          } else {
            before?.assigned.get(version)?.since == found.since
          }
      }
    } else {
      every release in wanted { release.version != version }
    }
  }
}

// Answers a report. `before` is none at a mirror's first check-in, and `outage` is the one that its
// region is coming back from.
pub fn answer(
  before: Status?,
  report: Report,
  assignment: Assignment,
  outage: Outage?,
  now: Moment,
  uptime: Uptime,
) -> (Status, Orders) {
  claim if before is some(was) { result.0.retention.honors(was.retention, now) }
  claim result.0.records(report, result.1, now)
  claim result.0.indexes.identifies(report, before?.indexes)
  claim result.0.tracks(assignment.wanted, report, before, now)

  // If the mirror may have published an index that isn't known, it keeps everything for 25 hours.
  claim if result.0.indexes.may_have_missed_index(report.published, before?.indexes) {
    every version: Text {
      every at: Moment {
        if now <= at < now + 25h { result.0.retention.keeps(version, at) }
      }
    }
  }

  // So it does for the server's first 25 hours, unless it shows that its index is on record.
  claim if uptime < 25h and not confirms_record(report, before?.indexes) {
    every version: Text {
      every at: Moment {
        if now <= at < now - uptime + 25h { result.0.retention.keeps(version, at) }
      }
    }
  }

  // Otherwise it keeps no more than its indexes need, and no hold lasts any longer.
  claim if before is some(was)
      and not result.0.indexes.may_have_missed_index(report.published, before?.indexes)
      and (uptime >= 25h or confirms_record(report, before?.indexes)) {
    result.0.retention.adds_only(result.1.publish, was.retention)
  }

  claim every version: Text {
    every at: Moment {
      if at >= now + 25h and result.0.retention.keeps(version, at) {
        (before?.retention else Retention()).keeps(version, at)
      }
    }
  }

  claim result.1.carries_out(assignment, report.resources(), result.0.retention, now)
  claim if assignment.is_consistent() { result.1.spares(result.1.publish) }

  known = before?.indexes
  var retention = before?.retention else Retention()
  allow_for_unknown(edit retention, known, report, now, uptime)

  mirror = report.resources()
  given = orders.decide(edit retention, report.number, mirror, assignment, now)
  assigned: Map<Text, Progress> = Map.of(assignment.wanted, release => {
    intact_files = inventory.intact_count(report.files, release)
    (copy release.version, Progress(before?.run_for(release.version), intact_files, now))
  })

  disk_used = inventory.bytes_used(report.files)
  last_stuck = if before is some(was) and was.is_stuck(now) {
    now
  } else {
    before?.reliance.last_stuck
  }

  status = Status {
    checked_in: now,
    indexes: Indexes(known, report, given.publish),
    retention,
    disk_bytes: report.disk_bytes,
    disk_used,
    bandwidth_left: mirror.bandwidth_left - given.fetch.sum(fetch => fetch.file.bytes),
    downloads: report.downloads,
    assigned,
    reliance: Reliance(report.files, disk_used, assignment, given, last_stuck),
    outage,
  }

  (status, given)
}

// Whichever index a mirror names, it keeps everything for 25 hours once it stops. This goes by the
// two reports alone, so it doesn't depend on what a status remembers.
pub proof fn holds_after_last_index(
  before: Status?,
  reports: (Report, Report),
  assignments: (Assignment, Assignment),
  outages: (Outage?, Outage?),
  times: (Moment, Moment),
  uptimes: (Uptime, Uptime),
) {
  require reports.0.published is not none, reports.1.published is none

  claim every version: Text {
    (naming, _) = answer(before, reports.0, assignments.0, outages.0, times.0, uptimes.0)
    (stopped, _) = answer(naming, reports.1, assignments.1, outages.1, times.1, uptimes.1)
    every at: Moment {
      if times.1 <= at < times.1 + 25h { stopped.retention.keeps(version, at) }
    }
  }
}
