// Which index a mirror is publishing. Numbers go back when a backup is restored or a mirror is
// registered again, so the one that it names may not be on record, or may have a new one's number.
import ../report { Report }
import ../retention { Index, Retention, grace, index_lifetime }
import ../startup { Uptime }

pub data IndexSummary { number: Int, expires: Moment, versions: Set<Text> }

fn may_name(report: Report, index: IndexSummary) -> Bool {
  claim result
    == (report.published == index.number
      and (report.published_expires is none or report.published_expires == index.expires))

  report.published == index.number
    and (report.published_expires else index.expires) == index.expires
}

pub data Indexes {
  // The last one that the mirror was sent.
  latest: IndexSummary,
  // The one that it said it was publishing, if that's on record.
  published: IndexSummary?,
  // The number that it gave if not. That's remembered even after it stops naming any index.
  unknown_number: Int? = none,
  // Its last report named none.
  names_no_index: Bool = false,
}

// What's known once the mirror has made this report, and been sent this index in reply.
pub fn Indexes.new(before: Indexes?, report: Report, sent: Index) -> Indexes {
  published = before?.named_by(report)
  Indexes {
    latest: summarize(sent),
    published: copy published,
    unknown_number: if published is none {
      report.published else before?.unknown_number
    } else {
      none
    },
    names_no_index: report.published is none,
  }
}

fn summarize(index: Index) -> IndexSummary {
  IndexSummary {
    number: index.number,
    expires: index.expires,
    versions: Set.of(index.releases.map(release => copy release.version)),
  }
}

// If the latest index never reached the mirror, it's still publishing the one that it had before.
fn Indexes.named_by(self, report: Report) -> read IndexSummary? {
  if report.published == @unknown_number {
    none
  } else if may_name(report, @latest) {
    @latest
  } else if @published is some(index) and may_name(report, index) {
    index
  } else {
    none
  }
}

// The last report named an index. Older data lacks `names_no_index`, so that alone can't tell.
fn Indexes.named_index(self) -> Bool {
  @published is not none or (@unknown_number is not none and not @names_no_index)
}

// Keeps all of the mirror's files, if it may have published indexes that aren't on record.
pub fn allow_for_unknown(
  edit retention: Retention,
  before: Indexes?,
  report: Report,
  now: Moment,
  uptime: Uptime,
) {
  // It may have been registered again, or its record may have come from a backup.
  is_known = before?.named_by(report) is not none
  has_published = report.published is not none or (before is some(was) and was.named_index())
  if before is none or (has_published and not is_known) { retention.keep_everything(now) }

  // A backup may also agree with the report by chance, and any start may have been on one. That's
  // ruled out by a known index's expiry, since a mirror never goes back to an older index.
  is_confirmed = is_known and report.published_expires is not none
  if not is_confirmed and uptime < index_lifetime + grace {
    retention.keep_everything(now - uptime)
  }
}

pub spec fn IndexSummary.describes(self, index: Index) -> Bool {
  @number == index.number and @expires == index.expires and every version: Text {
    @versions.has(version) == any release in index.releases { release.version == version }
  }
}

// This index is on record, and the mirror can't mean another by its number.
spec fn Indexes.knows(self, index: IndexSummary) -> Bool {
  (identical(index, @latest) or identical(some(index), @published))
    and @unknown_number != index.number
}

// The mirror is taken to serve an index just when it names one that it's known to have been sent.
// Any other number that it names is remembered.
pub spec fn Indexes.identifies(self, report: Report, before: Indexes?) -> Bool {
  if @published is some(index) {
    may_name(report, index) and before is some(was) and was.knows(index) and @unknown_number is none
  } else {
    @unknown_number == (report.published else before?.unknown_number)
      and every index: IndexSummary {
        if before is some(was) and was.knows(index) { not may_name(report, index) }
      }
  }
}

// The mirror is new here, names an index that isn't known, or has stopped naming any.
pub spec fn Indexes.may_have_missed_index(self, named: Int?, before: Indexes?) -> Bool {
  was = before else return true
  if named is none { was.named_index() } else { @published is none }
}

// The mirror gives both the number and the expiry of an index that's on record.
pub spec fn confirms_record(report: Report, before: Indexes?) -> Bool {
  was = before else return false
  report.published_expires is not none
    and (may_name(report, was.latest) or (was.published is some(index) and may_name(report, index)))
}
