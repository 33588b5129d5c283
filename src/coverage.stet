// How well a region's mirrors serve a release.
import ./catalog { PositiveFileSize, Release }
import ./status { Status }
import ./values { Downloads }

pub type VolunteerCount = Int where 1 <= it <= 1_000

// What a region needs before a release may be announced.
pub data Region { min_volunteers: VolunteerCount, launch_downloads: Downloads }

// One of a region's mirrors, which has checked in. It's cut off if its silence is put down to an
// outage.
pub data Member { name: Text, volunteer: Text, status: Frozen<Status>, is_cut_off: Bool = false }

// In assigning releases, a mirror that's cut off is taken to be as it was at its last check-in.
pub fn Member.as_of(self, now: Moment) -> Moment {
  if @is_cut_off { min(@status.checked_in, now) } else { now }
}

// The volunteers who serve a release, on how many mirrors, and how many downloads of it those can
// still afford.
pub data Coverage { volunteers: Set<Text> = Set(), mirrors: Int = 0, downloads: Int = 0 }

// A mirror serves a release if it has been heard from in the last six hours, the release is in the
// unexpired index that it published and in the one that it was just sent, and it can afford a
// download.
pub spec fn serves(status: Status, release: Release, now: Moment) -> Bool {
  now - 6h < status.checked_in < now + 6h
    and status.indexes.published is some(index)
    and now < index.expires
    and index.versions.has(release.version)
    and status.indexes.latest.versions.has(release.version)
    and status.bandwidth_left >= release.download_size()
}

pub fn measure(members: [Member], release: Release, now: Moment) -> Coverage {
  claim every volunteer: Text {
    result.volunteers.has(volunteer) == any member in members {
      member.volunteer == volunteer and serves(member.status, release, now)
    }
  }

  claim result.downloads == members.sum(member => {
    if serves(member.status, release, now) {
      member.status.bandwidth_left / release.download_size()
    } else {
      0
    }
  })

  add_up(members, release, (member, size) => member.status.serves(release.version, size, now))
}

// A mirror is preparing a release if it has been heard from in the last six hours, was assigned
// the release or made progress on it less than 48 hours ago, and can afford a download.
pub spec fn prepares(status: Status, release: Release, now: Moment) -> Bool {
  now - 6h < status.checked_in < now + 6h
    and status.assigned.get(release.version) is some(run)
    and now < run.since + 48h
    and status.bandwidth_left >= release.download_size()
}

pub spec fn is_expected(member: Member, release: Release, now: Moment, min_files: Int) -> Bool {
  at = member.as_of(now)
  serves(member.status, release, at)
    or (prepares(member.status, release, at)
      and (min_files == 0 or member.status.best_count(release.version) >= min_files))
}

// The coverage if those who are preparing the release served it too. Nobody can download it from
// them yet, so this is only for assigning releases, and never for readiness. One that has fewer
// than `min_files` of its files is left out.
pub fn forecast(members: [Member], release: Release, now: Moment, min_files: Int = 0) -> Coverage {
  claim every volunteer: Text {
    result.volunteers.has(volunteer) == any member in members {
      member.volunteer == volunteer and is_expected(member, release, now, min_files)
    }
  }

  claim result.downloads == members.sum(member => {
    if is_expected(member, release, now, min_files) {
      member.status.bandwidth_left / release.download_size()
    } else {
      0
    }
  })

  add_up(members, release, (member, size) => {
    at = member.as_of(now)
    member.status.serves(release.version, size, at)
      or (member.status.prepares(release.version, size, at)
        and (min_files == 0 or member.status.best_count(release.version) >= min_files))
  })
}

// The mirror has been sent an index of the release, and isn't yet overdue in publishing it.
pub spec fn is_about_to_serve(status: Status, release: Release, now: Moment) -> Bool {
  prepares(status, release, now) and status.indexes.latest.versions.has(release.version)
}

// The coverage once the mirrors have published the indexes that they were sent.
pub fn imminent(members: [Member], release: Release, now: Moment) -> Coverage {
  claim every volunteer: Text {
    result.volunteers.has(volunteer) == any member in members {
      member.volunteer == volunteer
        and (serves(member.status, release, now) or is_about_to_serve(member.status, release, now))
    }
  }

  add_up(members, release, (member, size) => {
    member.status.serves(release.version, size, now)
      or (member.status.prepares(release.version, size, now)
        and member.status.was_sent(release.version))
  })
}

// `counts` is given the release's download size.
fn add_up(
  members: [Member],
  release: Release,
  counts: fn(Member, PositiveFileSize) -> Bool,
) -> Coverage {
  size = release.download_size()
  var coverage = Coverage {}
  for member in members {
    if counts(member, size) {
      coverage.volunteers.add(member.volunteer)
      coverage.mirrors += 1
      coverage.downloads += member.status.bandwidth_left / size
    }
  }

  coverage
}

pub fn Region.has_enough(self, volunteers: Int, downloads: Int) -> Bool {
  volunteers >= @min_volunteers and downloads >= @launch_downloads
}

pub fn Region.is_covered_by(self, coverage: Coverage) -> Bool {
  // Losing any one volunteer leaves another, in a region that asks for two or more.
  claim if result and @min_volunteers >= 2 {
    every lost: Text {
      any other in coverage.volunteers { other != lost }
    }
  }

  @has_enough(coverage.volunteers.size, coverage.downloads)
}
