// What a mirror that's checking in can count on the rest of its region for.
import ../catalog { Listing, Release }
import ../coverage { Coverage, Member, Region }
import ../inventory { Inventory }
import ../orders { Resources }
import ../outage { Outage }
import ../readiness
import ../report { DownloadCounts, Report }
import ../state { State }
import ./standing { Standing }

// A region as one of its mirrors finds it. `own` is that mirror as it was at its last check-in, and
// `others` leaves it out. `outage` is the one that the region is coming back from.
pub data Neighborhood {
  region: Region,
  name: Text,
  own: Member? = none,
  others: List<Member>,
  volunteer: Text,
  own_downloads: DownloadCounts,
  outage: Outage? = none,
}

pub fn Neighborhood.new(state: State, name: Str, report: Report, now: Moment) -> Neighborhood {
  mirror = state.mirrors.get(name) else panic("check_caller has found this mirror's key")
  var members = readiness.members(state, mirror.region)
  found = recent_outage(members, now)

  // A new mirror has nothing to carry on with, and may be here because the others have gone.
  if state.statuses.has(name) and found is some(recent) {
    for edit member in members { member.is_cut_off = member.status.is_cut_off_by(recent) }
  }

  Neighborhood {
    region: state.regions.get(mirror.region) else panic("a mirror's region is registered"),
    name,
    own: members.first_where(member => member.name == name),
    others: members.filter(member => member.name != name),
    volunteer: mirror.volunteer,
    own_downloads: report.downloads,
    outage: found,
  }
}

fn recent_outage(members: [Member], now: Moment) -> Outage? {
  // A check-in that's in the future was timed by a wrong clock.
  past = members.filter(member => member.status.checked_in <= now)
  last = try past.max_by(member => member.status.checked_in)
  outage.find(last.status.checked_in, last.status.outage, now)
}

// The others in their order, and then this mirror.
pub fn Neighborhood.members(self) -> List<Member> {
  if @own is some(own) { @others + [own] } else { @others }
}

pub fn Neighborhood.standings(self, listings: [Listing], now: Moment) -> List<Standing> {
  claim result.size == listings.size
  claim every at, listing in listings {
    result[at].describes(listing, now)
      and result[at].downloads == @downloads(listing.release.version, now)
  }

  listings.map(listing => Standing(listing, @region, @downloads(listing.release.version, now), now))
}

fn Neighborhood.downloads(self, version: Str, now: Moment) -> Int {
  (@own_downloads.get(version) else 0) + @others.sum(other => {
    if other.status.is_live(other.as_of(now)) {
      other.status.downloads.get(version) else 0
    } else {
      0
    }
  })
}

// What the mirror can count on the others for. Counting those that are preparing a release keeps
// every mirror from making room for it at once. But one that's carrying the release mustn't give it
// up for copies that may never come, nor throw away its files for a mirror that's further behind.
pub fn Neighborhood.cover(self, release: Release, held: Inventory, now: Moment) -> Coverage {
  claim every other in @others {
    if coverage.serves(other.status, release, now) { result.volunteers.has(other.volunteer) }
  }

  count = inventory.intact_count(held, release)
  if count < release.files.size {
    has_head_start =
      count > 0 and @own is some(own) and own.status.is_progressing(release.version, count, now)
    coverage.forecast(@others, release, now, min_files: if has_head_start { count } else { 0 })
  } else if @has_given_up(release) {
    coverage.imminent(@others, release, now)
  } else {
    coverage.measure(@others, release, now)
  }
}

// The disk that releases can have on the mirror, going by what else it had at its last check-in.
pub fn Neighborhood.capacity(self, mirror: Resources) -> Int {
  mirror.disk_bytes - (@own?.status.reliance.clutter else 0)
}

pub fn Neighborhood.is_assigned(self, version: Str) -> Bool {
  @own is some(own) and own.status.is_assigned(version)
}

pub fn Neighborhood.was_sent(self, version: Str) -> Bool {
  @own is some(own) and own.status.was_sent(version)
}

// Older data has indexes but no assignments.
fn Neighborhood.has_given_up(self, release: Release) -> Bool {
  @own is not none and not @is_assigned(release.version) and not @was_sent(release.version)
}
