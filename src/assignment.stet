// Which releases a mirror should carry. This is policy, and orders.stet keeps any choice safe.
import ./catalog { Listing, Release }
import ./coverage { Coverage, Member, Region }
import ./handover { Handover, Launch }
import ./inventory { Inventory, folder_size }
import ./need { Priority, Standing }
import ./orders { Assignment, Resources, traffic_for }
import ./shortage
import ./status { DownloadCounts }

const launch_period = 24h * 7

// Every mirror has checked in by this long after a launch ends.
const settling_time = 2h

// A region as one of its mirrors finds it. `own` is that mirror as it was at its last check-in, and
// `others` leaves it out.
pub data Neighborhood {
  region: Region,
  name: Text,
  own: Member? = none,
  others: List<Member>,
  volunteer: Text,
  own_downloads: DownloadCounts,
}

// The others in their order, and then this mirror.
pub fn Neighborhood.members(self) -> List<Member> {
  if @own is some(own) { @others + [own] } else { @others }
}

// What a mirror has to do for its region's favorite, so that a new release never pushes out the one
// that people are using. It `is_alone` if it can count on no other mirror for that.
pub data Duty {
  favorite: Release? = none,
  is_alone: Bool = false,
  handover: Handover = Handover {},
}

// This is the favorite, and the mirror can serve its last copy or is taking that over.
pub fn Duty.puts_first(self, release: Release, mirror: Resources) -> Bool {
  claim if release == @favorite and @is_alone and mirror.can_serve(release) { result }
  claim if result {
    release == @favorite and (@handover.takes_over or (@is_alone and mirror.can_serve(release)))
  }

  release == @favorite
    and release.download_size() <= mirror.bandwidth_left
    and (@handover.takes_over or (@is_alone and inventory.is_complete(mirror.held, release)))
}

// Orders the releases by how much the region needs them here, then by demand unless they're urgent,
// then newest first.
pub fn rank(
  place: Neighborhood,
  mirror: Resources,
  listings: [Listing],
  duty: Duty,
  now: Moment,
) -> List<Release> {
  claim result.size == listings.size
  claim every listing in listings { result.has(listing.release) }
  claim every release in result {
    any listing in listings { listing.release == release }
  }

  claim if duty.favorite is some(favorite)
      and result.has(favorite)
      and duty.puts_first(favorite, mirror) {
    result.first() == favorite
  }

  claim every listing in listings {
    if is_urgent(listing, now) {
      follows_only(result, listing.release, may_precede(listing, mirror, listings, duty, now))
    }
  }

  order = shortage.priorities(place, mirror, without_idle_marks(listings, now), duty, now).sorted()
  prove every at in 0..listings.size {
    any entry in order { entry.1 == at }
  }

  prove every later, entry in order {
    if is_urgent(listings[entry.1], now) {
      every earlier in order[..later] {
        may_precede(listings[entry.1], mirror, listings, duty, now).has(listings[earlier.1].release)
      }
    }
  }

  order.map(((_, at)) => copy listings[at].release)
}

// The release is ranked, and nothing but `rivals` comes before it.
pub spec fn follows_only(ranked: [Release], release: Release, rivals: [Release]) -> Bool {
  any at, found in ranked {
    found == release and every earlier in ranked[..at] { rivals.has(earlier) }
  }
}

// Only the favorite's last copy and newer urgent releases may come before an urgent release.
pub spec fn may_precede(
  urgent: Listing,
  mirror: Resources,
  listings: [Listing],
  duty: Duty,
  now: Moment,
) -> [Release] {
  listings
    .filter(listing => {
      duty.puts_first(listing.release, mirror)
        or (is_urgent(listing, now) and listing.position >= urgent.position)
    })
    .map(listing => listing.release)
}

// Clears the marks of the releases that aren't launching, so that no ranking can depend on them.
fn without_idle_marks(listings: [Listing], now: Moment) -> List<Listing> {
  listings.map(listing => Listing { ..listing, urgent: is_urgent(listing, now) })
}

pub fn Neighborhood.standings(self, listings: [Listing], now: Moment) -> List<Standing> {
  listings.map(listing => Standing {
    release: listing.release,
    position: listing.position,
    is_launching: is_launching(listing, now),
    has_just_launched: not is_launching(listing, now)
      and is_launching(listing, now - settling_time),
    is_urgent: is_urgent(listing, now),
    demand: @demand(listing, now),
  })
}

pub fn Neighborhood.duty(self, mirror: Resources, listings: [Listing], now: Moment) -> Duty {
  claim if result.favorite is some(favorite) {
    any listing in listings { listing.release == favorite }
  }

  claim if result.favorite is some(favorite)
      and listings.all_distinct(listing => listing.position) {
    any listing in listings {
      listing.release == favorite and @is_favorite(listing, listings, now)
    }
  }

  claim every listing in listings {
    if @is_favorite(listing, listings, now) { result.favorite == listing.release }
  }

  claim if result.favorite is some(favorite) {
    result.is_alone == @is_alone_with(favorite, mirror.held, now)
  }

  // Nothing is taken over but a favorite that another mirror advertises, and only for an upcoming
  // release.
  claim if result.handover.takes_over {
    result.favorite is some(favorite)
      and (any listing in listings { listing.stage is :upcoming })
      and (any other in @others { other.status.advertises(favorite.version, now) })
      and traffic_for(mirror.held, favorite) + favorite.download_size() <= mirror.bandwidth_left
  }

  favorite = @favorite(listings, now) else return Duty {}
  Duty {
    favorite,
    is_alone: @is_alone_with(favorite, mirror.held, now),
    handover: handover.plan(self, mirror, favorite, launches(listings, now), now),
  }
}

// The mirror can count on no other for this release.
fn Neighborhood.is_alone_with(self, release: Release, held: Inventory, now: Moment) -> Bool {
  claim if result {
    every other in @others { not coverage.serves(other.status, release, now) }
  }

  // A mirror that has it leaves it to one that doesn't serve it yet only if it had already given it
  // up, and that one has been sent an index of it.
  claim if inventory.is_complete(held, release) and not result {
    any other in @others {
      coverage.serves(other.status, release, now)
        or (not @was_sent(release.version)
          and coverage.is_about_to_serve(other.status, release, now))
    }
  }

  claim result
    or inventory.is_complete(held, release)
    or any other in @others { coverage.is_expected(other, release, now, 0) }

  found = @cover(release, held, now).volunteers
  prove every other in @others {
    if coverage.serves(other.status, release, now) { found.has(other.volunteer) }
  }

  found.is_empty()
}

fn launches(listings: [Listing], now: Moment) -> List<Launch> {
  listings.filter_map(listing => {
    if not is_launching(listing, now) { return none }
    Launch {
      release: listing.release,
      position: listing.position,
      is_upcoming: listing.stage is :upcoming,
      is_urgent: listing.urgent,
    }
  })
}

fn Neighborhood.favorite(self, listings: [Listing], now: Moment) -> Release? {
  announced = listings.filter(listing => listing.stage is :announced(_))
  announced.max_by(it => (@downloads(it.release.version, now), it.position))?.release
}

// The favorite is the most downloaded announced release, and the newest of any that tie.
spec fn Neighborhood.is_favorite(self, listing: Listing, listings: [Listing], now: Moment) -> Bool {
  listing.stage is :announced(_) and every rival in listings {
    if rival.stage is :announced(_) and rival != listing {
      (@downloads(rival.release.version, now), rival.position)
        < (@downloads(listing.release.version, now), listing.position)
    }
  }
}

// What the mirror may spend on fetches. During a launch, the favorite's last mirror holds back the
// bandwidth for one download of it, without which it would stop advertising it. So does one that is
// taking it over.
pub fn budget(take mirror: Resources, listings: [Listing], duty: Duty, now: Moment) -> Resources {
  claim identical(result.held, (old mirror).held) and result.disk_bytes == (old mirror).disk_bytes
  claim (old mirror).bandwidth_left - result.bandwidth_left
    == if duty.favorite is some(favorite)
        and is_another_launching(favorite, listings, now)
        and duty.puts_first(favorite, old mirror) {
          favorite.download_size()
        } else {
          0
        }

  if duty.favorite is some(favorite)
      and is_another_launching(favorite, listings, now)
      and duty.puts_first(favorite, mirror) {
    mirror.bandwidth_left -= favorite.download_size()
  }

  mirror
}

pub fn is_another_launching(release: Release, listings: [Listing], now: Moment) -> Bool {
  listings.any(listing => listing.release.version != release.version and is_launching(listing, now))
}

fn Neighborhood.downloads(self, version: Str, now: Moment) -> Int {
  (@own_downloads.get(version) else 0) + @others.sum(other => {
    if other.status.is_live(other.as_of(now)) {
      other.status.downloads.get(version) else 0
    } else {
      0
    }
  })
}

fn is_launching(listing: Listing, now: Moment) -> Bool {
  match listing.stage {
    :upcoming => true
    :announced(at) => now < at + launch_period
    :retired => false
  }
}

// The mark has no effect once the launch is over.
pub fn is_urgent(listing: Listing, now: Moment) -> Bool {
  claim result
    == (listing.urgent
      and (listing.stage is :upcoming or (listing.stage is :announced(at) and now < at + 168h)))

  listing.urgent and is_launching(listing, now)
}

// The two differ at most in the marks of releases that aren't launching.
spec fn differ_in_idle_marks(first: [Listing], second: [Listing], now: Moment) -> Bool {
  first.size == second.size and every at, listing in first {
    second[at] == Listing { ..listing, urgent: second[at].urgent }
      and (second[at].urgent == listing.urgent or not is_launching(listing, now))
  }
}

// Such marks change nothing that `fill_disk` is given.
pub proof fn idle_marks_are_ignored(
  place: Neighborhood,
  mirror: Resources,
  first: List<Listing>,
  second: List<Listing>,
  duty: Duty,
  now: Moment,
) {
  require differ_in_idle_marks(first, second, now), first.all_distinct(listing => listing.position)

  claim identical(place.duty(mirror, first, now), place.duty(mirror, second, now))
  claim identical(budget(mirror, first, duty, now), budget(mirror, second, duty, now))
  claim if rank(place, mirror, first, duty, now) returns ours {
    if rank(place, mirror, second, duty, now) returns theirs { ours == theirs }
  }

  prove every at, listing in first {
    place.is_favorite(listing, first, now) == place.is_favorite(second[at], second, now)
  }

  prove place.favorite(first, now) == place.favorite(second, now)
  prove launches(first, now) == launches(second, now)
  prove without_idle_marks(first, now) == without_idle_marks(second, now)
}

// A release has few downloads to show until its launch is over, so the region's estimate stands in.
fn Neighborhood.demand(self, listing: Listing, now: Moment) -> Int {
  downloads = @downloads(listing.release.version, now)
  if is_launching(listing, now) { max(downloads, @region.launch_downloads) } else { downloads }
}

// What the mirror can count on the others for. Counting those that are preparing a release keeps
// every mirror from making room for it at once. But one that's carrying the release mustn't give it
// up for copies that may never come, nor throw away its files for a mirror that's further behind.
pub fn Neighborhood.cover(self, release: Release, held: Inventory, now: Moment) -> Coverage {
  claim every other in @others {
    if coverage.serves(other.status, release, now) { result.volunteers.has(other.volunteer) }
  }

  count = inventory.intact_count(held, release)
  if count < release.files.size {
    has_head_start =
      count > 0 and @own is some(own) and own.status.is_progressing(release, held, now)
    coverage.forecast(@others, release, now, min_files: if has_head_start { count } else { 0 })
  } else if @has_given_up(release) {
    coverage.imminent(@others, release, now)
  } else {
    coverage.measure(@others, release, now)
  }
}

// The disk that releases can have on the mirror, going by what else it had at its last check-in.
pub fn Neighborhood.capacity(self, mirror: Resources) -> Int {
  mirror.disk_bytes - (@own?.status.clutter else 0)
}

pub fn Neighborhood.is_assigned(self, version: Str) -> Bool {
  @own is some(own) and own.status.is_assigned(version)
}

pub fn Neighborhood.was_sent(self, version: Str) -> Bool {
  @own is some(own) and own.status.was_sent(version)
}

// Older data has indexes but no assignments.
fn Neighborhood.has_given_up(self, release: Release) -> Bool {
  @own is not none and not @is_assigned(release.version) and not @was_sent(release.version)
}

// The disk that would be free if the mirror had these releases, and no other known ones.
spec fn room_left(mirror: Resources, known: [Text], wanted: [Release]) -> Int {
  mirror.disk_bytes
    - inventory.bytes_used(mirror.held)
    + known.sum(version => folder_size(mirror.held, version))
    - wanted.sum(release => full_size(mirror, release))
}

spec fn full_size(mirror: Resources, release: Release) -> Int {
  folder_size(mirror.held, release.version)
    + release.files.sum(file => inventory.growth(mirror.held, release.version, file))
}

spec fn traffic(mirror: Resources, releases: [Release]) -> Int {
  releases.sum(release => traffic_for(mirror.held, release))
}

// The mirror has the room and the bandwidth for this release too.
pub spec fn can_add(mirror: Resources, known: [Text], wanted: [Release], release: Release) -> Bool {
  full_size(mirror, release) <= room_left(mirror, known, wanted)
    and traffic(mirror, wanted) + traffic_for(mirror.held, release) <= mirror.bandwidth_left
}

// The release doesn't fit beside the first few that are wanted, each of which is among the
// `rivals`.
pub spec fn is_crowded_out(
  mirror: Resources,
  known: [Text],
  wanted: [Release],
  release: Release,
  rivals: [Release],
) -> Bool {
  any count in 0..=wanted.size {
    not can_add(mirror, known, wanted[..count], release)
      and every taken in wanted[..count] { rivals.has(taken) }
  }
}

pub spec fn takes_in_turn(
  mirror: Resources,
  known: [Text],
  wanted: [Release],
  ranked: [Release],
) -> Bool {
  every at, release in ranked {
    wanted.has(release) or is_crowded_out(mirror, known, wanted, release, ranked[..at])
  }
}

pub proof fn only_rivals_crowd_out(
  mirror: Resources,
  known: [Text],
  wanted: [Release],
  ranked: [Release],
  release: Release,
  rivals: [Release],
) {
  claim if takes_in_turn(mirror, known, wanted, ranked) and follows_only(ranked, release, rivals) {
    wanted.has(release) or is_crowded_out(mirror, known, wanted, release, rivals)
  }
}

// Takes each release in turn if there's still room and bandwidth for it. `known` is the versions
// among the mirror's folders, including retired ones. Any other folder isn't this service's to
// remove.
pub fn fill_disk(mirror: Resources, take ranked: List<Release>, known: [Text]) -> Assignment {
  claim result.is_consistent()
  claim every release in result.wanted + result.postponed { (old ranked).has(release) }
  claim every release in old ranked {
    result.wanted.has(release) or not can_add(mirror, known, result.wanted, release)
  }

  // Nothing takes the place of the first.
  claim if (old ranked).first() is some(first) and can_add(mirror, known, [], first) {
    result.wanted.has(first)
  }

  // A release is passed over only if it doesn't fit beside those that are ranked before it.
  claim takes_in_turn(mirror, known, result.wanted, old ranked)

  // The mirror can afford all that's wanted, so it gives up nothing for a release that can't come.
  claim traffic(mirror, result.wanted) <= mirror.bandwidth_left

  // What it keeps fits once the rest has gone, so it never waits for room that won't come.
  claim (result.wanted + result.postponed).is_empty()
    or room_left(mirror, known, result.wanted + result.postponed) >= 0

  // It gives up a release that it has begun only for lack of room.
  claim every release in old ranked {
    if folder_size(mirror.held, release.version) > 0 {
      (result.wanted + result.postponed).has(release)
        or full_size(mirror, release) > room_left(mirror, known, result.wanted + result.postponed)
    }
  }

  claim every version: Text {
    result.unwanted.has(version) == (known.has(version) and not result.includes(version))
  }

  reclaimable = known.sum(version => folder_size(mirror.held, version))
  var room = mirror.disk_bytes - (inventory.bytes_used(mirror.held) - reclaimable)
  var bandwidth: Int = mirror.bandwidth_left
  var wanted = List<Release>(), unfinished = List<(Release, Int)>()
  for at, release in take ranked {
    invariant room == room_left(mirror, known, wanted) and (wanted.is_empty() or room >= 0)
    invariant bandwidth == mirror.bandwidth_left - traffic(mirror, wanted) and bandwidth >= 0
    invariant if at == 0 {
      wanted.is_empty()
    } else {
      wanted.has((old ranked)[0]) or not can_add(mirror, known, [], (old ranked)[0])
    }

    invariant every done in (old ranked)[..at] {
      wanted.has(done) or not can_add(mirror, known, wanted, done)
    }

    invariant every done in (old ranked)[..at] {
      if folder_size(mirror.held, done.version) > 0 {
        wanted.has(done) or any begun in unfinished { begun.0 == done }
      }
    }

    invariant every taken in wanted { (old ranked)[..at].has(taken) }
    invariant every done in 0..at {
      wanted.has((old ranked)[done])
        or is_crowded_out(mirror, known, wanted, (old ranked)[done], (old ranked)[..done])
    }

    invariant every begun in unfinished {
      (old ranked).has(begun.0) and begun.1 == full_size(mirror, begun.0)
    }

    used = folder_size(mirror.held, release.version)
    space = used + release.files.sum(file => inventory.growth(mirror.held, release.version, file))
    missing = inventory.missing_files(mirror.held, release).sum(file => file.bytes)
    prove (space <= room and missing <= bandwidth)
      or not can_add(mirror, known, wanted[..wanted.size], release)
    if space <= room and missing <= bandwidth {
      room -= space
      bandwidth -= missing
      wanted.push(release)
    } else if used > 0 {
      unfinished.push((release, space))
    }
  }

  // Any room that's left saves the mirror from fetching the same files again next month.
  var postponed = List<Release>()
  for at, (release, space) in unfinished {
    invariant room == room_left(mirror, known, wanted + postponed)
      and ((wanted + postponed).is_empty() or room >= 0)
    invariant every done in unfinished[..at] { postponed.has(done.0) or done.1 > room }

    if space > room { continue }
    room -= space
    postponed.push(release)
  }

  kept = Set.of(wanted.map(it => copy it.version) + postponed.map(it => copy it.version))
  Assignment { wanted, postponed, unwanted: known.filter(version => not kept.has(version)) }
}
