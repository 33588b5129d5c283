// Which releases a mirror should carry. This is policy, and orders.stet keeps any choice safe.
import ./catalog { Listing, Release }
import ./coverage { Coverage, Member, Region }
import ./handover as handovers { Handover, Launch }
import ./inventory { Inventory, folder_size }
import ./need { Need, Priority, Rest, Standing }
import ./orders { Assignment, Resources, traffic_for }
import ./shortage
import ./status { DownloadCounts }

const launch_period = 24h * 7

// Every mirror has checked in by this long after a launch ends.
const settling_time = 2h

// A region as one of its mirrors finds it. `own` is that mirror as it was at its last check-in, and
// `others` leaves it out.
pub data Neighborhood {
  region: Region,
  name: Text,
  own: Member? = none,
  others: List<Member>,
  volunteer: Text,
  own_downloads: DownloadCounts,
}

// The others in their order, and then this mirror.
pub fn Neighborhood.members(self) -> List<Member> {
  if @own is some(own) { @others + [own] } else { @others }
}

// Orders the releases by how much the region needs them here, then by demand unless they're urgent,
// then newest first. `last_copy` is what `Neighborhood.last_copy` found.
pub fn rank(
  place: Neighborhood,
  mirror: Resources,
  listings: [Listing],
  last_copy: Release?,
  handover: Handover,
  now: Moment,
) -> List<Release> {
  claim result.size == listings.size
  claim every listing in listings { result.has(listing.release) }
  claim every release in result {
    any listing in listings { listing.release == release }
  }

  claim if last_copy is some(favorite)
      and result.has(favorite)
      and mirror.can_serve(favorite)
      and (handover.relief else favorite) == favorite {
    result.first() == favorite
  }

  claim every listing in listings {
    if is_urgent(listing, now) {
      follows_only(
        result,
        listing.release,
        may_precede(listing, mirror, listings, last_copy, handover, now),
      )
    }
  }

  order = place.priorities(mirror, listings, last_copy, handover, now).sorted()
  prove every later, entry in order {
    if is_urgent(listings[entry.1], now) {
      every earlier in order[..later] {
        may_precede(listings[entry.1], mirror, listings, last_copy, handover, now)
          .has(listings[earlier.1].release)
      }
    }
  }

  order.map(((_, at)) => copy listings[at].release)
}

// The release is ranked, and nothing but `rivals` comes before it.
pub spec fn follows_only(ranked: [Release], release: Release, rivals: [Release]) -> Bool {
  any at, found in ranked {
    found == release and every earlier in ranked[..at] { rivals.has(earlier) }
  }
}

// The mirror has the favorite's last copy, or is taking that over.
spec fn comes_first(
  release: Release,
  mirror: Resources,
  last_copy: Release?,
  handover: Handover,
) -> Bool {
  (release == last_copy and mirror.can_serve(release)) or release == handover.relief
}

// Only the favorite's last copy and newer urgent releases may come before an urgent release.
pub spec fn may_precede(
  urgent: Listing,
  mirror: Resources,
  listings: [Listing],
  last_copy: Release?,
  handover: Handover,
  now: Moment,
) -> [Release] {
  listings
    .filter(listing => {
      comes_first(listing.release, mirror, last_copy, handover)
        or (is_urgent(listing, now) and listing.position >= urgent.position)
    })
    .map(listing => listing.release)
}

// Each listing's priority, with its place in the list.
fn Neighborhood.priorities(
  self,
  mirror: Resources,
  listings: [Listing],
  last_copy: Release?,
  handover: Handover,
  now: Moment,
) -> List<(Priority, Int)> {
  claim result.size == listings.size
  claim every at, entry in result {
    listing = listings[at]
    entry.1 == at
      and if comes_first(listing.release, mirror, last_copy, handover) {
        entry.0.0 == Int(Need.only_copy)
      } else if is_urgent(listing, now) {
        entry.0 == (Int(Need.urgent), 0, -listing.position)
      } else {
        entry.0.0 > Int(Need.urgent)
      }
  }

  standings = listings.map(listing => @standing(listing, now))
  rests = standings.map(it => Rest(@cover(it.release, mirror.held, now), @volunteer))

  // When a launch ends, other volunteers may be about to give the release up for one that needs
  // them.
  is_unsettled = rests.any(rest => rest.has_own and rest.volunteers < @region.min_volunteers)
  needs: List<Need> = List.filled_by(standings.size, at => {
    standing = standings[at]
    need = @need(standing, rests[at], mirror, last_copy, handover)
    is_reserve = need is :spare_copy
      and is_unsettled
      and standing.has_just_launched
      and @advertises(standing.release)
    if is_reserve { :reserve } else { need }
  })

  left = shortage.share_out(self, mirror, standings, needs, @favorite(listings, now), handover, now)
  List.filled_by(listings.size, at => (standings[at].priority(left[at]), at))
}

fn Neighborhood.standing(self, listing: Listing, now: Moment) -> Standing {
  Standing {
    release: listing.release,
    position: listing.position,
    is_launching: is_launching(listing, now),
    has_just_launched: not is_launching(listing, now)
      and is_launching(listing, now - settling_time),
    is_urgent: is_urgent(listing, now),
    demand: @demand(listing, now),
  }
}

fn Neighborhood.need(
  self,
  standing: Standing,
  rest: Rest,
  mirror: Resources,
  last_copy: Release?,
  handover: Handover,
) -> Need {
  release = standing.release
  if (release == last_copy and can_advertise(mirror, release)) or release == handover.relief {
    :only_copy
  } else if standing.is_urgent {
    :urgent
  } else if release == last_copy {
    :missing_favorite
  } else if handover.owed.has(release.version) {
    :launch
  } else {
    standing.need(@region, rest)
  }
}

fn can_advertise(mirror: Resources, release: Release) -> Bool {
  inventory.is_complete(mirror.held, release) and release.download_size() <= mirror.bandwidth_left
}

// The region's favorite release, if the mirror can count on no other for it. A new release mustn't
// push the one that people are using out of the region.
pub fn Neighborhood.last_copy(self, listings: [Listing], held: Inventory, now: Moment) -> Release? {
  claim if result is some(favorite) {
    any listing in listings { listing.release == favorite }
  }

  claim if result is some(favorite) and listings.all_distinct(listing => listing.position) {
    (every other in @others { not coverage.serves(other.status, favorite, now) })
      and any listing in listings {
        listing.release == favorite and @is_favorite(listing, listings, now)
      }
  }

  // A mirror that has it leaves it to one that doesn't serve it yet only if it had already given it
  // up, and that one has been sent an index of it.
  claim every listing in listings {
    release = listing.release
    if @is_favorite(listing, listings, now)
        and inventory.is_complete(held, release)
        and every other in @others {
          not coverage.serves(other.status, release, now)
            and not (@has_given_up(release)
              and coverage.is_about_to_serve(other.status, release, now))
        } {
      result == release
    }
  }

  claim every listing in listings {
    if @is_favorite(listing, listings, now) and every other in @others {
      not coverage.serves(other.status, listing.release, now)
        and not coverage.is_expected(other, listing.release, now, 0)
    } {
      result == listing.release
    }
  }

  favorite = try @favorite(listings, now)
  if @cover(favorite, held, now).volunteers.is_empty() { favorite } else { none }
}

pub fn Neighborhood.handover(
  self,
  mirror: Resources,
  listings: [Listing],
  now: Moment,
) -> Handover {
  // Nothing is taken over but a favorite that another mirror advertises, and only for an upcoming
  // release.
  claim if result.relief is some(release) {
    release == @favorite(listings, now)
      and (any listing in listings { listing.stage is :upcoming })
      and (any other in @others { other.status.advertises(release.version, now) })
      and traffic_for(mirror.held, release) + release.download_size() <= mirror.bandwidth_left
  }

  favorite = @favorite(listings, now) else return Handover {}
  handovers.plan(self, mirror, favorite, launches(listings, now), now)
}

fn launches(listings: [Listing], now: Moment) -> List<Launch> {
  listings.filter_map(listing => {
    if not is_launching(listing, now) { return none }
    Launch {
      release: listing.release,
      position: listing.position,
      is_upcoming: listing.stage is :upcoming,
      is_urgent: listing.urgent,
    }
  })
}

fn Neighborhood.favorite(self, listings: [Listing], now: Moment) -> Release? {
  announced = listings.filter(listing => listing.stage is :announced(_))
  announced.max_by(it => (@downloads(it.release.version, now), it.position))?.release
}

// The favorite is the most downloaded announced release, and the newest of any that tie.
spec fn Neighborhood.is_favorite(self, listing: Listing, listings: [Listing], now: Moment) -> Bool {
  listing.stage is :announced(_) and every rival in listings {
    if rival.stage is :announced(_) and rival != listing {
      (@downloads(rival.release.version, now), rival.position)
        < (@downloads(listing.release.version, now), listing.position)
    }
  }
}

// What the mirror may spend on fetches. During a launch, the favorite's last mirror holds back the
// bandwidth for one download of it, without which it would stop advertising it. So does one that is
// taking it over.
pub fn budget(
  take mirror: Resources,
  listings: [Listing],
  last_copy: Release?,
  handover: Handover,
  now: Moment,
) -> Resources {
  require if handover.relief is some(favorite) { favorite.download_size() <= mirror.bandwidth_left }

  claim identical(result.held, (old mirror).held) and result.disk_bytes == (old mirror).disk_bytes
  claim (old mirror).bandwidth_left - result.bandwidth_left
    == if handover.relief is some(favorite) {
      favorite.download_size()
    } else if last_copy is some(favorite)
        and is_another_launching(favorite, listings, now)
        and (old mirror).can_serve(favorite) {
          favorite.download_size()
        } else {
          0
        }

  if handover.relief is some(favorite) {
    mirror.bandwidth_left -= favorite.download_size()
  } else if last_copy is some(favorite)
      and is_another_launching(favorite, listings, now)
      and can_advertise(mirror, favorite) {
    mirror.bandwidth_left -= favorite.download_size()
  }

  mirror
}

pub fn is_another_launching(release: Release, listings: [Listing], now: Moment) -> Bool {
  listings.any(listing => listing.release.version != release.version and is_launching(listing, now))
}

fn Neighborhood.downloads(self, version: Str, now: Moment) -> Int {
  (@own_downloads.get(version) else 0) + @others.sum(other => {
    if other.status.is_live(other.as_of(now)) {
      other.status.downloads.get(version) else 0
    } else {
      0
    }
  })
}

fn is_launching(listing: Listing, now: Moment) -> Bool {
  match listing.stage {
    :upcoming => true
    :announced(at) => now < at + launch_period
    :retired => false
  }
}

// The mark has no effect once the launch is over.
pub fn is_urgent(listing: Listing, now: Moment) -> Bool {
  claim result
    == (listing.urgent
      and (listing.stage is :upcoming or (listing.stage is :announced(at) and now < at + 168h)))

  listing.urgent and is_launching(listing, now)
}

// The two differ at most in the marks of releases that aren't launching.
spec fn differ_in_idle_marks(first: [Listing], second: [Listing], now: Moment) -> Bool {
  first.size == second.size and every at, listing in first {
    second[at] == Listing { ..listing, urgent: second[at].urgent }
      and (second[at].urgent == listing.urgent or not is_launching(listing, now))
  }
}

// Such marks change nothing that `fill_disk` is given.
pub proof fn idle_marks_are_ignored(
  place: Neighborhood,
  mirror: Resources,
  first: List<Listing>,
  second: List<Listing>,
  last_copy: Release?,
  handover: Handover,
  now: Moment,
) {
  require differ_in_idle_marks(first, second, now), first.all_distinct(listing => listing.position)

  claim place.last_copy(first, mirror.held, now) == place.last_copy(second, mirror.held, now)
  claim identical(place.handover(mirror, first, now), place.handover(mirror, second, now))
  claim identical(
    budget(mirror, first, last_copy, handover, now),
    budget(mirror, second, last_copy, handover, now),
  )
  claim rank(place, mirror, first, last_copy, handover, now)
    == rank(place, mirror, second, last_copy, handover, now)

  prove second.all_distinct(listing => listing.position)
  prove every at, listing in first {
    place.is_favorite(listing, first, now) == place.is_favorite(second[at], second, now)
  }

  prove place.priorities(mirror, first, last_copy, handover, now)
    == place.priorities(mirror, second, last_copy, handover, now)
}

// A release has few downloads to show until its launch is over, so the region's estimate stands in.
fn Neighborhood.demand(self, listing: Listing, now: Moment) -> Int {
  downloads = @downloads(listing.release.version, now)
  if is_launching(listing, now) { max(downloads, @region.launch_downloads) } else { downloads }
}

// What the mirror can count on the others for. Counting those that are preparing a release keeps
// every mirror from making room for it at once. But one that's carrying the release mustn't give it
// up for copies that may never come, nor throw away its files for a mirror that's further behind.
pub fn Neighborhood.cover(self, release: Release, held: Inventory, now: Moment) -> Coverage {
  count = inventory.intact_count(held, release)
  if count < release.files.size {
    has_head_start =
      count > 0 and @own is some(own) and own.status.is_progressing(release, held, now)
    coverage.forecast(@others, release, now, min_files: if has_head_start { count } else { 0 })
  } else if @has_given_up(release) {
    coverage.imminent(@others, release, now)
  } else {
    coverage.measure(@others, release, now)
  }
}

// The release was in the last index that the mirror was sent.
fn Neighborhood.advertises(self, release: Release) -> Bool {
  @own is some(own) and own.status.latest.versions.has(release.version)
}

// Older data has indexes but no assignments.
fn Neighborhood.has_given_up(self, release: Release) -> Bool {
  @own is some(own) and not own.status.is_assigned(release.version) and not @advertises(release)
}

// The disk that would be free if the mirror had these releases, and no other known ones.
spec fn room_left(mirror: Resources, known: [Text], wanted: [Release]) -> Int {
  mirror.disk_bytes
    - inventory.bytes_used(mirror.held)
    + known.sum(version => folder_size(mirror.held, version))
    - wanted.sum(release => full_size(mirror, release))
}

spec fn full_size(mirror: Resources, release: Release) -> Int {
  folder_size(mirror.held, release.version)
    + release.files.sum(file => inventory.growth(mirror.held, release.version, file))
}

spec fn traffic(mirror: Resources, releases: [Release]) -> Int {
  releases.sum(release => traffic_for(mirror.held, release))
}

// The mirror has the room and the bandwidth for this release too.
pub spec fn can_add(mirror: Resources, known: [Text], wanted: [Release], release: Release) -> Bool {
  full_size(mirror, release) <= room_left(mirror, known, wanted)
    and traffic(mirror, wanted) + traffic_for(mirror.held, release) <= mirror.bandwidth_left
}

// The release doesn't fit beside the first few that are wanted, each of which is among the
// `rivals`.
pub spec fn is_crowded_out(
  mirror: Resources,
  known: [Text],
  wanted: [Release],
  release: Release,
  rivals: [Release],
) -> Bool {
  any count in 0..=wanted.size {
    not can_add(mirror, known, wanted[..count], release)
      and every taken in wanted[..count] { rivals.has(taken) }
  }
}

pub spec fn takes_in_turn(
  mirror: Resources,
  known: [Text],
  wanted: [Release],
  ranked: [Release],
) -> Bool {
  every at, release in ranked {
    wanted.has(release) or is_crowded_out(mirror, known, wanted, release, ranked[..at])
  }
}

pub proof fn only_rivals_crowd_out(
  mirror: Resources,
  known: [Text],
  wanted: [Release],
  ranked: [Release],
  release: Release,
  rivals: [Release],
) {
  claim if takes_in_turn(mirror, known, wanted, ranked) and follows_only(ranked, release, rivals) {
    wanted.has(release) or is_crowded_out(mirror, known, wanted, release, rivals)
  }
}

// Takes each release in turn if there's still room and bandwidth for it. `known` is the versions
// among the mirror's folders, including retired ones. Any other folder isn't this service's to
// remove.
pub fn fill_disk(mirror: Resources, take ranked: List<Release>, known: [Text]) -> Assignment {
  claim result.is_consistent()
  claim every release in result.wanted + result.postponed { (old ranked).has(release) }
  claim every release in old ranked {
    result.wanted.has(release) or not can_add(mirror, known, result.wanted, release)
  }

  // Nothing takes the place of the first.
  claim if (old ranked).first() is some(first) and can_add(mirror, known, [], first) {
    result.wanted.has(first)
  }

  // A release is passed over only if it doesn't fit beside those that are ranked before it.
  claim takes_in_turn(mirror, known, result.wanted, old ranked)

  // The mirror can afford all that's wanted, so it gives up nothing for a release that can't come.
  claim traffic(mirror, result.wanted) <= mirror.bandwidth_left

  // What it keeps fits once the rest has gone, so it never waits for room that won't come.
  claim (result.wanted + result.postponed).is_empty()
    or room_left(mirror, known, result.wanted + result.postponed) >= 0

  // It gives up a release that it has begun only for lack of room.
  claim every release in old ranked {
    if folder_size(mirror.held, release.version) > 0 {
      (result.wanted + result.postponed).has(release)
        or full_size(mirror, release) > room_left(mirror, known, result.wanted + result.postponed)
    }
  }

  claim every version: Text {
    result.unwanted.has(version) == (known.has(version) and not result.includes(version))
  }

  reclaimable = known.sum(version => folder_size(mirror.held, version))
  var room = mirror.disk_bytes - (inventory.bytes_used(mirror.held) - reclaimable)
  var bandwidth: Int = mirror.bandwidth_left
  var wanted = List<Release>(), unfinished = List<(Release, Int)>()
  for at, release in take ranked {
    invariant room == room_left(mirror, known, wanted) and (wanted.is_empty() or room >= 0)
    invariant bandwidth == mirror.bandwidth_left - traffic(mirror, wanted) and bandwidth >= 0
    invariant if at == 0 {
      wanted.is_empty()
    } else {
      wanted.has((old ranked)[0]) or not can_add(mirror, known, [], (old ranked)[0])
    }

    invariant every done in (old ranked)[..at] {
      wanted.has(done) or not can_add(mirror, known, wanted, done)
    }

    invariant every done in (old ranked)[..at] {
      if folder_size(mirror.held, done.version) > 0 {
        wanted.has(done) or any begun in unfinished { begun.0 == done }
      }
    }

    invariant every taken in wanted { (old ranked)[..at].has(taken) }
    invariant every done in 0..at {
      wanted.has((old ranked)[done])
        or is_crowded_out(mirror, known, wanted, (old ranked)[done], (old ranked)[..done])
    }

    invariant every begun in unfinished {
      (old ranked).has(begun.0) and begun.1 == full_size(mirror, begun.0)
    }

    used = folder_size(mirror.held, release.version)
    space = used + release.files.sum(file => inventory.growth(mirror.held, release.version, file))
    missing = inventory.missing_files(mirror.held, release).sum(file => file.bytes)
    prove (space <= room and missing <= bandwidth)
      or not can_add(mirror, known, wanted[..wanted.size], release)
    if space <= room and missing <= bandwidth {
      room -= space
      bandwidth -= missing
      wanted.push(release)
    } else if used > 0 {
      unfinished.push((release, space))
    }
  }

  // Any room that's left saves the mirror from fetching the same files again next month.
  var postponed = List<Release>()
  for at, (release, space) in unfinished {
    invariant room == room_left(mirror, known, wanted + postponed)
      and ((wanted + postponed).is_empty() or room >= 0)
    invariant every done in unfinished[..at] { postponed.has(done.0) or done.1 > room }

    if space > room { continue }
    room -= space
    postponed.push(release)
  }

  kept = Set.of(wanted.map(it => copy it.version) + postponed.map(it => copy it.version))
  Assignment { wanted, postponed, unwanted: known.filter(version => not kept.has(version)) }
}
