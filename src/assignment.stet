// Which releases a mirror should carry. This is policy, and orders.stet keeps any choice safe.
import ./assignment/disk { follows_only }
import ./assignment/handover { Handover, Launch }
import ./assignment/neighborhood { Neighborhood }
import ./assignment/shortage
import ./catalog { Listing, Release }
import ./coverage
import ./inventory { Inventory }
import ./orders { Resources, traffic_for }

// What a mirror has to do for its region's favorite, so that a new release never pushes out the one
// that people are using. It `is_alone` if it can count on no other mirror for that.
pub data Duty {
  favorite: Release? = none,
  is_alone: Bool = false,
  handover: Handover = Handover {},
}

// This is the favorite, and the mirror can serve its last copy or is taking that over.
pub fn Duty.puts_first(self, release: Release, mirror: Resources) -> Bool {
  claim if release == @favorite and @is_alone and mirror.can_serve(release) { result }
  claim if result {
    release == @favorite and (@handover.takes_over or (@is_alone and mirror.can_serve(release)))
  }

  release == @favorite
    and release.download_size() <= mirror.bandwidth_left
    and (@handover.takes_over or (@is_alone and inventory.is_complete(mirror.held, release)))
}

// Orders the releases by how much the region needs them here, then by demand unless they're urgent,
// then newest first.
pub fn rank(
  place: Neighborhood,
  mirror: Resources,
  listings: [Listing],
  duty: Duty,
  now: Moment,
) -> List<Release> {
  claim result.size == listings.size
  claim every listing in listings { result.has(listing.release) }
  claim every release in result {
    any listing in listings { listing.release == release }
  }

  claim if duty.favorite is some(favorite)
      and result.has(favorite)
      and duty.puts_first(favorite, mirror) {
    result.first() == favorite
  }

  claim every listing in listings {
    if listing.is_urgent(now) {
      follows_only(result, listing.release, may_precede(listing, mirror, listings, duty, now))
    }
  }

  order = shortage.priorities(place, mirror, without_idle_marks(listings, now), duty, now).sorted()
  prove every at in 0..listings.size {
    any entry in order { entry.1 == at }
  }

  prove every later, entry in order {
    if listings[entry.1].is_urgent(now) {
      every earlier in order[..later] {
        may_precede(listings[entry.1], mirror, listings, duty, now).has(listings[earlier.1].release)
      }
    }
  }

  order.map(((_, at)) => copy listings[at].release)
}

// Only the favorite's last copy and newer urgent releases may come before an urgent release.
pub spec fn may_precede(
  urgent: Listing,
  mirror: Resources,
  listings: [Listing],
  duty: Duty,
  now: Moment,
) -> [Release] {
  listings
    .filter(listing => {
      duty.puts_first(listing.release, mirror)
        or (listing.is_urgent(now) and listing.position >= urgent.position)
    })
    .map(listing => listing.release)
}

// Clears the marks of the releases that aren't launching, so that no ranking can depend on them.
fn without_idle_marks(listings: [Listing], now: Moment) -> List<Listing> {
  listings.map(listing => Listing { ..listing, urgent: listing.is_urgent(now) })
}

pub fn Duty.new(place: Neighborhood, mirror: Resources, listings: [Listing], now: Moment) -> Duty {
  claim if result.favorite is some(favorite) {
    any listing in listings { listing.release == favorite }
  }

  claim if result.favorite is some(favorite)
      and listings.all_distinct(listing => listing.position) {
    any listing in listings {
      listing.release == favorite and is_favorite(place, listing, listings, now)
    }
  }

  claim every listing in listings {
    if is_favorite(place, listing, listings, now) { result.favorite == listing.release }
  }

  claim if result.favorite is some(favorite) {
    result.is_alone == is_alone_with(place, favorite, mirror.held, now)
  }

  // Nothing is taken over but a favorite that another mirror advertises, and only for an upcoming
  // release.
  claim if result.handover.takes_over {
    result.favorite is some(favorite)
      and (any listing in listings { listing.stage is :upcoming })
      and (any other in place.others { other.status.advertises(favorite.version, now) })
      and traffic_for(mirror.held, favorite) + favorite.download_size() <= mirror.bandwidth_left
  }

  favorite = find_favorite(place, listings, now) else return Duty {}
  Duty {
    favorite,
    is_alone: is_alone_with(place, favorite, mirror.held, now),
    handover: handover.plan(place, mirror, favorite, launches(listings, now), now),
  }
}

// The mirror can count on no other for this release.
fn is_alone_with(place: Neighborhood, release: Release, held: Inventory, now: Moment) -> Bool {
  claim if result {
    every other in place.others { not coverage.serves(other.status, release, now) }
  }

  // A mirror that has it leaves it to one that doesn't serve it yet only if it had already given it
  // up, and that one has been sent an index of it.
  claim if inventory.is_complete(held, release) and not result {
    any other in place.others {
      coverage.serves(other.status, release, now)
        or (not place.was_sent(release.version)
          and coverage.is_about_to_serve(other.status, release, now))
    }
  }

  claim result
    or inventory.is_complete(held, release)
    or any other in place.others { coverage.is_expected(other, release, now, 0) }

  found = place.cover(release, held, now).volunteers
  prove every other in place.others {
    if coverage.serves(other.status, release, now) { found.has(other.volunteer) }
  }

  found.is_empty()
}

fn launches(listings: [Listing], now: Moment) -> List<Launch> {
  listings.filter_map(listing => {
    if not listing.is_launching(now) { return none }
    Launch {
      release: listing.release,
      position: listing.position,
      is_upcoming: listing.stage is :upcoming,
      is_urgent: listing.urgent,
    }
  })
}

fn find_favorite(place: Neighborhood, listings: [Listing], now: Moment) -> Release? {
  announced = listings.filter(listing => listing.stage is :announced(_))
  announced.max_by(it => (place.downloads(it.release.version, now), it.position))?.release
}

// The favorite is the most downloaded announced release, and the newest of any that tie.
spec fn is_favorite(
  place: Neighborhood,
  listing: Listing,
  listings: [Listing],
  now: Moment,
) -> Bool {
  listing.stage is :announced(_) and every rival in listings {
    if rival.stage is :announced(_) and rival != listing {
      (place.downloads(rival.release.version, now), rival.position)
        < (place.downloads(listing.release.version, now), listing.position)
    }
  }
}

// What the mirror may spend on fetches. During a launch, the favorite's last mirror holds back the
// bandwidth for one download of it, without which it would stop advertising it. So does one that is
// taking it over.
pub fn budget(take mirror: Resources, listings: [Listing], duty: Duty, now: Moment) -> Resources {
  claim identical(result.held, (old mirror).held) and result.disk_bytes == (old mirror).disk_bytes
  claim (old mirror).bandwidth_left - result.bandwidth_left
    == if duty.favorite is some(favorite)
        and is_another_launching(favorite, listings, now)
        and duty.puts_first(favorite, old mirror) {
          favorite.download_size()
        } else {
          0
        }

  if duty.favorite is some(favorite)
      and is_another_launching(favorite, listings, now)
      and duty.puts_first(favorite, mirror) {
    mirror.bandwidth_left -= favorite.download_size()
  }

  mirror
}

pub fn is_another_launching(release: Release, listings: [Listing], now: Moment) -> Bool {
  listings.any(listing => listing.release.version != release.version and listing.is_launching(now))
}

// The two differ at most in the marks of releases that aren't launching.
spec fn differ_in_idle_marks(first: [Listing], second: [Listing], now: Moment) -> Bool {
  first.size == second.size and every at, listing in first {
    second[at] == Listing { ..listing, urgent: second[at].urgent }
      and (second[at].urgent == listing.urgent or not listing.is_launching(now))
  }
}

// Such marks change nothing that `fill_disk` is given.
pub proof fn idle_marks_are_ignored(
  place: Neighborhood,
  mirror: Resources,
  first: List<Listing>,
  second: List<Listing>,
  duty: Duty,
  now: Moment,
) {
  require differ_in_idle_marks(first, second, now), first.all_distinct(listing => listing.position)

  claim identical(Duty(place, mirror, first, now), Duty(place, mirror, second, now))
  claim identical(budget(mirror, first, duty, now), budget(mirror, second, duty, now))
  claim if rank(place, mirror, first, duty, now) returns ours {
    if rank(place, mirror, second, duty, now) returns theirs { ours == theirs }
  }

  prove every at, listing in first {
    is_favorite(place, listing, first, now) == is_favorite(place, second[at], second, now)
  }

  prove find_favorite(place, first, now) == find_favorite(place, second, now)
  prove launches(first, now) == launches(second, now)
  prove without_idle_marks(first, now) == without_idle_marks(second, now)
}
