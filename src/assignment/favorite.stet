// A region's favorite is its most downloaded announced release, which no launch may push out.
import ../catalog { Release }
import ../coverage
import ../inventory { Inventory }
import ../orders { Resources, traffic_for }
import ./handover { Handover }
import ./neighborhood { Neighborhood }
import ./standing { Standing }

// What a mirror has to do for the favorite. It `is_alone` if it can count on no other for that.
pub data Duty {
  favorite: Release? = none,
  is_alone: Bool = false,
  handover: Handover = Handover {},
}

pub fn Duty.new(
  place: Neighborhood,
  mirror: Resources,
  standings: [Standing],
  now: Moment,
) -> Duty {
  claim if result.favorite is some(favorite) {
    any standing in standings { standing.release == favorite }
  }

  claim if result.favorite is some(favorite)
      and standings.all_distinct(standing => standing.position) {
    any standing in standings {
      standing.release == favorite and is_favorite(standing, standings)
    }
  }

  claim every standing in standings {
    if is_favorite(standing, standings) { result.favorite == standing.release }
  }

  claim if result.favorite is some(favorite) {
    result.is_alone == is_alone_with(place, favorite, mirror.held, now)
  }

  // Nothing is taken over but a favorite that another mirror advertises, and only for an upcoming
  // release.
  claim if result.handover.takes_over {
    result.favorite is some(favorite)
      and (any standing in standings { standing.stage is :upcoming })
      and (any other in place.others { other.status.advertises(favorite.version, now) })
      and traffic_for(mirror.held, favorite) + favorite.download_size() <= mirror.bandwidth_left
  }

  favorite = find(standings) else return Duty {}
  Duty {
    favorite,
    is_alone: is_alone_with(place, favorite, mirror.held, now),
    handover: handover.plan(place, mirror, favorite, standings, now),
  }
}

fn find(standings: [Standing]) -> Release? {
  announced = standings.filter(standing => standing.stage is :announced(_))
  announced.max_by(it => (it.downloads, it.position))?.release
}

// The favorite is the most downloaded announced release, and the newest of any that tie.
spec fn is_favorite(standing: Standing, standings: [Standing]) -> Bool {
  standing.stage is :announced(_) and every rival in standings {
    if rival.stage is :announced(_) and rival != standing {
      (rival.downloads, rival.position) < (standing.downloads, standing.position)
    }
  }
}

// The mirror can count on no other for this release.
fn is_alone_with(place: Neighborhood, release: Release, held: Inventory, now: Moment) -> Bool {
  claim if result {
    every other in place.others { not coverage.serves(other.status, release, now) }
  }

  // A mirror that has it leaves it to one that doesn't serve it yet only if it had already given it
  // up, and that one has been sent an index of it.
  claim if inventory.is_complete(held, release) and not result {
    any other in place.others {
      coverage.serves(other.status, release, now)
        or (not place.was_sent(release.version)
          and coverage.is_about_to_serve(other.status, release, now))
    }
  }

  claim result
    or inventory.is_complete(held, release)
    or any other in place.others { coverage.is_expected(other, release, now, 0) }

  found = place.cover(release, held, now).volunteers
  prove every other in place.others {
    if coverage.serves(other.status, release, now) { found.has(other.volunteer) }
  }

  found.is_empty()
}

// This is the favorite, and the mirror can serve its last copy or is taking that over.
pub fn Duty.puts_first(self, release: Release, mirror: Resources) -> Bool {
  claim if release == @favorite and @is_alone and mirror.can_serve(release) { result }
  claim if result {
    release == @favorite and (@handover.takes_over or (@is_alone and mirror.can_serve(release)))
  }

  release == @favorite
    and release.download_size() <= mirror.bandwidth_left
    and (@handover.takes_over or (@is_alone and inventory.is_complete(mirror.held, release)))
}

// What the mirror may spend on fetches. During a launch, one that puts the favorite first holds
// back the bandwidth for one download of it, without which it would stop advertising it.
pub fn Duty.budget(self, take mirror: Resources, standings: [Standing]) -> Resources {
  claim identical(result.held, (old mirror).held) and result.disk_bytes == (old mirror).disk_bytes
  claim (old mirror).bandwidth_left - result.bandwidth_left
    == if @favorite is some(favorite)
        and is_another_launching(favorite, standings)
        and @puts_first(favorite, old mirror) {
          favorite.download_size()
        } else {
          0
        }

  if @favorite is some(favorite)
      and is_another_launching(favorite, standings)
      and @puts_first(favorite, mirror) {
    mirror.bandwidth_left -= favorite.download_size()
  }

  mirror
}

pub fn is_another_launching(release: Release, standings: [Standing]) -> Bool {
  standings.any(standing => standing.release.version != release.version and standing.is_launching)
}
