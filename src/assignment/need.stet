// How much a region needs one of its mirrors to carry a release.
import ../coverage { Region }
import ../orders { Resources }
import ./favorite { Duty }
import ./neighborhood { Neighborhood }
import ./standing { Standing }
import ./tally { Rest }

// Most pressing first. An urgent release comes between the favorite's two needs, since no launch
// may push out a region's last copy, but needn't wait for a favorite that has already gone.
pub type Need = kept_favorite | urgent | missing_favorite | launch | gap | reserve | spare_copy

// The reasons for one mirror in particular to carry a release.
pub data Obligations {
  // It's the favorite, and the mirror has its last copy or is taking that over.
  keeps_favorite: Bool = false,
  // It's the favorite, and the mirror can count on no other for it.
  is_alone_with_favorite: Bool = false,
  // The mirror has handed over the favorite in order to carry it.
  is_owed: Bool = false,
  // The mirror's copy may be needed soon, even if it's spare now.
  holds_reserve: Bool = false,
}

// This is the order of needs, both for a mirror itself and for its guess at what another will do.
pub fn need_for(
  standing: Standing,
  region: Region,
  rest: Rest,
  obligations: Obligations = Obligations {},
) -> Need {
  claim if obligations == Obligations {} and not standing.is_urgent {
    result is :launch | :gap | :spare_copy
  }

  adds_independence = rest.volunteers < region.min_volunteers and not rest.has_own
  if obligations.keeps_favorite { return :kept_favorite }
  if standing.is_urgent { return :urgent }
  if obligations.is_alone_with_favorite { return :missing_favorite }
  if obligations.is_owed or (adds_independence and standing.is_launching) { return :launch }
  if adds_independence or rest.downloads < standing.demand { return :gap }
  if obligations.holds_reserve { :reserve } else { :spare_copy }
}

// The release with the lowest comes first, so `unpopularity` is its demand negated, and `age` its
// position negated.
pub data Priority { place_of_need: Int, unpopularity: Int, age: Int }
pub Priority is Ordered

// Of two urgent releases the newer comes first, whatever their demand.
pub fn Priority.new(standing: Standing, need: Need) -> Priority {
  Priority {
    place_of_need: Int(need),
    unpopularity: if need is :urgent { 0 } else { -standing.demand },
    age: -standing.position,
  }
}

// An item of a list, by its place there, to be sorted by priority.
pub data Entry { priority: Priority, at: Int }
pub Entry is Ordered

// The first need is just for the favorite, on a mirror that has its last copy or is taking it over.
// The second is just for any other release that's urgent.
spec fn keeps_precedence(need: Need, standing: Standing, mirror: Resources, duty: Duty) -> Bool {
  if duty.puts_first(standing.release, mirror) {
    need is :kept_favorite
  } else if standing.is_urgent {
    need is :urgent
  } else {
    need is not :kept_favorite | :urgent
  }
}

// How much the region would need each release here, if no other mirror changed over.
pub fn own_needs(
  place: Neighborhood,
  standings: [Standing],
  mirror: Resources,
  duty: Duty,
  now: Moment,
) -> List<Need> {
  claim result.size == standings.size
  claim every at, found in result { keeps_precedence(found, standings[at], mirror, duty) }

  rests = standings.map(it => Rest(place.cover(it.release, mirror.held, now), place.volunteer))

  // When a launch ends, those volunteers may have to give up its release for the one that needs
  // them.
  needs_other_volunteers =
    rests.any(rest => rest.has_own and rest.volunteers < place.region.min_volunteers)
  List.filled_by(standings.size, at => {
    standing = standings[at]
    release = standing.release
    need_for(standing, place.region, rests[at], Obligations {
      keeps_favorite: duty.puts_first(release, mirror),
      is_alone_with_favorite: duty.is_alone and release == duty.favorite,
      is_owed: duty.handover.owed.has(release.version),
      holds_reserve: needs_other_volunteers
        and standing.has_just_launched
        and place.was_sent(release.version),
    })
  })
}
