// How much a region needs one of its mirrors to carry a release.
import ./favorite { Duty }
import ./neighborhood { Neighborhood }
import ./standing { Standing }
import ../coverage { Coverage, Member, Region }
import ../orders { Resources }

// Most pressing first. A favorite for which a mirror can count on no other is the `only_copy` if it
// can serve it, and otherwise a `missing_favorite`. An urgent release comes between them, since no
// launch may push out a region's last copy. It's the `only_copy` too for a mirror that's taking it
// over from the last. A `reserve` is a spare copy that may be needed soon.
pub type Need = only_copy | urgent | missing_favorite | launch | gap | reserve | spare_copy

// The release with the lowest comes first.
pub type Priority = (Int, Int, Int)

pub fn priority_of(standing: Standing, need: Need) -> Priority {
  (Int(need), if need is :urgent { 0 } else { -standing.demand }, -standing.position)
}

// What the rest of a region does for a release. `has_own` is whether the mirror's own volunteer is
// among those that are counted.
pub data Rest { volunteers: Int, has_own: Bool, downloads: Int }

pub fn Rest.new(found: Coverage, volunteer: Str) -> Rest {
  Rest {
    volunteers: found.volunteers.size,
    has_own: found.volunteers.has(volunteer),
    downloads: found.downloads,
  }
}

// This leaves aside whether the release is urgent or the favorite.
pub fn usual_need(standing: Standing, region: Region, rest: Rest) -> Need {
  claim result is :launch | :gap | :spare_copy

  adds_independence = rest.volunteers < region.min_volunteers and not rest.has_own
  if adds_independence and standing.is_launching { return :launch }
  if adds_independence or rest.downloads < standing.demand { :gap } else { :spare_copy }
}

// The first need is just for the favorite, on a mirror that has its last copy or is taking it over.
// The second is just for any other release that's urgent.
pub spec fn keeps_precedence(
  need: Need,
  standing: Standing,
  mirror: Resources,
  duty: Duty,
) -> Bool {
  if duty.puts_first(standing.release, mirror) {
    need is :only_copy
  } else if standing.is_urgent {
    need is :urgent
  } else {
    need is not :only_copy | :urgent
  }
}

// How much the region would need each release here, if no other mirror changed over.
pub fn own_needs(
  place: Neighborhood,
  standings: [Standing],
  mirror: Resources,
  duty: Duty,
  now: Moment,
) -> List<Need> {
  claim result.size == standings.size
  claim every at, found in result { keeps_precedence(found, standings[at], mirror, duty) }

  rests = standings.map(it => Rest(place.cover(it.release, mirror.held, now), place.volunteer))

  // When a launch ends, those volunteers may have to give up its release for the one that needs
  // them.
  needs_other_volunteers =
    rests.any(rest => rest.has_own and rest.volunteers < place.region.min_volunteers)
  List.filled_by(standings.size, at => {
    standing = standings[at]
    release = standing.release
    usual = usual_need(standing, place.region, rests[at])
    if duty.puts_first(release, mirror) {
      Need.only_copy
    } else if standing.is_urgent {
      :urgent
    } else if duty.is_alone and release == duty.favorite {
      :missing_favorite
    } else if duty.handover.owed.has(release.version) {
      :launch
    } else if usual is :spare_copy
        and needs_other_volunteers
        and standing.has_just_launched
        and place.was_sent(release.version) {
      :reserve
    } else {
      usual
    }
  })
}

// How many downloads of a release each of a region's mirrors counts for, and how many mirrors of
// each volunteer's count for any. This saves measuring the region again without each mirror in
// turn.
pub type Tally { downloads: List<Int>, total: Int, by_volunteer: Map<Text, Int> }

pub fn Tally.new(members: [Member], take downloads: List<Int>) -> Tally {
  var by_volunteer = Map<Text, Int>()
  for at, member in members {
    if downloads[at] > 0 { by_volunteer.increment(member.volunteer) }
  }

  total = downloads.sum()
  Tally { downloads, total, by_volunteer }
}

pub fn Tally.is_enough_for(self, region: Region) -> Bool {
  region.has_enough(@by_volunteer.size, @total)
}

pub fn Tally.without(self, member: Int, volunteer: Str) -> Rest {
  is_only_one = @downloads[member] > 0 and @by_volunteer.get(volunteer) == 1
  Rest {
    volunteers: @by_volunteer.size - if is_only_one { 1 } else { 0 },
    has_own: @by_volunteer.has(volunteer) and not is_only_one,
    downloads: @total - @downloads[member],
  }
}
