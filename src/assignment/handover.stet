// Moves a region's favorite release off its last mirror, if an upcoming release needs that mirror.
import ../catalog { Release }
import ../coverage { Member }
import ../inventory
import ../orders { Resources }
import ./neighborhood { Neighborhood }
import ./standing { Standing }
import ./tally { Tally }

// `blockers` has upcoming versions, most pressing first. Each has the mirrors that it can't be
// ready without, and that couldn't carry it beside the favorite.
//
// `takes_over` is whether this mirror is to carry the favorite in place of such a mirror. `owed`
// has the versions that this mirror is to carry, as another has done that for it.
pub data Handover {
  blockers: Map<Text, Set<Text>> = Map(),
  takes_over: Bool = false,
  owed: Set<Text> = Set(),
}

pub fn plan(
  place: Neighborhood,
  mirror: Resources,
  favorite: Release,
  standings: [Standing],
  now: Moment,
) -> Handover {
  claim if result.takes_over {
    (any standing in standings { standing.stage is :upcoming })
      and (any other in place.others { other.status.advertises(favorite.version, now) })
      and orders.traffic_for(mirror.held, favorite) + favorite.download_size()
        <= mirror.bandwidth_left
  }

  blockers = find_blockers(place, favorite, standings, now)
  last = sole_carrier(place, favorite, mirror, now)

  // Both mirrors go by the first launch that tells them apart, so they never hand it back and
  // forth.
  relieves = last is some(other) and deciding(blockers, place.name, other.name) == other.name

  // Carriers that are only repairing the favorite, or coming back from an outage, still count here.
  is_relieved = last is some(other)
    and coverage.forecast(place.others, favorite, now).mirrors == 1
    and deciding(blockers, place.name, other.name) == place.name

  // It stays with a launch that it has taken on, however many others come to carry the favorite.
  var owed = Set<Text>()
  for version, names in blockers {
    if names.has(place.name) and (is_relieved or place.is_assigned(version)) { owed.add(version) }
  }

  Handover { blockers, takes_over: relieves and can_carry(place, mirror, favorite), owed }
}

// The other mirror that serves the favorite, if this one can count on no other for it.
fn sole_carrier(place: Neighborhood, favorite: Release, mirror: Resources, now: Moment) -> Member? {
  if place.cover(favorite, mirror.held, now).mirrors != 1 { return none }
  size = favorite.download_size()
  place.others.first_where(other => other.status.serves(favorite.version, size, now))
}

// Which of two mirrors blocks the first launch that just one of them does.
fn deciding(blockers: Map<Text, Set<Text>>, one: Str, another: Str) -> Text? {
  for _, names in blockers {
    if names.has(one) != names.has(another) {
      return if names.has(one) { one } else { another }
    }
  }

  none
}

fn can_carry(place: Neighborhood, mirror: Resources, release: Release) -> Bool {
  missing = inventory.missing_files(mirror.held, release).sum(file => file.bytes)
  release.size() <= place.capacity(mirror)
    and missing + release.download_size() <= mirror.bandwidth_left
}

// This goes by every mirror's last check-in, even this one's, so that they all get the same answer.
fn find_blockers(
  place: Neighborhood,
  favorite: Release,
  standings: [Standing],
  now: Moment,
) -> Map<Text, Set<Text>> {
  claim result.is_empty() or any standing in standings { standing.stage is :upcoming }

  var blockers = Map<Text, Set<Text>>()
  upcoming = standings.filter(standing => standing.stage is :upcoming)
  if upcoming.is_empty() { return blockers }

  members = place.members()
  sizes = standings
    .filter(it => it.is_launching and it.release.version != favorite.version)
    .map(it => (copy it.release.version, it.release.size()))

  // The disk that each would have left, with the favorite and the launches that it's assigned.
  room = members.map(member => {
    taken =
      sizes.sum(((version, size)) => if member.status.is_assigned(version) { size } else { 0 })
    member.status.capacity() - favorite.size() - taken
  })

  reserved = favorite.download_size()
  for launch in upcoming.sorted_by(it => (not it.is_urgent, -it.position)) {
    (version, size, download_size) =
      (launch.release.version, launch.release.size(), launch.release.download_size())
    bandwidths = members.map(member => bandwidth_with(member, version, size, now))
    tally = Tally(members, bandwidths.map(bytes => bytes / download_size))
    if not tally.is_enough_for(place.region) { continue }
    for at, member in members {
      rest = tally.without(at, member.volunteer)
      if place.region.has_enough(rest.volunteers, rest.downloads) { continue }

      needed_room = if member.status.is_assigned(version) { 0 } else { size }
      if room[at] < needed_room or bandwidths[at] < reserved {
        blockers.get_or_insert(version, Set()).add(member.name)
      }
    }
  }

  blockers
}

// The bandwidth with which the mirror could serve a release of this size, once it had fetched it.
fn bandwidth_with(member: Member, version: Str, size: Int, now: Moment) -> Int {
  (status, at) = (member.status, member.as_of(now))
  is_stuck = status.is_assigned(version)
    and not status.is_working_on(version, at)
    and not status.advertises(version, at)
  if not status.is_live(at) or is_stuck or status.capacity() < size { return 0 }
  if status.has_paid_for(version) {
    status.bandwidth_left
  } else {
    max(0, status.bandwidth_left - size)
  }
}
