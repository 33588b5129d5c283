// Which releases a mirror should carry. This is policy, and orders.stet keeps any choice safe.
//
// Start reading at `assign`. Its steps are in assignment/, and each imports only those above it:
//
//   standing      a release's demand in the region, and how far its launch has got
//   neighborhood  what the mirror can count on the region's others for
//   tally         what a region does for a release without one of its mirrors
//   handover      when the favorite has to move, so that a launch can have its last mirror
//   favorite      what the mirror has to do for the region's most downloaded release
//   need          how much the region needs each release on this mirror
//   shortage      which of those needs are better left to another mirror
//   ranking       the order in which the mirror takes releases
//   disk          how many of them fit
import ./assignment/disk { can_add, fill_disk, is_crowded_out }
import ./assignment/favorite { Duty, is_another_launching }
import ./assignment/neighborhood { Neighborhood }
import ./assignment/ranking { may_precede, rank }
import ./catalog { Listing }
import ./orders { Assignment, Resources, traffic_for }
import ./report { Report }
import ./state { State }

pub fn assign(state: State, place: Neighborhood, report: Report, now: Moment) -> Assignment {
  spec active = state.active_releases()
  spec found = place.standings(active, now)
  spec own_duty = Duty(place, report.resources(), found, now)
  spec to_spend = own_duty.budget(report.resources(), found)
  spec folders = known_versions(state, report)

  claim result.is_consistent()

  // The mirror can afford to fetch all that it's assigned.
  claim result.wanted.sum(release => traffic_for(report.files, release))
    <= max(0, report.monthly_bandwidth - report.bandwidth_used)

  // The mirror is to carry only active releases, and as many as fit, and to give up all the others.
  claim every release in result.wanted + result.postponed { state.is_active(release) }
  claim every version: Text {
    if state.releases.row(version) is some(listing) and listing.stage is not :retired {
      result.wanted.has(listing.release)
        or not can_add(to_spend, folders, result.wanted, listing.release)
    }
  }

  claim every version: Text {
    result.unwanted.has(version) == (folders.has(version) and not result.includes(version))
  }

  // The favorite's last mirror keeps it, and during a launch the bandwidth for a download too. So
  // does one that's taking it over.
  claim if own_duty.favorite is some(favorite)
      and own_duty.puts_first(favorite, report.resources())
      and can_add(report.resources(), folders, [], favorite) {
    traffic = result.wanted.sum(release => traffic_for(report.files, release))
    result.wanted.has(favorite)
      and (traffic + favorite.download_size() <= report.resources().bandwidth_left
        or not is_another_launching(favorite, found))
  }

  // An urgent release is passed over only if it doesn't fit beside those that may come before it.
  claim every standing in found {
    if standing.is_urgent and not result.wanted.has(standing.release) {
      rivals = may_precede(standing, report.resources(), found, own_duty)
      is_crowded_out(to_spend, folders, result.wanted, standing.release, rivals)
    }
  }

  listings = state.active_releases()
  standings = place.standings(listings, now)
  mirror = report.resources()
  duty = Duty(place, mirror, standings, now)
  ranked = rank(place, mirror, standings, duty, now)
  spec order = ranked
  chosen = fill_disk(duty.budget(mirror, standings), ranked, known_versions(state, report))
  prove every standing in found {
    rivals = may_precede(standing, report.resources(), found, duty)
    if standing.is_urgent and not chosen.wanted.has(standing.release) {
      is_crowded_out(to_spend, folders, chosen.wanted, standing.release, rivals)
    }
  } by {
    disk.only_rivals_crowd_out(
      to_spend,
      folders,
      chosen.wanted,
      order,
      standing.release,
      may_precede(standing, report.resources(), found, duty),
    )
  }

  chosen
}

// Which of the mirror's folders are named for a release. No other is ever removed.
pub fn known_versions(state: State, report: Report) -> List<Text> {
  claim every version: Text {
    result.has(version) == (report.files.has(version) and state.releases.row(version) is not none)
  }

  report.files.keys().filter(version => state.releases.has(version))
}

// The two differ at most in the marks of releases that aren't launching.
spec fn differ_in_idle_marks(first: [Listing], second: [Listing], now: Moment) -> Bool {
  first.size == second.size and every at, listing in first {
    second[at] == Listing { ..listing, urgent: second[at].urgent }
      and (second[at].urgent == listing.urgent or not listing.is_launching(now))
  }
}

// Such marks change nothing that `fill_disk` is given.
pub proof fn idle_marks_are_ignored(
  place: Neighborhood,
  mirror: Resources,
  first: List<Listing>,
  second: List<Listing>,
  duty: Duty,
  now: Moment,
) {
  require differ_in_idle_marks(first, second, now)

  spec ours = place.standings(first, now)
  spec theirs = place.standings(second, now)
  claim identical(Duty(place, mirror, ours, now), Duty(place, mirror, theirs, now))
  claim identical(duty.budget(mirror, ours), duty.budget(mirror, theirs))
  claim if rank(place, mirror, ours, duty, now) returns our_order {
    if rank(place, mirror, theirs, duty, now) returns their_order { our_order == their_order }
  }

  prove ours == theirs
}
