// The order in which a mirror takes releases.
import ../catalog { Release }
import ../orders { Resources }
import ./favorite { Duty }
import ./need { Entry, Priority, own_needs }
import ./neighborhood { Neighborhood }
import ./shortage
import ./standing { Standing }

// Orders the releases by how much the region needs them here, then by demand unless they're urgent,
// then newest first.
pub fn rank(
  place: Neighborhood,
  mirror: Resources,
  standings: [Standing],
  duty: Duty,
  now: Moment,
) -> List<Release> {
  claim result.size == standings.size
  claim every standing in standings { result.has(standing.release) }
  claim every release in result {
    any standing in standings { standing.release == release }
  }

  claim if duty.favorite is some(favorite)
      and result.has(favorite)
      and duty.puts_first(favorite, mirror) {
    result.first() == favorite
  }

  claim every standing in standings {
    if standing.is_urgent {
      follows_only(result, standing.release, may_precede(standing, mirror, standings, duty))
    }
  }

  own = own_needs(place, standings, mirror, duty, now)
  needs = shortage.share_out(place, mirror, standings, own, duty, now)
  entries =
    List.filled_by(standings.size, at => Entry { priority: Priority(standings[at], needs[at]), at })
  order = entries.sorted()
  prove every at in 0..standings.size {
    any entry in order { entry.at == at }
  }

  prove every later, entry in order {
    if standings[entry.at].is_urgent {
      every earlier in order[..later] {
        may_precede(standings[entry.at], mirror, standings, duty).has(standings[earlier.at].release)
      }
    }
  }

  order.map(entry => copy standings[entry.at].release)
}

// The release is ranked, and nothing but `rivals` comes before it.
pub spec fn follows_only(ranked: [Release], release: Release, rivals: [Release]) -> Bool {
  any at, found in ranked {
    found == release and every earlier in ranked[..at] { rivals.has(earlier) }
  }
}

// Only newer urgent releases may come before an urgent release, and the favorite, on a mirror that
// has its last copy or is taking it over.
pub spec fn may_precede(
  urgent: Standing,
  mirror: Resources,
  standings: [Standing],
  duty: Duty,
) -> [Release] {
  standings
    .filter(standing => {
      duty.puts_first(standing.release, mirror)
        or (standing.is_urgent and standing.position >= urgent.position)
    })
    .map(standing => standing.release)
}
