// Which mirror should fill a shortage. If it were whichever checked in first, what that one gave up
// would be the next shortage, and so on through the region.
import ./favorite { Duty }
import ./neighborhood { Neighborhood }
import ./standing { Standing }
import ../coverage { Member }
import ../inventory
import ./need { Need, Priority, Rest, Tally, priority_of, usual_need }
import ../orders { Resources }

// The copies that a region needs on one mirror, with their sizes and the most pressing first, and
// the disk and the bandwidth that they leave.
data Shelf { copies: List<(Priority, Int)> = [], room: Int, bandwidth: Int }

const no_loss: Priority = (Int(Need.spare_copy), 0, 0)

fn Shelf.new(copies: [(Priority, Int)], capacity: Int, bandwidth: Int) -> Shelf {
  var shelf = Shelf { room: capacity, bandwidth }
  for (priority, size) in copies.sorted() {
    if size > shelf.room { continue }
    shelf.copies.push((priority, size))
    shelf.room -= size
  }

  shelf
}

// The priority of the most pressing copy that would have to go, so the greatest costs the least.
// It's none if the mirror wouldn't make room for a release of this size and priority.
fn Shelf.loss(self, size: Int, priority: Priority) -> Priority? {
  var room = @room, loss = no_loss
  for (given_up, freed) in reverse @copies {
    if room >= size or given_up <= priority { break }
    room += freed
    loss = given_up
  }

  if room >= size { loss } else { none }
}

fn Shelf.add(edit self, size: Int) {
  while @room < size {
    @room += (@copies.pop() else panic("`loss` has found the room")).1
  }

  @room -= size
  @bandwidth -= size
}

// How much the region still needs each release on this mirror, once the mirrors that would give up
// less have done their part. The shortages are shared out in order, and this mirror wins any tie.
pub fn share_out(
  place: Neighborhood,
  mirror: Resources,
  standings: [Standing],
  needs: [Need],
  duty: Duty,
  now: Moment,
) -> List<Need> {
  proved require needs.size == standings.size
  claim result.size == needs.size

  // No need grows, and the first two are never left to another mirror.
  claim every at, need in needs {
    Int(result[at]) >= Int(need) and (need is not :only_copy | :urgent or result[at] == need)
  }

  var left: List<Need> = copy needs
  var copies = List<(Priority, Int)>(), shortages = List<(Priority, Int)>()
  for at, standing in standings {
    invariant every shortage in shortages {
      0 <= shortage.1 < needs.size and needs[shortage.1] is not :only_copy | :urgent
    }

    if needs[at] is :spare_copy { continue }
    release = standing.release
    if needs[at] is :only_copy | :urgent
        or place.is_assigned(release.version)
        or inventory.is_complete(mirror.held, release) {
      copies.push((priority_of(standing, needs[at]), release.size()))
    } else {
      shortages.push((priority_of(standing, needs[at]), at))
    }
  }

  var own_shelf = Shelf(copies, place.capacity(mirror), mirror.bandwidth_left)
  var shelves = List<Shelf>()
  for (priority, at) in shortages.sorted() {
    invariant every done, need in needs {
      Int(left[done]) >= Int(need) and (need is not :only_copy | :urgent or left[done] == need)
    }

    standing = standings[at]
    size = standing.release.size()
    if own_shelf.loss(size, priority) is some(loss) and loss != no_loss {
      // These take as long to make as the rest of a check-in, and most need none.
      if shelves.is_empty() { shelves = others_shelves(place, standings, duty, now) }

      left[at] = enlist_others(place, edit shelves, standing, needs[at], loss, now)
    }

    if left[at] is not :spare_copy
        and own_shelf.loss(size, priority_of(standing, left[at])) is not none {
      own_shelf.add(size)
    }
  }

  left
}

// Adds the release to the shelves of the mirrors that would take it at their next check-in for less
// than `own_loss`, cheapest first. Returns how much this mirror is then still needed.
fn enlist_others(
  place: Neighborhood,
  edit shelves: [Shelf],
  standing: Standing,
  need: Need,
  own_loss: Priority,
  now: Moment,
) -> Need {
  claim Int(result) >= Int(need)

  release = standing.release
  (size, download_size) = (release.size(), release.download_size())
  var offers = List<(Priority, Int)>()
  for at, other in place.others {
    if other.status.is_dependable(other.as_of(now))
        and not other.status.is_assigned(release.version)
        and shelves[at].bandwidth >= size + download_size
        and shelves[at].loss(size, own_loss) is some(loss) {
      offers.push((loss, at))
    }
  }

  if offers.is_empty() { return need }

  var found = coverage.forecast(place.others, release, now), left = need
  for _, (loss, at) in reverse offers.sorted() {
    volunteer = place.others[at].volunteer
    theirs = if left is :missing_favorite {
      left
    } else {
      usual_need(standing, place.region, Rest(found, volunteer))
    }

    if Int(theirs) > Int(left) or priority_of(standing, theirs) > loss { continue }
    shelves[at].add(size)
    found.volunteers.add(volunteer)
    found.downloads += shelves[at].bandwidth / download_size
    still = usual_need(standing, place.region, Rest(found, place.volunteer))
    if Int(still) > Int(left) { left = still }
    if left is :spare_copy { break }
  }

  left
}

// A copy may rank higher here than on its own mirror but never lower, or a shortage could be left
// to a mirror that won't fill it.
fn others_shelves(
  place: Neighborhood,
  standings: [Standing],
  duty: Duty,
  now: Moment,
) -> List<Shelf> {
  members = place.members()
  var copies = place.others.map(_ => List<(Priority, Int)>())
  var bandwidths = place.others.map(other => Int(other.status.bandwidth_left))
  for standing in standings {
    release = standing.release
    (size, download_size, is_favorite) =
      (release.size(), release.download_size(), release == duty.favorite)
    servers = Tally(members, members.map(member => {
      if member.status.serves(release.version, download_size, now) {
        member.status.bandwidth_left / download_size
      } else {
        0
      }
    }))

    blockers = duty.handover.blockers.get(release.version)
    for at, other in place.others {
      if not other.status.is_assigned(release.version) { continue }
      rest = servers.without(at, other.volunteer)
      may_relieve = rest.volunteers == 1 and not duty.handover.blockers.is_empty()
      need: Need = if is_favorite and (rest.volunteers == 0 or may_relieve) {
        :only_copy
      } else if standing.is_urgent {
        :urgent
      } else if blockers is some(names) and names.has(other.name) {
        :launch
      } else {
        usual_need(standing, place.region, rest)
      }

      if need is :spare_copy { continue }
      copies[at].push((priority_of(standing, need), size))
      if need is :only_copy { bandwidths[at] -= download_size }
      if not other.status.has_paid_for(release.version) { bandwidths[at] -= size }
    }
  }

  List.filled_by(
    copies.size,
    at => Shelf(copies[at], place.others[at].status.capacity(), bandwidths[at]),
  )
}
