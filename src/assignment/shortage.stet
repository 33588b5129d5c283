// Which mirror should fill a shortage. If it were whichever checked in first, what that one gave up
// would be the next shortage, and so on through the region.
import ../coverage
import ../inventory
import ../orders { Resources }
import ./favorite { Duty }
import ./need { Entry, Need, Obligations, Priority, need_for }
import ./neighborhood { Neighborhood }
import ./standing { Standing }
import ./tally { Rest, Tally }

data NeededCopy { priority: Priority, size: Int }
NeededCopy is Ordered

// The copies that a region needs on one mirror, the most pressing first, and the disk and the
// bandwidth that they leave.
data Shelf { copies: List<NeededCopy> = [], room: Int, bandwidth: Int }

// No needed copy costs as little to give up.
const no_loss = Priority { place_of_need: Int(Need.spare_copy), unpopularity: 0, age: 0 }

fn Shelf.new(copies: [NeededCopy], capacity: Int, bandwidth: Int) -> Shelf {
  var shelf = Shelf { room: capacity, bandwidth }
  for needed in copies.sorted() {
    if needed.size > shelf.room { continue }
    shelf.copies.push(needed)
    shelf.room -= needed.size
  }

  shelf
}

// The priority of the most pressing copy that would have to go, so the greatest costs the least.
// It's none if the mirror wouldn't make room for a release of this size and priority.
fn Shelf.loss(self, size: Int, priority: Priority) -> Priority? {
  var room = @room, loss = no_loss
  for given_up in reverse @copies {
    if room >= size or given_up.priority <= priority { break }
    room += given_up.size
    loss = given_up.priority
  }

  if room >= size { loss } else { none }
}

fn Shelf.add(edit self, size: Int) {
  while @room < size {
    @room += (@copies.pop() else panic("`loss` has found the room")).size
  }

  @room -= size
  @bandwidth -= size
}

// How much the region still needs each release on this mirror, once the mirrors that would give up
// less have done their part. The shortages are shared out in order, and this mirror wins any tie.
pub fn share_out(
  place: Neighborhood,
  mirror: Resources,
  standings: [Standing],
  needs: [Need],
  duty: Duty,
  now: Moment,
) -> List<Need> {
  proved require needs.size == standings.size
  claim result.size == needs.size

  // No need grows, and the first two are never left to another mirror.
  claim every at, need in needs {
    Int(result[at]) >= Int(need) and (need is not :kept_favorite | :urgent or result[at] == need)
  }

  var left: List<Need> = copy needs
  var copies = List<NeededCopy>(), shortages = List<Entry>()
  for at, standing in standings {
    invariant every shortage in shortages {
      0 <= shortage.at < needs.size and needs[shortage.at] is not :kept_favorite | :urgent
    }

    if needs[at] is :spare_copy { continue }
    release = standing.release
    priority = Priority(standing, needs[at])
    if needs[at] is :kept_favorite | :urgent
        or place.is_assigned(release.version)
        or inventory.is_complete(mirror.held, release) {
      copies.push(NeededCopy { priority, size: release.size() })
    } else {
      shortages.push(Entry { priority, at })
    }
  }

  var own_shelf = Shelf(copies, place.capacity(mirror), mirror.bandwidth_left)
  var shelves = List<Shelf>()
  for shortage in shortages.sorted() {
    invariant every done, need in needs {
      Int(left[done]) >= Int(need) and (need is not :kept_favorite | :urgent or left[done] == need)
    }

    Entry { priority, at } = shortage
    standing = standings[at]
    size = standing.release.size()
    if own_shelf.loss(size, priority) is some(loss) and loss != no_loss {
      // These take as long to make as the rest of a check-in, and most need none.
      if shelves.is_empty() { shelves = others_shelves(place, standings, duty, now) }

      left[at] = enlist_others(place, edit shelves, standing, needs[at], loss, now)
    }

    if left[at] is not :spare_copy
        and own_shelf.loss(size, Priority(standing, left[at])) is not none {
      own_shelf.add(size)
    }
  }

  left
}

// Adds the release to the shelves of the mirrors that would take it at their next check-in for less
// than `own_loss`, cheapest first. Returns how much this mirror is then still needed.
fn enlist_others(
  place: Neighborhood,
  edit shelves: [Shelf],
  standing: Standing,
  need: Need,
  own_loss: Priority,
  now: Moment,
) -> Need {
  claim Int(result) >= Int(need)

  release = standing.release
  (size, download_size) = (release.size(), release.download_size())
  var offers = List<Entry>()
  for at, other in place.others {
    if other.status.is_dependable(other.as_of(now))
        and not other.status.is_assigned(release.version)
        and shelves[at].bandwidth >= size + download_size
        and shelves[at].loss(size, own_loss) is some(loss) {
      offers.push(Entry { priority: loss, at })
    }
  }

  if offers.is_empty() { return need }

  var found = coverage.forecast(place.others, release, now), left = need
  for offer in reverse offers.sorted() {
    Entry { priority: loss, at } = offer
    volunteer = place.others[at].volunteer
    obligations = Obligations { is_alone_with_favorite: left is :missing_favorite }
    theirs = need_for(standing, place.region, Rest(found, volunteer), obligations)
    if Int(theirs) > Int(left) or Priority(standing, theirs) > loss { continue }
    shelves[at].add(size)
    found.volunteers.add(volunteer)
    found.downloads += shelves[at].bandwidth / download_size
    still = need_for(standing, place.region, Rest(found, place.volunteer))
    if Int(still) > Int(left) { left = still }
    if left is :spare_copy { break }
  }

  left
}

// A copy may rank higher here than on its own mirror but never lower, or a shortage could be left
// to a mirror that won't fill it.
fn others_shelves(
  place: Neighborhood,
  standings: [Standing],
  duty: Duty,
  now: Moment,
) -> List<Shelf> {
  members = place.members()
  var copies = place.others.map(_ => List<NeededCopy>())
  var bandwidths = place.others.map(other => Int(other.status.bandwidth_left))
  for standing in standings {
    release = standing.release
    (size, download_size, is_favorite) =
      (release.size(), release.download_size(), release == duty.favorite)
    servers = Tally(members, members.map(member => {
      if member.status.serves(release.version, download_size, now) {
        member.status.bandwidth_left / download_size
      } else {
        0
      }
    }))

    blockers = duty.handover.blockers.get(release.version)
    for at, other in place.others {
      if not other.status.is_assigned(release.version) { continue }
      rest = servers.without(at, other.volunteer)

      // If a launch is blocked and just one volunteer besides this mirror serves the favorite, this
      // one may be taking it over. Its status doesn't say, so it's taken to be.
      may_relieve = rest.volunteers == 1 and not duty.handover.blockers.is_empty()
      need = need_for(standing, place.region, rest, Obligations {
        keeps_favorite: is_favorite and (rest.volunteers == 0 or may_relieve),
        is_owed: blockers is some(names) and names.has(other.name),
      })

      if need is :spare_copy { continue }
      copies[at].push(NeededCopy { priority: Priority(standing, need), size })
      if need is :kept_favorite { bandwidths[at] -= download_size }
      if not other.status.has_paid_for(release.version) { bandwidths[at] -= size }
    }
  }

  List.filled_by(
    copies.size,
    at => Shelf(copies[at], place.others[at].status.capacity(), bandwidths[at]),
  )
}
