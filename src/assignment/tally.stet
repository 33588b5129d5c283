// What a region does for a release without one of its mirrors.
import ../coverage { Coverage, Member, Region }

// What the rest of a region does for a release. `has_own` is whether the mirror's own volunteer is
// among those that are counted.
pub data Rest { volunteers: Int, has_own: Bool, downloads: Int }

pub fn Rest.new(found: Coverage, volunteer: Str) -> Rest {
  Rest {
    volunteers: found.volunteers.size,
    has_own: found.volunteers.has(volunteer),
    downloads: found.downloads,
  }
}

// How many downloads of a release each of a region's mirrors counts for, and how many mirrors of
// each volunteer's count for any. This saves measuring the region again without each mirror in
// turn.
pub type Tally { downloads: List<Int>, total: Int, by_volunteer: Map<Text, Int> }

pub fn Tally.new(members: [Member], take downloads: List<Int>) -> Tally {
  var by_volunteer = Map<Text, Int>()
  for at, member in members {
    if downloads[at] > 0 { by_volunteer.increment(member.volunteer) }
  }

  total = downloads.sum()
  Tally { downloads, total, by_volunteer }
}

pub fn Tally.is_enough_for(self, region: Region) -> Bool {
  region.has_enough(@by_volunteer.size, @total)
}

pub fn Tally.without(self, member: Int, volunteer: Str) -> Rest {
  is_only_one = @downloads[member] > 0 and @by_volunteer.get(volunteer) == 1
  Rest {
    volunteers: @by_volunteer.size - if is_only_one { 1 } else { 0 },
    has_own: @by_volunteer.has(volunteer) and not is_only_one,
    downloads: @total - @downloads[member],
  }
}
