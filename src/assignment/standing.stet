// A listing as the rest of assignment sees it, in one region and at one time.
import ../catalog { Listing, Release, Stage }
import ../coverage { Region }

// Every mirror has checked in by this long after a launch ends.
const settling_time = 2h

// `downloads` is what the region's mirrors report, and `demand` is what they should be ready for.
// It leaves out the listing's mark, so that nothing can depend on one whose launch is over.
pub data Standing {
  release: read Release,
  position: Int,
  stage: Stage,
  is_launching: Bool,
  has_just_launched: Bool,
  is_urgent: Bool,
  downloads: Int,
  demand: Int,
}

pub fn Standing.new(listing: Listing, region: Region, downloads: Int, now: Moment) -> Standing {
  launching = listing.is_launching(now)
  Standing {
    release: listing.release,
    position: listing.position,
    stage: listing.stage,
    is_launching: launching,
    has_just_launched: not launching and listing.is_launching(now - settling_time),
    is_urgent: listing.is_urgent(now),
    downloads,
    // A release has few downloads until its launch is over, so the region's estimate stands in.
    demand: if launching { max(downloads, region.launch_downloads) } else { downloads },
  }
}

pub spec fn Standing.describes(self, listing: Listing, now: Moment) -> Bool {
  @release == listing.release
    and @position == listing.position
    and @stage == listing.stage
    and @is_launching == listing.is_launching(now)
    and @is_urgent == listing.is_urgent(now)
}
