// How far a mirror has got with a release, in one unbroken run of check-ins that assigned it that.

// After this long without progress a mirror is stuck, and its region stops waiting for it.
const max_preparation = 48h

// `most_files` is the most intact files that the mirror has reported in this run, and `since` is
// when it first reported as many.
pub data Progress { since: Moment, most_files: Int }

// The progress of a mirror that now has this many intact files. `run` is none if one is beginning.
pub fn Progress.new(run: Progress?, intact_files: Int, now: Moment) -> Progress {
  if run is some(so_far) and intact_files <= so_far.most_files {
    so_far
  } else {
    Progress { since: now, most_files: intact_files }
  }
}

pub fn Progress.is_out_of_time(self, now: Moment) -> Bool { now >= @since + max_preparation }
