// Tells a mirror that has fallen silent from a region that has lost touch with the service. The
// service may have been running all along, so this goes only by when mirrors checked in.

// Mirrors check in hourly, so all of them have missed a turn after this long.
const max_quiet = 2h

// They take an hour to come back, and another after a lull that's too short to be an outage itself.
const time_to_return = 1h + max_quiet + 1h

// Nobody in a region checked in between `began` and `ended`. If its mirrors were still coming back
// from another outage then, `previous` is when that one began.
pub data Outage { began: Moment, ended: Moment, previous: Moment? }

// The outage that a region's mirrors are coming back from, if any. `known` is what this function
// gave at the region's last check-in.
pub fn find(last_check_in: Moment, known: Outage?, now: Moment) -> Outage? {
  if now >= last_check_in + max_quiet {
    // Going back any further would excuse a silent mirror for good, where the others check in
    // rarely.
    Outage { began: last_check_in, ended: now, previous: if_recent(known, last_check_in)?.began }
  } else {
    if_recent(known, now)
  }
}

fn if_recent(known: Outage?, now: Moment) -> Outage? {
  outage = try known
  if now < outage.ended + time_to_return { outage } else { none }
}
