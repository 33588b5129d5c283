// How long one mirror has to keep its files, given the indexes that it has been told to publish.
import json { Json }
import server/store
import ./catalog { Release }

pub const index_lifetime = 24h

// Files outlast their index by this much, for slow clocks and for downloads that have begun.
pub const grace = 1h

// Clients may rely on an index until it expires, even after a newer one has replaced it.
pub data Index { number: Int, expires: Moment, releases: List<Release> }
pub Index is Json

// An index names whole releases, whose files never change, so one time for each version covers
// them. The fields are private, so that no other module can shorten a time.
pub type Retention { until: Map<Text, Moment> = Map(), all_until: Moment = Moment.epoch() }
pub Retention is store.Row
pub Retention is Equal

// This keeps nothing, so it's for a mirror that has never been sent an index.
pub fn Retention.new() -> Retention {
  claim every version: Text {
    every at: Moment {
      if at >= Moment.epoch() { not result.keeps(version, at) }
    }
  }

  Retention {}
}

pub fn Retention.keeps(self, version: Str, at: Moment) -> Bool {
  at < @all_until or (@until.get(version) is some(until) and at < until)
}

// Whatever `earlier` would keep at any time from `now` on, this keeps too.
pub spec fn Retention.honors(self, earlier: Retention, now: Moment) -> Bool {
  every version: Text {
    every at: Moment {
      if at >= now and earlier.keeps(version, at) { @keeps(version, at) }
    }
  }
}

// Each file that the index names is kept for as long as the index is valid, and an hour more.
pub spec fn Retention.protects(self, index: Index, now: Moment) -> Bool {
  every release in index.releases {
    every at: Moment {
      if now <= at < index.expires + 1h { @keeps(release.version, at) }
    }
  }
}

// This keeps nothing longer than `earlier` did, except as the index needs.
pub spec fn Retention.adds_only(self, index: Index, earlier: Retention) -> Bool {
  every version: Text {
    every at: Moment {
      if @keeps(version, at) and not earlier.keeps(version, at) {
        at < index.expires + 1h and any release in index.releases { release.version == version }
      }
    }
  }
}

// An index that's protected stays so as time passes, through every change that honors the one
// before.
pub proof fn protection_lasts(
  earlier: Retention,
  later: Retention,
  index: Index,
  then: Moment,
  now: Moment,
) {
  require earlier.protects(index, then), then <= now, later.honors(earlier, now)
  claim later.protects(index, now)
}

// Makes an index of these releases, and keeps their files for it.
pub fn Retention.issue(edit self, number: Int, take releases: List<Release>, now: Moment) -> Index {
  claim result.number == number and result.releases == old releases
  claim result.expires == now + 24h
  claim @protects(result, now)
  claim @honors(old self, now)
  claim @adds_only(result, old self)

  expires = now + index_lifetime
  @until.retain((_, until) => until > now)
  for release in releases {
    // If the clock has been set back, an earlier index may outlast this one.
    if @until.get(release.version) is some(until) and until >= expires + grace { continue }
    @until[release.version] = expires + grace
  }

  Index { number, expires, releases }
}

// Keeps everything for as long as an index that was issued at that time would need it. That's for a
// mirror that may have published indexes of which there's no record here.
pub fn Retention.keep_everything(edit self, issued: Moment) {
  claim every version: Text {
    every at: Moment {
      @keeps(version, at) == (at < issued + 25h or (old self).keeps(version, at))
    }
  }

  claim @honors(old self, issued)

  @all_until = max(@all_until, issued + index_lifetime + grace)
}
