// The stored data, and the rules that every change to it has to follow.
import error
import server/saved_state { Tx }
import server/store
import ./access
import ./catalog { Listing, Release, Source }
import ./charges { Budget, Period }
import ./coverage { Region }
import ./readiness
import ./status { Status }
import ./values { Name }

pub type Contact = Text where not it.is_blank() and it.size <= 320, "must be 1 to 320 bytes"
pub data Volunteer { contact: Contact }

// Downloaders find a mirror's files at `url` followed by VERSION/NAME. `registration` sorts after
// that of any earlier mirror with the same name.
pub data Mirror {
  volunteer: Name,
  region: Name,
  key_hash: Text,
  url: Source? = none,
  registration: Text = "",
}

// What the mirror may be sent until its next check-in.
pub fn Mirror.budget(self, name: Str, status: Status) -> Budget {
  Budget {
    mirror: name,
    period: Period { registration: @registration, check_in: status.indexes.latest.number },
    bytes: status.bandwidth_left,
  }
}

pub data MirrorIndexes {
  key_hash: store.Index<Text>,
  region: store.Index<Text>,
  url: store.Index<Text>,
}

pub MirrorIndexes is store.Indexes<Text, Mirror> {
  fn add_keys(edit self, _name: Text, mirror: Mirror) {
    @key_hash.add_unique(mirror.key_hash)
    @region.add(mirror.region)
    if mirror.url is some(url) { @url.add_unique(url) }
  }
}

pub data ListingIndexes { active: store.Index<Int> }

pub ListingIndexes is store.Indexes<Text, Listing> {
  fn add_keys(edit self, _version: Text, listing: Listing) {
    if listing.stage is not :retired { @active.add(listing.position) }
  }
}

// Each table's key is a name or a version.
pub type State {
  pub regions: store.Table<Text, Region> = store.Table(),
  pub volunteers: store.Table<Text, Volunteer> = store.Table(),
  pub mirrors: store.Table<Text, Mirror, store.InMemory, MirrorIndexes> = store.Table(),
  // These are of the mirrors that have checked in. A backup's are out of date, and a mirror that
  // has none is safe, since it keeps all of its files and counts for nothing.
  pub statuses: store.Table<Text, Frozen<Status>> = store.Table.new(clear_in_copies: true),
  pub releases: store.Table<Text, Listing, store.InMemory, ListingIndexes> = store.Table(),
}

pub State is store.Tables

pub spec fn State.is_active(self, release: Release) -> Bool {
  any version: Text {
    @releases.row(version) is some(listing)
      and listing.release == release
      and listing.stage is not :retired
  }
}

// The releases that aren't retired, newest first.
pub fn State.active_releases(self) -> List<Listing> {
  claim every listing in result { @is_active(listing.release) }
  claim every version: Text {
    if @releases.row(version) is some(listing) and listing.stage is not :retired {
      result.has(listing)
    }
  }

  @releases.all_by(it => it.active).reversed().values()
}

pub const database = saved_state.Database<State>.new()

pub State is saved_state.Stored {
  // A key may be revoked while a request that used it is waiting for its turn.
  fn check_caller(self, user: saved_state.AppUser, _now: Moment) {
    hash = user.key_hash else return
    if @mirrors.find(it => it.key_hash, hash) is none { fail error.new(401, code: "key_revoked") }
  }

  fn rules(before: State, after: State, edit tx: Tx) {
    // A new table won't compile until it's listed here.
    State { regions, volunteers, mirrors, statuses, releases } = after

    is_maintainer = tx.role >= access.maintainer_role
    same_setup = regions.all_changes(before.regions, (_, _, _) => false)
      and volunteers.all_changes(before.volunteers, (_, _, _) => false)
      and mirrors.all_changes(before.mirrors, (_, _, _) => false)
      and releases.all_changes(before.releases, (_, _, _) => false)
    tx.guard_rule("only a maintainer changes the setup", is_maintainer or same_setup)

    own_status = statuses.all_changes(before.statuses, (name, _, new_status) => {
      if new_status is none { not mirrors.has(name) } else { tx.user_id == access.mirror_id(name) }
    })

    tx.guard_rule("a mirror speaks only for itself", own_status)

    // No route shortens the time for which a registered mirror keeps a file.
    if not tx.skips_proof {
      proved require every name: Text {
        if before.statuses.row(name) is some(was) and mirrors.row(name) is not none {
          statuses.row(name) is some(saved) and saved.retention.honors(was.retention, tx.now)
        }
      }
    }

    // No route saves a status but as a mirror's next check-in, at the time that it's made.
    if not tx.skips_proof {
      proved require every name: Text {
        if statuses.row(name) is some(saved)
            and not identical(before.statuses.row(name), some(saved)) {
          saved.checked_in == tx.now
            and saved.indexes.latest.number
              == (before.statuses.row(name)?.indexes.latest.number else 0) + 1
        }
      }
    }

    same_files = releases.all_changes(before.releases, (version, old_listing, new_listing) => {
      listing = new_listing else return false
      if old_listing is some(was) {
        listing.release == was.release
      } else {
        listing.release.version == version
      }
    })

    kept_same_files = tx.keeps_rule("a release's files never change", same_files)
    proved require kept_same_files

    announced_when_ready = releases.all_changes(before.releases, (_, old_listing, new_listing) => {
      listing = new_listing else return true
      listing.stage is not :announced(_)
        or old_listing?.stage == listing.stage
        or (old_listing?.stage is some(:upcoming)
          and readiness.is_ready(before, listing.release, tx.now))
    })

    kept_announced_when_ready =
      tx.keeps_rule("a release is announced only when every region is ready", announced_when_ready)
    proved require kept_announced_when_ready

    stages_advance = releases.all_changes(before.releases, (_, old_listing, new_listing) => {
      was = old_listing else return true
      listing = new_listing else return true
      was.stage is :upcoming or listing.stage is :retired or listing.stage == was.stage
    })

    kept_stages_advance = tx.keeps_rule("a release's stage never goes back", stages_advance)
    proved require kept_stages_advance

    // So adding, announcing or retiring a release can't set or clear its mark.
    marked_apart = releases.all_changes(before.releases, (_, old_listing, new_listing) => {
      listing = new_listing else return true
      was = old_listing else return not listing.urgent
      listing.urgent == was.urgent or (listing.stage == was.stage and was.stage is not :retired)
    })

    kept_marked_apart =
      tx.keeps_rule("a mark changes only by itself, and only on an active release", marked_apart)
    proved require kept_marked_apart

    // A misspelled volunteer would count as an independent one.
    known_names = mirrors.all_new_values(
      before.mirrors,
      it => it.volunteer,
      name => volunteers.has(name),
    ) and mirrors.all_new_values(before.mirrors, it => it.region, name => regions.has(name))
    kept_known_names = tx.keeps_rule("a mirror's volunteer and region are registered", known_names)
    proved require kept_known_names

    // A new one would clear the mirror's charges.
    same_registration = mirrors.all_changes(before.mirrors, (_, old_mirror, new_mirror) => {
      was = old_mirror else return true
      mirror = new_mirror else return true
      mirror.registration == was.registration
    })

    kept_same_registration = tx.keeps_rule("a mirror keeps its registration", same_registration)
    proved require kept_same_registration

    none_stranded = regions.all_changes(before.regions, (name, _, _) => {
      regions.has(name) or mirrors.count_by(it => it.region, name) == 0
    })

    tx.guard_rule(
      "a region with mirrors stays",
      none_stranded,
      message: "That region still has mirrors.",
    )

    tx.guard_rule(
      "there are at most 100 regions",
      regions.size() <= 100,
      message: "There can be at most 100 regions.",
    )

    tx.guard_rule(
      "at most 500 releases are active",
      releases.all_by(it => it.active).count() <= 500,
      message: "There can be at most 500 active releases. Retire one first.",
    )

    within_limit = mirrors.size() <= 2_000
      and mirrors.all_new_values(
        before.mirrors,
        it => it.region,
        name => mirrors.count_by(it => it.region, name) <= 200,
      )

    tx.guard_rule(
      "there are at most 2,000 mirrors, and 200 in a region",
      within_limit,
      message: "There can be at most 2,000 mirrors, and 200 in a region.",
    )
  }
}
