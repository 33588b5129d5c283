// The routes that mirrors call.
import error
import json { Json }
import server/http { Request, Response, SignedIn }
import server/rules
import server/verbs { Verbs }
import ./access
import ./assignment { Duty }
import ./assignment/disk
import ./assignment/neighborhood { Neighborhood }
import ./coverage { Member }
import ./inventory { is_intact }
import ./orders { Assignment, Orders }
import ./outage { Outage }
import ./readiness
import ./retention { Index }
import ./startup { Uptime }
import ./state { database, Mirror, State }
import ./status { Report, Status }

pub fn add_routes(edit router: http.Router<Text>) {
  router.read("GET /check-in", show_next)

  // Finding what's wrong with a report of this size can take a few times the usual 250 ms.
  limits = http.Options { max_body: 32 << 20, cpu: 3s }
  router.with(limits, group => group.write("POST /check-in", post))
}

data Next is Json { next_number: Int }

fn show_next(caller: SignedIn<Text>, request: Request) -> Next {
  name = access.mirror_name(caller.id, caller.role)
  database.read(request, state => Next {
    next_number: status.next_number(state.statuses.get(name)?.value),
  })
}

fn post(caller: SignedIn<Text>, request: Request, report: Report) -> Response {
  uptime = startup.uptime()

  // A repeat mustn't get stored orders, whose index may name files that have gone since.
  database.write(request, rules.caller(caller).ignore_idempotency_key(), (state, tx) => {
    name = access.mirror_name(tx.user_id, tx.role)
    http.json_of(200, check_in(edit state, name, report, tx.now, uptime))
  })
}

pub fn check_in(
  edit state: State,
  name: Str,
  report: Report,
  now: Moment,
  uptime: Uptime,
) -> Orders {
  // A report is answered exactly when it's the next one.
  claim succeeds == (report.number == ((old state).statuses.row(name)?.latest.number else 0) + 1)

  // The index names only files that the mirror reported, and it's protected from now on.
  claim if succeeds {
    every release in result.publish.releases {
      every file in release.files { is_intact(report.files, release.version, file) }
    }
  }

  claim if succeeds {
    state.statuses.row(name) is some(saved) and saved.retention.protects(result.publish, now)
  }

  // Nothing is removed that this index names, or an earlier one that's still valid.
  claim if succeeds { result.spares(result.publish) }
  claim if succeeds and (old state).statuses.row(name) is some(was) {
    every earlier: Index {
      if was.retention.protects(earlier, now) and now < earlier.expires + 1h {
        result.spares(earlier)
      }
    }
  }

  // Nor is anything that a valid index from before the server started could name, whatever the
  // store says, unless the mirror shows that its newest index is on record.
  claim if succeeds and not status.confirms_record(report, (old state).statuses.row(name)?.value) {
    every forgotten: Index {
      if forgotten.expires - now <= 24h - uptime and now < forgotten.expires + 1h {
        result.spares(forgotten)
      }
    }
  }

  // What's fetched fits in what the mirror reported.
  claim if succeeds {
    result.fetch.sum(fetch => fetch.file.bytes)
      <= max(0, report.monthly_bandwidth - report.bandwidth_used)
  }

  claim if succeeds {
    result.fetch.sum(fetch => inventory.growth(report.files, fetch.release, fetch.file))
      <= max(0, report.disk_bytes - inventory.bytes_used(report.files))
  }

  // The mirror is told to fetch, advertise and remove what its assignment calls for.
  claim if succeeds and state.statuses.row(name) is some(saved) {
    result.carries_out(
      assign(old state, name, report, now),
      report.resources(),
      saved.retention,
      now,
    )
  }

  // The last mirror of the region's favorite release goes on advertising it if it can, and during
  // a launch it's left the bandwidth for a download.
  claim if succeeds and state.statuses.row(name) is some(saved) {
    listings = (old state).active_releases()
    duty = duty_of(old state, name, report, now)
    if duty.favorite is some(favorite)
        and (duty.is_alone or duty.handover.takes_over)
        and report.resources().can_serve(favorite)
        and disk.can_add(report.resources(), known_versions(old state, report), [], favorite) {
      result.publish.releases.has(favorite)
        and (saved.bandwidth_left >= favorite.download_size()
          or not assignment.is_another_launching(favorite, listings, now))
    }
  }

  // What's saved, which readiness goes by, is this report and these orders.
  claim if succeeds {
    result.publish.number == report.number and result.publish.expires == now + 24h
  }

  claim if succeeds {
    state.statuses.row(name) is some(saved)
      and saved.records(report, result, now)
      and saved.identifies(report, (old state).statuses.row(name)?.value)
  }

  // So is its assignment, which tells the region's other mirrors what it's preparing.
  claim if succeeds and state.statuses.row(name) is some(saved) {
    was = (old state).statuses.row(name)?.value
    saved.tracks(assign(old state, name, report, now).wanted, report, was, now)
  }

  // What `answer` claims about how long files are kept is true of the saved row.
  claim if succeeds and state.statuses.row(name) is some(saved) {
    was = (old state).statuses.row(name)?.value
    (answered, _) = status.answer(was, report, assign(old state, name, report, now), now, uptime)
    identical(saved.retention, answered.retention)
  }

  claim state.statuses.differs_only_at((old state).statuses, name)

  before = state.statuses.get(name)?.value

  // A report that was delayed may list files that the mirror has since been told to remove.
  if report.number != status.next_number(before) {
    fail error.conflict(
      "Ask GET /check-in for the next number, and report again.",
      code: "out_of_order",
    )
  }

  (after, given) = status.answer(before, report, assign(state, name, report, now), now, uptime)
  members = readiness.members(state, registration(state, name).region)
  state.statuses.put(name, Frozen.of(Status { ..after, outage: recent_outage(members, now) }))
  given
}

fn assign(state: State, name: Str, report: Report, now: Moment) -> Assignment {
  claim result.is_consistent()

  // The mirror can afford to fetch all that it's assigned.
  claim result.wanted.sum(release => orders.traffic_for(report.files, release))
    <= max(0, report.monthly_bandwidth - report.bandwidth_used)

  // The mirror is to carry only active releases, and as many as fit, and to give up all the others.
  claim every release in result.wanted + result.postponed { state.is_active(release) }
  claim every version: Text {
    if state.releases.row(version) is some(listing) and listing.stage is not :retired {
      duty = duty_of(state, name, report, now)
      result.wanted.has(listing.release)
        or not disk.can_add(
          assignment.budget(report.resources(), state.active_releases(), duty, now),
          known_versions(state, report),
          result.wanted,
          listing.release,
        )
    }
  }

  claim every version: Text {
    result.unwanted.has(version)
      == (known_versions(state, report).has(version) and not result.includes(version))
  }

  // The favorite's last mirror keeps it, and during a launch the bandwidth for a download too. So
  // does one that's taking it over.
  claim if duty_of(state, name, report, now).favorite is some(favorite)
      and duty_of(state, name, report, now).puts_first(favorite, report.resources())
      and disk.can_add(report.resources(), known_versions(state, report), [], favorite) {
    traffic = result.wanted.sum(release => orders.traffic_for(report.files, release))
    result.wanted.has(favorite)
      and (traffic + favorite.download_size() <= report.resources().bandwidth_left
        or not assignment.is_another_launching(favorite, state.active_releases(), now))
  }

  // An urgent release is passed over only if it doesn't fit beside those that may come before it.
  claim every listing in state.active_releases() {
    duty = duty_of(state, name, report, now)
    if listing.is_urgent(now) and not result.wanted.has(listing.release) {
      disk.is_crowded_out(
        assignment.budget(report.resources(), state.active_releases(), duty, now),
        known_versions(state, report),
        result.wanted,
        listing.release,
        assignment.may_precede(listing, report.resources(), state.active_releases(), duty, now),
      )
    }
  }

  place = neighborhood_of(state, name, report, now)
  listings = state.active_releases()
  mirror = report.resources()
  duty = Duty(place, mirror, listings, now)
  ranked = assignment.rank(place, mirror, listings, duty, now)
  budget = assignment.budget(mirror, listings, duty, now)
  known = known_versions(state, report)
  spec order = ranked
  chosen = disk.fill_disk(budget, ranked, known)
  prove every listing in listings {
    rivals = assignment.may_precede(listing, report.resources(), listings, duty, now)
    if listing.is_urgent(now) and not chosen.wanted.has(listing.release) {
      disk.is_crowded_out(budget, known, chosen.wanted, listing.release, rivals)
    }
  } by {
    disk.only_rivals_crowd_out(
      budget,
      known,
      chosen.wanted,
      order,
      listing.release,
      assignment.may_precede(listing, report.resources(), listings, duty, now),
    )
  }

  chosen
}

// Only claims use this.
fn duty_of(state: State, name: Str, report: Report, now: Moment) -> Duty {
  Duty(neighborhood_of(state, name, report, now), report.resources(), state.active_releases(), now)
}

fn registration(state: State, name: Str) -> Mirror {
  state.mirrors.get(name) else panic("check_caller has found this mirror's key")
}

fn neighborhood_of(state: State, name: Str, report: Report, now: Moment) -> Neighborhood {
  mirror = registration(state, name)
  var members = readiness.members(state, mirror.region)

  // A new mirror has nothing to carry on with, and may be here because the others have gone.
  if state.statuses.has(name) and recent_outage(members, now) is some(recent) {
    for edit member in members { member.is_cut_off = member.status.is_cut_off_by(recent) }
  }

  Neighborhood {
    region: state.regions.get(mirror.region) else panic("a mirror's region is registered"),
    name,
    own: members.first_where(member => member.name == name),
    others: members.filter(member => member.name != name),
    volunteer: mirror.volunteer,
    own_downloads: report.downloads,
  }
}

fn recent_outage(members: [Member], now: Moment) -> Outage? {
  // A check-in that's in the future was timed by a wrong clock.
  past = members.filter(member => member.status.checked_in <= now)
  last = try past.max_by(member => member.status.checked_in)
  outage.find(last.status.checked_in, last.status.outage, now)
}

// Which of the mirror's folders are named for a release. No other is ever removed.
fn known_versions(state: State, report: Report) -> List<Text> {
  claim every version: Text {
    result.has(version) == (report.files.has(version) and state.releases.row(version) is not none)
  }

  report.files.keys().filter(version => state.releases.has(version))
}
