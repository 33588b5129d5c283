// The routes that mirrors call.
import error
import json { Json }
import server/http { Request, Response, SignedIn }
import server/rules
import server/verbs { Verbs }
import ./access
import ./assignment { assign, known_versions }
import ./assignment/disk { can_add }
import ./assignment/favorite { Duty, is_another_launching }
import ./assignment/neighborhood { Neighborhood }
import ./inventory { is_intact }
import ./orders { Orders }
import ./report { Report }
import ./retention { Index }
import ./startup { Uptime }
import ./state { database, State }
import ./status
import ./status/indexes { confirms_record }

pub fn add_routes(edit router: http.Router<Text>) {
  router.read("GET /check-in", show_next)

  // Finding what's wrong with a report of this size can take a few times the usual 250 ms.
  limits = http.Options { max_body: 32 << 20, cpu: 3s }
  router.with(limits, group => group.write("POST /check-in", post))
}

data Next is Json { next_number: Int }

fn show_next(caller: SignedIn<Text>, request: Request) -> Next {
  name = access.mirror_name(caller.id, caller.role)
  database.read(request, state => Next {
    next_number: status.next_number(state.statuses.get(name)?.value),
  })
}

fn post(caller: SignedIn<Text>, request: Request, report: Report) -> Response {
  uptime = startup.uptime()

  // A repeat mustn't get stored orders, whose index may name files that have gone since.
  database.write(request, rules.caller(caller).ignore_idempotency_key(), (state, tx) => {
    name = access.mirror_name(tx.user_id, tx.role)
    http.json_of(200, check_in(edit state, name, report, tx.now, uptime))
  })
}

pub fn check_in(
  edit state: State,
  name: Str,
  report: Report,
  now: Moment,
  uptime: Uptime,
) -> Orders {
  spec found = Neighborhood(old state, name, report, now)
  spec assigned = assign(old state, found, report, now)

  // A report is answered exactly when it's the next one.
  claim succeeds
    == (report.number == ((old state).statuses.row(name)?.indexes.latest.number else 0) + 1)

  // The index names only files that the mirror reported, and it's protected from now on.
  claim if succeeds {
    every release in result.publish.releases {
      every file in release.files { is_intact(report.files, release.version, file) }
    }
  }

  claim if succeeds {
    state.statuses.row(name) is some(saved) and saved.retention.protects(result.publish, now)
  }

  // Nothing is removed that this index names, or an earlier one that's still valid.
  claim if succeeds { result.spares(result.publish) }
  claim if succeeds and (old state).statuses.row(name) is some(was) {
    every earlier: Index {
      if was.retention.protects(earlier, now) and now < earlier.expires + 1h {
        result.spares(earlier)
      }
    }
  }

  // Nor is anything that a valid index from before the server started could name, whatever the
  // store says, unless the mirror shows that its newest index is on record.
  claim if succeeds and not confirms_record(report, (old state).statuses.row(name)?.indexes) {
    every forgotten: Index {
      if forgotten.expires - now <= 24h - uptime and now < forgotten.expires + 1h {
        result.spares(forgotten)
      }
    }
  }

  // What's fetched fits in what the mirror reported.
  claim if succeeds {
    result.fetch.sum(fetch => fetch.file.bytes)
      <= max(0, report.monthly_bandwidth - report.bandwidth_used)
  }

  claim if succeeds {
    result.fetch.sum(fetch => inventory.growth(report.files, fetch.release, fetch.file))
      <= max(0, report.disk_bytes - inventory.bytes_used(report.files))
  }

  // The mirror is told to fetch, advertise and remove what its assignment calls for.
  claim if succeeds and state.statuses.row(name) is some(saved) {
    result.carries_out(assigned, report.resources(), saved.retention, now)
  }

  // The last mirror of the region's favorite release goes on advertising it if it can, and during
  // a launch it's left the bandwidth for a download.
  claim if succeeds and state.statuses.row(name) is some(saved) {
    listings = (old state).active_releases()
    standings = found.standings(listings, now)
    duty = Duty(found, report.resources(), standings, now)
    if duty.favorite is some(favorite)
        and (duty.is_alone or duty.handover.takes_over)
        and report.resources().can_serve(favorite)
        and can_add(report.resources(), known_versions(old state, report), [], favorite) {
      result.publish.releases.has(favorite)
        and (saved.bandwidth_left >= favorite.download_size()
          or not is_another_launching(favorite, standings))
    }
  }

  // What's saved, which readiness goes by, is this report and these orders.
  claim if succeeds {
    result.publish.number == report.number and result.publish.expires == now + 24h
  }

  claim if succeeds {
    state.statuses.row(name) is some(saved)
      and saved.records(report, result, now)
      and saved.indexes.identifies(report, (old state).statuses.row(name)?.indexes)
  }

  // So is its assignment, which tells the region's other mirrors what it's preparing.
  claim if succeeds and state.statuses.row(name) is some(saved) {
    was = (old state).statuses.row(name)?.value
    saved.tracks(assigned.wanted, report, was, now)
  }

  // What `answer` claims about how long files are kept is true of the saved row.
  claim if succeeds and state.statuses.row(name) is some(saved) {
    was = (old state).statuses.row(name)?.value
    (answered, _) = status.answer(was, report, assigned, found.outage, now, uptime)
    identical(saved.retention, answered.retention)
  }

  claim state.statuses.differs_only_at((old state).statuses, name)

  before = state.statuses.get(name)?.value

  // A report that was delayed may list files that the mirror has since been told to remove.
  if report.number != status.next_number(before) {
    fail error.conflict(
      "Ask GET /check-in for the next number, and report again.",
      code: "out_of_order",
    )
  }

  place = Neighborhood(state, name, report, now)
  chosen = assign(state, place, report, now)
  (after, given) = status.answer(before, report, chosen, place.outage, now, uptime)
  state.statuses.put(name, Frozen.of(after))
  given
}
