// The routes that mirrors call.
import error
import json { Json }
import server/http { Request, Response, SignedIn }
import server/rules
import server/verbs { Verbs }
import ./access
import ./assignment
import ./orders { Assignment, Orders }
import ./state { database, State }
import ./status { Report }

pub fn add_routes(edit router: http.Router<Text>) {
  router.read("GET /check-in", show_next)
  router.with(http.Options { max_body: 32 << 20 }, group => group.write("POST /check-in", post))
}

data Next is Json { next_number: Int }

fn show_next(caller: SignedIn<Text>, request: Request) -> Next {
  name = access.mirror_name(caller.id, caller.role)
  database.read(request, state => Next {
    next_number: status.next_number(state.statuses.get(name)),
  })
}

fn post(caller: SignedIn<Text>, request: Request, report: Report) -> Response {
  // A repeat mustn't get stored orders, whose index may name files that have gone since.
  database.write(request, rules.caller(caller).ignore_idempotency_key(), (state, tx) => {
    http.json_of(200, check_in(edit state, access.mirror_name(tx.user_id, tx.role), report, tx.now))
  })
}

fn check_in(edit state: State, name: Str, report: Report, now: Moment) -> Orders {
  before = state.statuses.get(name)

  // A report that was delayed may list files that the mirror has since been told to remove.
  if report.number != status.next_number(before) {
    fail error.conflict(
      "Ask GET /check-in for the next number, and report again.",
      code: "out_of_order",
    )
  }

  (after, given) = status.answer(before, report, assign(state, report), now)
  state.statuses.put(name, after)
  given
}

fn assign(state: State, report: Report) -> Assignment {
  known = report.files.keys().filter(version => state.releases.has(version))
  assignment.fill_disk(
    report.resources(),
    state.active_releases().map(it => copy it.release),
    known,
  )
}
