// These tests break the rules in `State.rules` on purpose. The routes never do, so nothing else
// would notice if one were weakened.
import ./catalog { Stage }
import ./orders { Assignment }
import ./report { Report }
import ./status
import ./testing/samples { release, start_time }

fn new_status() -> Status {
  report = Report {
    number: 1,
    published: none,
    disk_bytes: 0,
    monthly_bandwidth: 0,
    bandwidth_used: 0,
    files: Map(),
  }

  status.answer(none, report, Assignment { wanted: [], unwanted: [] }, none, start_time, 0s).0
}

// Returns whether the rules let this caller make the edit, when release 1.0 is at this stage.
fn is_allowed(user_id: Str, stage: Stage = :upcoming, make_edit: fn(edit State)) -> Bool {
  var before = State {}
  before.regions.insert("eu", Region { min_volunteers: 1, launch_downloads: 0 })
  before.volunteers.insert("ann", Volunteer { contact: "ann@example.org" })
  before.mirrors.insert("m", Mirror { volunteer: "ann", region: "eu", key_hash: "1" })
  before.statuses.insert("m", Frozen.of(new_status()))
  before.releases.insert("1.0", Listing { release: release("1.0"), stage, position: 0 })

  role = if user_id == "mia" { access.maintainer_role } else { 0 }
  var after = copy before, tx = saved_state.fake_tx(user_id, start_time, role: role)
  make_edit(edit after)
  saved_state.run_rules(before, after, edit tx)
  tx.broken_rule is none
}

test "only a maintainer changes the setup" {
  user = each("mia", "mirror:m")
  is_maintainer = user == "mia"
  expect is_allowed(user, state => _ = state.regions.update("eu", it => it.min_volunteers = 2))
    == is_maintainer
  expect is_allowed(user, state => state.volunteers.put("bo", Volunteer { contact: "bo" }))
    == is_maintainer
  expect is_allowed(user, state => _ = state.mirrors.update("m", it => it.key_hash = "2"))
    == is_maintainer
  expect is_allowed(user, state => _ = state.releases.update("1.0", it => it.stage = :retired))
    == is_maintainer
}

test "a mirror speaks only for itself" {
  user = each("mia", "mirror:m", "mirror:other")
  expect is_allowed(
    user,
    state => _ = state.statuses.update("m", row => row.edit_value(it => it.bandwidth_left = 5)),
  ) == (user == "mirror:m")
  expect not is_allowed(user, state => state.statuses.remove("m"))
}

test "a release's files never change" {
  expect not is_allowed(
    "mia",
    state => _ = state.releases.update("1.0", it => it.release = release("1.0", [11])),
  )
  expect not is_allowed("mia", state => state.releases.remove("1.0"))
}

test "a release is announced only when every region is ready" {
  expect not is_allowed(
    "mia",
    state => _ = state.releases.update("1.0", it => it.stage = :announced(start_time)),
  )
}

fn may_change_stage(from: Stage, to: Stage) -> Bool {
  is_allowed("mia", stage: from, state => _ = state.releases.update("1.0", it => it.stage = to))
}

test "a release's stage never goes back" {
  expect may_change_stage(:announced(start_time), :retired)
  expect not may_change_stage(:announced(start_time), :upcoming)
  expect not may_change_stage(:retired, :upcoming)
}

fn may_mark(user_id: Str, from: Stage, to: Stage) -> Bool {
  marked = Listing { release: release("1.0"), stage: to, position: 0, urgent: true }
  is_allowed(user_id, stage: from, state => state.releases.put("1.0", marked))
}

test "a mark changes only by itself, on an active release, and for a maintainer" {
  stage = each(Stage.upcoming, :announced(start_time))
  expect may_mark("mia", stage, stage) and not may_mark("mirror:m", stage, stage)
  expect not may_mark("mia", stage, :retired) and not may_mark("mia", :retired, :retired)
  added = Listing { release: release("2.0"), stage: :upcoming, position: 1, urgent: true }
  expect not is_allowed("mia", state => state.releases.insert("2.0", added))
}

test "a mirror's volunteer and region are registered" {
  expect not is_allowed("mia", state => _ = state.mirrors.update("m", it => it.volunteer = "anne"))
  expect not is_allowed("mia", state => _ = state.mirrors.update("m", it => it.region = "asia"))
}

test "a mirror keeps its registration" {
  expect not is_allowed("mia", state => _ = state.mirrors.update("m", it => it.registration = "2"))
}

fn add_mirrors(edit state: State, count: Int, per_region: Int) {
  for number in 0..count {
    region: Name = "r{number / per_region}"
    state.regions.put(region, Region { min_volunteers: 1, launch_downloads: 0 })
    state.mirrors.insert("n{number}", Mirror { volunteer: "ann", region, key_hash: "k{number}" })
  }
}

// Each starts with one mirror and one release.
test "mirrors and active releases can reach their limits, and no more" {
  extra = each(0, 1)
  expect is_allowed("mia", state => add_mirrors(edit state, 200 + extra, 999)) == (extra == 0)
  expect is_allowed("mia", state => add_mirrors(edit state, 1_999 + extra, 200)) == (extra == 0)
  expect is_allowed(
    "mia",
    state => for position in 1..500 + extra {
      state.releases.insert("v{position}", Listing {
        release: release("v{position}"),
        stage: :upcoming,
        position,
      })
    },
  ) == (extra == 0)
}
