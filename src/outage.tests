// Regions whose mirrors all lose touch with the service.
import server/scenarios { kill, start }
import ./layouts { one_release_each }
import ./scenes { maintainer, with_server }
import ./service { bare }

with scenarios

test "after an outage, each mirror carries on with its own release" {
  set_time_limit(120s)
  (is_down, hours, is_reversed, reports_all) = each(
    (true, 24, false, false),
    (false, 24, false, false),
    (true, 72, true, false),
    (true, 24, false, true),
    (false, 72, true, true),
  )

  with_server(() => {
    var region = one_release_each(:server, reports_all)
    if is_down { kill() }
    region.service.wait(1h * hours)
    if is_down { start([]) }
    if is_reversed { region.mirrors.reverse() }

    before = region.indexes()
    region.watch(2, it => expect it.indexes() == before)
    expect maintainer().get("/gaps").json_at("gaps") == "[]"
    region.watch(28, it => expect it.indexes() == before)
    expect region.fetched().is_empty() and region.removed().is_empty()
  })
}

test "nothing is removed or fetched in the ten days after an outage" {
  var region = one_release_each(bare(), reports_all: each(false, true))
  region.service.wait(each(24h, 72h))
  if each(false, true) { region.mirrors.reverse() }
  before = region.indexes()
  region.watch(24 * 10, it => expect it.indexes() == before)
  expect region.fetched().is_empty() and region.removed().is_empty()
}
