// Regions whose mirrors all lose touch with the service.
import server/scenarios { kill, start }
import ./testing/layouts { Layout, MirrorNumber, one_release_each }
import ./testing/rounds { Rounds, Start }
import ./testing/samples { release }
import ./testing/scenes { maintainer, with_server }
import ./testing/service { bare }

with scenarios

test "after an outage, each mirror carries on with its own release" {
  set_time_limit(120s)
  (is_down, hours, is_reversed, reports_all) = each(
    (true, 24, false, false),
    (false, 24, false, false),
    (true, 72, true, false),
    (true, 24, false, true),
    (false, 72, true, true),
  )

  with_server(() => {
    var region = one_release_each(:server, reports_all)
    if is_down { kill() }
    region.service.wait(1h * hours)
    if is_down { start([]) }
    if is_reversed { region.mirrors.reverse() }

    before = region.indexes()
    region.watch(2, it => expect it.indexes() == before)
    expect maintainer().get("/gaps").json_at("gaps") == "[]"
    region.watch(28, it => expect it.indexes() == before)
    expect region.fetched().is_empty() and region.removed().is_empty()
  })
}

test "nothing is removed or fetched in the ten days after an outage" {
  var region = one_release_each(bare(), reports_all: each(false, true))
  region.service.wait(each(24h, 72h))
  if each(false, true) { region.mirrors.reverse() }
  before = region.indexes()
  region.watch(24 * 10, it => expect it.indexes() == before)
  expect region.fetched().is_empty() and region.removed().is_empty()
}

// Each length is near a limit on silence, on an index's life or on preparing, or far beyond them.
const lengths = [0h, 1h, 2h, 3h, 4h, 5h, 6h, 22h, 23h, 24h, 25h, 46h, 47h, 48h, 1000h]

type Length = Int where 0 <= it <= 14
type Minute = Int where 0 <= it <= 60

// The mirrors come back this many minutes after the outage has ended.
data Break { length: Length, minutes: [Minute; 6] }

// The first `count` of the mirrors come back.
fn come_back(edit region: Rounds, pause: Break, count: Size) {
  region.service.wait(lengths[pause.length])
  ended = Clock.now()
  for (minute, at) in List
      .filled_by(region.mirrors.size, at => (pause.minutes[at], at))
      .sorted()
      .first_items(count) {
    region.service.wait(ended + 1m * minute - Clock.now())
    region.check_in(at)
  }
}

test "no outage changes a settled region, even if it interrupts the return from another" (
  layout: Layout,
  earlier: (Break, MirrorNumber)?,
  last: Break,
) {
  var region = layout.settled()
  before = (region.indexes(), region.fetched(), region.removed())

  if earlier is some((pause, last_back)) { come_back(edit region, pause, last_back + 1) }

  come_back(edit region, last, region.mirrors.size)
  region.watch(30, it => expect (it.indexes(), it.fetched(), it.removed()) == before)
}

test "an outage doesn't bring back a mirror that was already silent" {
  var region = one_release_each(bare(), reports_all: true)
  region.mirrors[0].is_silent = true
  layouts.settle(edit region)
  before = (region.indexes(), region.fetched(), region.removed())
  region.service.wait(each(lengths))
  region.watch(30, it => expect (it.indexes(), it.fetched(), it.removed()) == before)
}

test "a mirror that doesn't come back is replaced, even if the others check in only now and then" {
  (pause, rounds) = each((0h, 36), (4h, 12))
  var region = one_release_each(bare(), reports_all: true)
  region.service.wait(24h)
  region.mirrors[0].is_silent = true
  for _ in 0..rounds {
    region.service.wait(pause)
    region.run(1)
  }

  expect region.serving("r0").size == 1
}

test "a new mirror's first check-in doesn't count on mirrors that an outage has cut off" {
  (silence, expected) = each((24h, "r1"), (0h, "r0"))
  with_server(() => {
    (first, second) = (release("r0"), release("r1"))
    var region = Rounds(
      :server,
      [first, second],
      [
        Start { volunteer: "ann", releases: [first], downloads: [("r0", 100)] },
        Start { volunteer: "bo", releases: [second], downloads: [("r1", 50)] },
      ],
    )

    region.service.wait(silence)
    var report = scenes.report(1, [], disk_bytes: 10)
    report.downloads = Map.of_pairs([("r1", 1)])
    given = region.service.check_in("new", region.service.add_mirror("new", "cy"), report)
    expect given.fetch.map(fetch => fetch.release) == [expected]
  })
}
