// Regions of full mirrors in which a file is damaged.
import server/scenarios
import ./testing/layouts { Layout, MirrorNumber, one_release_each }
import ./testing/scenes { maintainer, with_server }
import ./testing/service { bare }

with scenarios

test "one damaged file changes no other mirror's index" {
  set_time_limit(120s)
  reports_all = each(false, true)
  with_server(() => {
    var region = one_release_each(:server, reports_all)
    region.run(24)
    before = region.indexes()
    region.mirrors[0].damage("r0")
    region.watch(3, it => {
      expect it.indexes()[1..] == before[1..]
      expect maintainer().get("/gaps").json_at("gaps")
        == if it.mirrors[0].serves("r0") {
          "[]"
        } else {
          `[{"region":"eu","version":"r0","sent_to":"source"}]`
        }
    })

    expect region.fetched() == ["r0"] and region.serving("r0") == [0]
  })
}

type HoursOfDelay = Int where 0 <= it <= 46

test "in any settled region, a repair that takes under 48 hours changes nothing else" (
  layout: Layout,
  which: MirrorNumber,
  delay: HoursOfDelay,
) {
  var region = layout.settled()

  // An urgent release would come before a repair of the favorite's last copy.
  if layout.upcoming is not none { region.service.mark("new", false) }
  layouts.settle(edit region)
  region.run(24)
  (indexes, fetched, removed) = (region.indexes(), region.fetched(), region.removed())
  damaged = which % indexes.size
  for version in indexes[damaged] { region.mirrors[damaged].damage(version) }

  // Spending its own bandwidth on the repair could leave the region with a real shortage.
  region.mirrors[damaged].machine.monthly_bandwidth += indexes[damaged].size * 10
  for (hours, pace) in [(Int(delay), 0), (30, 3)] {
    region.mirrors[damaged].fetches_per_hour = pace
    region.watch(
      hours,
      it => for at, index in it.indexes() { expect at == damaged or index == indexes[at] },
    )
  }

  expect region.indexes() == indexes and region.removed() == removed
  expect region.fetched().size == fetched.size + indexes[damaged].size
}

test "a mirror that never stays repaired is replaced after 48 hours" {
  pace = each(0, 1)
  var region = one_release_each(bare(), reports_all: true)
  region.mirrors[0].fetches_per_hour = pace
  for _ in 0..39 {
    region.mirrors[0].damage("r0")
    region.run(2)
  }

  expect region.serving("r0") is [stand_in] and stand_in != 0
}
