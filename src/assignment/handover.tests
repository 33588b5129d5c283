// Launches that need the mirror which would otherwise be left with the old release.
import json
import tasks
import server/scenarios
import ../testing/layouts { VolunteersNeeded, launch, with_old }
import ../testing/rounds { Rounds, Start }
import ../testing/samples { release }
import ../testing/scenes { with_server }
import ../testing/service { bare }
import ../values { Downloads }

with scenarios

fn expect_ready(edit region: Rounds, hours: Int = 36) {
  region.watch(hours, it => expect not it.serving("1.0").is_empty())
  expect region.service.is_ready("2.0")
}

test "a launch gets a volunteer's only mirror, whenever that checks in" {
  // Ann's two mirrors are alike, so these are all six orders.
  (turn, is_marked) = (each(0..3), each(false, true))
  with_server(() => {
    starts = List.filled_by(3, at => with_old(if at == turn { "bo" } else { "ann" }))
    var region = launch(:server, starts, 2, 0, is_marked)
    expect_ready(edit region)
    expect region.serving("2.0").size == 2 and region.serving("2.0").has(turn)
  })
}

test "an urgent launch gets the third volunteer, whose mirror checks in last of ten" {
  with_server(() => {
    starts = List.filled(5, with_old("ann")) + List.filled(4, with_old("bo")) + [with_old("cy")]
    var region = launch(:server, starts, 3, 0, is_marked: true)
    expect_ready(edit region)
    expect region.serving("2.0").size == 9
  })
}

test "a launch gets the mirror that has the bandwidth for it" {
  (large, is_marked) = (each(0, 1), each(false, true))
  with_server(() => {
    starts = List.filled_by(2, at => with_old("v{at}", if at == large { 1_000_000 } else { 500 }))
    var region = launch(:server, starts, 1, 100, is_marked)
    expect_ready(edit region)
    expect region.serving("2.0") == [large] and region.serving("1.0") == [1 - large]
  })
}

type OneOfFourVolunteers = Int where 0 <= it <= 3
type FiftiesOfDownloads = Int where 0 <= it <= 3

// A place in `affordable`.
type BandwidthClass = Int where 0 <= it <= 3

data Plan { volunteer: OneOfFourVolunteers, bandwidth: BandwidthClass }
type Plans = List<Plan> where 2 <= it.size <= 6

// What a mirror can serve once it has fetched a release.
const affordable = [5, 50, 100, 100_000]

// Some mirror could stay with 1.0, and leave the others enough for 2.0.
fn is_possible(plans: [Plan], min_volunteers: Int, launch_downloads: Int) -> Bool {
  List.filled_by(plans.size, at => plans[..at] + plans[at + 1..]).any(rest => {
    Set.of(rest.map(it => it.volunteer)).size >= min_volunteers
      and rest.sum(it => affordable[it.bandwidth]) >= launch_downloads
  })
}

fn starts_for(plans: [Plan], popularity: Downloads) -> List<Start> {
  plans.map(it => with_old("v{it.volunteer}", 10 + affordable[it.bandwidth] * 10, popularity))
}

test "any launch that can spare a mirror for the old release becomes ready, and stays so" (
  plans: Plans,
  min_volunteers: VolunteersNeeded,
  size: FiftiesOfDownloads,
  is_marked: Bool,
) {
  // An unmarked launch that lacks only bandwidth doesn't outrank a more popular release.
  popularity: Downloads = if is_marked or size == 0 { 50 } else { 5 }
  var region = launch(bare(), starts_for(plans, popularity), min_volunteers, size * 50, is_marked)
  region.watch(36, it => expect not it.serving("1.0").is_empty())
  region.watch(60, it => {
    expect not it.serving("1.0").is_empty()
    expect it.service.is_ready("2.0") == is_possible(plans, min_volunteers, size * 50)
  })
}

test "a mirror fetches the old release again, if a launch turns out to need its last one" (
  plans: Plans,
  min_volunteers: VolunteersNeeded,
) {
  var region = launch(bare(), starts_for(plans, 50), 1, 0, is_marked: true)
  expect_ready(edit region)
  region.service.set_needs(min_volunteers, 0)
  region.watch(60, it => expect not it.serving("1.0").is_empty())
  expect region.service.is_ready("2.0") == is_possible(plans, min_volunteers, 0)
  expect region.fetched().count(version => version == "1.0") <= 1
}

test "the last mirror changes over once it's relieved, however popular the old release is" {
  starts =
    [500, 500, 1_000_000].map(bandwidth => with_old("v{bandwidth}", bandwidth, downloads: 900))
  var region = launch(bare(), starts, 1, 100, is_marked: each(false, true))
  expect_ready(edit region)
  region.watch(100, it => expect it.service.is_ready("2.0"))
}

test "no mirror gives up an urgent release for a last mirror that has room for both" {
  var region = launch(bare(), [with_old("ann"), with_old("ann"), with_old("bo")], 2, 0, true)
  region.mirrors[2].machine.disk_bytes = 20
  region.check_in(2)
  expect_ready(edit region)
  expect region.serving("2.0") == [0, 1, 2]
}

test "a mirror that couldn't serve the old release doesn't take it over" {
  starts = [with_old("ann", 25), with_old("ann"), with_old("bo")]
  var region = launch(bare(), starts, 1, 0, is_marked: true)
  expect_ready(edit region)
  region.service.set_needs(2, 0)
  expect_ready(edit region, 60)
  expect region.serving("1.0") == [1] and region.mirrors[0].fetched == ["2.0"]
}

test "an outage doesn't pass for a handover" {
  starts =
    [500, 500, 1_000_000].map(bandwidth => with_old("v{bandwidth}", bandwidth, downloads: 900))
  var region = Rounds(bare(), [release("1.0")], starts, 1, 200)
  for at in 0..2 { region.mirrors[at].machine.disk_bytes = 20 }
  region.service.add(release("2.0"))
  region.run(30)
  before = region.indexes()
  region.service.wait(24h)
  region.mirrors.swap(each(0..3), 2)
  region.run(30)
  expect region.serving("1.0").size == before.count(index => index.has("1.0"))
    and region.removed().is_empty()
}

test "two launches that need different mirrors don't hand the old release back and forth" {
  // Only the second has the bandwidth for 2.0, and only the first has the disk for 3.0.
  var region = launch(bare(), [with_old("ann", 500), with_old("bo")], 1, 100, each(false, true))
  region.mirrors[0].machine.disk_bytes = 15
  region.service.add(release("3.0", [1; 15]))
  region.watch(90, it => expect not it.serving("1.0").is_empty())
  expect region.service.is_ready("2.0") != region.service.is_ready("3.0")
  before = region.indexes()
  region.watch(90, it => expect it.indexes() == before)
}

test "an urgent release comes first once no mirror can serve the old one, until it's cleared" {
  var region = launch(bare(), [with_old("ann"), with_old("bo"), with_old("cy")], 1, 0, true)
  expect_ready(edit region)
  region.mirrors[2].damage("1.0")
  region.run(30)
  expect region.serving("2.0") == [0, 1, 2]
  region.service.mark("2.0", false)
  region.watch(30, it => expect not it.serving("2.0").is_empty())
  expect not region.serving("1.0").is_empty()
}

test "of a volunteer's two mirrors that check in at once, just one takes over the old release" {
  with_server(() => {
    var region = launch(:server, [with_old("ann"), with_old("ann"), with_old("bo")], 1, 0, true)
    region.run(1)
    region.service.set_needs(2, 0)
    mirrors = region.mirrors[..2].map(it => copy it.machine)
    reports = mirrors.map(it => json.encode(it.report(scenes.next_number(it.client))))
    index_sizes = simulate(only: [], () => tasks.map_index(2, at => {
      mirrors[at].client.post("/check-in", reports[at]).int_at("publish.releases.size")
    }))

    expect index_sizes.sorted() == [0, 1]
  })
}
