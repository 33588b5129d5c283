// Launches that need the mirror which would otherwise be left with the old release.
import server/scenarios
import ./rounds { Rounds, Start }
import ./samples { release }
import ./scenes { with_server }
import ./service { Service, bare }
import ./values { Downloads }

with scenarios

fn with_old(volunteer: Str, bandwidth: Int = 1_000_000, downloads: Downloads = 50) -> Start {
  Start { volunteer, releases: [release("1.0")], downloads: [("1.0", downloads)], bandwidth }
}

// The mirrors all serve 1.0, and 2.0 has just been added.
fn launch(
  take service: Service,
  starts: [Start],
  min_volunteers: Int,
  launch_downloads: Int,
  is_marked: Bool,
) -> Rounds {
  var region = Rounds(service, [release("1.0")], starts, min_volunteers, launch_downloads)
  region.service.add(release("2.0"))
  if is_marked { region.service.mark("2.0") }
  region
}

fn expect_ready(edit region: Rounds, hours: Int = 36) {
  region.watch(hours, it => expect not it.serving("1.0").is_empty())
  expect region.service.is_ready("2.0")
}

test "a launch gets a volunteer's only mirror, whenever that checks in" {
  // Ann's two mirrors are alike, so these are all six orders.
  (turn, is_marked) = (each(0..3), each(false, true))
  with_server(() => {
    starts = List.filled_by(3, at => with_old(if at == turn { "bo" } else { "ann" }))
    var region = launch(:server, starts, 2, 0, is_marked)
    expect_ready(edit region)
    expect region.serving("2.0").size == 2 and region.serving("2.0").has(turn)
  })
}

test "an urgent launch gets the third volunteer, whose mirror checks in last of ten" {
  with_server(() => {
    starts = List.filled(5, with_old("ann")) + List.filled(4, with_old("bo")) + [with_old("cy")]
    var region = launch(:server, starts, 3, 0, is_marked: true)
    expect_ready(edit region)
    expect region.serving("2.0").size == 9
  })
}

test "a launch gets the mirror that has the bandwidth for it" {
  (large, is_marked) = (each(0, 1), each(false, true))
  with_server(() => {
    starts = List.filled_by(2, at => with_old("v{at}", if at == large { 1_000_000 } else { 500 }))
    var region = launch(:server, starts, 1, 100, is_marked)
    expect_ready(edit region)
    expect region.serving("2.0") == [large] and region.serving("1.0") == [1 - large]
  })
}
