// Launches in a region whose mirrors are all full with a popular release.
import json
import tasks
import server/scenarios { kill, start }
import ./testing/layouts { launch, with_old }
import ./testing/rounds { Rounds }
import ./testing/samples { holding, release }
import ./testing/scenes { add_mirror, announce, maintainer, post_release, put_region, with_server }
import ./values { Downloads }

with scenarios

const ten_volunteers = [0, 1, 2, 3, 4, 5, 6, 7, 8, 9]

// Each mirror always has the bandwidth for 100 downloads. 2.0 is added just before hour 0.
fn popular_launch(
  downloads: Downloads,
  launch_downloads: Int,
  volunteers: [Int] = ten_volunteers,
  min_volunteers: Int = 2,
  hours_served: Int = rounds.first_day,
) -> Rounds {
  starts = volunteers.map(number => with_old("v{number}", bandwidth: 1000, downloads: downloads))
  var region = launch(:server, starts, min_volunteers, launch_downloads, hours_served: hours_served)
  for edit mirror in region.mirrors { mirror.forgets_usage = true }
  region
}

fn Rounds.run_through(edit self, last_hour: Int) { @run(last_hour + 1 - @next_round) }

// The numbers of the mirrors whose indexes have this release, as in "013".
fn Rounds.advertising(self, version: Str) -> Text {
  var numbers = ""
  for at, index in @indexes() {
    if index.has(version) { numbers.add_int(at) }
  }

  numbers
}

// Just these mirrors advertise 1.0 after each round, from the next through that of `last_hour`.
fn Rounds.expect_old_through(edit self, last_hour: Int, numbers: Str) {
  while @next_round <= last_hour {
    @run(1)
    expect @advertising("1.0") == numbers
  }
}

test "a launch takes two mirrors from a more popular release, until a week after it's announced" {
  set_time_limit(120s)
  with_server(() => {
    var region = popular_launch(downloads: 200, launch_downloads: 150)
    region.expect_old_through(0, "23456789")
    expect announce("2.0").text_at("error") == "not_ready"
    region.expect_old_through(30, "23456789")
    expect announce("2.0").text_at("stage") == "announced"
    region.expect_old_through(30 + 6 * 24, "23456789")
    expect region.advertising("2.0") == "01"
    region.expect_old_through(30 + 7 * 24, "23456789")
    region.run_through(30 + 8 * 24)
    expect region.advertising("2.0") == "" and region.advertising("1.0") == "23456789"
  })
}

test "a launch that needs six mirrors' bandwidth takes just six" {
  with_server(() => {
    var region = popular_launch(downloads: 50, launch_downloads: 600)
    region.expect_old_through(0, "6789")
  })
}

test "a launch that lacks only bandwidth doesn't outrank a more popular release" {
  with_server(() => {
    var region = popular_launch(downloads: 200, launch_downloads: 600)
    region.expect_old_through(30, "23456789")
    expect maintainer().get("/releases/2.0/readiness").json_at("regions.0")
      == `{"region":"eu","ready":false,"volunteers":["v0","v1"],"min_volunteers":2,"downloads":200,"launch_downloads":600}`
  })
}

test "an urgent launch takes every mirror but the last one of the old release" {
  with_server(() => {
    var region = popular_launch(downloads: 200, launch_downloads: 150)
    _ = scenes.put_urgent("2.0")
    region.expect_old_through(24, "9")
    expect announce("2.0").text_at("error") == "not_ready"
    region.expect_old_through(30, "9")
    expect region.advertising("2.0") == "012345678" and announce("2.0").status() == 200
  })
}

test "if the old release's last mirror falls silent, one that's making room goes back to it" {
  with_server(() => {
    var region = popular_launch(downloads: 200, launch_downloads: 150)
    _ = scenes.put_urgent("2.0")
    region.run_through(0)
    region.mirrors[9].is_silent = true
    region.expect_old_through(6, "9")
    region.expect_old_through(10, "09")
  })
}

test "only one of a volunteer's mirrors makes room for a launch" {
  with_server(() => {
    var region = popular_launch(downloads: 200, launch_downloads: 150, volunteers: [
      0, 0, 2, 3, 4, 5, 6, 7, 8, 9,
    ])
    region.expect_old_through(0, "13456789")
  })
}

test "a stuck mirror is replaced after 48 hours, even if the server restarts" {
  with_server(() => {
    var region = popular_launch(downloads: 200, launch_downloads: 150)
    region.mirrors[0].fetches_per_hour = 0
    region.expect_old_through(39, "23456789")
    kill()
    start([])
    region.expect_old_through(47, "23456789")
    expect announce("2.0").text_at("error") == "not_ready"
    region.expect_old_through(48, "3456789")
  })
}

test "a silent mirror is replaced after six hours" {
  with_server(() => {
    var region = popular_launch(downloads: 200, launch_downloads: 150)
    region.run_through(0)
    region.mirrors[0].is_silent = true
    region.expect_old_through(5, "23456789")
    region.expect_old_through(6, "3456789")
  })
}

test "no mirror stands in for a damaged copy that's being repaired" {
  set_time_limit(120s)
  with_server(() => {
    var region = popular_launch(downloads: 200, launch_downloads: 150)
    region.run_through(30)
    expect announce("2.0").status() == 200
    region.run_through(59)
    region.mirrors[0].damage("2.0")
    region.expect_old_through(60, "23456789")
    expect region.advertising("2.0") == "1"
    region.expect_old_through(61, "23456789")
    expect region.advertising("2.0") == "01"
    region.expect_old_through(62, "23456789")
    expect region.mirrors[2].machine.files == holding([release("1.0")])
  })
}

test "of three mirrors that check in at once, one stays with the old release" {
  (min_volunteers, urgent) = each((2, false), (3, false), (1, true))
  with_server(() => {
    _ = put_region("eu", min_volunteers, launch_downloads: 0)
    _ = post_release(release("1.0"))
    mirrors = List.filled_by(3, at => add_mirror("m{at}", "v{at}"))
    for mirror in mirrors { scenes.serve(mirror, [release("1.0")]) }
    expect announce("1.0").status() == 200
    _ = post_release(release("2.0"))
    if urgent { _ = scenes.put_urgent("2.0") }

    report = json.encode(scenes.report(3, [release("1.0")], disk_bytes: 10))
    index_sizes = simulate(only: [], () => tasks.map_index(3, at => {
      mirrors[at].post("/check-in", report).int_at("publish.releases.size")
    }))

    expect index_sizes.sorted() == [0, 0, 1]
  })
}

test "a launch isn't fetched with the bandwidth that the favorite's last mirror needs to serve it" {
  bandwidth = each(10, 19, 20)
  is_last = each(true, false)
  urgent = each(false, true)
  with_server(() => {
    _ = put_region("eu")
    _ = post_release(release("1.0"))
    mirror = add_mirror("m")
    scenes.serve(mirror, [release("1.0")])
    if not is_last { scenes.serve(add_mirror("other"), [release("1.0")]) }
    expect announce("1.0").status() == 200
    _ = post_release(release("2.0"))
    if urgent { _ = scenes.put_urgent("2.0") }

    reply = scenes.check_in(mirror, [release("1.0")], bandwidth: bandwidth)
    expect maintainer().get("/releases/1.0/readiness").json_at("ready") == "true"
    expect reply.int_at("fetch.size") == if is_last and bandwidth < 20 { 0 } else { 1 }
  })
}

// A launch needs up to four volunteers, and any of those may run more than one mirror.
type UpToFourVolunteers = Int where 1 <= it <= 4
type OneOfFourVolunteers = Int where 1 <= it <= 4
type ExtraMirrors = List<OneOfFourVolunteers> where it.size <= 3
type DownloadSteps = Int where 0 <= it <= 8

test "any launch gets its volunteers, and takes no more of what the old release needs" (
  min_volunteers: UpToFourVolunteers,
  first_volunteers: ExtraMirrors,
  popularity: DownloadSteps,
  launch_size: DownloadSteps,
) {
  set_time_limit(120s)
  volunteers = first_volunteers.map(it => Int(it)) + [1, 2, 3, 4, 5]
  downloads = popularity * 25
  launch_downloads = launch_size * 50
  with_server(() => {
    // Nothing is removed in the first round, so the mirrors needn't be past their first day.
    var region =
      popular_launch(downloads, launch_downloads, volunteers, min_volunteers, hours_served: 1)
    region.run_through(0)
    kept = region.advertising("1.0")
    var changed = List<Int>()
    for at, volunteer in volunteers {
      if not kept.contains("{at}") { changed.push(volunteer) }
    }

    expect not kept.is_empty() and Set.of(changed).size >= min_volunteers

    // The launch needed the last mirror that changed over, or else 1.0 didn't.
    _ = changed.pop()
    expect Set.of(changed).size < min_volunteers
      or changed.size * 100 < launch_downloads
      or kept.size * 100 >= volunteers.size * downloads
  })
}
