// Launches on full mirrors that finish only one fetch an hour.
import server/scenarios
import ./testing/layouts { SpareMirrors, VolunteersNeeded, launch, with_old }
import ./testing/rounds { Rounds }
import ./testing/scenes { with_server }
import ./testing/service { Service, bare }

with scenarios

fn slow_launch(
  take service: Service,
  mirror_count: Size,
  file_count: Size,
  min_volunteers: Int,
) -> Rounds {
  starts = List.filled_by(mirror_count, at => with_old("v{at}", file_count: file_count))
  var region = launch(service, starts, min_volunteers)
  for edit mirror in region.mirrors { mirror.fetches_per_hour = 1 }
  region
}

test "a fetch that runs past 48 hours is finished" {
  set_time_limit(120s)
  (mirror_count, file_count, min_volunteers, hours) = each((3, 25, 1, 55), (10, 30, 2, 60))
  with_server(() => {
    var region = slow_launch(:server, mirror_count, file_count, min_volunteers)
    region.run(hours)
    expect region.service.is_ready("2.0")
    expect region.fetched().size == file_count * min_volunteers and not region.removed().has("2.0")
  })
}

test "a mirror that never finishes a fetch is replaced by a slow one after its 48 hours" {
  set_time_limit(120s)
  with_server(() => {
    var region = slow_launch(:server, 10, 30, min_volunteers: 2)
    region.mirrors[0].fetches_per_hour = 0
    region.run(48)
    expect region.serving("1.0").size == 8
    region.run(1)
    expect region.serving("1.0").size == 7
    region.run(110 - 49)
    expect region.service.is_ready("2.0")
  })
}

type FileCount = Int where 1 <= it <= 12

// The first file has to come within 48 hours, of which a full mirror waits 26 for room.
type HoursPerFile = Int where 1 <= it <= 20

test "at any steady pace, a launch fetches each file once for each volunteer that it needs" (
  min_volunteers: VolunteersNeeded,
  spare_mirrors: SpareMirrors,
  file_count: FileCount,
  pace: HoursPerFile,
) {
  var region = slow_launch(bare(), min_volunteers + spare_mirrors, file_count, min_volunteers)
  for hour in 0..30 + file_count * pace {
    for edit mirror in region.mirrors {
      mirror.fetches_per_hour = if hour % pace == 0 { 1 } else { 0 }
    }

    region.run(1)
  }

  expect region.service.is_ready("2.0")
  expect region.fetched().size == file_count * min_volunteers and not region.removed().has("2.0")
}

type FilesFetched = Int where 1 <= it <= 24
type HoursOfSilence = Int where 1 <= it <= 24

test "a mirror that was silent finishes its fetch, if the one that replaced it has yet to begin" (
  files_before: FilesFetched,
  silence: HoursOfSilence,
) {
  var region = slow_launch(bare(), 3, 25, min_volunteers: 1)
  region.run(25 + files_before)
  region.mirrors[0].is_silent = true
  region.run(silence)
  region.mirrors[0].is_silent = false
  region.run(27 - files_before)
  expect region.service.is_ready("2.0") and not region.removed().has("2.0")
}
