import ./orders { Assignment }
import ./report { Report }
import ./status
import ./testing/samples { holding, release, start_time }
import ./values { Allowance }

const new_release = release("new")

type Task = wanted | postponed | neither

// A mirror that never gets the release, and was given these tasks at these times after the start.
fn stuck(check_ins: [(Duration, Task)], bandwidth: Allowance = 100) -> Member {
  var saved: Status? = none
  for (delay, task) in check_ins {
    report = Report {
      number: status.next_number(saved),
      published: none,
      disk_bytes: 10,
      monthly_bandwidth: bandwidth,
      bandwidth_used: 0,
      files: holding([release("old")]),
    }

    var assignment = Assignment { wanted: [], unwanted: [] }
    if task is :wanted { assignment.wanted.push(new_release) }
    if task is :postponed { assignment.postponed.push(new_release) }
    saved = status.answer(saved, report, assignment, none, start_time + delay, delay).0
  }

  Member { name: "m", volunteer: "ann", status: Frozen.of(saved else panic("it has checked in")) }
}

fn is_preparing(member: Member, delay: Duration) -> Bool {
  expect measure([member], new_release, start_time + delay) == Coverage {}
  forecast([member], new_release, start_time + delay).volunteers.has("ann")
}

test "a mirror is preparing what it was assigned within six hours, if it can afford a download" {
  expect is_preparing(stuck([(0h, :wanted)]), 6h - 1ms)
  expect not is_preparing(stuck([(0h, :wanted)]), 6h)
  expect not is_preparing(stuck([(0h, :postponed)]), 0h)
  expect is_preparing(stuck([(0h, :wanted)], bandwidth: 10), 0h)
  expect not is_preparing(stuck([(0h, :wanted)], bandwidth: 9), 0h)
}

test "preparing ends after 48 hours, and only a check-in without the release resets that" {
  unbroken = stuck([(0h, :wanted), (47h, :wanted)])
  expect is_preparing(unbroken, 48h - 1ms) and not is_preparing(unbroken, 48h)

  task = each(Task.postponed, :neither)
  expect not is_preparing(stuck([(0h, :wanted), (1h, task)]), 1h)
  expect is_preparing(stuck([(0h, :wanted), (1h, task), (47h, :wanted)]), 48h)
}

type Pause = Int where 1 <= it <= 50
type FileCount = Int where 0 <= it <= 4

test "a mirror is stuck just when it has gone 48 hours without more files than it ever had" (
  check_ins: List<(Pause, FileCount)>,
) {
  whole = release("new", [10; 5])
  var saved: Status? = none, now = start_time, counts = List<Int>(), last_gain = start_time
  for (hours, count) in check_ins {
    now += 1h * hours
    if counts.all(earlier => earlier < count) { last_gain = now }
    counts.push(count)

    report = Report {
      number: status.next_number(saved),
      published: saved?.indexes.latest.number,
      disk_bytes: 50,
      monthly_bandwidth: 100,
      bandwidth_used: 0,
      files: Map.of_pairs([("new", samples.folder_of(whole.files[..count]))]),
    }

    (after, _) =
      status.answer(saved, report, Assignment { wanted: [whole], unwanted: [] }, none, now, 0s)
    saved = after
    member = Member { name: "m", volunteer: "ann", status: Frozen.of(after) }
    expect forecast([member], whole, now).volunteers.has("ann") == (now < last_gain + 48h)
  }
}
