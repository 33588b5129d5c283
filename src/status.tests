import ./catalog { Release }
import ./retention { Index }
import ./testing/samples { holding, release, start_time }

type BackupNumber = Int where 0 <= it <= 9
type Setback = nothing | restart | restore(BackupNumber) | register_again | lose_index

// One check-in, and what comes before it. A restore may bring back any status that was ever saved.
data Step {
  setback: Setback,
  is_a_day_later: Bool,
  is_wanted: Bool,
  sends_expiry: Bool,
  gets_reply: Bool,
}

test "whichever backups are restored, a file outlasts every index that the mirror published" (
  steps: List<Step>,
) {
  releases: List<Release> = [release("a")]
  var now = start_time, started = start_time, needed_until = start_time
  var saved: Status? = none, backups: List<Status?> = [none], serving: Index? = none
  for step in steps {
    now += if step.is_a_day_later { 26h } else { 1h }
    match step.setback {
      :nothing => {}
      :restart => started = now
      :restore(which) => {
        saved = backups[which % backups.size]
        started = now
      }
      :register_again => saved = none
      :lose_index => serving = none
    }

    report = Report {
      number: next_number(saved),
      published: serving?.number,
      published_expires: if step.sends_expiry { serving?.expires } else { none },
      disk_bytes: 100,
      monthly_bandwidth: 100,
      bandwidth_used: 0,
      files: holding(releases),
    }

    assignment = if step.is_wanted {
      Assignment { wanted: releases, unwanted: [] }
    } else {
      Assignment { wanted: [], unwanted: ["a"] }
    }

    (after, given) = answer(saved, report, assignment, none, now, now - started)
    expect given.remove.is_empty() or now >= needed_until
    saved = after
    backups.push(saved)
    if step.gets_reply {
      serving = given.publish
      if step.is_wanted { needed_until = given.publish.expires + 1h }
    }
  }
}
