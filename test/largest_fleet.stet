// Runs the built server with the most regions, mirrors and releases. It lists nearly the most gaps
// that there can be, and a crowd then uses up every mirror's bandwidth.
import json { Json }
import tasks
import web
import ./built_server {
  File, HeldFile, Ignored, Release, Report, base_url, client, hash, put, register, start, stop,
  token,
}

const region_count = 100
const mirror_count = 2_000
const release_count = 500

data Gaps is Json { gaps: List<Ignored> }

fn name(number: Int) -> Text { number.zero_pad(64) }

// A mirror that has 10 bytes of disk can carry only the first release.
fn file_size(release: Int) -> Int {
  if release == 0 { 10 } else { 11 }
}

fn add_release(maintainer: web.Client, number: Int) {
  file = File { name: "f", bytes: file_size(number), sha256: hash }
  release = Release { version: name(number), source: "https://src.example/", files: [file] }
  _ = maintainer.post_json<Ignored>("/releases", json.encode(release))
}

fn add_region(maintainer: web.Client, number: Int) {
  put(maintainer, "/regions/{name(number)}", `{"min_volunteers":1,"launch_downloads":0}`)
}

// Returns the new mirror's key.
fn add_mirror(maintainer: web.Client, number: Int) -> Text {
  key = register(maintainer, name(number), name(number % region_count))
  address = json.object().put("url", "https://{name(number)[4..]}.example/")
  put(maintainer, "/mirrors/{name(number)}/url", address.finish())
  key
}

// Checks in with a disk that the first `held` releases fill.
fn check_in(key: Str, number: Int, held: Int) {
  var report = Report {
    number,
    published: if number == 1 { none } else { number - 1 },
    disk_bytes: 0,
    monthly_bandwidth: 20,
    files: Map(),
  }

  for at in 0..held {
    report.files.get_or_insert(name(at), Map())
      .put("f", HeldFile { bytes: file_size(at), sha256: hash })
    report.disk_bytes += file_size(at)
  }

  _ = client(key).post_json<Ignored>("/check-in", json.encode(report))
}

// Every mirror is left serving the first release, and can afford two downloads of it.
fn set_up(maintainer: web.Client) {
  put(maintainer, "/volunteers/ann", `{"contact":"ann@example.org"}`)
  add_region(maintainer, 0)
  for number in 0..release_count { add_release(maintainer, number) }
  first_key = add_mirror(maintainer, 0)
  for number in 1..=2 { check_in(first_key, number, release_count) }
  for number in 0..release_count {
    _ = maintainer.post_json<Ignored>("/releases/{name(number)}/announce", "\{}")
  }

  check_in(first_key, 3, 1)
  for number in 1..region_count { add_region(maintainer, number) }
  tasks.map_index(mirror_count - 1, max_tasks: 8, at => {
    key = add_mirror(maintainer, at + 1)
    for number in 1..=2 { check_in(key, number, 1) }
  })
}

// Returns the name of the mirror that it's sent to, or "source".
fn download(region: Int) -> Text {
  stranger = web.Client { site: web.site(base_url()) }
  sent = stranger.send("/download/{name(0)}/f?region={name(region)}", web.Request {})
  :response(response) = sent else panic("a download got no response")
  if response.status != 302 { panic("a download wasn't redirected") }
  response.header("x-mirror") else "source"
}

fn main() {
  server = start()
  maintainer = client(token)
  set_up(maintainer)
  if maintainer.get_json<Gaps>("/gaps").gaps.size != region_count * (release_count - 1) {
    panic("the gaps aren't complete")
  }

  var counts = Map<Text, Int>()
  for place in tasks.map_index(mirror_count * 2 + 100, max_tasks: 200, at => download(at % 10)) {
    counts.increment(place)
  }

  if counts.swap_remove("source") != 100
      or counts.size != mirror_count
      or counts.any((_, count) => count != 2) {
    panic("a mirror wasn't sent just the two downloads that it can afford")
  }

  stop(server)
}
