// Runs the built server with the most regions, mirrors and releases. It lists nearly the most gaps
// that there can be, and a crowd then uses up every mirror's bandwidth.
// The program's path is in PROGRAM, and its address in URL.
import exec
import json { Json }
import settings
import tasks
import web

const token: Literal = "a-long-token-for-a-maintainer"
const hash = "a".repeat(64)
const region_count = 100
const mirror_count = 2_000
const release_count = 500

data Ignored is Json {}
data Registered is Json { key: Text }
data Gaps is Json { gaps: List<Ignored> }

fn start() -> exec.Child {
  program = settings.program("PROGRAM") else panic("PROGRAM isn't set")
  options = exec.Start {
    output: :pipe,
    error: :inherit,
    settings: [exec.EnvVar { name: "MAINTAINER_TOKENS", value: "mia:{token}" }],
    overrides: exec.any_environment(),
  }

  :started(server) = exec.start(program, options) else panic("the server didn't start")
  if Exec.stream(server, :output)?.next() is none { panic("the server didn't start") }
  server
}

fn base_url() -> Url { settings.url("URL") else panic("URL isn't set") }

fn client(key: Str) -> web.Client {
  web.Client { site: web.site(base_url()), auth: web.bearer_from_secret(copy key, base_url()) }
}

fn put(caller: web.Client, path: Url, body: Str) {
  _ = caller.request(path, web.Request {
    method: "PUT",
    body: :bytes("application/json", body.bytes),
  })
}

fn name(number: Int) -> Text { number.zero_pad(64) }

// A mirror that has 10 bytes of disk can carry only the first release.
fn file_size(release: Int) -> Int {
  if release == 0 { 10 } else { 11 }
}

data File is Json { name: Text, bytes: Int, sha256: Text }
data Release is Json { version: Text, source: Text, files: List<File> }

fn add_release(maintainer: web.Client, number: Int) {
  file = File { name: "f", bytes: file_size(number), sha256: hash }
  release = Release { version: name(number), source: "https://src.example/", files: [file] }
  _ = maintainer.post_json<Ignored>("/releases", json.encode(release))
}

fn add_region(maintainer: web.Client, number: Int) {
  put(maintainer, "/regions/{name(number)}", `{"min_volunteers":1,"launch_downloads":0}`)
}

// Returns the new mirror's key.
fn add_mirror(maintainer: web.Client, number: Int) -> Text {
  mirror = json.object()
    .put("name", name(number))
    .put("volunteer", "ann")
    .put("region", name(number % region_count))
  key = maintainer.post_json<Registered>("/mirrors", mirror.finish()).key
  address = json.object().put("url", "https://{name(number)[4..]}.example/")
  put(maintainer, "/mirrors/{name(number)}/url", address.finish())
  key
}

data HeldFile is Json { bytes: Int, sha256: Text }

data Report is Json {
  number: Int,
  published: Int?,
  disk_bytes: Int,
  monthly_bandwidth: Int = 20,
  bandwidth_used: Int = 0,
  files: Map<Text, Map<Text, HeldFile>>,
}

// Checks in with a disk that the first `held` releases fill.
fn check_in(key: Str, number: Int, held: Int) {
  var report = Report {
    number,
    published: if number == 1 { none } else { number - 1 },
    disk_bytes: 0,
    files: Map(),
  }

  for at in 0..held {
    report.files.get_or_insert(name(at), Map())
      .put("f", HeldFile { bytes: file_size(at), sha256: hash })
    report.disk_bytes += file_size(at)
  }

  _ = client(key).post_json<Ignored>("/check-in", json.encode(report))
}

// Every mirror is left serving the first release, and can afford two downloads of it.
fn set_up(maintainer: web.Client) {
  put(maintainer, "/volunteers/ann", `{"contact":"ann@example.org"}`)
  add_region(maintainer, 0)
  for number in 0..release_count { add_release(maintainer, number) }
  first_key = add_mirror(maintainer, 0)
  for number in 1..=2 { check_in(first_key, number, release_count) }
  for number in 0..release_count {
    _ = maintainer.post_json<Ignored>("/releases/{name(number)}/announce", "\{}")
  }

  check_in(first_key, 3, 1)
  for number in 1..region_count { add_region(maintainer, number) }
  tasks.map_index(mirror_count - 1, max_tasks: 8, at => {
    key = add_mirror(maintainer, at + 1)
    for number in 1..=2 { check_in(key, number, 1) }
  })
}

// Returns the name of the mirror that it's sent to, or "source".
fn download(region: Int) -> Text {
  stranger = web.Client { site: web.site(base_url()) }
  sent = stranger.send("/download/{name(0)}/f?region={name(region)}", web.Request {})
  :response(response) = sent else panic("a download got no response")
  if response.status != 302 { panic("a download wasn't redirected") }
  response.header("x-mirror") else "source"
}

fn main() {
  var server = start()
  maintainer = client(token)
  set_up(maintainer)
  if maintainer.get_json<Gaps>("/gaps").gaps.size != region_count * (release_count - 1) {
    panic("the gaps aren't complete")
  }

  var counts = Map<Text, Int>()
  for place in tasks.map_index(mirror_count * 2 + 100, max_tasks: 200, at => download(at % 10)) {
    counts.increment(place)
  }

  if counts.swap_remove("source") != 100
      or counts.size != mirror_count
      or counts.any((_, count) => count != 2) {
    panic("a mirror wasn't sent just the two downloads that it can afford")
  }

  if exec.stop(server, :term, 10s) is not :exited(0) { panic("the server didn't stop cleanly") }
}
