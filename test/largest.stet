// Runs the built server with the largest catalog and the largest report that it accepts, and kills
// it to show that its data is really on the disk. One mirror then leaves the largest replies
// unread, and another has to be served anyway. Reports that are over a limit have to be refused.
import exec
import json { Json }
import net
import settings
import web
import ./built_server {
  File, HeldFile, Ignored, Release, Report, client, hash, put, register, start, stop, token,
}

data Index is Json { releases: List<Ignored> }
data Orders is Json { publish: Index, fetch: List<Ignored>, remove: List<Ignored> }
data Stage is Json { stage: Text, urgent: Bool }

fn version(number: Int) -> Text { number.zero_pad(64) }
fn file_name(number: Int) -> Text { number.zero_pad(128) }

fn release(number: Int) -> Text {
  files =
    List.filled_by(100, at => File { name: file_name(at), bytes: 1_000_000_000, sha256: hash })
  json.encode(Release { version: version(number), source: "https://{"a".repeat(491)}/", files })
}

fn check_in(mirror: web.Client, number: Int, folder_count: Size) -> Orders {
  var folder = Map<Text, HeldFile>(), files = Map<Text, Map<Text, HeldFile>>()
  for at in 0..100 {
    folder[file_name(at)] = HeldFile { bytes: 1_000_000_000, sha256: hash }
  }

  for at in 0..folder_count { files[version(at)] = folder }
  report = Report { number, published: if number == 1 { none } else { number - 1 }, files }
  request = web.Request {
    method: "POST",
    body: :bytes("application/json", json.encode(report).into_bytes()),
    max_body: 64 << 20,
  }

  mirror.request("/check-in", request).parse_json<Orders>()
}

// Checks in with an empty disk, and reads only the start of the reply.
fn stall(key: Str, number: Int) -> net.Conn {
  body = json.encode(Report { number, published: none, files: Map() })
  connection = net.connect("127.0.0.1", settings.port("PORT") else panic("PORT isn't set"))
  connection.add(
    "POST /check-in HTTP/1.1\r\nhost: 127.0.0.1\r\nauthorization: Bearer {key}\r\n"
      + "content-type: application/json\r\ncontent-length: {body.size}\r\n\r\n{body}"
  )
  _ = connection.next()
  connection
}

data Next is Json { next_number: Int }
data Refusal is Json { message: Text }

fn next_number(mirror: web.Client) -> Int { mirror.get_json<Next>("/check-in").next_number }

// A JSON object with this many members, which all have the same value.
fn object_of(count: Int, value: Str) -> Text {
  var members = ""
  for at in 0..count { members.add(",\"{at.to_radix(36, 1)}\":{value}") }
  "\{{members.trim_prefix(",")}}"
}

// Sends the mirror's next report, which ends with these fields.
fn send_report(mirror: web.Client, fields: Str) -> web.Response {
  limits = `"disk_bytes":0,"monthly_bandwidth":0,"bandwidth_used":0`
  body = "\{\"number\":{next_number(mirror)},{limits},{fields}}"
  request = web.Request { method: "POST", body: :bytes("application/json", body.into_bytes()) }
  :response(response) = mirror.send("/check-in", request) else panic("a report got no response")
  response
}

fn expect_refused(mirror: web.Client, fields: Str, reason: Str) {
  number = next_number(mirror)
  response = send_report(mirror, fields)
  if response.status != 400 or not json.decode<Refusal>(response.body).message.contains(reason) {
    Log.line("expected 400 {reason}, and got {response.status} {response.lossy_text()}")
    panic("a mirror wasn't told what's wrong with its report")
  }

  if next_number(mirror) != number { panic("a report that was refused has been saved") }
}

fn try_limits(mirror: web.Client) {
  if send_report(mirror, `"files":` + object_of(100_000, `{}`)).status != 200 {
    panic("a report with 100,000 folders was refused")
  }

  for count in [2_000_000, 1_000_000, 100_001] {
    expect_refused(mirror, `"files":` + object_of(count, `{}`), "at most 100,000 folders")
  }

  // Whichever part of a report fills most of the 32 MiB, the reply says what's wrong with it.
  file = json.encode(HeldFile { bytes: 0, sha256: hash })
  zeros = "[{"0,".repeat(16_000_000)}0]"
  for (fields, reason) in [
    (`"files":` + object_of(1, object_of(340_000, file)), "at most 100,000 files"),
    (`"files":` + object_of(85_000, object_of(4, file)), "at most 100,000 files"),
    (`"files":` + object_of(320_000, object_of(1, file)), "at most 100,000 folders"),
    (`"files":` + object_of(3_100_000, `{}`), "at most 100,000 folders"),
    (`"files":{},"downloads":` + object_of(3_400_000, "0"), "at most 1,000 releases"),
    (`"files":` + zeros, "must be an object"),
    (`"files":{},"extra":` + zeros, "isn't a known field"),
  ] {
    expect_refused(mirror, fields, reason)
  }
}

fn main() {
  var server = start(memory: "2G")
  maintainer = client(token)
  put(maintainer, "/regions/eu", `{"min_volunteers":1,"launch_downloads":1000}`)
  put(maintainer, "/volunteers/ann", `{"contact":"ann@example.org"}`)
  mirror = client(register(maintainer, "m", "eu"))
  for number in 0..500 {
    _ = maintainer.post_json<Ignored>("/releases", release(number))
  }

  if check_in(mirror, 1, 0).fetch.size != 50_000 { panic("it wasn't told to fetch everything") }
  if check_in(mirror, 2, 1_000).publish.releases.size != 500 { panic("the index isn't complete") }

  for number in 0..500 {
    put(maintainer, "/releases/{version(number)}/urgent", `{"urgent":true}`)
  }

  _ = exec.stop(server, :kill, 0s)
  server = start(memory: "2G")
  if check_in(mirror, 3, 1_000).publish.releases.size != 500 {
    panic("an urgent release is missing")
  }

  newest = maintainer.post_json<Stage>("/releases/{version(499)}/announce", "\{}")
  if newest.stage != "announced" { panic("the release wasn't announced") }
  if not newest.urgent { panic("the release lost its mark") }

  stalled_key = register(maintainer, "stalled", "eu")
  var unread = List<net.Conn>()
  for number in 1..=50 { unread.push(stall(stalled_key, number)) }
  if check_in(mirror, 4, 0).fetch.size != 50_000 { panic("another mirror held up its orders") }
  unread.clear()

  try_limits(mirror)

  stop(server)
}
