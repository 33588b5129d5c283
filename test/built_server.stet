// Starts and calls the built server, for the scripts in this folder. The program's path is in
// PROGRAM, and its address in URL.
import exec
import json { Json }
import settings
import web

pub const token: Literal = "a-long-token-for-a-maintainer"
pub const hash = "a".repeat(64)

// The server may have this much `memory`, as in "2G".
pub fn start(memory: Literal? = none) -> exec.Child {
  program = settings.program("PROGRAM") else panic("PROGRAM isn't set")
  var options = exec.Start {
    output: :pipe,
    error: :inherit,
    settings: [exec.EnvVar { name: "MAINTAINER_TOKENS", value: "mia:{token}" }],
    overrides: exec.any_environment(),
  }

  if memory is some(limit) {
    options.settings.push(exec.EnvVar { name: "STET_MEMORY", value: "{limit}" })
  }

  :started(server) = exec.start(program, options) else panic("the server didn't start")
  if Exec.stream(server, :output)?.next() is none { panic("the server didn't start") }
  server
}

pub fn stop(take server: exec.Child) {
  if exec.stop(server, :term, 10s) is not :exited(0) { panic("the server didn't stop cleanly") }
}

pub fn base_url() -> Url { settings.url("URL") else panic("URL isn't set") }

pub fn client(key: Str) -> web.Client {
  web.Client { site: web.site(base_url()), auth: web.bearer_from_secret(copy key, base_url()) }
}

pub fn put(caller: web.Client, path: Url, body: Str) {
  _ = caller.request(path, web.Request {
    method: "PUT",
    body: :bytes("application/json", body.bytes),
  })
}

data Registered is Json { key: Text }

// Registers one of Ann's mirrors, and returns its key.
pub fn register(maintainer: web.Client, name: Str, region: Str) -> Text {
  mirror = json.object().put("name", name).put("volunteer", "ann").put("region", region)
  maintainer.post_json<Registered>("/mirrors", mirror.finish()).key
}

pub data Ignored {}
pub Ignored is Json

pub data File { name: Text, bytes: Int, sha256: Text }
pub data Release { version: Text, source: Text, files: List<File> }
pub Release is Json

pub data HeldFile { bytes: Int, sha256: Text }
pub HeldFile is Json

pub data Report {
  number: Int,
  published: Int?,
  disk_bytes: Int = 1_000_000_000_000_000,
  monthly_bandwidth: Int = 1_000_000_000_000_000,
  bandwidth_used: Int = 0,
  files: Map<Text, Map<Text, HeldFile>>,
}

pub Report is Json
