// These tests run the real server against pretend mirrors.
import json
import server/scenarios { Reply, TestClient, anonymous, kill, start, wait }
import ./inventory { HeldFile }
import ./orders { Orders }
import ./readiness { Readiness, RegionReadiness }
import ./retention { Index }
import ./testing/pretend { PretendMirror, check_in_safely }
import ./testing/rounds { Rounds }
import ./testing/samples { bad_hash, release }
import ./testing/scenes {
  Backup, add_mirror, announce, maintainer, post_release, put_region, with_server,
}

with scenarios

const monthly_bandwidth = 200

type MirrorNumber = Int where 0 <= it <= 3
type ReleaseNumber = Int where 0 <= it <= 3
type Hours = Int where 1 <= it <= 26
type DiskSize = Int where 0 <= it <= 70
type Volunteer = ann | bo | cy

table Region | min_volunteers: Int | launch_downloads: Int {
  asia       | 1                   | 5
  eu         | 2                   | 20
}

type Event =
  | check_in(MirrorNumber)
  | all_check_in
  | interrupted(MirrorNumber)
  | lost_reply(MirrorNumber)
  | damage(MirrorNumber)
  | resize(MirrorNumber, DiskSize)
  | spend(MirrorNumber)
  | new_month
  | register_again(MirrorNumber)
  | change_volunteer(MirrorNumber, Volunteer)
  | move(MirrorNumber, Region)
  | toggle_url(MirrorNumber)
  | add_release
  | mark(ReleaseNumber, Bool)
  | announce(ReleaseNumber)
  | retire(ReleaseNumber)
  | pass(Hours)
  | crash
  | back_up
  | restore

const largest_file = 10

fn numbered_release(number: Int) -> Reply { post_release(release("v{number}", [largest_file, 5])) }

// A mirror's last check-in. `serving` is its index if the server can know that one, and otherwise
// `stranger` is its number. Whole indexes are compared here, so two with one number aren't
// confused.
data Heard {
  at: Moment,
  sent: Index,
  serving: Index?,
  stranger: Int?,
  bandwidth_left: Int,
  charged: Int = 0,
}

data Registration {
  volunteer: Volunteer,
  region: Region,
  has_url: Bool = true,
  heard: Heard? = none,
}

type Stage = upcoming | announced | retired

// What the server should know, by the numbers of the mirrors and the releases.
data Model { mirrors: List<Registration>, stages: List<Stage> }

fn Registration.downloads(self, version: Str) -> Int {
  heard = @heard else return 0
  serving = heard.serving else return 0
  is_fresh = Clock.now() < heard.at + 6h and Clock.now() < serving.expires
  is_listed = [serving, heard.sent].all(index => index.releases.any(it => it.version == version))
  if is_fresh and is_listed { heard.bandwidth_left / largest_file } else { 0 }
}

fn Model.readiness(self, number: Int) -> Readiness {
  regions = Region.all.map(region => {
    serving = @mirrors.filter(it => it.region == region and it.downloads("v{number}") > 0)
    volunteers = Volunteer.all.filter(volunteer => serving.any(it => it.volunteer == volunteer))
    downloads = serving.sum(it => it.downloads("v{number}"))
    RegionReadiness {
      region: region.name,
      ready: volunteers.size >= region.min_volunteers and downloads >= region.launch_downloads,
      volunteers: volunteers.map(volunteer => copy volunteer.name),
      min_volunteers: region.min_volunteers,
      downloads,
      launch_downloads: region.launch_downloads,
    }
  })

  Readiness { ready: regions.all(region => region.ready), regions }
}

// What the mirror has left after charges, if it has an address and counts for the release.
fn Registration.spare_bytes(self, version: Str) -> Int? {
  heard = try @heard
  if @has_url and @downloads(version) > 0 { heard.bandwidth_left - heard.charged } else { none }
}

fn Model.gaps(self) -> Text {
  var gaps = List<Text>()
  for region in Region.all {
    for number, stage in reverse @stages {
      offering = @mirrors.filter(it => it.spare_bytes("v{number}") is not none)
      if stage is not :announced or offering.any(it => it.region == region) { continue }
      sent_to = if offering.is_empty() { "source" } else { "abroad" }
      gap = json.object().put("region", region.name).put("version", "v{number}")
      gaps.push(gap.put("sent_to", sent_to).finish())
    }
  }

  "[{gaps.join(",")}]"
}

fn Model.forget_charges(edit self) {
  for edit mirror in @mirrors {
    if edit mirror.heard is some(heard) { heard.charged = 0 }
  }
}

data World { fleet: List<PretendMirror>, model: Model, backup: Backup, model_at_backup: Model }

// Two releases are just ready, and the mirrors are past their first day.
fn World.new() -> World {
  for region in Region.all {
    _ = put_region(region.name, region.min_volunteers, region.launch_downloads)
  }

  for volunteer in Volunteer.all { _ = scenes.put_volunteer(volunteer.name) }
  mirrors: List<Registration> = [
    Registration { volunteer: :ann, region: :eu },
    Registration { volunteer: :ann, region: :eu },
    Registration { volunteer: :bo, region: :eu },
    Registration { volunteer: :bo, region: :asia },
  ]

  fleet = List.filled_by(mirrors.size, at => PretendMirror {
    client: register(at, mirrors[at]),
    disk_bytes: 30,
    monthly_bandwidth,
    sends_expiry: at % 2 == 0,
  })

  model = Model { mirrors, stages: [] }
  var world = World { fleet, model, backup: Map(), model_at_backup: model }
  for event in [
    Event.add_release,
    :add_release,
    :all_check_in,
    :pass(26),
    :all_check_in,
    :back_up,
    :all_check_in,
  ] {
    world.apply(event)
  }

  world
}

fn register(at: Int, mirror: Registration) -> TestClient {
  client = add_mirror("m{at}", mirror.volunteer.name, mirror.region.name)
  set_url(at, mirror.has_url)
  client
}

fn set_url(at: Int, has_url: Bool) {
  if has_url {
    expect scenes.put_url("m{at}", "https://m{at}.example/").status() == 200
  } else {
    expect maintainer().delete("/mirrors/m{at}/url").status() == 204
  }
}

fn World.apply(edit self, event: Event) {
  match event {
    :check_in(at) => @hear(at, mirror => check_in_safely(edit mirror))
    :all_check_in => for at in 0..@fleet.size { @hear(at, mirror => check_in_safely(edit mirror)) }
    :interrupted(at) => @hear(at, mirror => check_in_safely(edit mirror, max_fetches: 1))
    :lost_reply(at) => @hear(at, mirror => mirror.lose_reply())
    :damage(at) => if @fleet[at].files.keys().first() is some(version) {
      @fleet[at].files.get_or_insert(version, Map())
        .put("f0", HeldFile { bytes: largest_file, sha256: bad_hash })
    }
    :resize(at, size) => @fleet[at].disk_bytes = size
    :spend(at) => @fleet[at].bandwidth_used = max(@fleet[at].bandwidth_used, monthly_bandwidth - 12)
    :new_month => for edit mirror in @fleet { mirror.bandwidth_used = 0 }
    :register_again(at) => @register_again(at)
    :change_volunteer(at, volunteer) => @reassign(at, volunteer, @model.mirrors[at].region)
    :move(at, region) => @reassign(at, @model.mirrors[at].volunteer, region)
    :toggle_url(at) => {
      @model.mirrors[at].has_url = not @model.mirrors[at].has_url
      set_url(at, @model.mirrors[at].has_url)
    }
    :add_release => {
      expect numbered_release(@model.stages.size).status() == 201
      @model.stages.push(:upcoming)
    }
    :mark(number, urgent) => {
      expect scenes.put_urgent("v{number}", urgent).status() == match @model.stages.get(number) {
        none => 404
        some(:retired) => 409
        some(:upcoming | :announced) => 200
      }
    }
    :announce(number) => if number < @model.stages.size { @announce(number) }
    :retire(number) => {
      _ = maintainer().post("/releases/v{number}/retire", "")
      if number < @model.stages.size { @model.stages[number] = :retired }
    }
    :pass(hours) => wait(1h * hours)
    :crash => {
      kill()
      start([])
      @model.forget_charges()
    }
    :back_up => {
      @backup = scenes.back_up()
      @model_at_backup = @model
      for edit mirror in @fleet { mirror.lost_since_backup.clear() }
    }
    :restore => @restore()
  }
}

// Has a mirror check in, and notes what the server has learned from that.
fn World.hear(edit self, at: Size, check_in: fn(edit PretendMirror) -> Orders) {
  was = copy @fleet[at]
  orders = check_in(edit @fleet[at])
  is_known = @model.mirrors[at].heard is some(last)
    and (was.published == last.sent or was.published == last.serving)
    and was.published?.number != last.stranger
  @model.mirrors[at].heard = Heard {
    at: Clock.now(),
    sent: orders.publish,
    serving: if is_known { was.published } else { none },
    stranger: if is_known { none } else { was.published?.number },
    bandwidth_left: monthly_bandwidth - was.bandwidth_used - orders.fetch.sum(it => it.file.bytes),
  }
}

fn World.register_again(edit self, at: Size) {
  expect maintainer().delete("/mirrors/m{at}").status() == 204
  @fleet[at].client = register(at, @model.mirrors[at])
  @model.mirrors[at].heard = none
}

fn World.reassign(edit self, at: Size, volunteer: Volunteer, region: Region) {
  placement = json.object().put("volunteer", volunteer.name).put("region", region.name)
  expect maintainer().put("/mirrors/m{at}", placement.finish()).status() == 200
  @model.mirrors[at].volunteer = volunteer
  @model.mirrors[at].region = region
}

fn World.announce(edit self, number: Size) {
  reply = announce("v{number}")
  if @model.stages[number] is :upcoming and @model.readiness(number).ready {
    @model.stages[number] = :announced
  }

  match @model.stages[number] {
    :upcoming => expect reply.text_at("error") == "not_ready"
    :announced => expect reply.text_at("stage") == "announced"
    :retired => expect reply.text_at("error") == "retired"
  }
}

fn World.restore(edit self) {
  scenes.restore(@backup)
  @model = @model_at_backup
  @model.forget_charges()

  // An index that's in no backup and never reached its mirror is now nowhere, so it needs no files.
  for edit mirror in @fleet {
    mirror.indexes = mirror.indexes.filter(index => not mirror.lost_since_backup.has(index))
  }

  // A mirror that was registered since the backup has lost its key, so it's registered once more.
  for at in 0..@fleet.size {
    if @fleet[at].client.get("/check-in").status() == 401 { @register_again(at) }
  }
}

// Applies each event, and then compares every active release's readiness with the model's.
fn World.play(edit self, events: [Event]) {
  for event in events {
    @apply(event)
    for number, stage in @model.stages {
      if stage is :retired { continue }
      expect json.decode<Readiness>(shown_readiness(number).body) == @model.readiness(number)
    }
  }
}

test "whatever happens, orders are safe, and readiness is what the mirrors serve" (
  events: List<Event>,
) {
  set_time_limit(120s)
  with_server(() => {
    var world = World()
    world.play(events)
    world.play([:announce(0), :all_check_in, :announce(1)])
  })
}

type AnnouncedRelease = Int where 0 <= it <= 1
data Downloader { number: AnnouncedRelease, is_small: Bool, region: Region?, avoid: MirrorNumber? }

// Asks for a file, and expects to be sent to one of the model's candidates.
fn World.download(edit self, asking: Downloader) {
  (version, mirrors) = ("v{asking.number}", copy @model.mirrors)
  (file, bytes) = if asking.is_small { ("f1", 5) } else { ("f0", largest_file) }
  avoid = if asking.avoid is some(at) { "m{at}" } else { "" }
  reply =
    anonymous().get("/download/{version}/{file}?region={asking.region?.name else ""}&avoid={avoid}")
  expect reply.status() == match @model.stages[asking.number] {
    :upcoming => 404
    :announced => 302
    :retired => 410
  }

  if reply.status() != 302 { return }

  var candidates = List.filled_by(mirrors.size, at => at).filter(at => {
    is_avoided = asking.avoid is some(failed) and mirrors[failed].volunteer == mirrors[at].volunteer
    mirrors[at].spare_bytes(version) is some(spare) and bytes <= spare and not is_avoided
  })

  if candidates.any(at => mirrors[at].region == asking.region) {
    candidates.retain(at => mirrors[at].region == asking.region)
  }

  location = reply.header("location")
  if candidates.is_empty() {
    expect location == "https://example.org/{version}/{file}"
    return
  }

  at = candidates.first_where(it => location == "https://m{it}.example/{version}/{file}")
    else panic("it was sent to {location}, which isn't a candidate")
  if edit @model.mirrors[at].heard is some(heard) { heard.charged += bytes }
}

test "whatever happens, downloads, charges and gaps are those of a plain model" (
  steps: List<(Event, Downloader)>,
) {
  set_time_limit(120s)
  with_server(() => {
    var world = World()

    // Two of the mirrors can then afford only one large download each.
    world.play([:announce(0), :announce(1), :spend(0), :spend(3), :all_check_in])
    for (event, downloader) in steps {
      world.apply(event)
      for _ in 0..2 { world.download(downloader) }
      expect maintainer().get("/gaps").json_at("gaps") == world.model.gaps()
      listed = maintainer().get("/mirrors")
      for at, mirror in world.model.mirrors {
        expect listed.int_at("mirrors.{at}.charged") == (mirror.heard?.charged else 0)
      }
    }
  })
}

test "a launch waits through a change of volunteer, a move and a restore" {
  with_server(() => {
    var world = World()
    world.play([:change_volunteer(2, :ann), :announce(0), :move(3, :eu), :announce(0)])
    world.play([
      :restore,
      :lost_reply(2),
      :all_check_in,
      :announce(0),
      :lost_reply(0),
      :announce(0),
    ])
    expect world.model.stages[0] == :upcoming
    world.play([:all_check_in, :all_check_in, :announce(0)])
    expect world.model.stages[0] == :announced
  })
}

test "a restore may forget an index that never reached its mirror" {
  with_server(() => {
    var world = World()
    world.play([:add_release, :back_up, :pass(8), :spend(0), :pass(2), :lost_reply(0), :pass(15)])
    world.play([:new_month, :restore, :all_check_in])
  })
}

test "full mirrors make room for a new release, keep the favorite available, and then settle" {
  with_server(() => {
    _ = put_region("eu", 2, 5)
    for number in 0..3 { _ = numbered_release(number) }

    // Four mirrors with room for two releases each can just hold two copies of four.
    var fleet = Rounds { service: :server, period: 4h }
    for at in 0..4 {
      fleet.add_mirror("v{at}", disk_bytes: 30, bandwidth: monthly_bandwidth)
    }

    for edit mirror in fleet.mirrors {
      mirror.machine.downloads = Map.of_pairs([("v0", 1), ("v1", 2), ("v2", 3)])
    }

    fleet.run(24)
    for number in 0..3 { expect announce("v{number}").status() == 200 }

    _ = numbered_release(3)

    // The most downloaded release is always on offer. The others may have to give way for a while.
    fleet.watch(24, _ => expect shown_readiness(2).int_at("regions.0.volunteers.size") >= 1)
    for number in 0..4 { expect shown_readiness(number).json_at("ready") == "true" }
    settled = fleet.mirrors.map(mirror => copy mirror.machine.files)
    fleet.watch(12, _ => expect shown_readiness(3).json_at("ready") == "true")
    expect fleet.mirrors.map(mirror => copy mirror.machine.files) == settled
  })
}

fn shown_readiness(number: Int) -> Reply { maintainer().get("/releases/v{number}/readiness") }
